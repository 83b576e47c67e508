expect ["", "A", "Y", "Z", "AA", "AZ", "ZZ", "AZZ"].map(symbol => after(symbol)).join(" ")
  == "A B Z AA AB BA AAA BAA"

test "no symbol is skipped" {
  var symbol = ""
  for count in 1..=20_000 {
    symbol = after(symbol)
    var rank = 0
    for letter in symbol.bytes { rank = rank * 26 + (letter - 'A') + 1 }
    expect rank == count and symbol.bytes.all(letter => letter is 'A'..='Z')
  }
}

test "symbols are given in order of first use, and used again" {
  day_sets: List<List<Bool>> = [
    [true, true],
    [false, true],
    [true, true],
    [false, false],
    [false, true],
  ]
  expect assign(day_sets.map(days => Train { name: "", days })).join(" ") == "A B A C B"
}
