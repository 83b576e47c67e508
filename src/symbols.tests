expect ["", "A", "Y", "Z", "AA", "AZ", "ZZ", "AZZ"].map(symbol => after(symbol)).join(" ")
  == "A B Z AA AB BA AAA BAA"

test "no symbol is skipped" {
  var symbol = ""
  for count in 1..=20_000 {
    symbol = after(symbol)
    var rank = 0
    for letter in symbol.bytes { rank = rank * 26 + (letter - 'A') + 1 }
    expect rank == count and symbol.bytes.all(letter => letter is 'A'..='Z')
  }
}
