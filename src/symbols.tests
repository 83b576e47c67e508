import ./editions { PrintedTrain }

expect ["", "A", "Y", "Z", "AA", "AZ", "ZZ", "AZZ"].map(symbol => after(symbol)).join(" ")
  == "A B Z AA AB BA AAA BAA"

test "no symbol is skipped" {
  var symbol = ""
  for count in 1..=20_000 {
    symbol = after(symbol)
    var rank = 0
    for letter in symbol.bytes { rank = rank * 26 + (letter - 'A') + 1 }
    expect rank == count and symbol.bytes.all(letter => letter is 'A'..='Z')
  }
}

test "symbols are given in order of first use, and used again" {
  day_sets: List<List<Bool>> = [
    [true, true],
    [false, true],
    [true, true],
    [false, false],
    [false, true],
  ]
  expect assign(day_sets.map(days => Train { name: "", days }), Edition.blank()).join(" ")
    == "A B A C B"
}

// Each digit stands for a different set of dates.
fn day_set(digit: u8) -> List<Bool> { List.filled_by(10, at => at == digit - '0') }

// Reads "1A 2B" as two trains with their dates and symbols.
fn edition(rows: Str, no_longer_used: Str = "") -> Edition {
  Edition {
    ..Edition.blank(),
    trains: rows.words()
      .map(row => PrintedTrain { name: "", symbol: row[1..], days: day_set(row[0]) }),
    retired: no_longer_used.words().map(word => "{word}"),
  }
}

// The symbols of trains with these dates, and then those on the last line.
fn next(previous: Edition, digits: Str) -> Text {
  in_use = assign(digits.bytes.map(digit => Train { name: "", days: day_set(digit) }), previous)
  "{in_use.join(" ")} / {retired(previous, in_use).join(" ")}"
}

test "dates keep their symbol, and other dates go on after the highest" {
  expect next(edition("1A 2B 3C"), "4314") == "D C A D / B"
  expect next(edition("1AA 2Z"), "32") == "AB Z / AA"
  expect next(edition("1A", "Z C"), "21") == "AA A / "
  expect next(edition("1{"Z".repeat(20)}"), "12") == "{"Z".repeat(20)} {"A".repeat(21)} / "
}

test "a symbol that's dropped is listed once, in order, and never used again" {
  expect next(edition("1AA 1AA 2B 3Z", "C A A"), "") == " / B Z AA"
  expect next(edition("", "A"), "1") == "B / "
}

test "of the symbols that were dropped earlier, just the highest so far stays listed" {
  expect next(edition("1A 2C", "B"), "12") == "A C / "
  expect next(edition("1A 2C", "B"), "1") == "A / C"
  expect next(edition("1A", "B C"), "1") == "A / C"
  expect next(edition("1A 2B", "AA Z AA"), "1") == "A / B AA"
  expect next(edition("", "A B"), "") == " / B"
  expect next(edition("1A 2B", "C"), "13") == "A D / B"
}
