// Gives out the footnotes' symbols: A to Z, then AA, AB and so on, in order of first use.
import ./editions { Edition, has_in_row, has_reached, is_consistent, is_highest }
import ./timetables { Train }

// Returns a symbol for each train. Dates keep the one that they had in the previous edition, and
// other dates get one that has never been used.
pub fn assign(trains: [Train], previous: Edition) -> List<Text> {
  proved require is_consistent(previous)

  claim result.size == trains.size
  claim every i in 0..trains.size {
    every j in 0..trains.size {
      (result[i] == result[j]) == (trains[i].days == trains[j].days)
    }
  }

  claim every at, train in trains {
    every earlier in previous.trains {
      (result[at] == earlier.symbol) == (train.days == earlier.days)
    }
  }

  claim every symbol in result {
    has_in_row(previous, symbol) or not has_reached(previous, symbol)
  }

  var given = Map.of(previous.trains, train => (train.days, train.symbol))
  var highest = highest_of(previous.shown_symbols()), symbols = List<Text>()
  for at, train in trains {
    invariant symbols.size == at
    invariant every _, symbol in given { not is_before(highest, symbol) }
    invariant every a, m in given {
      every b, n in given {
        if m == n { a == b }
      }
    }

    invariant every earlier in previous.trains { given.get(earlier.days) == earlier.symbol }
    invariant every symbol in previous.retired { not is_before(highest, symbol) }
    invariant every _, symbol in given {
      has_in_row(previous, symbol) or not has_reached(previous, symbol)
    }

    invariant every i in 0..at { given.get(trains[i].days) == symbols[i] }

    if not given.has(train.days) {
      highest = after(highest)
      given[train.days] = highest
    }

    symbols.push(given[train.days])
  }

  symbols
}

// Returns, in order, the symbols for the last line: those that are dropped now, and the highest so
// far if no row has it. The next edition has nothing else to tell it where new symbols begin.
pub fn retired(previous: Edition, in_use: [Text]) -> List<Text> {
  claim every symbol: Text {
    result.has(symbol)
      == (not in_use.has(symbol)
        and (has_in_row(previous, symbol) or is_highest(symbol, previous, in_use)))
  }

  // Whichever symbol has been given out, the new page shows it or a later one.
  claim every symbol: Text {
    if has_reached(previous, symbol) {
      any other in in_use + result { not is_before(other, symbol) }
    }
  }

  var earlier = Set.of(previous.trains.map(train => train.symbol))
  highest = highest_of(previous.shown_symbols() + in_use)
  prove if previous.retired.has(highest) { is_highest(highest, previous, in_use) }
  if previous.retired.has(highest) { earlier.add(highest) }

  var dropped = earlier.difference(Set.of(in_use)).keys()
  dropped.sort_with((a, b) => is_before(a, b))
  prove previous.shown_symbols().is_empty() or (in_use + dropped).has(highest)
  dropped
}

pub fn is_symbol(text: Str) -> Bool {
  not text.is_empty() and text.bytes.all(letter => letter is 'A'..='Z')
}

// Z comes before AA.
pub fn is_before(a: Str, b: Str) -> Bool { a.size < b.size or (a.size == b.size and a < b) }

fn highest_of(symbols: [Text]) -> Text {
  claim every symbol in symbols { not is_before(result, symbol) }
  claim symbols.is_empty() or symbols.has(result)

  var highest = ""
  for at, symbol in symbols {
    invariant if at == 0 { highest == "" } else { symbols.has(highest) }

    if is_before(highest, symbol) { highest = symbol }
  }

  highest
}

// It counts in letters, so there's no last symbol. The first is the one after "".
fn after(symbol: Str) -> Text {
  claim is_before(symbol, result)

  at = symbol.bytes.find_last_where(letter => letter < 'Z') else return "A".repeat(symbol.size + 1)
  var next: Text = symbol[..at]
  next.push(symbol[at] + 1)
  next + "A".repeat(symbol.size - at - 1)
}
