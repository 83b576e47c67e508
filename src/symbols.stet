// Gives out the footnotes' symbols: A to Z, then AA, AB and so on, in order of first use.
import ./periods { DaySet }
import ./timetables { Train }

// Returns a symbol for each train.
pub fn assign(trains: [Train]) -> List<Text> {
  claim result.size == trains.size
  claim every i in 0..trains.size {
    every j in 0..trains.size {
      (result[i] == result[j]) == (trains[i].days == trains[j].days)
    }
  }

  var given = Map<DaySet, Text>(), highest = "", symbols = List<Text>()
  for at, train in trains {
    invariant symbols.size == at
    invariant every _, symbol in given { not is_before(highest, symbol) }
    invariant every a, m in given {
      every b, n in given {
        if m == n { a == b }
      }
    }

    invariant every i in 0..at { given.get(trains[i].days) == symbols[i] }

    if not given.has(train.days) {
      highest = after(highest)
      given[train.days] = highest
    }

    symbols.push(given[train.days])
  }

  symbols
}

pub fn is_symbol(text: Str) -> Bool {
  not text.is_empty() and text.bytes.all(letter => letter is 'A'..='Z')
}

// Z comes before AA.
pub fn is_before(a: Str, b: Str) -> Bool { a.size < b.size or (a.size == b.size and a < b) }

// It counts in letters, so there's no last symbol. The first is the one after "".
fn after(symbol: Str) -> Text {
  claim is_before(symbol, result)

  at = symbol.bytes.find_last_where(letter => letter < 'Z') else return "A".repeat(symbol.size + 1)
  var next: Text = symbol[..at]
  next.push(symbol[at] + 1)
  next + "A".repeat(symbol.size - at - 1)
}
