// Gives out the footnotes' symbols: A to Z, then AA, AB and so on, in order of first use.
import ./timetables { Train }

// Returns a symbol for each train.
pub fn assign(trains: [Train]) -> List<Text> {
  claim result.size == trains.size
  claim every i in 0..trains.size {
    every j in 0..trains.size {
      (result[i] == result[j]) == (trains[i].days == trains[j].days)
    }
  }

  // Each different set of dates is numbered by the first train that has it.
  var numbers = Map<List<Bool>, Size>(), symbols = List<Text>()
  for at, train in trains {
    invariant symbols.size == at
    invariant every _, number in numbers { number < numbers.size }
    invariant every a, m in numbers {
      every b, n in numbers {
        if m == n { a == b }
      }
    }

    invariant every i in 0..at {
      numbers.get(trains[i].days) is some(number) and symbols[i].bytes == letters(number)
    }

    invariant every i in 0..at {
      numbers.get(trains[i].days) is some(number) and rank(symbols[i].bytes) == number + 1
    }

    next = numbers.size
    symbols.push(symbol(numbers.get_or_insert(train.days, next)))
  }

  symbols
}

spec fn letters(number: Int) -> [u8] {
  if number < 0 { [] } else { letters(number / 26 - 1) + [u8('A' + number % 26)] }
}

// Counts A as 1, Z as 26 and AA as 27. It undoes `symbol`, so two numbers never get the same one.
spec fn rank(symbol: [u8]) -> Int {
  last = symbol.last() else return 0
  rank(symbol[..symbol.size - 1]) * 26 + (last - 'A') + 1
}

fn symbol(number: Size) -> Text {
  claim result.bytes == letters(number)
  claim rank(result.bytes) == number + 1

  var text = if number < 26 { "" } else { symbol(number / 26 - 1) }
  text.push('A' + u8(number % 26))
  text
}
