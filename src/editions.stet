// What one edition of the page passes on to the next.
import big
import ./names
import ./periods { DaySet }
import ./symbols
import ./timetables { Train }

pub data Edition {
  number: big.Integer,  // It has no limit, so any edition can have a next one.
  trains: List<PrintedTrain>,
  retired: List<Text> = [],  // The symbols that are no longer in use.
}

pub data PrintedTrain { name: Text, symbol: Text, days: DaySet }

// Symbols and sets of dates go one to one, across these two lists.
pub spec fn agree(some_trains: [PrintedTrain], others: [PrintedTrain]) -> Bool {
  every a in some_trains {
    every b in others { (a.symbol == b.symbol) == (a.days == b.days) }
  }
}

pub spec fn is_consistent(edition: Edition) -> Bool {
  agree(edition.trains, edition.trains)
    and every train in edition.trains { not edition.retired.has(train.symbol) }
}

pub spec fn is_same_train(a: PrintedTrain, b: PrintedTrain) -> Bool {
  names.key(a.name) == names.key(b.name)
}

pub spec fn has_each_train_once(trains: [PrintedTrain]) -> Bool {
  every i, a in trains {
    every j, b in trains { i == j or not is_same_train(a, b) }
  }
}

pub spec fn has_used(edition: Edition, symbol: Text) -> Bool {
  edition.retired.has(symbol) or any train in edition.trains { train.symbol == symbol }
}

// Dates keep their symbol, and just the symbols that have been dropped are no longer in use.
pub spec fn follows(later: Edition, earlier: Edition) -> Bool {
  is_consistent(later)
    and agree(earlier.trains, later.trains)
    and (every train in earlier.trains { has_used(later, train.symbol) })
    and (every symbol in earlier.retired { later.retired.has(symbol) })
    and every symbol in later.retired { has_used(earlier, symbol) }
}

pub spec fn has_trains(edition: Edition, trains: [Train]) -> Bool {
  edition.trains.size == trains.size and every at, train in trains {
    edition.trains[at].name == train.name and edition.trains[at].days == train.days
  }
}

// However old a poster is, a symbol on it means the same dates in a later edition, or isn't used.
pub proof fn symbols_keep_their_meaning(chain: [Edition], train: PrintedTrain) {
  require chain.size > 0, is_consistent(chain[0]), chain[0].trains.has(train)
  require every at in 1..chain.size { follows(chain[at], chain[at - 1]) }

  spec latest = chain[chain.size - 1]
  claim has_used(latest, train.symbol)
  claim every other in latest.trains {
    if other.symbol == train.symbol { other.days == train.days }
  }

  if chain.size > 1 { symbols_keep_their_meaning(chain[..chain.size - 1], train) }
}

// What comes before the first edition.
pub fn Edition.blank() -> Edition { Edition { number: big.Integer.from_int(0), trains: [] } }

// Every symbol that this edition or an earlier one has used.
pub fn Edition.used_symbols(self) -> List<Text> {
  claim every symbol: Text { result.has(symbol) == has_used(self, symbol) }

  @trains.map(train => train.symbol) + @retired
}

pub fn Edition.next(self, trains: [Train]) -> Edition {
  proved require is_consistent(self)

  claim has_trains(result, trains)
  claim follows(result, self)
  claim result.number.value() == @number.value() + 1

  in_use = symbols.assign(trains, self)
  Edition {
    number: @number.add_int(1),
    trains: List.filled_by(trains.size, at => PrintedTrain {
      name: trains[at].name,
      symbol: in_use[at],
      days: trains[at].days,
    }),
    retired: symbols.retired(self, in_use),
  }
}
