// What one edition of the page passes on to the next.
import big
import ./names
import ./periods { DaySet }
import ./symbols
import ./timetables { Train }

pub data Edition {
  number: big.Integer,  // It has no limit, so any edition can have a next one.
  trains: List<PrintedTrain>,
  retired: List<Text> = [],  // The symbols on its last line, which are no longer in use.
}

pub data PrintedTrain { name: Text, symbol: Text, days: DaySet }

// Symbols and sets of dates go one to one, across these two lists.
pub spec fn agree(some_trains: [PrintedTrain], others: [PrintedTrain]) -> Bool {
  every a in some_trains {
    every b in others { (a.symbol == b.symbol) == (a.days == b.days) }
  }
}

pub spec fn is_consistent(edition: Edition) -> Bool {
  agree(edition.trains, edition.trains)
    and every train in edition.trains { not edition.retired.has(train.symbol) }
}

pub spec fn is_same_train(a: PrintedTrain, b: PrintedTrain) -> Bool {
  names.key(a.name) == names.key(b.name)
}

pub spec fn has_each_train_once(trains: [PrintedTrain]) -> Bool {
  every i, a in trains {
    every j, b in trains { i == j or not is_same_train(a, b) }
  }
}

pub spec fn has_in_row(edition: Edition, symbol: Text) -> Bool {
  any train in edition.trains { train.symbol == symbol }
}

pub spec fn shows(edition: Edition, symbol: Text) -> Bool {
  has_in_row(edition, symbol) or edition.retired.has(symbol)
}

// The page shows this symbol or a later one, so it may have been given out.
pub spec fn has_reached(edition: Edition, symbol: Text) -> Bool {
  (any train in edition.trains { not symbols.is_before(train.symbol, symbol) })
    or any other in edition.retired { not symbols.is_before(other, symbol) }
}

// The earlier page shows this symbol, and neither that page nor the new rows have a later one.
pub spec fn is_highest(symbol: Text, earlier: Edition, in_use: [Text]) -> Bool {
  shows(earlier, symbol)
    and (every train in earlier.trains { not symbols.is_before(symbol, train.symbol) })
    and (every other in earlier.retired { not symbols.is_before(symbol, other) })
    and every other in in_use { not symbols.is_before(symbol, other) }
}

// Dates keep their symbol, new symbols come after all that were given out, and the later page still
// shows how far those went.
pub spec fn follows(later: Edition, earlier: Edition) -> Bool {
  is_consistent(later)
    and agree(earlier.trains, later.trains)
    and (every train in later.trains {
      has_in_row(earlier, train.symbol) or not has_reached(earlier, train.symbol)
    })
    and (every train in earlier.trains { has_reached(later, train.symbol) })
    and (every symbol in earlier.retired { has_reached(later, symbol) })
    and lists_dropped(later, earlier)
}

// The last line has every symbol that's dropped now. Any other on it is the highest so far.
spec fn lists_dropped(later: Edition, earlier: Edition) -> Bool {
  (every train in earlier.trains { shows(later, train.symbol) }) and every symbol in later.retired {
    has_in_row(earlier, symbol)
      or is_highest(symbol, earlier, later.trains.map(train => train.symbol))
  }
}

pub spec fn has_trains(edition: Edition, trains: [Train]) -> Bool {
  edition.trains.size == trains.size and every at, train in trains {
    edition.trains[at].name == train.name and edition.trains[at].days == train.days
  }
}

// However old a poster is, a symbol on it means the same dates in a later edition, or isn't used.
pub proof fn symbols_keep_their_meaning(chain: [Edition], train: PrintedTrain) {
  require chain.size > 0, is_consistent(chain[0]), chain[0].trains.has(train)
  require every at in 1..chain.size { follows(chain[at], chain[at - 1]) }

  spec latest = chain[chain.size - 1]
  claim has_reached(latest, train.symbol)
  claim every other in latest.trains {
    if other.symbol == train.symbol { other.days == train.days }
  }

  if chain.size > 1 { symbols_keep_their_meaning(chain[..chain.size - 1], train) }
}

// A symbol that no row has any more never comes back, even once it's off the last line.
pub proof fn dropped_symbols_stay_dropped(chain: [Edition], train: PrintedTrain) {
  require chain.size > 1, chain[0].trains.has(train), not has_in_row(chain[1], train.symbol)
  require every at in 1..chain.size { follows(chain[at], chain[at - 1]) }

  spec latest = chain[chain.size - 1]
  claim has_reached(latest, train.symbol) and not has_in_row(latest, train.symbol)

  if chain.size > 2 { dropped_symbols_stay_dropped(chain[..chain.size - 1], train) }
}

// What comes before the first edition.
pub fn Edition.blank() -> Edition { Edition { number: big.Integer.from_int(0), trains: [] } }

// The symbols in its rows and on its last line. The highest so far is always among them.
pub fn Edition.shown_symbols(self) -> List<Text> {
  claim every symbol: Text { result.has(symbol) == shows(self, symbol) }

  @trains.map(train => train.symbol) + @retired
}

pub fn Edition.next(self, trains: [Train]) -> Edition {
  proved require is_consistent(self)

  claim has_trains(result, trains)
  claim follows(result, self)
  claim result.number.value() == @number.value() + 1

  in_use = symbols.assign(trains, self)
  Edition {
    number: @number.add_int(1),
    trains: List.filled_by(trains.size, at => PrintedTrain {
      name: trains[at].name,
      symbol: in_use[at],
      days: trains[at].days,
    }),
    retired: symbols.retired(self, in_use),
  }
}
