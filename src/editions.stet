// What one edition of the page passes on to the next: which symbols its trains get, and which are
// on its last line.
import big
import ./names
import ./periods { DaySet }
import ./symbols { highest_of, is_before }
import ./timetables { Train }

pub data Edition {
  number: big.Integer,  // It has no limit, so any edition can have a next one.
  trains: List<PrintedTrain>,
  last_line: List<Text> = [],  // The symbols that it lists as no longer in use.
}

pub data PrintedTrain { name: Text, symbol: Text, days: DaySet }

// Symbols and sets of dates go one to one, across these two lists.
pub spec fn agree(some_trains: [PrintedTrain], others: [PrintedTrain]) -> Bool {
  every a in some_trains {
    every b in others { (a.symbol == b.symbol) == (a.days == b.days) }
  }
}

pub spec fn is_consistent(edition: Edition) -> Bool {
  agree(edition.trains, edition.trains)
    and every train in edition.trains { not edition.last_line.has(train.symbol) }
}

pub spec fn is_same_train(a: PrintedTrain, b: PrintedTrain) -> Bool {
  names.key(a.name) == names.key(b.name)
}

pub spec fn has_each_train_once(trains: [PrintedTrain]) -> Bool {
  every i, a in trains {
    every j, b in trains { i == j or not is_same_train(a, b) }
  }
}

spec fn has_in_row(edition: Edition, symbol: Text) -> Bool {
  any train in edition.trains { train.symbol == symbol }
}

pub spec fn has_symbol(edition: Edition, symbol: Text) -> Bool {
  has_in_row(edition, symbol) or edition.last_line.has(symbol)
}

// The page shows this symbol or a later one, so it may have been given out.
spec fn has_reached(edition: Edition, symbol: Text) -> Bool {
  (any train in edition.trains { not is_before(train.symbol, symbol) })
    or any other in edition.last_line { not is_before(other, symbol) }
}

// Dates keep their symbol, new symbols come after all that were given out, and the later page still
// shows how far those went.
pub spec fn follows(later: Edition, earlier: Edition) -> Bool {
  is_consistent(later)
    and agree(earlier.trains, later.trains)
    and (every train in later.trains {
      has_in_row(earlier, train.symbol) or not has_reached(earlier, train.symbol)
    })
    and (every train in earlier.trains { has_reached(later, train.symbol) })
    and (every symbol in earlier.last_line { has_reached(later, symbol) })
    and lists_dropped(later, earlier)
}

pub spec fn has_trains(edition: Edition, trains: [Train]) -> Bool {
  edition.trains.size == trains.size and every at, train in trains {
    edition.trains[at].name == train.name and edition.trains[at].days == train.days
  }
}

// However old a poster is, a symbol on it means the same dates in a later edition, or isn't used.
pub proof fn symbols_keep_their_meaning(chain: [Edition], train: PrintedTrain) {
  require chain.size > 0, is_consistent(chain[0]), chain[0].trains.has(train)
  require every at in 1..chain.size { follows(chain[at], chain[at - 1]) }

  spec latest = chain[chain.size - 1]
  claim has_reached(latest, train.symbol)
  claim every other in latest.trains {
    if other.symbol == train.symbol { other.days == train.days }
  }

  if chain.size > 1 { symbols_keep_their_meaning(chain[..chain.size - 1], train) }
}

// A symbol that no row has any more never comes back, even once it's off the last line.
pub proof fn dropped_symbols_stay_dropped(chain: [Edition], train: PrintedTrain) {
  require chain.size > 1, chain[0].trains.has(train), not has_in_row(chain[1], train.symbol)
  require every at in 1..chain.size { follows(chain[at], chain[at - 1]) }

  spec latest = chain[chain.size - 1]
  claim has_reached(latest, train.symbol) and not has_in_row(latest, train.symbol)

  if chain.size > 2 { dropped_symbols_stay_dropped(chain[..chain.size - 1], train) }
}

// What comes before the first edition.
pub fn Edition.blank() -> Edition { Edition { number: big.Integer.from_int(0), trains: [] } }

// The symbols in its rows and on its last line. The highest so far is always among them.
pub fn Edition.all_symbols(self) -> List<Text> {
  claim every symbol: Text { result.has(symbol) == has_symbol(self, symbol) }

  @trains.map(train => train.symbol) + @last_line
}

pub fn Edition.next(self, trains: [Train]) -> Edition {
  proved require is_consistent(self)

  claim has_trains(result, trains)
  claim follows(result, self)
  claim result.number.value() == @number.value() + 1

  in_use = assign_symbols(trains, self)
  Edition {
    number: @number.add_int(1),
    trains: List.filled_by(trains.size, at => PrintedTrain {
      name: trains[at].name,
      symbol: in_use[at],
      days: trains[at].days,
    }),
    last_line: last_line_after(self, in_use),
  }
}

// Returns a symbol for each train. Dates keep the one that they had in the previous edition, and
// other dates get one that has never been used, in order of first use.
fn assign_symbols(trains: [Train], previous: Edition) -> List<Text> {
  proved require is_consistent(previous)

  claim result.size == trains.size
  claim every i in 0..trains.size {
    every j in 0..trains.size {
      (result[i] == result[j]) == (trains[i].days == trains[j].days)
    }
  }

  claim every at, train in trains {
    every earlier in previous.trains {
      (result[at] == earlier.symbol) == (train.days == earlier.days)
    }
  }

  claim every symbol in result {
    has_in_row(previous, symbol) or not has_reached(previous, symbol)
  }

  var given = Map.of(previous.trains, train => (train.days, train.symbol))
  var highest = highest_of(previous.all_symbols()), assigned = List<Text>()
  for at, train in trains {
    invariant assigned.size == at
    invariant every _, symbol in given { not is_before(highest, symbol) }
    invariant every a, m in given {
      every b, n in given {
        if m == n { a == b }
      }
    }

    invariant every earlier in previous.trains { given.get(earlier.days) == earlier.symbol }
    invariant every symbol in previous.last_line { not is_before(highest, symbol) }
    invariant every _, symbol in given {
      has_in_row(previous, symbol) or not has_reached(previous, symbol)
    }

    invariant every i in 0..at { given.get(trains[i].days) == assigned[i] }

    if not given.has(train.days) {
      highest = symbols.after(highest)
      given[train.days] = highest
    }

    assigned.push(given[train.days])
  }

  assigned
}

// The last line has every symbol that's dropped now. Any other on it is the highest so far.
spec fn lists_dropped(later: Edition, earlier: Edition) -> Bool {
  (every train in earlier.trains { has_symbol(later, train.symbol) })
    and every symbol in later.last_line {
      has_in_row(earlier, symbol)
        or is_highest(symbol, earlier, later.trains.map(train => train.symbol))
    }
}

// The earlier page shows this symbol, and neither that page nor the new rows have a later one.
spec fn is_highest(symbol: Text, earlier: Edition, in_use: [Text]) -> Bool {
  has_symbol(earlier, symbol)
    and (every train in earlier.trains { not is_before(symbol, train.symbol) })
    and (every other in earlier.last_line { not is_before(symbol, other) })
    and every other in in_use { not is_before(symbol, other) }
}

// Returns, in order, the symbols for the last line: those that are dropped now, and the highest so
// far if no row has it. The next edition has nothing else to tell it where new symbols begin.
fn last_line_after(previous: Edition, in_use: [Text]) -> List<Text> {
  claim every symbol: Text {
    result.has(symbol)
      == (not in_use.has(symbol)
        and (has_in_row(previous, symbol) or is_highest(symbol, previous, in_use)))
  }

  // Whichever symbol has been given out, the new page shows it or a later one.
  claim every symbol: Text {
    if has_reached(previous, symbol) {
      any other in in_use + result { not is_before(other, symbol) }
    }
  }

  var candidates = Set.of(previous.trains.map(train => train.symbol))
  highest = highest_of(previous.all_symbols() + in_use)
  prove if previous.last_line.has(highest) { is_highest(highest, previous, in_use) }
  if previous.last_line.has(highest) { candidates.add(highest) }

  var listed = candidates.difference(Set.of(in_use)).keys()
  listed.sort_with((a, b) => is_before(a, b))
  prove previous.all_symbols().is_empty() or (in_use + listed).has(highest)
  listed
}
