// Finds what became of each train between two editions.
import ./clauses { spans_of }
import ./editions { PrintedTrain }
import ./names
import ./periods { Period }
import ./reading
import ./wording

pub type Change =
  | added(name: Text, symbol: Text)
  | altered(name: Text, Alteration)
  | withdrawn(name: Text, symbol: Text)

// The gains and losses are dates in the key's words, or none if there aren't any.
pub data Alteration { old_symbol: Text, new_symbol: Text, gains: Text?, losses: Text? }

pub fn between(earlier: [PrintedTrain], later: [PrintedTrain], period: Period) -> List<Change> {
  earlier_positions = positions_by_name(earlier)
  later_positions = positions_by_name(later)
  var found = List<Change>()
  for train in later {
    match earlier_positions.get(names.key(train.name)) {
      none => found.push(:added(train.name, train.symbol))
      some(at) => if earlier[at].days != train.days {
        found.push(:altered(train.name, alteration(earlier[at], train, period)))
      }
    }
  }

  for train in earlier {
    if not later_positions.has(names.key(train.name)) {
      found.push(:withdrawn(train.name, train.symbol))
    }
  }

  found
}

fn positions_by_name(trains: [PrintedTrain]) -> Map<Text, Size> {
  var positions = Map<Text, Size>()
  for at, train in trains { positions[names.key(train.name)] = at }
  positions
}

fn alteration(was: PrintedTrain, now: PrintedTrain, period: Period) -> Alteration {
  Alteration {
    old_symbol: was.symbol,
    new_symbol: now.symbol,
    gains: dates_only_in(now.days, was.days, period),
    losses: dates_only_in(was.days, now.days, period),
  }
}

fn dates_only_in(days: [Bool], other: [Bool], period: Period) -> Text? {
  difference = List.filled_by(period.size(), at => days[at] and not other[at])
  if not difference.has(true) { return none }
  dates = wording.spans_text(spans_of(difference), period)

  // As with a footnote, the words aren't proved, so they're read back.
  if reading.read_dates(dates, period) != difference {
    panic("a train's gains or losses don't read back as their dates")
  }

  dates
}
