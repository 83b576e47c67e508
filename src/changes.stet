// Finds what became of each train between two editions.
import ./clauses { Span, spans_of }
import ./editions { PrintedTrain, has_each_train_once, is_same_train }
import ./names
import ./periods { Period }
import ./reading
import ./wording

pub type Change =
  | added(name: Text, symbol: Text)
  | altered(name: Text, Alteration)
  | withdrawn(name: Text, symbol: Text)

// The gains or the losses are none if there aren't any.
pub data Alteration { old_symbol: Text, new_symbol: Text, gains: DateList?, losses: DateList? }

// Some dates and ranges, and the same in the key's words.
pub data DateList { spans: List<Span>, text: Text }

pub fn Change.name(self) -> Str {
  match self {
    :added(name, _) | :altered(name, _) | :withdrawn(name, _) => name
  }
}

// No new, changed or withdrawn train goes unlisted, and nothing else is listed.
pub spec fn are_changes(
  listed: [Change],
  earlier: [PrintedTrain],
  later: [PrintedTrain],
  period: Period,
) -> Bool {
  opaque

  (every now in later { is_covered(now, listed, earlier, period) })
    and (every was in earlier {
      is_in(was, later) or listed.has(:withdrawn(was.name, was.symbol))
    })
    and every change in listed { is_true(change, earlier, later, period) }
}

spec fn is_in(train: PrintedTrain, trains: [PrintedTrain]) -> Bool {
  any other in trains { is_same_train(train, other) }
}

spec fn is_covered(
  now: PrintedTrain,
  listed: [Change],
  earlier: [PrintedTrain],
  period: Period,
) -> Bool {
  (is_in(now, earlier) or listed.has(:added(now.name, now.symbol))) and every was in earlier {
    if is_same_train(was, now) and was.days != now.days {
      any change in listed {
        change is :altered(name, how) and name == now.name and leads(how, was, now, period)
      }
    }
  }
}

spec fn is_true(
  change: Change,
  earlier: [PrintedTrain],
  later: [PrintedTrain],
  period: Period,
) -> Bool {
  match change {
    :added(name, symbol) => any now in later {
      now.name == name and now.symbol == symbol and not is_in(now, earlier)
    }
    :withdrawn(name, symbol) => any was in earlier {
      was.name == name and was.symbol == symbol and not is_in(was, later)
    }
    :altered(name, how) => any now in later {
      any was in earlier {
        now.name == name
          and is_same_train(was, now)
          and was.days != now.days
          and leads(how, was, now, period)
      }
    }
  }
}

// The old dates, with the gains and without the losses, are the new dates. A gain is never a date
// that the train had, nor a loss one that it didn't.
spec fn leads(how: Alteration, was: PrintedTrain, now: PrintedTrain, period: Period) -> Bool {
  how.old_symbol == was.symbol
    and how.new_symbol == now.symbol
    and has_dates(how.gains, period)
    and has_dates(how.losses, period)
    and was.days.size == period.days.size
    and now.days.size == period.days.size
    and every at in 0..period.days.size {
      now.days[at]
          == ((was.days[at] or says(how.gains, at, period)) and not says(how.losses, at, period))
        and not says(if was.days[at] { how.gains } else { how.losses }, at, period)
    }
}

// If there are words at all, they read back as at least one date.
spec fn has_dates(dates: DateList?, period: Period) -> Bool {
  list = dates else return true
  reading.read_dates(list.text, period) is some(days) and days.has(true)
}

spec fn says(dates: DateList?, at: Int, period: Period) -> Bool {
  dates is some(list)
    and reading.read_dates(list.text, period) is some(days)
    and days.get(at) == true
}

pub fn between(earlier: [PrintedTrain], later: [PrintedTrain], period: Period) -> List<Change> {
  proved require has_each_train_once(earlier)

  claim are_changes(result, earlier, later, period)

  earlier_positions = positions_by_name(earlier)
  later_positions = positions_by_name(later)
  var found = List<Change>()
  for index, train in later {
    invariant every i in 0..index { is_covered(later[i], found, earlier, period) }
    invariant every change in found { is_true(change, earlier, later, period) }

    match earlier_positions.get(names.key(train.name)) {
      none => found.push(:added(train.name, train.symbol))
      some(at) => if earlier[at].days != train.days {
        found.push(:altered(train.name, alteration(earlier[at], train, period)))
      }
    }
  }

  for index, train in earlier {
    invariant every now in later { is_covered(now, found, earlier, period) }
    invariant every change in found { is_true(change, earlier, later, period) }
    invariant every i in 0..index {
      is_in(earlier[i], later) or found.has(:withdrawn(earlier[i].name, earlier[i].symbol))
    }

    if not later_positions.has(names.key(train.name)) {
      found.push(:withdrawn(train.name, train.symbol))
    }
  }

  found
}

pub fn positions_by_name(trains: [PrintedTrain]) -> Map<Text, Size> {
  claim every train in trains { result.has(names.key(train.name)) }
  claim every key, at in result { at < trains.size and names.key(trains[at].name) == key }

  var positions = Map<Text, Size>()
  for at, train in trains { positions[names.key(train.name)] = at }
  positions
}

fn alteration(was: PrintedTrain, now: PrintedTrain, period: Period) -> Alteration {
  claim leads(result, was, now, period)

  Alteration {
    old_symbol: was.symbol,
    new_symbol: now.symbol,
    gains: dates_only_in(now.days, was.days, period),
    losses: dates_only_in(was.days, now.days, period),
  }
}

fn dates_only_in(days: [Bool], other: [Bool], period: Period) -> DateList? {
  require days.size == period.size(), other.size == period.size()

  claim every at in 0..days.size { says(result, at, period) == (days[at] and not other[at]) }
  claim has_dates(result, period)

  difference = List.filled_by(period.size(), at => days[at] and not other[at])
  if not difference.has(true) { return none }
  spans = spans_of(difference)
  text = wording.spans_text(spans, period)

  // As with a footnote, the words aren't proved, so they're read back.
  if reading.read_dates(text, period) != difference {
    panic("a train's gains or losses don't read back as their dates")
  }

  DateList { spans, text }
}
