// Checks an old page against itself, once it has been read.
import ./changes { Alteration, Change, DateList, positions_by_name }
import ./editions { Edition, PrintedTrain, agree, has_each_train_once, has_symbol, is_consistent }
import ./mistakes { mistake }
import ./names
import ./periods { DaySet }

// Fails at the first contradiction. The positions of the first change's line, and of the last line,
// are for the message.
pub fn check(edition: Edition, changes: [Change], changes_at: Size, last_line_at: Size) {
  claim if succeeds {
    is_consistent(edition) and has_each_train_once(edition.trains) and bears_out(edition, changes)
  }

  check_trains(edition.trains)
  check_last_line(edition.last_line, last_line_at, edition.trains)
  check_changes(changes, changes_at, edition)
}

// The rows are at the top of the page, so a train's position is also its line's.
fn check_trains(trains: [PrintedTrain]) {
  claim if succeeds { agree(trains, trains) and has_each_train_once(trains) }

  var by_name = Map<Text, Int>(), by_symbol = Map<Text, Int>(), by_days = Map<DaySet, Int>()
  for at, train in trains {
    invariant every i in 0..at { by_name.get(names.key(trains[i].name)) == i }
    invariant every _, first in by_symbol { 0 <= first < at }
    invariant every _, first in by_days { 0 <= first < at }
    invariant every i in 0..at {
      by_symbol.get(trains[i].symbol) is some(first) and trains[first].days == trains[i].days
    }

    invariant every i in 0..at {
      by_days.get(trains[i].days) is some(first) and trains[first].symbol == trains[i].symbol
    }

    same_name = by_name.get_or_insert(names.key(train.name), at)
    if same_name != at {
      fail mistake(at, "\"{train.name}\" is also on line {same_name + 1}")
    }

    same_symbol = by_symbol.get_or_insert(train.symbol, at)
    if trains[same_symbol].days != train.days {
      fail mistake(at, "{train.symbol} stands for other dates on line {same_symbol + 1}")
    }

    same_days = by_days.get_or_insert(train.days, at)
    if trains[same_days].symbol != train.symbol {
      fail mistake(at, "the same dates have another symbol on line {same_days + 1}")
    }
  }
}

fn check_last_line(last_line: [Text], last_line_at: Int, trains: [PrintedTrain]) {
  claim succeeds == every train in trains { not last_line.has(train.symbol) }

  unused = Set.of(last_line)
  if trains.find_where(train => unused.has(train.symbol)) is some(at) {
    fail mistake(
      at,
      "{trains[at].symbol} is no longer in use, according to line {last_line_at + 1}",
    )
  }
}

// No train is listed twice, and the rest of the page agrees with each change.
pub spec fn bears_out(edition: Edition, changes: [Change]) -> Bool {
  every i, change in changes {
    (every j in 0..i { names.key(changes[j].name()) != names.key(change.name()) })
      and fits(change, edition)
  }
}

// The train is in the rows as its change says, and its old symbol is still on the page.
spec fn fits(change: Change, edition: Edition) -> Bool {
  match change {
    :added(name, symbol) => any train in edition.trains {
      names.key(train.name) == names.key(name) and train.symbol == symbol
    }
    :altered(name, how) => has_symbol(edition, how.old_symbol) and any train in edition.trains {
      names.key(train.name) == names.key(name)
        and train.symbol == how.new_symbol
        and fits_dates(how, train.days)
    }
    :withdrawn(name, symbol) => has_symbol(edition, symbol)
      and every train in edition.trains { names.key(train.name) != names.key(name) }
  }
}

// The days have all the gains and none of the losses.
spec fn fits_dates(how: Alteration, days: [Bool]) -> Bool {
  every at, runs in days {
    (if lists(how.gains, at) { runs }) and if lists(how.losses, at) { not runs }
  }
}

spec fn lists(dates: DateList?, at: Int) -> Bool {
  dates is some(list) and any span in list.spans { span.first <= at <= span.last }
}

// A page that has lost a row, or a symbol on its last line, would let that symbol go to other
// dates.
fn check_changes(changes: [Change], changes_at: Size, edition: Edition) {
  proved require has_each_train_once(edition.trains)

  claim succeeds == bears_out(edition, changes)

  rows = positions_by_name(edition.trains)
  on_page = Set.of(edition.all_symbols())
  var listed = Map<Text, Int>()
  for index, change in changes {
    invariant bears_out(edition, changes[..index])
    invariant every i in 0..index { listed.has(names.key(changes[i].name())) }
    invariant every key, _ in listed {
      any i in 0..index { names.key(changes[i].name()) == key }
    }

    at = changes_at + index
    key = names.key(change.name())
    if listed.get(key) is some(earlier) {
      fail mistake(at, "\"{change.name()}\" is also on line {earlier + 1}")
    }

    listed[key] = at
    match rows.get(key) {
      some(row) => check_row(change, at, edition.trains[row], row)
      none => if change is not :withdrawn(_, _) {
        fail mistake(at, "\"{change.name()}\" has no row")
      }
    }

    if old_symbol(change) is some(symbol) and not on_page.has(symbol) {
      fail mistake(at, "{symbol} is neither in a row nor on the last line")
    }
  }
}

// The change is on the line at `at`, and its train on the one at `row`.
fn check_row(change: Change, at: Int, train: PrintedTrain, row: Int) {
  claim succeeds == match change {
    :added(_, symbol) => train.symbol == symbol
    :altered(_, how) => train.symbol == how.new_symbol and fits_dates(how, train.days)
    :withdrawn(_, _) => false
  }

  if new_symbol(change) != train.symbol {
    fail mistake(at, "\"{change.name()}\" has {train.symbol} on line {row + 1}")
  }

  :altered(_, how) = change else return
  if days_on(how.gains, train.days).has(false) or days_on(how.losses, train.days).has(true) {
    fail mistake(at, "these gains and losses don't fit the dates on line {row + 1}")
  }
}

// Returns whether the train runs, for each of these dates.
fn days_on(dates: DateList?, days: [Bool]) -> List<Bool> {
  list = dates else return []
  list.spans.flat_map(span => days[span.first..span.last + 1])
}

fn old_symbol(change: Change) -> Str? {
  match change {
    :added(_, _) => none
    :altered(_, how) => how.old_symbol
    :withdrawn(_, symbol) => symbol
  }
}

fn new_symbol(change: Change) -> Str? {
  match change {
    :added(_, symbol) => symbol
    :altered(_, how) => how.new_symbol
    :withdrawn(_, _) => none
  }
}
