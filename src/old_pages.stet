// Reads a page that the program printed earlier, from nothing but what's on it.
import big
import ./changes { Alteration, Change, DateList, positions_by_name }
import ./editions { Edition, PrintedTrain, agree, has_each_train_once, is_consistent, shows }
import ./holidays { HolidaySet }
import ./layout
import ./mistakes { mistake }
import ./names
import ./old_rows
import ./periods { DaySet, Period }
import ./reading
import ./symbols

pub fn parse(bytes: [u8], period: Period) -> Edition {
  claim if succeeds { is_consistent(result) and has_each_train_once(result.trains) }
  claim if succeeds {
    any read_ending(_, _, _, _) returned ending { bears_out(result, ending.changes) }
  }

  lines = split_lines(bytes)
  rows_end = end_of_part(lines, 0)
  number = read_validity(lines, rows_end + 1, period)
  expect_line(lines, rows_end + 2, layout.how_to_read)
  key_end = end_of_part(lines, rows_end + 3)
  sets = read_key(lines, rows_end + 3, key_end, period)
  ending = read_ending(lines, key_end, number, period)

  trains = old_rows.read(lines[..rows_end], number.to_int() == 1, sets, period)
  check_trains(trains)
  check_retired(ending.retired, lines.size - 1, trains)
  edition = Edition { number, trains, retired: ending.retired }
  check_changes(ending.changes, ending.changes_at, edition)
  edition
}

const cut_short = "it ends here, so it's cut short or isn't a page that this program printed"

fn split_lines(bytes: [u8]) -> List<Str> {
  pieces = bytes.split('\n').list()
  if not bytes.ends_with("\n") { fail mistake(pieces.size - 1, cut_short) }

  var lines = List<Str>()
  for at, piece in pieces[..pieces.size - 1] {
    text = piece.utf8() else fail mistake(at, "the line isn't UTF-8")
    line = text.trim_suffix("\r")

    // A withdrawn train's name is printed again, so it mustn't be able to break a line.
    if line.chars.any(c => c.is_unsafe_to_print()) {
      fail mistake(at, "the line has a character that can't be printed")
    }

    lines.push(if at == 0 { line.trim_prefix("\u{feff}") } else { line })
  }

  lines
}

// A part of the page ends at a blank line, or where the page does.
fn end_of_part(lines: [Str], start: Int) -> Int {
  start + (lines[start..].find("") else lines.size - start)
}

fn line_at(lines: [Str], at: Int) -> Str {
  lines.get(at) else fail mistake(lines.size - 1, cut_short)
}

fn expect_line(lines: [Str], at: Int, expected: Str) {
  if line_at(lines, at) != expected { fail mistake(at, "expected \"{expected}\"") }
}

// Returns the edition's number.
fn read_validity(lines: [Str], at: Int, period: Period) -> big.Integer {
  (number, text) = split_number(line_at(lines, at))
    else fail mistake(at, "expected an edition number of 2 or more")

  expected = layout.validity(period)
  if text == expected { return number }

  is_other_period = text.starts_with("Valid ") and text.cut('.').1 == expected.cut('.').1
  reason = if is_other_period { "the page is for another period: " } else { "" }
  fail mistake(at, "{reason}expected \"{expected}\"")
}

// A page without an edition number is edition 1.
fn split_number(line: Str) -> (big.Integer, Str)? {
  numbered = line.strip_prefix("Edition ") else return (big.Integer.from_int(1), line)
  (digits, rest) = numbered.cut_text(". ")
  if digits.get(0) is not some('1'..='9') or digits == "1" { return none }
  (try big.Integer.parse_decimal(digits, max_digits: digits.size), try rest)
}

fn read_key(lines: [Str], start: Int, end: Int, period: Period) -> List<HolidaySet> {
  var sets = List<HolidaySet>(), taken = Set<Text>()
  for at in start..end {
    set = read_set(lines[at], period) else fail mistake(at, "expected a holiday set and its dates")
    if not taken.add(names.key(set.name)) { fail mistake(at, "\"{set.name}\" is listed twice") }
    sets.push(set)
  }

  sets
}

fn read_set(line: Str, period: Period) -> HolidaySet? {
  (name, dates) = try split_name(line)
  HolidaySet.of(name, try reading.read_dates(dates, period))
}

// Splits "NAME: REST". A name may have a colon, as in "the 08:15", but the rest never does.
fn split_name(line: Str) -> (Str, Str)? {
  (name, rest) = line.cut_last_text(": ")
  if names.key(name).is_empty() { return none }
  (name, try rest)
}

// All that follows the key. A first edition has no changes, and lists no symbols.
type Ending {
  changes: List<Change>,
  changes_at: Size,  // The position of the first change's line.
  retired: List<Text>,
}

fn read_ending(lines: [Str], key_end: Int, number: big.Integer, period: Period) -> Ending {
  if number.to_int() == 1 {
    if key_end < lines.size {
      fail mistake(key_end, "expected the page to end after its key")
    }

    return Ending { changes: [], changes_at: key_end, retired: [] }
  }

  expect_line(lines, key_end + 1, layout.changes_heading(number))
  changes_at = key_end + 2
  var at = changes_at, changes = List<Change>()
  while read_change(line_at(lines, at), period) is some(change) {
    changes.push(change)
    at += 1
  }

  if changes.is_empty() {
    expect_line(lines, at, layout.no_changes)
    at += 1
  }

  retired = read_retired(line_at(lines, at))
    else fail mistake(at, "expected a train's change, or the symbols that are no longer in use")

  if at + 1 < lines.size {
    fail mistake(at + 1, "expected the page to end after its changes")
  }

  Ending { changes, changes_at, retired }
}

fn read_change(line: Str, period: Period) -> Change? {
  (name, change) = try split_name(line)
  if change.strip_prefix("new, ") is some(symbol) { return :added(name, try read_symbol(symbol)) }
  if change.strip_prefix("withdrawn, was ") is some(symbol) {
    return :withdrawn(name, try read_symbol(symbol))
  }

  (before_losses, losses) = change.cut_text("; loses ")
  (both_symbols, gains) = before_losses.cut_text("; gains ")
  (was, now) = both_symbols.cut_text(" is now ")
  if gains is none and losses is none { return none }
  :altered(name, Alteration {
    old_symbol: try read_symbol(was),
    new_symbol: try read_symbol(try now),
    gains: if gains is some(text) { try read_date_list(text, period) } else { none },
    losses: if losses is some(text) { try read_date_list(text, period) } else { none },
  })
}

fn read_date_list(text: Str, period: Period) -> DateList? {
  DateList { days: try reading.read_dates(text, period), text }
}

fn read_symbol(text: Str) -> Text? {
  if symbols.is_symbol(text) { text } else { none }
}

fn read_retired(line: Str) -> List<Text>? {
  list = try line.strip_prefix(layout.retired_label)
  if list == "none" { return [] }
  retired = list.split_text(", ").map(symbol => "{symbol}")
  if retired.all(symbol => symbols.is_symbol(symbol)) { retired } else { none }
}

// The rows are at the top of the page, so a train's position is also its line's.
fn check_trains(trains: [PrintedTrain]) {
  claim if succeeds { agree(trains, trains) and has_each_train_once(trains) }

  var by_name = Map<Text, Int>(), by_symbol = Map<Text, Int>(), by_days = Map<DaySet, Int>()
  for at, train in trains {
    invariant every i in 0..at { by_name.get(names.key(trains[i].name)) == i }
    invariant every _, first in by_symbol { 0 <= first < at }
    invariant every _, first in by_days { 0 <= first < at }
    invariant every i in 0..at {
      by_symbol.get(trains[i].symbol) is some(first) and trains[first].days == trains[i].days
    }

    invariant every i in 0..at {
      by_days.get(trains[i].days) is some(first) and trains[first].symbol == trains[i].symbol
    }

    same_name = by_name.get_or_insert(names.key(train.name), at)
    if same_name != at {
      fail mistake(at, "\"{train.name}\" is also on line {same_name + 1}")
    }

    same_symbol = by_symbol.get_or_insert(train.symbol, at)
    if trains[same_symbol].days != train.days {
      fail mistake(at, "{train.symbol} stands for other dates on line {same_symbol + 1}")
    }

    same_days = by_days.get_or_insert(train.days, at)
    if trains[same_days].symbol != train.symbol {
      fail mistake(at, "the same dates have another symbol on line {same_days + 1}")
    }
  }
}

fn check_retired(retired: [Text], retired_at: Int, trains: [PrintedTrain]) {
  claim succeeds == every train in trains { not retired.has(train.symbol) }

  unused = Set.of(retired)
  if trains.find_where(train => unused.has(train.symbol)) is some(at) {
    fail mistake(at, "{trains[at].symbol} is no longer in use, according to line {retired_at + 1}")
  }
}

// No train is listed twice, and the rest of the page agrees with each change.
spec fn bears_out(edition: Edition, changes: [Change]) -> Bool {
  every i, change in changes {
    (every j in 0..i { names.key(changes[j].name()) != names.key(change.name()) })
      and fits(change, edition)
  }
}

// The train is in the rows as its change says, and its old symbol is still on the page.
spec fn fits(change: Change, edition: Edition) -> Bool {
  match change {
    :added(name, symbol) => any train in edition.trains {
      names.key(train.name) == names.key(name) and train.symbol == symbol
    }
    :altered(name, how) => shows(edition, how.old_symbol) and any train in edition.trains {
      names.key(train.name) == names.key(name)
        and train.symbol == how.new_symbol
        and fits_dates(how, train.days)
    }
    :withdrawn(name, symbol) => shows(edition, symbol)
      and every train in edition.trains { names.key(train.name) != names.key(name) }
  }
}

// The days have all the gains and none of the losses.
spec fn fits_dates(how: Alteration, days: [Bool]) -> Bool {
  every at, runs in days {
    (if how.gains is some(gains) and gains.days.get(at) == true { runs })
      and if how.losses is some(losses) and losses.days.get(at) == true { not runs }
  }
}

// A page that has lost a row, or a symbol on its last line, would let that symbol go to other
// dates.
fn check_changes(changes: [Change], changes_at: Size, edition: Edition) {
  proved require has_each_train_once(edition.trains)

  claim succeeds == bears_out(edition, changes)

  rows = positions_by_name(edition.trains)
  shown = Set.of(edition.shown_symbols())
  var listed = Map<Text, Int>()
  for index, change in changes {
    invariant bears_out(edition, changes[..index])
    invariant every i in 0..index { listed.has(names.key(changes[i].name())) }
    invariant every key, _ in listed {
      any i in 0..index { names.key(changes[i].name()) == key }
    }

    at = changes_at + index
    key = names.key(change.name())
    if listed.get(key) is some(earlier) {
      fail mistake(at, "\"{change.name()}\" is also on line {earlier + 1}")
    }

    listed[key] = at
    match rows.get(key) {
      some(row) => check_row(change, at, edition.trains[row], row)
      none => if change is not :withdrawn(_, _) {
        fail mistake(at, "\"{change.name()}\" has no row")
      }
    }

    if old_symbol(change) is some(symbol) and not shown.has(symbol) {
      fail mistake(at, "{symbol} is neither in a row nor on the last line")
    }
  }
}

// The change is on the line at `at`, and its train on the one at `row`.
fn check_row(change: Change, at: Int, train: PrintedTrain, row: Int) {
  claim succeeds == match change {
    :added(_, symbol) => train.symbol == symbol
    :altered(_, how) => train.symbol == how.new_symbol and fits_dates(how, train.days)
    :withdrawn(_, _) => false
  }

  if new_symbol(change) != train.symbol {
    fail mistake(at, "\"{change.name()}\" has {train.symbol} on line {row + 1}")
  }

  :altered(_, how) = change else return
  for day, runs in train.days {
    if (if runs { how.losses } else { how.gains }) is some(ruled_out) and ruled_out.days[day] {
      fail mistake(at, "these gains and losses don't fit the dates on line {row + 1}")
    }
  }
}

fn old_symbol(change: Change) -> Str? {
  match change {
    :added(_, _) => none
    :altered(_, how) => how.old_symbol
    :withdrawn(_, symbol) => symbol
  }
}

fn new_symbol(change: Change) -> Str? {
  match change {
    :added(_, symbol) => symbol
    :altered(_, how) => how.new_symbol
    :withdrawn(_, _) => none
  }
}
