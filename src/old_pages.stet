// Reads a page that the program printed earlier, from nothing but what's on it.
import big
import ./changes { positions_by_name }
import ./editions { Edition, PrintedTrain, agree, has_each_train_once, is_consistent, shows }
import ./holidays { HolidaySet }
import ./layout
import ./mistakes { mistake }
import ./names
import ./old_rows
import ./periods { DaySet, Period }
import ./reading
import ./symbols

pub fn parse(bytes: [u8], period: Period) -> Edition {
  claim if succeeds { is_consistent(result) and has_each_train_once(result.trains) }
  claim if succeeds {
    any read_changes(_, _, _, _) returned ending { bears_out(result, ending.0) }
  }

  lines = split_lines(bytes)
  rows_end = end_of_part(lines, 0)
  number = read_validity(lines, rows_end + 1, period)
  expect_line(lines, rows_end + 2, layout.how_to_read)
  key_end = end_of_part(lines, rows_end + 3)
  sets = read_key(lines, rows_end + 3, key_end, period)
  (listed, retired) = read_changes(lines, key_end, number, period)

  trains = old_rows.read(lines[..rows_end], number.to_int() == 1, sets, period)
  check_trains(trains)
  check_retired(retired, lines.size - 1, trains)
  edition = Edition { number, trains, retired }
  check_changes(listed, edition)
  edition
}

const cut_short = "it ends here, so it's cut short or isn't a page that this program printed"

fn split_lines(bytes: [u8]) -> List<Str> {
  pieces = bytes.split('\n').list()
  if not bytes.ends_with("\n") { fail mistake(pieces.size - 1, cut_short) }

  var lines = List<Str>()
  for at, piece in pieces[..pieces.size - 1] {
    text = piece.utf8() else fail mistake(at, "the line isn't UTF-8")
    line = text.trim_suffix("\r")

    // A withdrawn train's name is printed again, so it mustn't be able to break a line.
    if line.chars.any(c => c.is_unsafe_to_print()) {
      fail mistake(at, "the line has a character that can't be printed")
    }

    lines.push(if at == 0 { line.trim_prefix("\u{feff}") } else { line })
  }

  lines
}

// A part of the page ends at a blank line, or where the page does.
fn end_of_part(lines: [Str], start: Int) -> Int {
  start + (lines[start..].find("") else lines.size - start)
}

fn line_at(lines: [Str], at: Int) -> Str {
  lines.get(at) else fail mistake(lines.size - 1, cut_short)
}

fn expect_line(lines: [Str], at: Int, expected: Str) {
  if line_at(lines, at) != expected { fail mistake(at, "expected \"{expected}\"") }
}

// Returns the edition's number.
fn read_validity(lines: [Str], at: Int, period: Period) -> big.Integer {
  (number, text) = split_number(line_at(lines, at))
    else fail mistake(at, "expected an edition number of 2 or more")

  expected = layout.validity(period)
  if text == expected { return number }

  is_other_period = text.starts_with("Valid ") and text.cut('.').1 == expected.cut('.').1
  reason = if is_other_period { "the page is for another period: " } else { "" }
  fail mistake(at, "{reason}expected \"{expected}\"")
}

// A page without an edition number is edition 1.
fn split_number(line: Str) -> (big.Integer, Str)? {
  numbered = line.strip_prefix("Edition ") else return (big.Integer.from_int(1), line)
  (digits, rest) = numbered.cut_text(". ")
  if digits.get(0) is not some('1'..='9') or digits == "1" { return none }
  (try big.Integer.parse_decimal(digits, max_digits: digits.size), try rest)
}

fn read_key(lines: [Str], start: Int, end: Int, period: Period) -> List<HolidaySet> {
  var sets = List<HolidaySet>(), taken = Set<Text>()
  for at in start..end {
    set = read_set(lines[at], period) else fail mistake(at, "expected a holiday set and its dates")
    if not taken.add(names.key(set.name)) { fail mistake(at, "\"{set.name}\" is listed twice") }
    sets.push(set)
  }

  sets
}

fn read_set(line: Str, period: Period) -> HolidaySet? {
  (name, dates) = try split_name(line)
  HolidaySet.of(name, try reading.read_dates(dates, period))
}

// Splits "NAME: REST". A name may have a colon, as in "the 08:15", but the rest never does.
fn split_name(line: Str) -> (Str, Str)? {
  (name, rest) = line.cut_last_text(": ")
  if names.key(name).is_empty() { return none }
  (name, try rest)
}

// What a line about a change says. A new train had no symbol, and a withdrawn one has none now.
type ListedChange {
  at: Int,
  name: Text,
  was: Text?,
  now: Text?,
  gains: DaySet = [],
  losses: DaySet = [],
}

// Reads all that follows the key, and returns the changes and the symbols that are no longer in
// use.
fn read_changes(
  lines: [Str],
  key_end: Int,
  number: big.Integer,
  period: Period,
) -> (List<ListedChange>, List<Text>) {
  if number.to_int() == 1 {
    if key_end < lines.size {
      fail mistake(key_end, "expected the page to end after its key")
    }

    return ([], [])
  }

  expect_line(lines, key_end + 1, layout.changes_heading(number))
  var at = key_end + 2, changes = List<ListedChange>()
  while read_change(line_at(lines, at), at, period) is some(change) {
    changes.push(change)
    at += 1
  }

  if changes.is_empty() {
    expect_line(lines, at, layout.no_changes)
    at += 1
  }

  retired = read_retired(line_at(lines, at))
    else fail mistake(at, "expected a train's change, or the symbols that are no longer in use")

  if at + 1 < lines.size {
    fail mistake(at + 1, "expected the page to end after its changes")
  }

  (changes, retired)
}

fn read_change(line: Str, at: Int, period: Period) -> ListedChange? {
  (name, change) = try split_name(line)
  if change.strip_prefix("new, ") is some(now) {
    return ListedChange { at, name, was: none, now: try read_symbol(now) }
  }

  if change.strip_prefix("withdrawn, was ") is some(was) {
    return ListedChange { at, name, was: try read_symbol(was), now: none }
  }

  (before_losses, losses) = change.cut_text("; loses ")
  (both_symbols, gains) = before_losses.cut_text("; gains ")
  (was, now) = both_symbols.cut_text(" is now ")
  if gains is none and losses is none { return none }
  ListedChange {
    at,
    name,
    was: try read_symbol(was),
    now: try read_symbol(try now),
    gains: if gains is some(dates) { try reading.read_dates(dates, period) } else { [] },
    losses: if losses is some(dates) { try reading.read_dates(dates, period) } else { [] },
  }
}

fn read_symbol(text: Str) -> Text? {
  if symbols.is_symbol(text) { text } else { none }
}

fn read_retired(line: Str) -> List<Text>? {
  list = try line.strip_prefix(layout.retired_label)
  if list == "none" { return [] }
  retired = list.split_text(", ").map(symbol => "{symbol}")
  if retired.all(symbol => symbols.is_symbol(symbol)) { retired } else { none }
}

// The rows are at the top of the page, so a train's position is also its line's.
fn check_trains(trains: [PrintedTrain]) {
  claim if succeeds { agree(trains, trains) and has_each_train_once(trains) }

  var by_name = Map<Text, Int>(), by_symbol = Map<Text, Int>(), by_days = Map<DaySet, Int>()
  for at, train in trains {
    invariant every i in 0..at { by_name.get(names.key(trains[i].name)) == i }
    invariant every _, first in by_symbol { 0 <= first < at }
    invariant every _, first in by_days { 0 <= first < at }
    invariant every i in 0..at {
      by_symbol.get(trains[i].symbol) is some(first) and trains[first].days == trains[i].days
    }

    invariant every i in 0..at {
      by_days.get(trains[i].days) is some(first) and trains[first].symbol == trains[i].symbol
    }

    same_name = by_name.get_or_insert(names.key(train.name), at)
    if same_name != at {
      fail mistake(at, "\"{train.name}\" is also on line {same_name + 1}")
    }

    same_symbol = by_symbol.get_or_insert(train.symbol, at)
    if trains[same_symbol].days != train.days {
      fail mistake(at, "{train.symbol} stands for other dates on line {same_symbol + 1}")
    }

    same_days = by_days.get_or_insert(train.days, at)
    if trains[same_days].symbol != train.symbol {
      fail mistake(at, "the same dates have another symbol on line {same_days + 1}")
    }
  }
}

fn check_retired(retired: [Text], retired_at: Int, trains: [PrintedTrain]) {
  claim succeeds == every train in trains { not retired.has(train.symbol) }

  unused = Set.of(retired)
  if trains.find_where(train => unused.has(train.symbol)) is some(at) {
    fail mistake(at, "{trains[at].symbol} is no longer in use, according to line {retired_at + 1}")
  }
}

// No train is listed twice, each is in the rows as its change says, and its old symbol is still on
// the page.
spec fn bears_out(edition: Edition, changes: [ListedChange]) -> Bool {
  every i, change in changes {
    (every j in 0..i { names.key(changes[j].name) != names.key(change.name) })
      and fits_rows(change, edition.trains)
      and if change.was is some(symbol) { shows(edition, symbol) }
  }
}

spec fn fits_rows(change: ListedChange, trains: [PrintedTrain]) -> Bool {
  if change.now is none {
    return every train in trains { names.key(train.name) != names.key(change.name) }
  }

  any train in trains {
    names.key(train.name) == names.key(change.name) and fits(change, train)
  }
}

// The row has the change's symbol, all its gains and none of its losses.
spec fn fits(change: ListedChange, train: PrintedTrain) -> Bool {
  change.now == train.symbol and every at, runs in train.days {
    (if change.gains.get(at) == true { runs }) and if change.losses.get(at) == true { not runs }
  }
}

// A page that has lost a row, or a symbol on its last line, would let that symbol go to other
// dates.
fn check_changes(changes: [ListedChange], edition: Edition) {
  proved require has_each_train_once(edition.trains)

  claim succeeds == bears_out(edition, changes)

  rows = positions_by_name(edition.trains)
  shown = Set.of(edition.shown_symbols())
  var listed = Map<Text, Int>()
  for index, change in changes {
    invariant bears_out(edition, changes[..index])
    invariant every i in 0..index { listed.has(names.key(changes[i].name)) }
    invariant every key, _ in listed {
      any i in 0..index { names.key(changes[i].name) == key }
    }

    key = names.key(change.name)
    if listed.get(key) is some(earlier) {
      fail mistake(change.at, "\"{change.name}\" is also on line {earlier + 1}")
    }

    listed[key] = change.at
    match rows.get(key) {
      some(row) => check_row(change, edition.trains[row], row)
      none => if change.now is not none { fail mistake(change.at, "\"{change.name}\" has no row") }
    }

    if change.was is some(symbol) and not shown.has(symbol) {
      fail mistake(change.at, "{symbol} is neither in a row nor on the last line")
    }
  }
}

fn check_row(change: ListedChange, train: PrintedTrain, row: Int) {
  claim succeeds == fits(change, train)

  if change.now != train.symbol {
    fail mistake(change.at, "\"{change.name}\" has {train.symbol} on line {row + 1}")
  }

  for at, runs in train.days {
    if (if runs { change.losses } else { change.gains }).get(at) == true {
      fail mistake(change.at, "these gains and losses don't fit the dates on line {row + 1}")
    }
  }
}
