// Reads a page that the program printed earlier, from nothing but what's on it. This module finds
// the page's parts, old_rows reads its rows, and contradictions checks it against itself.
import big
import ./changes { Alteration, Change, DateList }
import ./contradictions { bears_out }
import ./editions { Edition, has_each_train_once, is_consistent }
import ./holidays { HolidaySet }
import ./layout
import ./mistakes { mistake }
import ./names
import ./old_rows
import ./periods { Period }
import ./reading
import ./symbols

pub fn parse(bytes: [u8], period: Period) -> Edition {
  claim if succeeds { is_consistent(result) and has_each_train_once(result.trains) }
  claim if succeeds {
    any read_ending(_, _, _, _) returned ending { bears_out(result, ending.changes) }
  }

  lines = split_lines(bytes)
  rows_end = end_of_part(lines, 0)
  number = read_validity(lines, rows_end + 1, period)
  expect_line(lines, rows_end + 2, layout.how_to_read)
  key_end = end_of_part(lines, rows_end + 3)
  sets = read_key(lines, rows_end + 3, key_end, period)
  ending = read_ending(lines, key_end, number, period)

  trains = old_rows.read(lines[..rows_end], number.to_int() == 1, sets, period)
  edition = Edition { number, trains, last_line: ending.last_line }
  contradictions.check(edition, ending.changes, ending.changes_at, lines.size - 1)
  edition
}

const cut_short = "it ends here, so it's cut short or isn't a page that this program printed"

fn split_lines(bytes: [u8]) -> List<Str> {
  pieces = bytes.split('\n').list()
  if not bytes.ends_with("\n") { fail mistake(pieces.size - 1, cut_short) }

  var lines = List<Str>()
  for at, piece in pieces[..pieces.size - 1] {
    text = piece.utf8() else fail mistake(at, "the line isn't UTF-8")
    line = text.trim_suffix("\r")

    // A withdrawn train's name is printed again, so it mustn't be able to break a line.
    if line.chars.any(c => c.is_unsafe_to_print()) {
      fail mistake(at, "the line has a character that can't be printed")
    }

    lines.push(if at == 0 { line.trim_prefix("\u{feff}") } else { line })
  }

  lines
}

// A part of the page ends at a blank line, or where the page does.
fn end_of_part(lines: [Str], start: Int) -> Int {
  start + (lines[start..].find("") else lines.size - start)
}

fn line_at(lines: [Str], at: Int) -> Str {
  lines.get(at) else fail mistake(lines.size - 1, cut_short)
}

fn expect_line(lines: [Str], at: Int, expected: Str) {
  if line_at(lines, at) != expected { fail mistake(at, "expected \"{expected}\"") }
}

// Returns the edition's number.
fn read_validity(lines: [Str], at: Int, period: Period) -> big.Integer {
  (number, text) = split_number(line_at(lines, at))
    else fail mistake(at, "expected an edition number of 2 or more")

  expected = layout.validity(period)
  if text == expected { return number }

  is_other_period = text.starts_with("Valid ") and text.cut('.').1 == expected.cut('.').1
  reason = if is_other_period { "the page is for another period: " } else { "" }
  fail mistake(at, "{reason}expected \"{expected}\"")
}

// A page without an edition number is edition 1.
fn split_number(line: Str) -> (big.Integer, Str)? {
  numbered = line.strip_prefix("Edition ") else return (big.Integer.from_int(1), line)
  (digits, rest) = numbered.cut_text(". ")
  if digits.get(0) is not some('1'..='9') or digits == "1" { return none }
  (try big.Integer.parse_decimal(digits, max_digits: digits.size), try rest)
}

fn read_key(lines: [Str], start: Int, end: Int, period: Period) -> List<HolidaySet> {
  var sets = List<HolidaySet>(), taken = Set<Text>()
  for at in start..end {
    set = read_set(lines[at], period) else fail mistake(at, "expected a holiday set and its dates")
    if not taken.add(names.key(set.name)) { fail mistake(at, "\"{set.name}\" is listed twice") }
    sets.push(set)
  }

  sets
}

fn read_set(line: Str, period: Period) -> HolidaySet? {
  (name, dates) = try split_name(line)
  HolidaySet.of(name, try reading.read_dates(dates, period))
}

// Splits "NAME: REST". A name may have a colon, as in "the 08:15", but the rest never does.
fn split_name(line: Str) -> (Str, Str)? {
  (name, rest) = line.cut_last_text(": ")
  if names.key(name).is_empty() { return none }
  (name, try rest)
}

// All that follows the key. A first edition has no changes, and lists no symbols.
type Ending {
  changes: List<Change>,
  changes_at: Size,  // The position of the first change's line.
  last_line: List<Text>,
}

fn read_ending(lines: [Str], key_end: Int, number: big.Integer, period: Period) -> Ending {
  if number.to_int() == 1 {
    if key_end < lines.size {
      fail mistake(key_end, "expected the page to end after its key")
    }

    return Ending { changes: [], changes_at: key_end, last_line: [] }
  }

  expect_line(lines, key_end + 1, layout.changes_heading(number))
  changes_at = key_end + 2
  var at = changes_at, changes = List<Change>()
  while read_change(line_at(lines, at), period) is some(change) {
    changes.push(change)
    at += 1
  }

  if changes.is_empty() {
    expect_line(lines, at, layout.no_changes)
    at += 1
  }

  last_line = read_last_line(line_at(lines, at))
    else fail mistake(at, "expected a train's change, or the symbols that are no longer in use")

  if at + 1 < lines.size {
    fail mistake(at + 1, "expected the page to end after its changes")
  }

  Ending { changes, changes_at, last_line }
}

fn read_change(line: Str, period: Period) -> Change? {
  (name, change) = try split_name(line)
  if change.strip_prefix("new, ") is some(symbol) { return :added(name, try read_symbol(symbol)) }
  if change.strip_prefix("withdrawn, was ") is some(symbol) {
    return :withdrawn(name, try read_symbol(symbol))
  }

  (before_losses, losses) = change.cut_text("; loses ")
  (both_symbols, gains) = before_losses.cut_text("; gains ")
  (was, now) = both_symbols.cut_text(" is now ")
  if gains is none and losses is none { return none }
  :altered(name, Alteration {
    old_symbol: try read_symbol(was),
    new_symbol: try read_symbol(try now),
    gains: if gains is some(text) { try read_date_list(text, period) } else { none },
    losses: if losses is some(text) { try read_date_list(text, period) } else { none },
  })
}

fn read_date_list(text: Str, period: Period) -> DateList? {
  DateList { spans: try reading.read_spans(text, period), text }
}

fn read_symbol(text: Str) -> Text? {
  if symbols.is_symbol(text) { text } else { none }
}

fn read_last_line(line: Str) -> List<Text>? {
  list = try line.strip_prefix(layout.last_line_label)
  if list == "none" { return [] }
  listed = list.split_text(", ").map(symbol => "{symbol}")
  if listed.all(symbol => symbols.is_symbol(symbol)) { listed } else { none }
}
