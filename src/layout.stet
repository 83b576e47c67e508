// Lays a page out in lines: a table with a row for each train, a blank line, and then the key. A
// later edition ends with another blank line and its changes.
import big
import unicode
import ./changes { Change }
import ./periods { Period }
import ./report { Page, Row }
import ./wording

const min_gap = 2  // The spaces between two columns.

pub const how_to_read: Str = "Where two parts of a footnote disagree, the later one holds."
pub const no_changes: Str = "No train has changed."
pub const last_line_label: Str = "Symbols no longer in use: "

pub spec fn shows(lines: [Text], page: Page) -> Bool {
  key_end = page.rows.size + 3 + page.key.size
  lines.size >= key_end
    and shows_footnotes(lines[..key_end], page)
    and shows_changes(lines[key_end..], page)
}

// Every row has its line, and so has every entry of the key. Between them are the blank line and
// two lines on how to read the page.
spec fn shows_footnotes(lines: [Text], page: Page) -> Bool {
  key_start = page.rows.size + 3
  lines.size == key_start + page.key.size
    and (every at, row in page.rows { shows_row(lines[at], row) })
    and every at, entry in page.key {
      lines[key_start + at].bytes == entry.name.bytes + ": ".bytes + entry.dates.bytes
    }
}

// After a blank line and a heading, every change has its line. The last line has the edition's
// list of symbols that are no longer in use.
spec fn shows_changes(lines: [Text], page: Page) -> Bool {
  all_changes = page.changes else return lines.is_empty()
  listed = page.edition.last_line
  lines.size == 3 + max(all_changes.size, 1)
    and (every at, change in all_changes { lines[2 + at].bytes == change_words(change) })
    and (if all_changes.is_empty() { lines[2] == "No train has changed." })
    and lines[lines.size - 1].bytes
      == "Symbols no longer in use: ".bytes
        + if listed.is_empty() { "none".bytes } else { listed.join(", ").bytes }
}

spec fn change_words(change: Change) -> [u8] {
  match change {
    :added(name, symbol) => name.bytes + ": new, ".bytes + symbol.bytes
    :withdrawn(name, symbol) => name.bytes + ": withdrawn, was ".bytes + symbol.bytes
    :altered(name, alteration) => name.bytes
      + ": ".bytes
      + alteration.old_symbol.bytes
      + " is now ".bytes
      + alteration.new_symbol.bytes
      + (if alteration.gains is some(dates) { "; gains ".bytes + dates.text.bytes } else { [] })
      + (if alteration.losses is some(dates) { "; loses ".bytes + dates.text.bytes } else { [] })
  }
}

// The train, its symbol and its whole footnote, with only spaces between them.
spec fn shows_row(line: Str, row: Row) -> Bool {
  any a: Int {
    any b: Int {
      a >= 2
        and b >= 2
        and line.bytes
          == row.train.bytes
            + " ".repeat(a)
            + row.symbol.bytes
            + " ".repeat(b)
            + row.footnote.text.bytes
    }
  }
}

pub fn lines(page: Page) -> List<Text> {
  claim shows(result, page)

  footnote_lines(page) + change_lines(page)
}

fn footnote_lines(page: Page) -> List<Text> {
  claim shows_footnotes(result, page)

  train_width = page.rows.map(row => unicode.display_width(row.train)).max() else 0
  symbol_width = page.rows.map(row => row.symbol.size).max() else 0
  var out = List<Text>()
  for row in page.rows { out.push(row_line(row, train_width, symbol_width)) }

  out.push("")
  label = if page.changes is none { "" } else { "Edition {page.edition.number}. " }
  out.push(label + validity(page.period))
  out.push(how_to_read)
  for entry in page.key { out.push("{entry.name}: {entry.dates}") }
  out
}

fn row_line(row: Row, train_width: Int, symbol_width: Int) -> Text {
  claim shows_row(result, row)

  after_train = min_gap + max(train_width - unicode.display_width(row.train), 0)
  after_symbol = min_gap + max(symbol_width - row.symbol.size, 0)
  "{row.train}{" ".repeat(after_train)}{row.symbol}{" ".repeat(after_symbol)}{row.footnote.text}"
}

pub fn validity(period: Period) -> Text {
  first = wording.full_date_text(period.days[0].date)
  last = wording.full_date_text(period.days[period.size() - 1].date)
  "Valid {first}–{last}. Ranges include both ends."
}

fn change_lines(page: Page) -> List<Text> {
  claim shows_changes(result, page)

  all_changes = page.changes else return []
  edition = page.edition
  var out: List<Text> = ["", changes_heading(edition.number)]
  out += all_changes.map(change => change_line(change))
  if all_changes.is_empty() { out.push(no_changes) }
  out.push(
    last_line_label
      + if edition.last_line.is_empty() { "none" } else { edition.last_line.join(", ") }
  )
  out
}

pub fn changes_heading(number: big.Integer) -> Text { "Changes since edition {number.sub_int(1)}:" }

fn change_line(change: Change) -> Text {
  claim result.bytes == change_words(change)

  match change {
    :added(name, symbol) => "{name}: new, {symbol}"
    :withdrawn(name, symbol) => "{name}: withdrawn, was {symbol}"
    :altered(name, alteration) => {
      var line = "{name}: {alteration.old_symbol} is now {alteration.new_symbol}"
      if alteration.gains is some(dates) { line.add("; gains {dates.text}") }
      if alteration.losses is some(dates) { line.add("; loses {dates.text}") }
      line
    }
  }
}
