// Reads the rows of an old page, which means working out where each train's name ends. The rows are
// at the top of the page, so a row's position is also its line's.
import unicode
import ./editions { PrintedTrain }
import ./holidays { HolidaySet }
import ./mistakes { mistake }
import ./names
import ./periods { Period }
import ./reading
import ./symbols

type Cells { name: Str, symbol: Str, symbol_column: Int, footnote: Str }

pub fn read(
  rows: [Str],
  is_first_edition: Bool,
  sets: [HolidaySet],
  period: Period,
) -> List<PrintedTrain> {
  var trains = List<PrintedTrain>()
  for at, cells in split_rows(rows, is_first_edition, sets, period) {
    days = reading.read(cells.footnote, period, sets)
      else fail mistake(at, "the footnote can't be read with the page's key")

    trains.push(PrintedTrain { name: cells.name, symbol: cells.symbol, days })
  }

  trains
}

// A train's name may look like the rest of a row, as "x  A  Runs daily" does, and so may a holiday
// set's on a page from before such sets were refused. The rows are then split where their symbols
// line up.
fn split_rows(
  rows: [Str],
  is_first_edition: Bool,
  sets: [HolidaySet],
  period: Period,
) -> List<Cells> {
  choices = rows.map(row => splits(row))
  if choices.find_where(ways => ways.is_empty()) is some(at) {
    fail mistake(at, "expected a train, its symbol and its footnote")
  }

  unclear = choices.find_where(ways => ways.size > 1) else return choices.map(ways => ways[0])
  var tables = choices[unclear].filter_map(cells => split_at_column(choices, cells.symbol_column))
  if tables.size > 1 {
    // A first edition begins with A.
    tables.retain(
      cells => fits_key(cells, sets, period) and (not is_first_edition or cells[0].symbol == "A")
    )
  }

  [only] = tables else fail mistake(unclear, "it isn't clear where the train's name ends")
  only
}

fn split_at_column(choices: [List<Cells>], column: Int) -> List<Cells>? {
  var rows = List<Cells>()
  for ways in choices {
    rows.push(try ways.first_where(cells => cells.symbol_column == column))
  }

  rows
}

// The key of a printed page has every set that a footnote mentions, and no other.
fn fits_key(rows: [Cells], sets: [HolidaySet], period: Period) -> Bool {
  rows.all(cells => reading.read(cells.footnote, period, sets) is not none)
    and sets.all(set => rows.any(cells => "{cells.footnote};".contains(" {set.name};")))
}

// Returns each way in which a row is a name, a symbol and a footnote.
fn splits(row: Str) -> List<Cells> {
  var found = List<Cells>()
  for name_end in 1..row.size {
    if row[name_end - 1] == ' ' or not row.bytes[name_end..].starts_with("  ") { continue }
    if split_at(row, name_end) is some(cells) { found.push(cells) }
  }

  found
}

fn split_at(row: Str, name_end: Int) -> Cells? {
  name = row[..name_end]
  after_gap = row[name_end..].trim_start()
  (symbol, rest) = after_gap.cut_text("  ")
  footnote = (try rest).trim_start()
  is_footnote = footnote.starts_with("Runs ") or footnote == "Does not run"
  if not is_footnote or not symbols.is_symbol(symbol) or names.key(name).is_empty() { return none }

  gap = row.size - name_end - after_gap.size
  Cells { name, symbol, symbol_column: unicode.display_width(name) + gap, footnote }
}
