// The page that the command prints: each train with its symbol and footnote, and then a key.
import unicode
import ./footnotes { Footnote }
import ./periods { DaySet }
import ./symbols
import ./timetables { Timetable }
import ./wording

data Row { train: Text, symbol: Text, footnote: Footnote }

fn rows(timetable: Timetable) -> List<Row> {
  train_symbols = symbols.assign(timetable.trains)
  var written = Map<DaySet, Footnote>(), out = List<Row>()
  for at, train in timetable.trains {
    footnote = written.get_or_insert_by(
      train.days,
      () => footnotes.write(train.days, timetable.period, timetable.holidays),
    )
    out.push(Row { train: train.name, symbol: train_symbols[at], footnote })
  }

  out
}

pub fn page(timetable: Timetable) -> Text {
  all_rows = rows(timetable)
  cells: List<List<Text>> = all_rows.map(row => [row.train, row.symbol, row.footnote.text])
  unicode.format_table(cells, []) + "\n" + key(timetable) + holidays_key(timetable, all_rows)
}

fn key(timetable: Timetable) -> Text {
  period = timetable.period
  first = wording.full_date_text(period.days[0].date)
  last = wording.full_date_text(period.days[period.size() - 1].date)
  "Valid {first}–{last}. Ranges include both ends.\n"
    + "Where two parts of a footnote disagree, the later one holds.\n"
}

// Gives the dates of each holiday set that a footnote mentions, so that the page stands by itself.
fn holidays_key(timetable: Timetable, all_rows: [Row]) -> Text {
  var lines = ""
  for set in timetable.holidays {
    if all_rows.any(row => row.footnote.clauses.any(clause => clause.holidays == set.name)) {
      lines.add("{set.name}: {wording.spans_text(set.spans, timetable.period)}\n")
    }
  }

  lines
}
