// The page that the command prints: each train with its symbol and footnote, and then a key.
import unicode
import ./footnotes { Footnote }
import ./periods { DaySet }
import ./symbols
import ./timetables { Timetable }
import ./wording

data Row { train: Text, symbol: Text, footnote: Footnote }

fn rows(timetable: Timetable) -> List<Row> {
  spec trains = timetable.trains
  claim result.size == trains.size
  claim every at, row in result {
    row.train == trains[at].name
      and footnotes.suits(row.footnote, trains[at].days, timetable.period, timetable.holidays)
  }

  claim every i, a in result {
    every j, b in result { (a.symbol == b.symbol) == (trains[i].days == trains[j].days) }
  }

  // A passenger who has learned what a symbol means is never misled by it on another train.
  claim every a in result {
    every b in result {
      (a.symbol == b.symbol) == (a.footnote.text == b.footnote.text)
    }
  }

  train_symbols = symbols.assign(timetable.trains)
  var written = Map<DaySet, Footnote>(), out = List<Row>()
  for at, train in timetable.trains {
    invariant out.size == at
    invariant every days, footnote in written {
      footnotes.suits(footnote, days, timetable.period, timetable.holidays)
    }

    invariant every i, row in out {
      row.train == trains[i].name
        and row.symbol == train_symbols[i]
        and written.get(trains[i].days) == row.footnote
    }

    if not written.has(train.days) {
      written[train.days] = footnotes.write(train.days, timetable.period, timetable.holidays)
    }

    out.push(Row { train: train.name, symbol: train_symbols[at], footnote: written[train.days] })
  }

  out
}

pub fn page(timetable: Timetable) -> Text {
  all_rows = rows(timetable)
  cells: List<List<Text>> = all_rows.map(row => [row.train, row.symbol, row.footnote.text])
  unicode.format_table(cells, []) + "\n" + key(timetable) + holidays_key(timetable, all_rows)
}

fn key(timetable: Timetable) -> Text {
  period = timetable.period
  first = wording.full_date_text(period.days[0].date)
  last = wording.full_date_text(period.days[period.size() - 1].date)
  "Valid {first}–{last}. Ranges include both ends.\n"
    + "Where two parts of a footnote disagree, the later one holds.\n"
}

// Gives the dates of each holiday set that a footnote mentions, so that the page stands by itself.
fn holidays_key(timetable: Timetable, all_rows: [Row]) -> Text {
  var lines = ""
  for set in timetable.holidays {
    if all_rows.any(row => row.footnote.clauses.any(clause => clause.holidays == set.name)) {
      lines.add("{set.name}: {wording.spans_text(set.spans, timetable.period)}\n")
    }
  }

  lines
}
