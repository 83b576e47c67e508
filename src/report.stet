// What the page says: each train with its symbol and footnote, a key, and what has changed.
import ./changes { Change }
import ./clauses { Span }
import ./editions { Edition, agree, follows, has_each_train_once, has_trains, is_consistent }
import ./footnotes { Footnote }
import ./holidays { HolidaySet, have_distinct_names }
import ./periods { DaySet, Period }
import ./reading
import ./timetables { Timetable }
import ./wording

pub data Page {
  period: Period,
  rows: List<Row>,
  key: List<KeyEntry>,
  edition: Edition,
  changes: List<Change>?,  // A first edition has none.
}

pub data Row { train: Text, symbol: Text, footnote: Footnote }
pub data KeyEntry { name: Text, dates: Text }

pub spec fn is_page_of(page: Page, timetable: Timetable) -> Bool {
  page.period == timetable.period
    and are_rows_of(page.rows, timetable)
    and has_trains(page.edition, timetable.trains)
    and have_symbols_of(page.rows, page.edition)
    and have_one_symbol_per_footnote(page.rows)
    and explains(page.key, page.rows, page.period)
    and (every entry in page.key { mentions(page.rows, entry.name) })
    and has_each_name_once(page.key)
}

pub spec fn comes_after(page: Page, previous: Edition?) -> Bool {
  earlier = previous else return page.changes is none
  follows(page.edition, earlier)
    and page.edition.number.value() == earlier.number.value() + 1
    and page.changes is some(listed)
    and changes.are_changes(listed, earlier.trains, page.edition.trains, page.period)
}

pub fn page(timetable: Timetable, previous: Edition? = none) -> Page {
  proved require have_distinct_names(timetable.holidays)
  proved require if previous is some(earlier) {
    is_consistent(earlier) and has_each_train_once(earlier.trains)
  }

  claim is_page_of(result, timetable)
  claim comes_after(result, previous)

  edition = (previous else Edition.blank()).next(timetable.trains)
  all_rows = rows(timetable, edition)
  Page {
    period: timetable.period,
    rows: all_rows,
    key: holidays_key(timetable, all_rows),
    edition,
    changes: previous.map(
      earlier => changes.between(earlier.trains, edition.trains, timetable.period)
    ),
  }
}

spec fn are_rows_of(all_rows: [Row], timetable: Timetable) -> Bool {
  trains = timetable.trains
  all_rows.size == trains.size
    and (every at, row in all_rows {
      row.train == trains[at].name
        and footnotes.suits(row.footnote, trains[at].days, timetable.period, timetable.holidays)
    })
    and every i, a in all_rows {
      every j, b in all_rows { (a.symbol == b.symbol) == (trains[i].days == trains[j].days) }
    }
}

spec fn have_symbols_of(all_rows: [Row], edition: Edition) -> Bool {
  all_rows.size == edition.trains.size
    and every at, row in all_rows { row.symbol == edition.trains[at].symbol }
}

// A passenger who has learned what a symbol means is never misled by it on another train.
spec fn have_one_symbol_per_footnote(all_rows: [Row]) -> Bool {
  every a in all_rows {
    every b in all_rows {
      (a.symbol == b.symbol) == (a.footnote.text == b.footnote.text)
    }
  }
}

fn rows(timetable: Timetable, edition: Edition) -> List<Row> {
  proved require has_trains(edition, timetable.trains), agree(edition.trains, edition.trains)

  spec trains = timetable.trains
  claim are_rows_of(result, timetable)
  claim have_symbols_of(result, edition)
  claim have_one_symbol_per_footnote(result)

  var written = Map<DaySet, Footnote>(), out = List<Row>()
  for at, train in timetable.trains {
    invariant out.size == at
    invariant every days, footnote in written {
      footnotes.suits(footnote, days, timetable.period, timetable.holidays)
    }

    invariant every i, row in out {
      row.train == trains[i].name
        and row.symbol == edition.trains[i].symbol
        and written.get(trains[i].days) == row.footnote
    }

    if not written.has(train.days) {
      written[train.days] = footnotes.write(train.days, timetable.period, timetable.holidays)
    }

    symbol = edition.trains[at].symbol
    out.push(Row { train: train.name, symbol, footnote: written[train.days] })
  }

  out
}

// The words read back as just the days in these spans.
spec fn spells(dates: Str, spans: [Span], period: Period) -> Bool {
  reading.read_dates(dates, period) is some(days)
    and days.size == period.days.size
    and every at in 0..days.size {
      days[at] == any span in spans { span.first <= at <= span.last }
    }
}

// Each holiday set that a footnote names is in the key, with the dates that the footnote means.
spec fn explains(key: [KeyEntry], all_rows: [Row], period: Period) -> Bool {
  every row in all_rows {
    every clause in row.footnote.clauses {
      if clause.holidays is some(name) {
        any entry in key {
          entry.name == name and spells(entry.dates, clause.spans, period)
        }
      }
    }
  }
}

spec fn has_each_name_once(key: [KeyEntry]) -> Bool {
  every i, a in key {
    every j, b in key { i == j or a.name != b.name }
  }
}

spec fn mentions(all_rows: [Row], name: Str) -> Bool {
  any row in all_rows {
    any clause in row.footnote.clauses { clause.holidays is some(named) and named == name }
  }
}

// Gives the dates of each holiday set that a footnote mentions, so that the page stands by itself.
fn holidays_key(timetable: Timetable, all_rows: [Row]) -> List<KeyEntry> {
  proved require every row in all_rows {
    holidays.all_name_truly(row.footnote.clauses, timetable.holidays)
  }

  claim explains(result, all_rows, timetable.period)
  claim every entry in result { mentions(all_rows, entry.name) }
  claim if have_distinct_names(timetable.holidays) { has_each_name_once(result) }

  var entries = List<KeyEntry>()
  for at, set in timetable.holidays {
    invariant every entry in entries {
      any i in 0..at { timetable.holidays[i].name == entry.name }
    }

    invariant every i in 0..at {
      if mentions(all_rows, timetable.holidays[i].name) {
        any entry in entries {
          entry.name == timetable.holidays[i].name
            and spells(entry.dates, timetable.holidays[i].spans, timetable.period)
        }
      }
    }

    if all_rows.any(row => row.footnote.clauses.any(clause => clause.holidays == set.name)) {
      entries.push(key_entry(set, timetable.period))
    }
  }

  entries
}

fn key_entry(set: HolidaySet, period: Period) -> KeyEntry {
  claim result.name == set.name and spells(result.dates, set.spans, period)

  dates = wording.spans_text(set.spans, period)

  // As with a footnote, the words aren't proved, so they're read back.
  if reading.read_dates(dates, period) != List.filled_by(period.size(), at => set.has(at)) {
    panic("a holiday set doesn't read back as its dates")
  }

  KeyEntry { name: set.name, dates }
}
