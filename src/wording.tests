import ./clauses { listing }
import ./samples { days_in, spans, weekdays, year_2027 }

fn weekdays_in_words(digits: Str) -> Text { weekdays_text(weekdays(digits)) }

expect weekdays_in_words("1234567") == "daily"
expect weekdays_in_words("6") == "Saturdays"
expect weekdays_in_words("67") == "Sat & Sun"
expect weekdays_in_words("17") == "Mon & Sun"
expect weekdays_in_words("12345") == "Mon–Fri"
expect weekdays_in_words("135") == "Mon, Wed & Fri"
expect weekdays_in_words("1235") == "Mon–Wed & Fri"
expect weekdays_in_words("1567") == "Fri–Mon"

test "each span takes its most natural form" {
  (dates, words) = each(
    ("2027-05-05", "5 May"),
    ("2027-05-03 2027-05-10 2027-05-17..2027-05-19 2027-06-02", "3, 10, 17–19 May, 2 Jun"),
    ("2027-04-03 2027-04-28..2027-05-05", "3 Apr, 28 Apr–5 May"),
    ("2027-02-01..2027-02-28", "in Feb"),
    ("2027-02-01..2027-02-27", "1–27 Feb"),
    ("2027-04-01..2027-10-31", "in Apr–Oct"),
    ("2026-12-13..2027-05-05 2027-09-01..2027-12-11", "up to 5 May, from 1 Sep"),
    ("2026-12-25 2027-12-05", "25 Dec 2026, 5 Dec 2027"),
    ("2027-12-01..2027-12-11", "in Dec 2027"),
  )

  period = year_2027()
  expect spans_text(spans(period, dates), period) == words
}

test "a score is the characters, and five more for each exception" {
  period = year_2027()
  clauses = [
    Clause { runs: true, weekdays: weekdays("12345"), spans: [whole_period(period)] },
    Clause { runs: true, spans: spans(period, "2027-07-01..2027-08-31") },
    Clause { runs: false, spans: spans(period, "2027-05-05 2027-05-10..2027-05-12") },
  ]

  expect text(clauses, period) == "Runs Mon–Fri; also daily in Jul–Aug; not 5, 10–12 May"
  expect score(clauses, period) == 53 + 3 * 5
}

test "single dates get brackets too, which count as two characters" {
  period = year_2027()
  dates = spans(period, "2027-05-03 2027-05-12")
  clauses = [Clause { runs: true, weekdays: weekdays("135"), spans: dates }]
  expect text(clauses, period) == "Runs Mon, Wed & Fri (3, 12 May)"
  expect score(clauses, period) == 31
}

test "long ranges say daily, unless they're among single dates" {
  period = year_2027()
  (dates, words) = each(
    ("2027-05-03..2027-05-09", "Runs daily 3–9 May"),
    ("2027-05-03..2027-05-08", "Runs 3–8 May"),
    ("2027-05-01 2027-05-03..2027-05-09", "Runs 1, 3–9 May"),
  )

  expect text([Clause { runs: true, spans: spans(period, dates) }], period) == words
}

test "a listing names each date, and has no exceptions" {
  period = year_2027()
  days = days_in(period, "2027-04-29..2027-05-01")
  expect text(listing(days), period) == "Runs 29, 30 Apr, 1 May"
  expect score(listing(days), period) == 22
  expect text(listing(period.no_days()), period) == "Does not run"
}
