import time { Date }
import ./periods
import ./clauses { running_days }
import ./samples { spans, weekdays, year_2027 }

const all_year = "2026-12-13..2027-12-11"

// The footnote for a train whose days are built up by steps, such as "+12345 DATES" and "-6 DATES".
fn footnote(steps: [Str]) -> Text {
  period = year_2027()
  clauses = steps.map(step => {
    (digits, dates) = step[1..].cut(' ')
    Clause {
      runs: step.starts_with("+"),
      weekdays: weekdays(if digits == "" { "1234567" } else { digits }),
      spans: spans(period, dates else all_year),
    }
  })

  write(running_days(clauses, period), period).text
}

test "weekly patterns are found" {
  expect footnote(["+"]) == "Runs daily"
  expect footnote(["+12345"]) == "Runs Mon–Fri"
  expect footnote(["+567", "- 2027-05-07", "+ 2027-06-01"]) == "Runs Fri–Sun; not 7 May; also 1 Jun"
}

test "a few dates are simply listed" {
  expect footnote([]) == "Does not run"
  expect footnote(["+ 2027-04-27"]) == "Runs 27 Apr"
  expect footnote(["+ 2027-05-01 2027-05-08 2027-05-15"]) == "Runs 1, 8, 15 May"
  expect footnote(["+ 2027-05-01..2027-05-04"]) == "Runs 1–4 May"
}

test "any days in any short period get a footnote that reads back" (first: Date, days: List<Bool>) {
  if days.is_empty() or days.size > periods.max_days { return }
  period = Period.between(first, first.plus_days(days.size - 1) else return)
  written = write(days, period)
  expect reading.read(written.text, period) == days
  expect wording.score(written.clauses, period) <= wording.score(listing(days), period)
}
