import ./clauses { whole_period }
import ./samples { spans, weekdays, year_2027 }

// Corrects "Mon–Fri" for a train that runs on those days, apart from the changes.
fn weekdays_with(canceled: Str, added: Str) -> Text {
  period = year_2027()
  draft = Clause { runs: true, weekdays: weekdays("12345"), spans: [whole_period(period)] }
  changes = [
    Clause { runs: false, spans: spans(period, canceled) },
    Clause { runs: true, spans: spans(period, added) },
  ]

  wording.text(corrected([draft], running_days([draft] + changes, period), period), period)
}

expect weekdays_with("", "") == "Runs Mon–Fri"

expect weekdays_with("2027-05-05 2027-05-07", "2027-06-05")
  == "Runs Mon–Fri; not 5, 7 May; also 5 Jun"

test "a break is one exception, from the first canceled day to the last" {
  expect weekdays_with("2027-05-01..2027-05-23", "") == "Runs Mon–Fri; not 3–21 May"
}

test "an exception grows to whole months or to the period's ends, if it's still true" {
  expect weekdays_with("2027-05-03..2027-07-30", "") == "Runs Mon–Fri; not in May–Jul"
  expect weekdays_with("2027-05-03..2027-07-30", "2027-05-01")
    == "Runs Mon–Fri; not 3 May–30 Jul; also 1 May"
  expect weekdays_with("2026-12-14..2027-02-03 2027-10-05..2027-12-10", "")
    == "Runs Mon–Fri; not up to 3 Feb, from 5 Oct"
}
