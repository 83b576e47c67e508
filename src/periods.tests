import ./samples { date, year_2027 }

test "a period has each date once, with its real weekday and month's end" (
  first: Date,
  extra_days: u16,
) {
  last = first.plus_days(Int(extra_days) % max_days) else date("9999-12-31")
  period = Period.between(first, last)
  expect period.days.map(day => day.date) == first.through(last)
  for at, day in period.days {
    expect day.weekday + 1 == day.date.weekday()
    expect day.ends_month == (day.date == day.date.year_month().last_day())
    expect period.position(day.date) == at
  }
}

test "February has a 29th only in a leap year" {
  (year, days) = each((2027, 28), (2028, 29), (2100, 28), (2400, 29))
  expect Period.between(date("{year}-02-01"), date("{year}-03-01")).size() == days + 1
}

test "only a month that comes twice needs its year" {
  for day in year_2027().days { expect day.needs_year == (day.date.month == 12) }
}

test "a date outside the period has no position" {
  expect year_2027().position(date(each("2026-12-12", "2027-12-12"))) is none
}

test "a period runs forwards, for up to 53 weeks" {
  expect Period.between(date("2023-12-10"), date("2024-12-14")).size() == 371
  expect Period.between(date("2023-12-10"), date("2024-12-15")) fails :too_long
  expect Period.between(date("2027-01-02"), date("2027-01-01")) fails :backwards
}

test "a wrong answer from Python is refused" {
  // January 2027 starts on a Friday.
  (first_weekday, length) = each((3, 31), (4, 30))
  Months.shape.answer_next(MonthShape { first_weekday, length })
  expect Period.between(date("2027-01-01"), date("2027-01-31")) fails :wrong_calendar
}
