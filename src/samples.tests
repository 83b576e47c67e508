// Helpers that the tests share.
import time { Date }
import ./clauses { Clause, Span, Weekdays, running_days, weekdays_where }
import ./holidays { HolidaySet }
import ./periods { DaySet, Period }

pub fn date(text: Str) -> Date { Date.parse(text) else panic("a test's date is wrong") }

pub const period_line = "period: 2026-12-13..2027-12-11\n"

// The timetable year 2027, which starts on a Sunday and has two Decembers.
pub fn year_2027() -> Period { Period.between(date("2026-12-13"), date("2027-12-11")) }

pub fn shifted(from: Date, days: Int) -> Date {
  from.plus_days(days) else panic("that's before the year 9999")
}

// Any period from one day to 53 weeks, in 2020 or later. Small numbers give the longest.
pub data DrawnPeriod { start: u16, days_short: u16 }

pub fn DrawnPeriod.dates(self) -> List<Date> {
  first = shifted(date("2020-01-01"), @start)
  first.through(shifted(first, 370 - Int(@days_short) % 371))
}

pub fn DrawnPeriod.period(self) -> Period {
  dates = @dates()
  Period.between(dates[0], dates[dates.size - 1])
}

// Reads "2027-05-05" or "2027-05-05..2027-05-09".
pub fn span(period: Period, text: Str) -> Span {
  (first, last) = text.cut_text("..")
  Span {
    first: period.position(date(first)) else panic("a test's date is outside the period"),
    last: period.position(date(last else first)) else panic("a test's date is outside the period"),
  }
}

pub fn spans(period: Period, text: Str) -> List<Span> {
  text.words().map(word => span(period, word))
}

pub fn days_in(period: Period, text: Str) -> DaySet {
  running_days([Clause { runs: true, spans: spans(period, text) }], period)
}

pub const school_holidays = "2026-12-19..2027-01-03 2027-02-20..2027-02-28 2027-04-24..2027-05-09 2027-07-17..2027-08-29 2027-10-16..2027-10-24"

pub const public_holidays = "2026-12-25..2026-12-26 2027-01-01 2027-03-28..2027-03-29 2027-04-27 2027-05-06 2027-05-16..2027-05-17"

pub fn sample_holidays(period: Period) -> List<HolidaySet> {
  [
    holidays.public_holidays(period),
    HolidaySet { name: "school holidays", spans: spans(period, school_holidays) },
    HolidaySet { name: "King's Day", spans: spans(period, "2027-04-27") },
  ]
}

// Reads "12345" as Monday to Friday.
pub fn weekdays(digits: Str) -> Weekdays {
  weekdays_where(weekday => digits.contains("{weekday + 1}"))
}

// Monday is the lowest bit, so 1 to 127 give every weekly pattern.
pub fn weekdays_from_bits(bits: Int) -> Weekdays {
  weekdays_where(weekday => ((bits >> weekday) & 1) == 1)
}

pub fn dates_of(period: Period, days: DaySet) -> Text {
  var dates = List<Text>()
  for at, day in period.days {
    if days[at] { dates.push("{day.date}") }
  }

  dates.join(" ")
}
