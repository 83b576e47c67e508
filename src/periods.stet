// The days that a timetable is valid for. The rest of the program names a day by its position here.
import time { Date, YearMonth }
import ./months { Months, MonthShape, Weekday }

pub const max_days = 371  // A timetable year has 52 or 53 weeks.

pub data Day {
  date: Date,
  weekday: Weekday,
  ends_month: Bool,
  // In a period from December to December, "12 Dec" has to say which year it means.
  needs_year: Bool,
}

pub type Period { pub readonly days: List<Day> } where days.size > 0
  // No date is skipped or repeated, and each has its real weekday.
  claim every at, day in @days {
    time.epoch_day(day.date) == time.epoch_day(@days[0].date) + at
  }
  claim every day in @days { day.weekday + 1 == time.weekday_of(day.date) }
  claim every day in @days {
    day.needs_year == has_month_twice(@days[0].date, @days[@days.size - 1].date, day.date)
  }

// The dates from `first` to `last` reach into the same month of the year before, or the year after.
pub spec fn has_month_twice(first: Date, last: Date, date: Date) -> Bool {
  month_number(first) <= month_number(date) - 12 or month_number(date) + 12 <= month_number(last)
}

spec fn month_number(date: Date) -> Int { date.year * 12 + date.month }

// A set of a period's days, with one Bool for each of them.
pub type DaySet = List<Bool>

pub table PeriodProblem | message: Str {
  backwards             | "the period ends before it begins"
  too_long              | "the period is longer than a timetable year of 53 weeks"
  wrong_calendar        | "Python's calendar gave a wrong weekday or month length"
}

// Nothing is proved about Python, and a wrong weekday would leave a passenger on the platform.
fn shape_of(month: YearMonth) -> MonthShape {
  shape = Months.shape(month.year, month.month)
  if shape.length != month.last_day().day
      or shape.first_weekday + 1 != month.first_day().weekday() {
    fail PeriodProblem.wrong_calendar
  }

  shape
}

pub fn Period.between(first: Date, last: Date) -> Period {
  claim if succeeds {
    result.days[0].date == first and result.days.last()?.date == last
  }

  if last < first { fail PeriodProblem.backwards }
  if time.days_between(first, last) >= max_days { fail PeriodProblem.too_long }

  var days = List<Day>(), month = first.year_month()
  var shape = shape_of(month)
  for date in first.through(last) {
    invariant shape.first_weekday + 1 == time.weekday_of(month.first_day())
    invariant every day in days { day.needs_year == has_month_twice(first, last, day.date) }

    if date.year_month() != month {
      month = date.year_month()
      shape = shape_of(month)
    }

    prove time.epoch_day(date) == time.epoch_day(month.first_day()) + date.day - 1
    prove (shape.first_weekday + date.day - 1) % 7 + 1 == time.weekday_of(date)
    days.push(Day {
      date,
      weekday: (shape.first_weekday + date.day - 1) % 7,
      ends_month: date.day == shape.length,
      needs_year: first.year_month().months_until(month) >= 12
        or month.months_until(last.year_month()) >= 12,
    })
  }

  Period { days }
}

pub fn Period.size(self) -> Size { @days.size }

pub fn Period.no_days(self) -> DaySet { List.filled(@size(), false) }

// Returns none for a date outside the period.
pub fn Period.position(self, date: Date) -> Size? {
  claim (result is not none) == (@days[0].date <= date <= @days[@days.size - 1].date)
  claim if result is some(at) { at < @days.size and @days[at].date == date }

  at = time.days_between(@days[0].date, date)
  if 0 <= at < @size() { at } else { none }
}

// A month that the period cuts short starts or ends where the period does.
pub fn Period.starts_month(self, at: Size) -> Bool { at == 0 or @days[at - 1].ends_month }
pub fn Period.ends_month(self, at: Size) -> Bool { at == @size() - 1 or @days[at].ends_month }
