// Named sets of days, such as the school holidays, which a footnote can mention in place of dates.
import time { Date }
import ./clauses { Clause, Span, spans_of }
import ./periods { Day, Period }

pub data HolidaySet { name: Text, spans: List<Span> }

pub fn HolidaySet.of(take name: Text, days: [Bool]) -> HolidaySet {
  claim result.name == old name
  claim every span in result.spans { span.last < days.size }
  claim every at, is_holiday in days { result.has(at) == is_holiday }

  HolidaySet { name, spans: spans_of(days) }
}

pub fn HolidaySet.has(self, at: Size) -> Bool { @spans.any(span => span.has(at)) }

pub spec fn have_distinct_names(sets: [HolidaySet]) -> Bool {
  every i, a in sets {
    every j, b in sets { i == j or a.name != b.name }
  }
}

// A clause that names a holiday set names one of these, and means just that set's dates.
pub spec fn names_truly(clause: Clause, sets: [HolidaySet]) -> Bool {
  name = clause.holidays else return true
  any set in sets { set.name == name and set.spans == clause.spans }
}

pub spec fn all_name_truly(clauses: [Clause], sets: [HolidaySet]) -> Bool {
  every clause in clauses { names_truly(clause, sets) }
}

pub const public_holidays_name: Str = "public holidays"

// The Dutch public holidays. Good Friday and Liberation Day are working days for most people.
pub fn public_holidays(period: Period) -> HolidaySet {
  HolidaySet.of(public_holidays_name, period.days.map(day => is_public_holiday(day)))
}

fn is_public_holiday(day: Day) -> Bool {
  // These are Easter Sunday and Monday, Ascension Day, and Whit Sunday and Monday.
  if time.days_between(easter(day.date.year), day.date) is 0 | 1 | 39 | 49 | 50 { return true }

  match (day.date.month, day.date.day) {
    (1, 1) | (12, 25) | (12, 26) => true
    // King's Day moves from a Sunday to the day before.
    (4, 26) => day.weekday == saturday
    (4, 27) => day.weekday != sunday
    else => false
  }
}

const saturday = 5
const sunday = 6

// This is the Gregorian rule in the form that Meeus gives.
fn easter(year: time.Year) -> Date {
  lunar_year = year % 19
  century = year / 100
  moon_correction = (century - (century + 8) / 25 + 1) / 3
  to_full_moon = (19 * lunar_year + century - century / 4 - moon_correction + 15) % 30
  to_sunday = (32 + 2 * (century % 4) + 2 * (year % 100 / 4) - to_full_moon - year % 4) % 7
  weeks_early = (lunar_year + 11 * to_full_moon + 22 * to_sunday) / 451
  packed = to_full_moon + to_sunday - 7 * weeks_early + 114
  Date.of(year, packed / 31, packed % 31 + 1) else panic("Easter is in March or April")
}
