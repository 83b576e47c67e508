// The plain list of a train's dates, such as "Runs 1, 8 May, 2 Jun", which is what a footnote's
// score is held against. Only claims use it. It shares nothing with the code that writes footnotes,
// so making that code wordier can't make the rule any easier to keep.
import time { Date }
import ./periods { Period, has_month_twice }

// It's all ASCII, so its size is its number of characters.
pub spec fn plain_list(days: [Bool], period: Period) -> [u8] {
  positions = running_positions(days)
  if positions.is_empty() { return "Does not run".bytes }
  "Runs ".bytes + first_dates(positions.size, positions, period)
}

pub spec fn running_positions(days: [Bool]) -> [Int] {
  range_list(0, days.size).filter(at => days[at])
}

// The first `count` dates of the list.
pub spec fn first_dates(count: Int, positions: [Int], period: Period) -> [u8] {
  if count <= 0 { return [] }
  date = date_at(count - 1, positions, period) else return []
  first_dates(count - 1, positions, period)
    + (if count > 1 { ", ".bytes } else { [] })
    + signed_decimal(date.day)
    + month_after(count - 1, positions, period)
}

spec fn date_at(index: Int, positions: [Int], period: Period) -> Date? {
  period.days.get(try positions.get(index))?.date
}

// A month is named after the last of its dates, with its year if the period has it twice.
spec fn month_after(index: Int, positions: [Int], period: Period) -> [u8] {
  date = date_at(index, positions, period) else return []
  if is_month_next(index, positions, period) { return [] }
  with_year = has_month_twice(period.days[0].date, period.days[period.days.size - 1].date, date)
  " ".bytes + month_name(date, with_year)
}

spec fn is_month_next(index: Int, positions: [Int], period: Period) -> Bool {
  date_at(index, positions, period) is some(date)
    and date_at(index + 1, positions, period) is some(next)
    and next.year == date.year
    and next.month == date.month
}

pub spec fn month_name(date: Date, with_year: Bool) -> [u8] {
  name = "JanFebMarAprMayJunJulAugSepOctNovDec".bytes[3 * date.month - 3..3 * date.month]
  if with_year { name + " ".bytes + signed_decimal(date.year) } else { name }
}
