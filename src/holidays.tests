import ./samples { date, year_2027 }
import ./wording

test "Easter falls on its known dates, including the earliest and the latest" {
  known =
    date(each("2024-03-31", "2025-04-20", "2027-03-28", "2049-04-18", "2038-04-25", "2285-03-22"))
  expect easter(known.year) == known
}

test "Easter is a Sunday in every year" {
  for year in 0..=9999 { expect easter(year).weekday() == 7 }
}

test "Easter is the Sunday after the full moon that the epact gives, in every Gregorian year" {
  for year in 1583..=9999 {
    golden = year % 19 + 1
    century = year / 100 + 1
    var epact = (11 * golden + 27 + (8 * century + 5) / 25 - 3 * century / 4).floor_mod(30)
    if epact == 24 or (epact == 25 and golden > 11) { epact += 1 }
    full_moon = (23 - epact).floor_mod(30)  // in days after 21 March
    expect 1 <= time.days_between(date("{year}-03-21"), easter(year)) - full_moon <= 7
  }
}

fn public_holidays_in(period: Period) -> Text {
  wording.spans_text(public_holidays(period).spans, period)
}

test "the public holidays of a timetable year" {
  expect public_holidays_in(year_2027()) == "25–26 Dec 2026, 1 Jan, 28–29 Mar, 27 Apr, 6, 16–17 May"
}

test "King's Day is never a Sunday" {
  expect public_holidays_in(Period.between(date("2025-04-22"), date("2025-05-06"))) == "26 Apr"
}
