import ./samples { dates_of, spans }

const period_line = "period: 2026-12-13..2027-12-11\n"

fn trains_in(text: Str) -> List<Text> {
  timetable = parse(text)
  timetable.trains.map(train => "{train.name}={dates_of(timetable.period, train.days)}")
}

test "dates may be in any order, repeated, in ranges and on several lines" {
  text = period_line + "train IC 1: 2027-05-09,2027-05-01, 2027-05-09\n\n\t2027-04-30..2027-05-02\n"
  expect trains_in(text) == ["IC 1=2027-04-30 2027-05-01 2027-05-02 2027-05-09"]
}

test "a train may have no dates, and a colon in its name" {
  expect trains_in(period_line + "train the 08:15:\ntrain 2: 2026-12-13")
    == ["the 08:15=", "2=2026-12-13"]
}

test "comments, a byte-order mark and CR LF are passed over" {
  expect trains_in(
    "\u{feff}# Draft: 3\r\nperiod: 2027-01-01..2027-01-31\r\ntrain 1: 2027-01-31\r\n"
  ) == ["1=2027-01-31"]
}

test "a holiday set keeps the dates that are in the period" {
  timetable =
    parse(period_line + "holidays winter: 2026-12-01..2026-12-14 2026-12-15 2027-01-01 2028-01-01")
  expect timetable.holidays.last() == HolidaySet {
    name: "winter",
    spans: spans(timetable.period, "2026-12-13..2026-12-15 2027-01-01"),
  }
}

test "the public holidays are known, unless the planners give their own" {
  expect parse(period_line).holidays.map(set => set.name).join(",") == "public holidays"
  own = parse(period_line + "holidays Public Holidays: 2027-05-05")
  expect own.holidays
    == [HolidaySet { name: "Public Holidays", spans: spans(own.period, "2027-05-05") }]
}

test "a mistake is reported with its line" {
  (lines, line_number, message) = each(
    ("train 1: 2027-02-29", 2, "\"2027-02-29\" isn't a date such as 2027-05-31"),
    ("train 1:\n 2027-01-01\n 2027-12-12", 4, "2027-12-12 is outside the period"),
    ("train 1: 2026-12-12..2027-01-01", 2, "2026-12-12 is outside the period"),
    ("train 1: 2027-01-02..2027-01-01", 2, "2027-01-02..2027-01-01 ends before it begins"),
    ("train 1:\ntrain 2 2027-01-01", 3, "\"train\" isn't a date such as 2027-05-31"),
    ("train ic 1:\ntrain IC 1:", 3, "\"IC 1\" is listed twice"),
    ("train: 2027-01-01", 2, "expected a name after \"train\""),
    ("train a\u{1b}b:", 2, "the name has a character that can't be printed"),
    ("bus 1: 2027-01-01", 2, "expected \"train NAME:\" or \"holidays NAME:\""),
    ("holidays a; b:", 2, "the name has a \";\", which would split a footnote"),
    ("holidays Easter:\nholidays easter:", 3, "\"easter\" is listed twice"),
    ("period: 2027-01-01..2027-01-02", 2, "there's already a period"),
  )

  expect parse(period_line + lines) fails Mistake(found)
    and found == Mistake { line_number, message }
}

test "the file begins with one period, of up to a year" {
  text = each("", "2027-01-01", "train 1: 2027-01-01", "period:", "period: 2027-01-01 2027-02-01")
  expect parse(text) fails Mistake(found) and found == missing_period(1)
  expect parse("period: 2027-01-01..2028-12-31") fails Mistake { line_number: 1, .. }
}

test "a damaged file is read or refused, with no panic" (position: u16, new_byte: u8?) {
  var input =
    concat([period_line, "# x\ntrain a: 2027-01-01,2027-02-01..2027-02-03\n 2027-03-01\n"])
  index = Int(position) % input.size
  if new_byte is some(byte) { input[index] = byte } else { input.truncate(index) }
  _ = parse(input.utf8_lossy()) catch _ { return }
}
