import time { Date }
import unicode
import server/scenarios { CommandResult, run_command }
import ./periods
import ./clauses { running_days }
import ./main { with_tool }
import ./recipes { footnote }
import ./sample_pages { how_to_read }
import ./samples { DrawnPeriod, public_holidays, school_holidays, spans, year_2027 }

test "weekly patterns are found" {
  expect footnote(["+"]) == "Runs daily"
  expect footnote(["+12345"]) == "Runs Mon–Fri"
  expect footnote(["+567", "- 2027-05-07", "+ 2027-06-01"]) == "Runs Fri–Sun; not 7 May; also 1 Jun"
}

test "seasons are found" {
  expect footnote(["+ 2027-04-01..2027-10-31"]) == "Runs daily in Apr–Oct"
  expect footnote(["+67 2027-04-01..2027-10-31"]) == "Runs Sat & Sun in Apr–Oct"
  expect footnote(["+6 2027-04-15..2027-09-12"]) == "Runs Saturdays 17 Apr–11 Sep"
  expect footnote(["+135 2027-06-14..2027-12-11"]) == "Runs Mon, Wed & Fri from 14 Jun"
  expect footnote(["+7 2027-01-01..2027-02-28 2027-08-01..2027-09-30"])
    == "Runs Sundays (in Jan–Feb, in Aug–Sep)"
}

test "a season can change the weekly pattern, and have exceptions" {
  expect footnote(["+12345", "+6 2027-07-01..2027-08-31"])
    == "Runs Mon–Fri; also Saturdays in Jul–Aug"
  expect footnote(["+", "-7 2027-01-01..2027-03-31"]) == "Runs daily; not Sundays in Jan–Mar"
  expect footnote(["+67 2027-04-01..2027-10-31", "- 2027-06-12", "+ 2027-05-06"])
    == "Runs Sat & Sun in Apr–Oct; not 12 Jun; also 6 May"
}

test "holiday sets are found" {
  expect footnote(["+12345", "- {school_holidays}"]) == "Runs Mon–Fri; not during school holidays"
  expect footnote(["+", "- {school_holidays}"]) == "Runs daily; not during school holidays"
  expect footnote(["+ {school_holidays}"]) == "Runs daily during school holidays"
  expect footnote(["+67", "+3 {school_holidays}"])
    == "Runs Sat & Sun; also Wednesdays during school holidays"
  expect footnote(["+12345 2027-02-01..2027-10-31", "- {school_holidays}", "+ 2027-06-05"])
    == "Runs Mon–Fri in Feb–Oct; not during school holidays; also 5 Jun"
  expect footnote(["+6 2027-06-05..2027-09-25", "+ {school_holidays}"])
    == "Runs Saturdays in Jun–Sep; also daily during school holidays"
}

test "public holidays are found, after any season" {
  expect footnote(["+12345", "- {public_holidays}"]) == "Runs Mon–Fri; not on public holidays"
  expect footnote(["+7", "+ {public_holidays}"]) == "Runs Sundays; also on public holidays"
  expect footnote(["+12345", "+6 2027-07-01..2027-08-31", "- {public_holidays} 2027-09-14"])
    == "Runs Mon–Fri; also Saturdays in Jul–Aug; not on public holidays; not 14 Sep"
}

test "weekdays that hold in more than one range have those in brackets" {
  expect footnote(["+6 2027-01-01..2027-01-31 2027-03-06..2027-04-03"])
    == "Runs Saturdays (in Jan, 6 Mar–3 Apr)"
  expect footnote(["+", "-67 2027-02-01..2027-02-28 2027-10-01..2027-10-31"])
    == "Runs daily; not Sat & Sun (in Feb, in Oct)"
  expect footnote(["+12345", "+6 2027-02-01..2027-03-31 2027-09-01..2027-10-31"])
    == "Runs Mon–Fri; also Saturdays (in Feb–Mar, in Sep–Oct)"
  expect footnote(["+12345 2027-01-04..2027-07-15 2027-08-30..2027-12-11", "- {public_holidays}"])
    == "Runs Mon–Fri (4 Jan–15 Jul, from 30 Aug); not on public holidays"
}

test "one range has no brackets, and nor have ranges after daily or after no weekdays" {
  expect footnote(["+67 2027-04-01..2027-09-30", "- 2027-06-12"])
    == "Runs Sat & Sun in Apr–Sep; not 12 Jun"
  expect footnote(["+ 2027-01-01..2027-01-31 2027-07-01..2027-07-31"])
    == "Runs daily in Jan, in Jul"
  expect footnote(["+12345", "- {public_holidays} 2027-08-02..2027-08-13 2027-10-18..2027-10-22"])
    == "Runs Mon–Fri; not on public holidays; not 2–13 Aug, 18–22 Oct"
}

// "Runs Mondays (8–22 Feb, 9–23 Aug)" has 33 characters, as this list has.
test "brackets count in the score, and the plain list wins a tie" {
  expect footnote(["+1 2027-02-08..2027-02-22 2027-08-09..2027-08-23"])
    == "Runs 8, 15, 22 Feb, 9, 16, 23 Aug"
}

test "a few dates are simply listed" {
  expect footnote([]) == "Does not run"
  expect footnote(["+ 2027-04-27"]) == "Runs 27 Apr"
  expect footnote(["+ 2027-05-01 2027-05-08 2027-05-15"]) == "Runs 1, 8, 15 May"
  expect footnote(["+ 2027-05-01..2027-05-04"]) == "Runs 1–4 May"
}

// "Runs 9 Dec" has ten characters too.
test "in a period of one day, a train runs daily or not at all" with scenarios {
  input = "period: 2027-12-09..2027-12-09\ntrain 1: 2027-12-09\ntrain 2:\n"
  stdout = """
    1  A  Runs daily
    2  B  Does not run

    Valid 9 Dec 2027–9 Dec 2027. Ranges include both ends.
    {how_to_read}

    """

  with_tool(() => {
    expect run_command("", input: input) == CommandResult { stdout }
  })
}

test "any days in any short period get a footnote that reads back" (first: Date, days: List<Bool>) {
  if days.is_empty() or days.size > periods.max_days { return }
  period = Period.between(first, first.plus_days(days.size - 1) else return)
  written = write(days, period, [])
  expect reading.read(written.text, period, []) == days
  expect wording.score(written.clauses, period) <= wording.score(listing(days), period)
}

test "a holiday set's name reads back, even if it looks like other words" (any_name: Text) {
  name = each(
    any_name,
    "Mon",
    "in May, 5",
    "on  two spaces",
    "Sinterklaas–Kerst & co",
    "daily",
    "(north, south)",
  )
  if name.has(';') { return }  // The planners' file can't have such a name.

  period = year_2027()
  set = HolidaySet { name, spans: spans(period, school_holidays) }
  days = running_days([Clause { runs: true, spans: set.spans }], period)
  expect reading.read("Runs daily during {name}", period, [set]) == days
  expect reading.read(write(days, period, [set]).text, period, [set]) == days
}

test "a holiday set isn't named if a passenger would take its name for other days" {
  period = year_2027()
  dates = spans(period, "2027-01-05 2027-03-10 2027-08-05")
  days = running_days([Clause { runs: true, spans: dates }], period)
  expect write(days, period, [HolidaySet { name: "fairs", spans: dates }]).text == "Runs on fairs"

  name = each("Sundays", "Sat & Sun", "5 May", "Jul")
  expect write(days, period, [HolidaySet { name, spans: dates }]).text
    == "Runs 5 Jan, 10 Mar, 5 Aug"
}

test "a holiday set isn't named for other days in another spelling, or for a month that comes twice" {
  period = year_2027()
  dates = spans(period, "2027-02-02 2027-06-08 2027-10-16..2027-10-24")
  days = running_days([Clause { runs: true, spans: dates }], period)
  name = each("October", "oct", "oktober", "Dec", "25 Dec", "weekends", "Sunday", "Mon-Fri")
  expect write(days, period, [HolidaySet { name, spans: dates }]).text
    == "Runs 2 Feb, 8 Jun, 16–24 Oct"
}

const calendar_sample = """
  Monday Tuesdays Wed Thurs Friday Sat Sundays daily weekdays weekend
  January Feb March Apr May June July Aug Sept October Nov Dec 5 25th 1st 2027
  maandag dinsdagen woensdag donderdag vrijdag zaterdag zondagen
  januari februari maart mrt mei juni juli augustus okt
  """

data CalendarName { first: u8, more: [u8?; 2], joiner: u8, letter_case: u8 }

fn CalendarName.text(self) -> Text {
  words = calendar_sample.words().list()
  joiners = [" ", "\u{a0}", "-", "–", "/", ", ", " & ", " and ", " to ", " in ", " en ", " t/m "]
  picks = [@first] + @more.filter_map(pick => pick)
  name = picks.map(pick => words[Int(pick) % words.size]).join(joiners[Int(@joiner) % joiners.size])
  match @letter_case % 3 {
    0 => name
    1 => unicode.lower(name)
    else => unicode.upper(name)
  }
}

test "a set is named only if its name says more than which days, in any period" (
  name: CalendarName,
  start: u16,
  days_short: u8,
) {
  // The period has to be long enough for a name to be shorter than its dates.
  period = DrawnPeriod { start, days_short: days_short / 2 }.period()
  days = List.filled_by(period.size(), at => at % 11 == 0)
  expect write(days, period, [HolidaySet.of(name.text(), days)]) == write(days, period, [])

  fair = "{name.text()} fair"
  expect write(days, period, [HolidaySet.of(fair, days)]).text == "Runs on {fair}"
}
