import random
import server/scenarios { CommandResult, run_command }
import ./footnotes
import ./main { with_tool }
import ./recipes { days_after, footnote, likely_span, likely_weekdays }
import ./sample_pages { above_key }
import ./samples {
  DrawnPeriod, dates_of, period_line, public_holidays, school_holidays, spans, weekdays,
  weekdays_from_bits, year_2027,
}
import ./search { best_wording }

test "two seasons are said as just that, with the earlier one first" {
  expect footnote(["+12345 2027-01-01..2027-04-30", "+1234 2027-07-01..2027-09-30"])
    == "Runs Mon–Fri in Jan–Apr; also Mon–Thu in Jul–Sep"
  expect footnote(["+1234 2027-03-01..2027-05-31", "+123456 2027-08-01..2027-11-30"])
    == "Runs Mon–Thu in Mar–May; also Mon–Sat in Aug–Nov"
  expect footnote(["+7 2027-01-10..2027-03-14", "+12345 2027-05-10..2027-10-15"])
    == "Runs Sundays 10 Jan–14 Mar; also Mon–Fri 10 May–15 Oct"
}

test "seasons that overlap are said as two seasons too" {
  expect footnote(["+12345 2027-06-01..2027-10-31", "+6 2027-07-01..2027-11-30"])
    == "Runs Mon–Fri in Jun–Oct; also Saturdays in Jul–Nov"

  // "6 Sep" would be shorter, but the weekends only begin on the 11th.
  expect footnote(["+12345", "+ 2027-09-11..2027-10-24"])
    == "Runs Mon–Fri; also daily 11 Sep–24 Oct"
}

test "after a pattern that holds all year, a holiday set has the weekdays it adds, or all of them" {
  expect footnote(["+67", "+4 {school_holidays}"])
    == "Runs Sat & Sun; also Thursdays during school holidays"
  expect footnote(["+135", "+24 {school_holidays}"])
    == "Runs Mon, Wed & Fri; also Mon–Fri during school holidays"
}

test "a season comes before a holiday set, even if it's daily" {
  expect footnote(["+ 2027-06-01..2027-09-30", "+ {public_holidays}"])
    == "Runs daily in Jun–Sep; also on public holidays"
}

test "a season and a holiday set are said as just that" {
  period = year_2027()
  name = "school holidays"
  dates = spans(period, school_holidays.replace("2027-05-09", "2027-05-02"))
  summer = spans(period, "2027-07-01..2027-10-31")
  recipe = [
    Clause { runs: true, weekdays: weekdays("67"), spans: summer },
    Clause { runs: true, weekdays: weekdays("12345"), spans: dates },
  ]

  expect footnotes.write(running_days(recipe, period), period, [
    HolidaySet { name, spans: dates },
  ]).text == "Runs Sat & Sun in Jul–Oct; also Mon–Fri during school holidays"
}

test "a page has each kind of pair in its usual words" with scenarios {
  period = year_2027()
  school = school_holidays.replace("2027-05-09", "2027-05-02")
  trains: List<List<Text>> = [
    ["+12345", "+6 2027-07-01..2027-08-31"],
    ["+12345 2027-06-01..2027-10-31", "+6 2027-07-01..2027-11-30"],
    ["+67", "+3 {school}"],
    ["+ 2027-06-01..2027-09-30", "+ {public_holidays}"],
    ["+7 2027-01-10..2027-03-14", "+12345 2027-05-10..2027-10-15"],
  ]

  var input = "{period_line}holidays school holidays: {school}\n"
  for at, steps in trains {
    input.add(
      "train {at + 1}: {dates_of(period, days_after(steps.map(step => step[..]), period))}\n"
    )
  }

  stdout = """
    1  A  Runs Mon–Fri; also Saturdays in Jul–Aug
    2  B  Runs Mon–Fri in Jun–Oct; also Saturdays in Jul–Nov
    3  C  Runs Sat & Sun; also Wednesdays during school holidays
    4  D  Runs daily in Jun–Sep; also on public holidays
    5  E  Runs Sundays 10 Jan–14 Mar; also Mon–Fri 10 May–15 Oct

    {above_key}
    public holidays: 25–26 Dec 2026, 1 Jan, 28–29 Mar, 27 Apr, 6, 16–17 May
    school holidays: 19 Dec 2026–3 Jan, 20–28 Feb, 24 Apr–2 May, 17 Jul–29 Aug, 16–24 Oct

    """

  with_tool(() => {
    expect run_command("", input: input) == CommandResult { stdout }
  })
}

fn any_weekdays(edit rng: random.Rng) -> Weekdays {
  if rng.below(2) == 0 { return likely_weekdays(edit rng) }
  weekdays_from_bits(1 + rng.below(127))
}

// Half of these periods are about a year long, so many have a month twice.
fn any_period(edit rng: random.Rng) -> Period {
  start = u16(rng.below(9000))
  size = if rng.below(2) == 0 { 364 + rng.below(8) } else { 21 + rng.below(100) }
  DrawnPeriod { start, days_short: u16(371 - size) }.period()
}

// Any weekly pattern in whole months or between any two days, beginning on `from` or later.
fn any_season(edit rng: random.Rng, from: Int, period: Period) -> Clause? {
  if from >= period.size() { return none }
  var first = if rng.below(3) == 0 { from } else { from + rng.below(period.size() - from) }
  var last = min(first + 6 + rng.below([7, 60, 371][rng.below(3)]), period.size() - 1)
  if rng.below(3) == 0 {
    while not period.starts_month(first) { first -= 1 }
    while not period.ends_month(last) { last += 1 }
  }

  if first < from or last - first < 6 { return none }
  Clause { runs: true, weekdays: any_weekdays(edit rng), spans: [Span { first, last }] }
}

fn is_season(span: Span, days: [Bool], period: Period) -> Bool {
  (period.starts_month(span.first) and period.ends_month(span.last))
    or (days[span.first] and days[span.last])
}

// "Runs Sat & Sun; also Wed & Sat during NAME" isn't a usual way to say "also Wednesdays".
fn repeats_in_part(clause: Clause, other: Clause) -> Bool {
  shared = weekdays_where(day => clause.weekdays[day] and other.weekdays[day])
  shared.has(true) and shared != other.weekdays
}

fn any_set(edit rng: random.Rng, name: Str, max_days: Int, period: Period) -> HolidaySet {
  spans = List.filled_by(1 + rng.below(6), _ => likely_span(edit rng, 1, max_days, period))
  HolidaySet.of(name, running_days([Clause { runs: true, spans }], period))
}

test "two seasons, or a season and a holiday set, never score worse than saying just that" {
  set_time_limit(120s)
  has_holidays = each(false, true)
  var rng = random.new(each(1, 2)), tried = 0, period = year_2027()
  while tried < 1000 {
    if rng.below(40) == 0 { period = any_period(edit rng) }  // Asking Python for one is slow.
    sets = [any_set(edit rng, "fair", 1, period), any_set(edit rng, "school holidays", 40, period)]
    set = sets[rng.below(2)]
    earlier = any_season(edit rng, 0, period) else continue
    later = if has_holidays {
      Clause { runs: true, weekdays: any_weekdays(edit rng), spans: set.spans, holidays: set.name }
    } else {
      any_season(edit rng, earlier.spans[0].last + 1, period) else continue
    }

    recipe = [earlier, later]
    days = running_days(recipe, period)
    if not recipe.all(part => part.holidays is not none or is_season(part.spans[0], days, period)) {
      continue
    }

    if earlier.spans == [whole_period(period)] and repeats_in_part(later, earlier) { continue }

    found = best_wording(days, period, sets)
    words = wording.text(found, period)
    expect wording.score(found, period) <= wording.score(recipe, period)
    expect words != wording.text(recipe.reversed(), period)
    tried += 1
  }
}
