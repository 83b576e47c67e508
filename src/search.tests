// How good the wordings are. No rule says that the best one is found, so these tests make up trains
// from a recipe, as a planner would, and hold what's found against the recipe's own words.
import random
import ./samples { DrawnPeriod, sample_holidays, weekdays, weekdays_from_bits, year_2027 }

fn likely_weekdays(edit rng: random.Rng) -> clauses.Weekdays {
  usual: List<Text> = ["1234567", "12345", "123456", "67", "6", "7", "135", "567", "1234"]
  weekdays(usual[rng.below(usual.size)])
}

fn likely_span(edit rng: random.Rng, min_days: Int, max_days: Int, period: Period) -> Span {
  first = rng.below(period.size() - min_days)
  last = first + min_days - 1 + rng.below(max_days - min_days + 1)
  Span { first, last: min(last, period.size() - 1) }
}

// A weekly pattern, perhaps with a season, holiday sets and a few odd days.
fn likely_recipe(edit rng: random.Rng, period: Period, sets: [HolidaySet]) -> List<Clause> {
  season = if rng.below(10) < 7 {
    whole_period(period)
  } else {
    likely_span(edit rng, 60, 250, period)
  }

  var recipe: List<Clause> = [
    Clause { runs: true, weekdays: likely_weekdays(edit rng), spans: [season] },
  ]
  if rng.below(4) == 0 {
    recipe.push(Clause {
      runs: rng.below(2) == 0,
      weekdays: likely_weekdays(edit rng),
      spans: [likely_span(edit rng, 30, 120, period)],
    })
  }

  for set in sets {
    if rng.below(4) == 0 {
      recipe.push(Clause { runs: rng.below(3) == 0, spans: set.spans, holidays: set.name })
    }
  }

  for runs in [false, true] {
    var spans = List<Span>()
    for _ in 0..max(rng.below(6) - 2, 0) { spans.push(likely_span(edit rng, 1, 3, period)) }
    if not spans.is_empty() {
      recipe.push(Clause { runs, spans: spans.sorted_by(span => span.first) })
    }
  }

  recipe
}

test "likely trains get wordings about as good as their recipes, or better" {
  period = year_2027()
  sets = sample_holidays(period)
  var rng = random.new(2027), total = 0, worse = 0, most_worse = 0
  for _ in 0..300 {
    recipe = likely_recipe(edit rng, period, sets)
    days = running_days(recipe, period)
    score = wording.score(best_wording(days, period, sets), period)
    excess = score - wording.score(recipe, period)
    total += score
    if excess > 0 { worse += 1 }
    most_worse = max(most_worse, excess)
  }

  // These are today's figures. Lower them when the search gets better. The recipes' own scores add
  // up to 25,336, and the plain lists' to 176,149.
  expect total <= 18_207
  expect worse <= 7
  expect most_worse <= 33
}

test "every weekly pattern is said as just that" {
  period = year_2027()
  sets = sample_holidays(period)
  for bits in 1..128 {
    pattern = Clause {
      runs: true,
      weekdays: weekdays_from_bits(bits),
      spans: [whole_period(period)],
    }

    expect best_wording(running_days([pattern], period), period, sets) == [pattern]
  }
}

test "every season of whole months is said as just that" {
  period = year_2027()
  sets = sample_holidays(period)
  (digits, words) = each(("1234567", "daily"), ("12345", "Mon–Fri"), ("67", "Sat & Sun"))
  for first in 1..=10 {
    for last in first + 1..=11 {
      days =
        period.days.map(day => first <= day.date.month <= last and weekdays(digits)[day.weekday])
      expect wording.text(best_wording(days, period, sets), period)
        == "Runs {words} in {wording.month_names[first - 1]}–{wording.month_names[last - 1]}"
    }
  }
}

fn any_weekdays(edit rng: random.Rng) -> clauses.Weekdays {
  if rng.below(2) == 0 { return likely_weekdays(edit rng) }
  weekdays_from_bits(1 + rng.below(127))
}

// Half of these periods are about a year long, so many have a month twice.
fn any_period(edit rng: random.Rng) -> Period {
  start = u16(rng.below(9000))
  size = if rng.below(2) == 0 { 364 + rng.below(8) } else { 21 + rng.below(100) }
  DrawnPeriod { start, days_short: u16(371 - size) }.period()
}

// Any weekly pattern in whole months or between any two days, beginning on `from` or later.
fn any_season(edit rng: random.Rng, from: Int, period: Period) -> Clause? {
  if from >= period.size() { return none }
  var first = if rng.below(3) == 0 { from } else { from + rng.below(period.size() - from) }
  var last = min(first + 6 + rng.below([7, 60, 371][rng.below(3)]), period.size() - 1)
  if rng.below(3) == 0 {
    while not period.starts_month(first) { first -= 1 }
    while not period.ends_month(last) { last += 1 }
  }

  if first < from or last - first < 6 { return none }
  Clause { runs: true, weekdays: any_weekdays(edit rng), spans: [Span { first, last }] }
}

fn is_season(span: Span, days: [Bool], period: Period) -> Bool {
  (period.starts_month(span.first) and period.ends_month(span.last))
    or (days[span.first] and days[span.last])
}

// "Runs Sat & Sun; also Wed & Sat during NAME" isn't a usual way to say "also Wednesdays".
fn repeats_in_part(clause: Clause, other: Clause) -> Bool {
  shared = weekdays_where(day => clause.weekdays[day] and other.weekdays[day])
  shared.has(true) and shared != other.weekdays
}

fn any_set(edit rng: random.Rng, name: Str, max_days: Int, period: Period) -> HolidaySet {
  spans = List.filled_by(1 + rng.below(6), _ => likely_span(edit rng, 1, max_days, period))
  HolidaySet.of(name, running_days([Clause { runs: true, spans }], period))
}

test "two seasons, or a season and a holiday set, never score worse than saying just that" {
  set_time_limit(120s)
  has_holidays = each(false, true)
  var rng = random.new(each(1, 2)), tried = 0, period = year_2027()
  while tried < 1000 {
    if rng.below(40) == 0 { period = any_period(edit rng) }  // Asking Python for one is slow.
    sets = [any_set(edit rng, "fair", 1, period), any_set(edit rng, "school holidays", 40, period)]
    set = sets[rng.below(2)]
    earlier = any_season(edit rng, 0, period) else continue
    later = if has_holidays {
      Clause { runs: true, weekdays: any_weekdays(edit rng), spans: set.spans, holidays: set.name }
    } else {
      any_season(edit rng, earlier.spans[0].last + 1, period) else continue
    }

    recipe = [earlier, later]
    days = running_days(recipe, period)
    if not recipe.all(part => part.holidays is not none or is_season(part.spans[0], days, period)) {
      continue
    }

    if earlier.spans == [whole_period(period)] and repeats_in_part(later, earlier) { continue }

    found = best_wording(days, period, sets)
    words = wording.text(found, period)
    expect wording.score(found, period) <= wording.score(recipe, period)
    expect words != wording.text(recipe.reversed(), period)
    tried += 1
  }
}
