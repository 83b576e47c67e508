// How good the wordings are. No rule says that the best one is found, so these tests make up trains
// from a recipe, as a planner would, and hold what's found against the recipe's own words.
import random
import ./recipes { likely_span, likely_weekdays }
import ./samples { sample_holidays, weekdays, weekdays_from_bits, year_2027 }

// A weekly pattern, perhaps with a season, holiday sets and a few odd days.
fn likely_recipe(edit rng: random.Rng, period: Period, sets: [HolidaySet]) -> List<Clause> {
  season = if rng.below(10) < 7 {
    whole_period(period)
  } else {
    likely_span(edit rng, 60, 250, period)
  }

  var recipe: List<Clause> = [
    Clause { runs: true, weekdays: likely_weekdays(edit rng), spans: [season] },
  ]
  if rng.below(4) == 0 {
    recipe.push(Clause {
      runs: rng.below(2) == 0,
      weekdays: likely_weekdays(edit rng),
      spans: [likely_span(edit rng, 30, 120, period)],
    })
  }

  for set in sets {
    if rng.below(4) == 0 {
      recipe.push(Clause { runs: rng.below(3) == 0, spans: set.spans, holidays: set.name })
    }
  }

  for runs in [false, true] {
    var spans = List<Span>()
    for _ in 0..max(rng.below(6) - 2, 0) { spans.push(likely_span(edit rng, 1, 3, period)) }
    if not spans.is_empty() {
      recipe.push(Clause { runs, spans: spans.sorted_by(span => span.first) })
    }
  }

  recipe
}

test "likely trains get wordings about as good as their recipes, or better" {
  period = year_2027()
  sets = sample_holidays(period)
  var rng = random.new(2027), total = 0, worse = 0, most_worse = 0
  for _ in 0..300 {
    recipe = likely_recipe(edit rng, period, sets)
    days = running_days(recipe, period)
    score = wording.score(best_wording(days, period, sets), period)
    excess = score - wording.score(recipe, period)
    total += score
    if excess > 0 { worse += 1 }
    most_worse = max(most_worse, excess)
  }

  // These are today's figures. Lower them when the search gets better. The recipes' own scores add
  // up to 25,336, and the plain lists' to 176,149.
  expect total <= 18_207
  expect worse <= 7
  expect most_worse <= 33
}

test "every weekly pattern is said as just that" {
  period = year_2027()
  sets = sample_holidays(period)
  for bits in 1..128 {
    pattern = Clause {
      runs: true,
      weekdays: weekdays_from_bits(bits),
      spans: [whole_period(period)],
    }

    expect best_wording(running_days([pattern], period), period, sets) == [pattern]
  }
}

test "every season of whole months is said as just that" {
  period = year_2027()
  sets = sample_holidays(period)
  (digits, words) = each(("1234567", "daily"), ("12345", "Mon–Fri"), ("67", "Sat & Sun"))
  for first in 1..=10 {
    for last in first + 1..=11 {
      days =
        period.days.map(day => first <= day.date.month <= last and weekdays(digits)[day.weekday])
      expect wording.text(best_wording(days, period, sets), period)
        == "Runs {words} in {wording.month_names[first - 1]}–{wording.month_names[last - 1]}"
    }
  }
}
