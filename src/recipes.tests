// Makes up trains as a planner would, for the tests of how good the wordings are.
import random
import ./clauses { Clause, Span, Weekdays, running_days }
import ./footnotes
import ./periods { DaySet, Period }
import ./samples { sample_holidays, spans, weekdays, year_2027 }

const all_year = "2026-12-13..2027-12-11"

// A train's days in the year 2027, built up by steps such as "+12345 DATES" and "-6 DATES".
pub fn days_after(steps: [Str], period: Period) -> DaySet {
  clauses = steps.map(step => {
    (digits, dates) = step[1..].cut(' ')
    Clause {
      runs: step.starts_with("+"),
      weekdays: weekdays(if digits == "" { "1234567" } else { digits }),
      spans: spans(period, dates else all_year),
    }
  })

  running_days(clauses, period)
}

pub fn footnote(steps: [Str]) -> Text {
  period = year_2027()
  footnotes.write(days_after(steps, period), period, sample_holidays(period)).text
}

pub fn likely_weekdays(edit rng: random.Rng) -> Weekdays {
  usual: List<Text> = ["1234567", "12345", "123456", "67", "6", "7", "135", "567", "1234"]
  weekdays(usual[rng.below(usual.size)])
}

pub fn likely_span(edit rng: random.Rng, min_days: Int, max_days: Int, period: Period) -> Span {
  first = rng.below(period.size() - min_days)
  last = first + min_days - 1 + rng.below(max_days - min_days + 1)
  Span { first, last: min(last, period.size() - 1) }
}
