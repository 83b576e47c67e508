// Makes any draft of a footnote exact, by adding the exceptions that it needs. So the search for a
// good draft can make a footnote long, but never wrong.
import ./clauses { Clause, Span, describes, running_days }
import ./periods { Period }
import ./wording

pub fn corrected(draft: [Clause], days: [Bool], period: Period) -> List<Clause> {
  require days.size == period.size()
  claim describes(result, period, days)
  claim every clause in result { clause.holidays is none or draft.has(clause) }

  drafted = running_days(draft, period)
  missing = wrong_spans(drafted, days, true, period)
  surplus = wrong_spans(drafted, days, false, period)
  var clauses = copy draft
  if not surplus.is_empty() { clauses.push(Clause { runs: false, spans: surplus }) }
  if not missing.is_empty() { clauses.push(Clause { runs: true, spans: missing }) }
  clauses
}

// Finds the days that should be `runs`, and aren't in the draft. They share a span if all the days
// between them are `runs` too, so three weeks of track work are one exception.
fn wrong_spans(drafted: [Bool], days: [Bool], runs: Bool, period: Period) -> List<Span> {
  require drafted.size == days.size
  claim all_are(runs, result, days)
  claim mends_before(days.size, result, drafted, days, runs)

  var spans = List<Span>(), start = 0
  while start < days.size {
    // The spans so far do no harm, and they mend every wrong day before `start`.
    invariant all_are(runs, spans, days)
    invariant mends_before(start, spans, drafted, days, runs)

    var end = start, wrong: Span? = none
    while end < days.size and days[end] == runs {
      invariant every at in start..end { days[at] == runs }
      invariant if wrong is some(span) { start <= span.first and span.last < end }
      invariant every at in start..end {
        drafted[at] == runs or (wrong is some(span) and span.has(at))
      }

      if drafted[end] != runs { wrong = Span { first: wrong?.first else end, last: end } }
      end += 1
    }

    if wrong is some(span) {
      spans.push(shortest_to_say(span, Span { first: start, last: end - 1 }, period))
    }

    start = end + 1
  }

  spans
}

spec fn all_are(runs: Bool, spans: [Span], days: [Bool]) -> Bool {
  every span in spans {
    every at in 0..days.size {
      if span.first <= at <= span.last { days[at] == runs }
    }
  }
}

spec fn mends_before(end: Int, spans: [Span], drafted: [Bool], days: [Bool], runs: Bool) -> Bool {
  every at in 0..min(end, min(days.size, drafted.size)) {
    if days[at] == runs and drafted[at] != runs {
      any span in spans { span.first <= at <= span.last }
    }
  }
}

// Stretches a span within `room` where that saves words, as from "3 Jul–28 Aug" to "in Jul–Aug".
pub fn shortest_to_say(span: Span, room: Span, period: Period) -> Span {
  claim result.first <= span.first and span.last <= result.last
  claim result == span or (room.first <= result.first and result.last <= room.last)

  if span.size() == 1 { return span }
  var months = span
  while not period.starts_month(months.first) { months.first -= 1 }
  while not period.ends_month(months.last) { months.last += 1 }

  var best = span
  for wider in [months, Span { ..span, first: 0 }, Span { ..span, last: period.size() - 1 }] {
    fits = room.first <= wider.first and wider.last <= room.last
    if fits and length_in_words(wider, period) < length_in_words(best, period) { best = wider }
  }

  best
}

fn length_in_words(span: Span, period: Period) -> Int {
  wording.spans_text([span], period).char_count()
}
