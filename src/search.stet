// Looks for a short way to describe a set of days. It only chooses among drafts, each of which is
// then corrected, so nothing here has to be right for a footnote to be true.
import arrays
import ./clauses { Clause, describes, whole_period }
import ./corrections { corrected }
import ./periods { Period }
import ./wording

type Candidate { draft: List<Clause>, score: Int }

pub fn best_wording(days: [Bool], period: Period) -> List<Clause> {
  require days.size == period.size()
  claim describes(result, period, days)

  corrected(best_draft(days, period), days, period)
}

fn best_draft(days: [Bool], period: Period) -> List<Clause> {
  var best = scored([], days, period)
  for pattern in weekly_patterns(days, period) {
    candidate = scored([pattern], days, period)
    if candidate.score < best.score { best = candidate }
  }

  best.draft
}

fn scored(take draft: List<Clause>, days: [Bool], period: Period) -> Candidate {
  score = wording.score(corrected(draft, days, period), period)
  Candidate { draft, score }
}

// Returns all the weekdays on which the train ever runs, then those without the rarest, and so on.
fn weekly_patterns(days: [Bool], period: Period) -> List<Clause> {
  var counts = [0; 7]
  for at, day in period.days {
    if days[at] { counts[day.weekday] += 1 }
  }

  var thresholds = counts.filter(count => count > 0).sorted()
  thresholds.dedup()
  thresholds.map(threshold => Clause {
    runs: true,
    weekdays: arrays.map(counts, count => count >= threshold),
    spans: [whole_period(period)],
  })
}
