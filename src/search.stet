// Looks for a short way to describe a set of days. It only chooses among drafts, each of which is
// then corrected, so nothing here has to be right for a footnote to be true.
import arrays
import ./clauses { Clause, describes, running_days, whole_period }
import ./corrections { corrected }
import ./periods { Period }
import ./seasons { Stake }
import ./wording

type Candidate { draft: List<Clause>, score: Int }

pub fn best_wording(days: [Bool], period: Period) -> List<Clause> {
  require days.size == period.size()
  claim describes(result, period, days)

  corrected(best_draft(days, period), days, period)
}

// Each start can get stuck on a draft that no single change improves, so this tries a few: nothing,
// the best weekly pattern, and the widest.
fn best_draft(days: [Bool], period: Period) -> List<Clause> {
  weekly = weekly_patterns(days, period).map(pattern => scored([pattern], days, period))
  var starts: List<Candidate> = [scored([], days, period)]
  if weekly.min_by(candidate => candidate.score) is some(best) { starts.push(best) }
  if weekly.first() is some(widest) { starts.push_unique(widest) }

  var best = starts[0], visited = Set<List<Clause>>()
  for start in starts {
    var current = start
    while visited.add(current.draft) {
      if current.score < best.score { best = current }
      current = improved(current, days, period) else break
    }
  }

  best.draft
}

// Returns the best draft that's one change away, if it's better.
fn improved(current: Candidate, days: [Bool], period: Period) -> Candidate? {
  candidates = neighbors(current.draft, days, period)
    .filter(draft => draft.is_empty() or draft[0].runs)  // A footnote can't open with "not".
    .map(draft => scored(draft, days, period))

  best = try candidates.min_by(candidate => candidate.score)
  if best.score < current.score { best } else { none }
}

// Returns drafts with one clause removed, replaced or added.
fn neighbors(draft: [Clause], days: [Bool], period: Period) -> List<List<Clause>> {
  var drafts = List<List<Clause>>()
  for index in 0..=draft.size {
    before = draft[..index]
    after = draft[min(index + 1, draft.size)..]
    if index < draft.size { drafts.push(before + after) }
    for runs in [true, false] {
      for clause in seasons.propose(runs, stakes(before, runs, after, days, period), period) {
        drafts.push(before + [clause] + after)
      }
    }
  }

  drafts
}

// Returns the days that would change if a clause between `before` and `after` covered them.
fn stakes(
  before: [Clause],
  runs: Bool,
  after: [Clause],
  days: [Bool],
  period: Period,
) -> List<Stake> {
  uncovered = running_days(before + after, period)
  covered = running_days([Clause { runs, spans: [whole_period(period)] }] + after, period)
  var found = List<Stake>()
  for at, day in period.days {
    if covered[at] != uncovered[at] {
      found.push(Stake { at, weekday: day.weekday, gain: if days[at] == runs { 1 } else { -1 } })
    }
  }

  found
}

fn scored(take draft: List<Clause>, days: [Bool], period: Period) -> Candidate {
  score = wording.score(corrected(draft, days, period), period)
  Candidate { draft, score }
}

// Returns all the weekdays on which the train ever runs, then those without the rarest, and so on.
fn weekly_patterns(days: [Bool], period: Period) -> List<Clause> {
  var counts = [0; 7]
  for at, day in period.days {
    if days[at] { counts[day.weekday] += 1 }
  }

  var thresholds = counts.filter(count => count > 0).sorted()
  thresholds.dedup()
  thresholds.map(threshold => Clause {
    runs: true,
    weekdays: arrays.map(counts, count => count >= threshold),
    spans: [whole_period(period)],
  })
}
