// Looks for a short way to describe a set of days. It only chooses among drafts, each of which is
// then corrected, so nothing here has to be right for a footnote to be true.
import ./clauses {
  Clause, Span, daily, describes, extent, running_days, weekdays_where, whole_period,
}
import ./corrections { corrected }
import ./holidays { HolidaySet, all_name_truly }
import ./periods { Period }
import ./seasons { Stake }
import ./two_seasons
import ./wording

type Candidate { draft: List<Clause>, score: Int }

pub fn best_wording(days: [Bool], period: Period, sets: [HolidaySet]) -> List<Clause> {
  require days.size == period.size()
  claim describes(result, period, days)
  claim all_name_truly(result, sets)

  found = corrected(best_draft(days, period, sets), days, period)
  var best = scored(two_seasons.in_order(found), days, period)
  for pair in two_seasons.propose(days, period, sets, to_beat: best.score) {
    candidate = scored(two_seasons.in_order(pair), days, period)
    if candidate.score < best.score { best = candidate }
  }

  corrected(best.draft, days, period)
}

fn best_draft(days: [Bool], period: Period, sets: [HolidaySet]) -> List<Clause> {
  claim all_name_truly(result, sets)

  starts = starting_points(days, period, sets)
  var best = starts[0], visited = Set<List<Clause>>()
  for start in starts {
    var current = start
    while visited.add(current.draft) {
      if current.score < best.score { best = current }
      current = improved(current, days, period, sets) else break
    }
  }

  best.draft
}

// A search can get stuck on a draft that no single change improves, so it starts from a few. They
// are nothing, the best opening clause, and the best and the widest weekly pattern, both all year
// and from the first running day to the last.
fn starting_points(days: [Bool], period: Period, sets: [HolidaySet]) -> List<Candidate> {
  claim every start in result { all_name_truly(start.draft, sets) }

  var starts: List<Candidate> = [scored([], days, period)]
  in_service = extent(days) else return starts
  for season in [whole_period(period), in_service] {
    weekly = weekly_patterns(days, season, period).map(pattern => scored([pattern], days, period))
    if weekly.min_by(candidate => candidate.score) is some(best) { starts.push(best) }
    if weekly.first() is some(widest) { starts.push(widest) }
  }

  // An opening may cost more than it saves at first, since it turns the other dates into
  // exceptions. One that's only dates is left out, as the start from nothing already covers it.
  openings = neighbors([], days, period, sets)
    .filter(
      draft => draft[0].runs and (draft[0].weekdays != daily or draft[0].holidays is not none)
    )
    .map(draft => scored(draft, days, period))

  if openings.min_by(candidate => candidate.score) is some(best) { starts.push(best) }
  starts
}

// Returns the best draft that's one change away, if it's better.
fn improved(current: Candidate, days: [Bool], period: Period, sets: [HolidaySet]) -> Candidate? {
  claim if all_name_truly(current.draft, sets) and result is some(better) {
    all_name_truly(better.draft, sets)
  }

  candidates = neighbors(current.draft, days, period, sets)
    .filter(draft => draft.is_empty() or draft[0].runs)  // A footnote can't open with "not".
    .map(draft => scored(draft, days, period))

  best = try candidates.min_by(candidate => candidate.score)
  if best.score < current.score { best } else { none }
}

// Returns drafts with one clause removed, replaced or added. Seasons always come before holidays,
// since a passenger expects "not on public holidays" to hold in every season.
fn neighbors(
  draft: [Clause],
  days: [Bool],
  period: Period,
  sets: [HolidaySet],
) -> List<List<Clause>> {
  claim if all_name_truly(draft, sets) {
    every neighbor in result { all_name_truly(neighbor, sets) }
  }

  var drafts = List<List<Clause>>()

  // Each gap is a range of the draft's clauses that a new clause may take the place of.
  seasons_end = draft.count(clause => clause.holidays is none)
  var gaps: List<(Int, Int)> = [(seasons_end, seasons_end)]
  gaps.push_unique((draft.size, draft.size))
  for index in 0..draft.size {
    gaps.push((index, index + 1))
    drafts.push(draft[..index] + draft[index + 1..])
  }

  for (start, end) in gaps {
    before = draft[..start]
    after = draft[end..]
    for runs in [true, false] {
      at_stake = stakes(before, runs, after, days, period)
      var proposals = List<Clause>()
      if start <= seasons_end { proposals += seasons.propose(runs, at_stake, period) }
      if end >= seasons_end {
        proposals += sets.flat_map(set => holiday_clauses(runs, at_stake, set))
      }

      for clause in proposals { drafts.push(before + [clause] + after) }
    }
  }

  drafts
}

// Proposes a holiday set as a whole, and on just the weekdays where it does more good than harm.
fn holiday_clauses(runs: Bool, at_stake: [Stake], set: HolidaySet) -> List<Clause> {
  claim every clause in result { clause.holidays == set.name and clause.spans == set.spans }

  var gains = [0; 7]
  for stake in at_stake {
    if set.has(stake.at) { gains[stake.weekday] += stake.gain }
  }

  helpful = weekdays_where(weekday => gains[weekday] > 0)
  if not helpful.has(true) { return [] }
  whole = Clause { runs, spans: set.spans, holidays: set.name }
  [whole, Clause { ..whole, weekdays: helpful }]
}

// Returns the days that would change if a clause between `before` and `after` covered them.
fn stakes(
  before: [Clause],
  runs: Bool,
  after: [Clause],
  days: [Bool],
  period: Period,
) -> List<Stake> {
  uncovered = running_days(before + after, period)
  covered = running_days([Clause { runs, spans: [whole_period(period)] }] + after, period)
  var found = List<Stake>()
  for at, day in period.days {
    if covered[at] != uncovered[at] {
      found.push(Stake { at, weekday: day.weekday, gain: if days[at] == runs { 1 } else { -1 } })
    }
  }

  found
}

fn scored(take draft: List<Clause>, days: [Bool], period: Period) -> Candidate {
  score = wording.score(corrected(draft, days, period), period)
  Candidate { draft, score }
}

// Returns all the weekdays on which the train ever runs, then those without the rarest, and so on.
fn weekly_patterns(days: [Bool], season: Span, period: Period) -> List<Clause> {
  claim every clause in result { clause.holidays is none }

  var counts = [0; 7]
  for at, day in period.days {
    if days[at] { counts[day.weekday] += 1 }
  }

  var thresholds = counts.filter(count => count > 0).sorted()
  thresholds.dedup()
  thresholds.map(threshold => Clause {
    runs: true,
    weekdays: weekdays_where(weekday => counts[weekday] >= threshold),
    spans: [season],
  })
}
