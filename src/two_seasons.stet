// Says a train's days in two parts, such as "Mon–Fri in Jan–Apr; also Mon–Thu in Jul–Sep". The main
// search changes one clause at a time, and can miss a pair in which neither part pays by itself.
import ./clauses {
  Clause, Span, Weekdays, daily, extent, running_days, week, weekdays_where, whole_period,
}
import ./holidays { HolidaySet, all_name_truly }
import ./periods { DaySet, Period }
import ./seasons { room_around }
import ./wording

// Returns wordings that are a season, and then a later season or a holiday set. They include the
// best of that kind, unless it scores `to_beat` or more, or one part alone would do. Seasons that
// overlap may not get their best wording.
pub fn propose(
  days: [Bool],
  period: Period,
  sets: [HolidaySet],
  to_beat: Int,
) -> List<List<Clause>> {
  claim every pair in result { all_name_truly(pair, sets) }

  var pairs = with_later_season(days, period)
  if pairs.is_empty() { pairs = with_overlap(days, period) }
  for set in sets { pairs += with_holidays(days, period, set, to_beat) }
  pairs
}

// Two parts that only add days score the same in either order. A passenger expects the earlier
// season first, and a holiday set last.
pub fn in_order(take parts: List<Clause>) -> List<Clause> {
  claim every clause in result { (old parts).has(clause) }

  if parts is [a, b] and a.runs and start_of_season(b) is some(start) {
    if a.holidays is not none or (start_of_season(a) is some(other) and start < other) {
      return [b, a]
    }
  }

  parts
}

fn start_of_season(clause: Clause) -> Size? {
  [span] = clause.spans else return none
  if clause.runs and clause.holidays is none and span.lasts_a_week() { span.first } else { none }
}

// Within a season, each day is like the one a week later. That leaves only a few days on which the
// later season can begin: after the last change, and up to a week after the first.
fn with_later_season(days: [Bool], period: Period) -> List<List<Clause>> {
  claim every pair in result {
    every clause in pair { clause.holidays is none }
  }

  var pairs = List<List<Clause>>(), changes = List<Int>()
  whole = extent(days) else return pairs
  for at in whole.first..whole.last + 1 - week {
    if days[at] != days[at + week] { changes.push(at) }
  }

  (some(first_change), some(last_change)) = (changes.first(), changes.last()) else return pairs
  for start in last_change + 1..whole.last + 1 {
    if not days[start] { continue }
    earlier = List.filled_by(days.size, at => days[at] and at < start)
    later = List.filled_by(days.size, at => days[at] and at >= start)
    if season(earlier, days, period) is some(a) and season(later, days, period) is some(b) {
      pairs.push([a, b])
    }

    if start >= first_change + week { break }
  }

  pairs
}

// Lets the earlier season last as long as it can, on fewer and fewer weekdays. Then it only has to
// have the days that the later one leaves.
fn with_overlap(days: [Bool], period: Period) -> List<List<Clause>> {
  claim every pair in result {
    every clause in pair { clause.holidays is none }
  }

  var pairs = List<List<Clause>>(), weekdays = daily
  first = days.find(true) else return pairs
  for last in first..days.size {
    next = period.days.get(last + 1)
    if next is some(day) and (days[last + 1] or not weekdays[day.weekday]) { continue }

    longest = Clause { runs: true, weekdays, spans: [Span { first, last }] }
    later = left_by(longest, days, period)
    if season(later, days, period) is some(b) {
      earlier = left_by(b, days, period)
      if season(earlier, days, period) is some(a) { pairs.push([a, b]) }
    }

    if next is some(day) { weekdays[day.weekday] = false }
  }

  pairs
}

fn with_holidays(
  days: [Bool],
  period: Period,
  set: HolidaySet,
  to_beat: Int,
) -> List<List<Clause>> {
  claim every pair in result {
    every clause in pair {
      clause.holidays is none or (clause.holidays == set.name and clause.spans == set.spans)
    }
  }

  var pairs = List<List<Clause>>()
  whole_set = Clause { runs: true, spans: set.spans, holidays: set.name }
  all_year = Clause { runs: true, spans: [whole_period(period)] }

  // No pair with this set is shorter than "Runs daily; also on NAME".
  if wording.score([all_year, whole_set], period) >= to_beat { return pairs }

  possible = weekdays_always_in(days, set.spans, period)
  widest = Clause { ..whole_set, weekdays: possible }
  least = left_by(widest, days, period)
  if least == days { return pairs }
  shortest = season(least, days, period, may_repeat: true) else return pairs

  // Fewer weekdays may be shorter to say, but they leave more days to the season.
  for weekdays in patterns {
    if not is_within(weekdays, possible) { continue }
    holidays = Clause { ..widest, weekdays }
    if wording.score([copy shortest, holidays], period) >= to_beat { break }
    rest = left_by(holidays, days, period)
    if rest != days and season(rest, days, period, may_repeat: true) is some(first) {
      // After "Runs Sat & Sun", "also Wed & Sat" is neither what the set adds nor all that it has.
      repeats =
        first.spans == all_year.spans and have_shared_day(weekdays_of(rest, period), weekdays)
      if not repeats or rest == least { pairs.push([first, holidays]) }
    }

    if rest == least { break }
  }

  pairs
}

fn left_by(clause: Clause, days: [Bool], period: Period) -> DaySet {
  covered = running_days([clause], period)
  List.filled_by(days.size, at => days[at] and not covered[at])
}

// Returns the shortest way to say the `wanted` days as a weekly pattern in a season, with no day on
// which the train doesn't run. With `may_repeat`, the other part's days can give it a shorter date
// or pattern.
fn season(wanted: [Bool], days: [Bool], period: Period, may_repeat: Bool = false) -> Clause? {
  claim if result is some(clause) { clause.holidays is none }

  core = try extent(wanted)
  needed = weekdays_of(wanted, period)
  if not is_within(needed, weekdays_always_in(days, [core], period)) { return none }
  room = room_around(core, needed, days, period)
  options = spans_around(core, room, if may_repeat { days } else { wanted }, period).map(span => {
    if not may_repeat {
      return Clause { runs: true, weekdays: needed, spans: [span] }
    }

    possible = weekdays_always_in(days, [span], period)
    weekdays = patterns.first_where(each => is_within(needed, each) and is_within(each, possible))
      else panic("within the room, the needed weekdays are possible")

    Clause { runs: true, weekdays, spans: [span] }
  })

  options.min_by(clause => wording.score([clause], period))
}

// Returns the seasons that have `core` and lie within `room`, apart from those that a smaller one
// says as briefly. They go from one of `ends` to another, or are whole months, or reach an end of
// the period.
fn spans_around(core: Span, room: Span, ends: [Bool], period: Period) -> List<Span> {
  firsts = ends_to_try(core.first, room.first, core.last, period, at => ends[at])
  lasts = ends_to_try(core.last, room.last, core.first, period, at => ends[at])
  month_firsts =
    ends_to_try(core.first, room.first, core.last, period, at => period.starts_month(at))
  month_lasts = ends_to_try(core.last, room.last, core.first, period, at => period.ends_month(at))
  whole = whole_period(period)
  spans = all_spans(firsts, lasts)
    + all_spans(month_firsts, month_lasts)
    + all_spans([whole.first], lasts + month_lasts)
    + all_spans(firsts + month_firsts, [whole.last])
    + [whole]

  spans.filter(span => span.lasts_a_week() and room.has(span.first) and room.has(span.last))
}

fn all_spans(firsts: [Size], lasts: [Size]) -> List<Span> {
  firsts.flat_map(first => lasts.map(last => Span { first, last }))
}

// Goes from one end of a season out to `limit`. Once the season lasts a week, it's only worth going
// further for a shorter date, as from "10 May" to "9 May".
fn ends_to_try(
  from: Size,
  limit: Size,
  other_end: Size,
  period: Period,
  can_end: fn(Size) -> Bool,
) -> List<Size> {
  var ends = List<Size>(), shortest = Int.max_value()
  for step in 0..=(limit - from).abs() {
    at = from + step * (limit - from).sign()
    if not can_end(at) { continue }
    length = wording.date_text(period.days[at]).size
    if length < shortest { ends.push(at) }
    if (at - other_end).abs() + 1 >= week { shortest = min(shortest, length) }
  }

  ends
}

fn weekdays_of(days: [Bool], period: Period) -> Weekdays {
  var weekdays = [false; 7]
  for at, day in period.days {
    if days[at] { weekdays[day.weekday] = true }
  }

  weekdays
}

// Returns the weekdays on which these spans have nothing but `days`.
fn weekdays_always_in(days: [Bool], spans: [Span], period: Period) -> Weekdays {
  var weekdays = daily
  for span in spans {
    for at in span.first..=span.last {
      if not days[at] { weekdays[period.days[at].weekday] = false }
    }
  }

  weekdays
}

fn is_within(some_days: Weekdays, others: Weekdays) -> Bool {
  for weekday in 0..7 {
    if some_days[weekday] and not others[weekday] { return false }
  }

  true
}

fn have_shared_day(a: Weekdays, b: Weekdays) -> Bool {
  weekdays_where(weekday => a[weekday] and b[weekday]).has(true)
}

// Every weekly pattern, from the shortest to say. In a tie, the one with fewer days comes first.
const patterns: List<Weekdays> = List
  .filled_by(127, index => weekdays_where(weekday => (((index + 1) >> weekday) & 1) == 1))
  .sorted_by(each => (wording.weekdays_text(each).char_count(), each.count(is_on => is_on)))
