// Says a train's days in two parts, such as "Mon–Fri in Jan–Apr; also Mon–Thu in Jul–Sep". The main
// search changes one clause at a time, and can miss a pair in which neither part pays by itself.
import ./clauses {
  Clause, Span, Weekdays, daily, extent, running_days, week, weekdays_where, whole_period,
}
import ./holidays { HolidaySet, all_name_truly }
import ./periods { DaySet, Period }
import ./seasons { room_around }
import ./wording

// Returns wordings that are a season, and then a later season or a holiday set. They include the
// best of that kind, unless it scores `to_beat` or more, or one part alone would do. Seasons that
// overlap may not get their best wording.
pub fn propose(
  days: [Bool],
  period: Period,
  sets: [HolidaySet],
  to_beat: Int,
) -> List<List<Clause>> {
  claim every pair in result { all_name_truly(pair, sets) }

  var pairs = with_later_season(days, period)

  // An overlap is only for days that can't be said as one season after another. It could save a few
  // characters on others too, as "Saturdays in Nov–Dec; also Mon, Wed & Fri in Nov" does, but a
  // passenger would then have to add two parts up to learn about November.
  if pairs.is_empty() { pairs = with_overlap(days, period) }
  for set in sets { pairs += with_holidays(days, period, set, to_beat) }
  pairs
}

// Two parts that only add days score the same in either order. A passenger expects the earlier
// season first, and a holiday set last.
pub fn in_order(take parts: List<Clause>) -> List<Clause> {
  claim every clause in result { (old parts).has(clause) }

  if parts is [a, b] and a.runs and start_of_season(b) is some(start) {
    if a.holidays is not none or (start_of_season(a) is some(other) and start < other) {
      return [b, a]
    }
  }

  parts
}

fn start_of_season(clause: Clause) -> Size? {
  [span] = clause.spans else return none
  if clause.runs and clause.holidays is none and span.lasts_a_week() { span.first } else { none }
}

// Within a season, each day is like the one a week later. That leaves only a few days on which the
// later season can begin: after the last change, and up to a week after the first.
fn with_later_season(days: [Bool], period: Period) -> List<List<Clause>> {
  claim every pair in result {
    every clause in pair { clause.holidays is none }
  }

  var pairs = List<List<Clause>>(), changes = List<Int>()
  whole = extent(days) else return pairs
  for at in whole.first..whole.last + 1 - week {
    if days[at] != days[at + week] { changes.push(at) }
  }

  (some(first_change), some(last_change)) = (changes.first(), changes.last()) else return pairs
  for start in last_change + 1..whole.last + 1 {
    if not days[start] { continue }
    earlier = List.filled_by(days.size, at => days[at] and at < start)
    later = List.filled_by(days.size, at => days[at] and at >= start)
    if plain_season(earlier, days, period) is some(a)
        and plain_season(later, days, period) is some(b) {
      pairs.push([a, b])
    }

    if start >= first_change + week { break }
  }

  pairs
}

// Lets the earlier season last as long as it can, on fewer and fewer weekdays. Then it only has to
// have the days that the later one leaves.
fn with_overlap(days: [Bool], period: Period) -> List<List<Clause>> {
  claim every pair in result {
    every clause in pair { clause.holidays is none }
  }

  var pairs = List<List<Clause>>(), weekdays = daily
  first = days.find(true) else return pairs
  for last in first..days.size {
    next = period.days.get(last + 1)
    if next is some(day) and (days[last + 1] or not weekdays[day.weekday]) { continue }

    longest = Clause { runs: true, weekdays, spans: [Span { first, last }] }
    later = left_by(longest, days, period)
    if plain_season(later, days, period) is some(b) {
      earlier = left_by(b, days, period)
      if plain_season(earlier, days, period) is some(a) { pairs.push([a, b]) }
    }

    if next is some(day) { weekdays[day.weekday] = false }
  }

  pairs
}

// One way to divide a train's days between a holiday set, on some weekdays, and a season.
type Division {
  holidays: Clause,
  season_days: DaySet,
  is_full: Bool,  // The holiday set takes all the days that it can.
}

fn with_holidays(
  days: [Bool],
  period: Period,
  set: HolidaySet,
  to_beat: Int,
) -> List<List<Clause>> {
  claim every pair in result {
    every clause in pair {
      clause.holidays is none or (clause.holidays == set.name and clause.spans == set.spans)
    }
  }

  var pairs = List<List<Clause>>()
  for division in divisions(days, period, set, to_beat) {
    season = season_with_repeats(division.season_days, days, period) else continue
    if is_usual(division, season, period) { pairs.push([season, division.holidays]) }
  }

  pairs
}

// Returns the divisions that might score less than `to_beat`. The full one leaves least to the
// season, but fewer or other weekdays may be shorter to say.
fn divisions(days: [Bool], period: Period, set: HolidaySet, to_beat: Int) -> List<Division> {
  claim every division in result {
    division.holidays.holidays == set.name and division.holidays.spans == set.spans
  }

  // No pair with this set is shorter than "Runs daily; also on NAME".
  whole_set = Clause { runs: true, spans: set.spans, holidays: set.name }
  all_year = Clause { runs: true, spans: [whole_period(period)] }
  if wording.score([all_year, whole_set], period) >= to_beat { return [] }

  // The season always has to have the days that the set can't take, so none is shorter than theirs.
  holiday_weekdays = weekdays_always_in(days, set.spans, period)
  beyond_set = left_by(Clause { ..whole_set, weekdays: holiday_weekdays }, days, period)
  if beyond_set == days { return [] }
  shortest_season = season_with_repeats(beyond_set, days, period) else return []

  // The patterns only get longer, so none after a full division can do better.
  var found = List<Division>()
  for weekdays in patterns {
    if not is_within(weekdays, holiday_weekdays) { continue }
    holidays = Clause { ..whole_set, weekdays }
    if wording.score([copy shortest_season, holidays], period) >= to_beat { break }

    season_days = left_by(holidays, days, period)
    is_full = season_days == beyond_set
    if season_days != days { found.push(Division { holidays, season_days, is_full }) }
    if is_full { break }
  }

  found
}

// After a pattern that holds all year, a holiday set has the weekdays that it adds, or all that the
// train runs on. After "Runs Sat & Sun", "also Wed & Sat" is neither.
fn is_usual(division: Division, season: Clause, period: Period) -> Bool {
  division.is_full
    or season.spans != [whole_period(period)]
    or not have_shared_day(weekdays_of(division.season_days, period), division.holidays.weekdays)
}

fn left_by(clause: Clause, days: [Bool], period: Period) -> DaySet {
  covered = running_days([clause], period)
  List.filled_by(days.size, at => days[at] and not covered[at])
}

// What a season has to have, and how far it can reach without a day on which the train doesn't run.
type Bounds { weekdays: Weekdays, core: Span, room: Span }

// Returns none unless one weekly pattern can have all the `wanted` days, and only running `days`.
fn bounds_of(wanted: [Bool], days: [Bool], period: Period) -> Bounds? {
  core = try extent(wanted)
  weekdays = weekdays_of(wanted, period)
  if not is_within(weekdays, weekdays_always_in(days, [core], period)) { return none }
  Bounds { weekdays, core, room: room_around(core, weekdays, days, period) }
}

// Returns the shortest season for the `wanted` days that has only their weekdays and dates. This is
// for use beside another season, where borrowing from that one would turn "Mon–Fri; also Saturdays
// in Jul–Aug" into "also Thu–Sat in Jul–Aug".
fn plain_season(wanted: [Bool], days: [Bool], period: Period) -> Clause? {
  claim if result is some(clause) { clause.holidays is none }

  bounds = try bounds_of(wanted, days, period)
  spans_within(bounds, wanted, period)
    .map(span => Clause { runs: true, weekdays: bounds.weekdays, spans: [span] })
    .min_by(clause => wording.score([clause], period))
}

// Returns the shortest season for the `wanted` days, which may repeat the train's other days. This
// is for use beside a holiday set. Holidays fall inside a season as a matter of course, so they may
// hide its real first day, its last, or one of its weekdays.
fn season_with_repeats(wanted: [Bool], days: [Bool], period: Period) -> Clause? {
  claim if result is some(clause) { clause.holidays is none }

  bounds = try bounds_of(wanted, days, period)
  spans_within(bounds, days, period)
    .map(span => {
      weekdays = shortest_pattern(bounds.weekdays, weekdays_always_in(days, [span], period))
      Clause { runs: true, weekdays, spans: [span] }
    })
    .min_by(clause => wording.score([clause], period))
}

fn shortest_pattern(needed: Weekdays, allowed: Weekdays) -> Weekdays {
  patterns.first_where(each => is_within(needed, each) and is_within(each, allowed))
    else panic("within a season's room, its own weekdays are allowed")
}

// Returns the spans that a season could have, apart from those that a smaller one says as briefly.
// They go from one of `ends` to another, or are whole months, or reach an end of the period. The
// search makes do with the three that `corrections.shortest_to_say` tries, since it stretches
// many more spans for each train and doesn't promise the shortest.
fn spans_within(bounds: Bounds, ends: [Bool], period: Period) -> List<Span> {
  (core, room) = (bounds.core, bounds.room)
  firsts = ends_to_try(core.first, room.first, core.last, period, at => ends[at])
  lasts = ends_to_try(core.last, room.last, core.first, period, at => ends[at])
  month_firsts =
    ends_to_try(core.first, room.first, core.last, period, at => period.starts_month(at))
  month_lasts = ends_to_try(core.last, room.last, core.first, period, at => period.ends_month(at))
  whole = whole_period(period)
  spans = all_spans(firsts, lasts)
    + all_spans(month_firsts, month_lasts)
    + all_spans([whole.first], lasts + month_lasts)
    + all_spans(firsts + month_firsts, [whole.last])
    + [whole]

  spans.filter(span => span.lasts_a_week() and room.has(span.first) and room.has(span.last))
}

fn all_spans(firsts: [Size], lasts: [Size]) -> List<Span> {
  firsts.flat_map(first => lasts.map(last => Span { first, last }))
}

// Goes from one end of a season out to `limit`. Once the season lasts a week, it's only worth going
// further for a shorter date, as from "10 May" to "9 May".
fn ends_to_try(
  from: Size,
  limit: Size,
  other_end: Size,
  period: Period,
  can_end: fn(Size) -> Bool,
) -> List<Size> {
  var ends = List<Size>(), shortest = Int.max_value()
  for step in 0..=(limit - from).abs() {
    at = from + step * (limit - from).sign()
    if not can_end(at) { continue }
    length = wording.date_text(period.days[at]).size
    if length < shortest { ends.push(at) }
    if (at - other_end).abs() + 1 >= week { shortest = min(shortest, length) }
  }

  ends
}

fn weekdays_of(days: [Bool], period: Period) -> Weekdays {
  var weekdays = [false; 7]
  for at, day in period.days {
    if days[at] { weekdays[day.weekday] = true }
  }

  weekdays
}

// Returns the weekdays on which these spans have nothing but `days`.
fn weekdays_always_in(days: [Bool], spans: [Span], period: Period) -> Weekdays {
  var weekdays = daily
  for span in spans {
    for at in span.first..=span.last {
      if not days[at] { weekdays[period.days[at].weekday] = false }
    }
  }

  weekdays
}

fn is_within(some_days: Weekdays, others: Weekdays) -> Bool {
  for weekday in 0..7 {
    if some_days[weekday] and not others[weekday] { return false }
  }

  true
}

fn have_shared_day(a: Weekdays, b: Weekdays) -> Bool {
  weekdays_where(weekday => a[weekday] and b[weekday]).has(true)
}

// Every weekly pattern, from the shortest to say. In a tie, the one with fewer days comes first.
const patterns: List<Weekdays> = List
  .filled_by(127, index => weekdays_where(weekday => (((index + 1) >> weekday) & 1) == 1))
  .sorted_by(each => (wording.weekdays_text(each).char_count(), each.count(is_on => is_on)))
