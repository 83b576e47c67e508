// Puts clauses into a passenger's words, and scores the words.
import time { Date }
import ./clauses { Clause, Span, Weekdays, are_single, daily, is_list, starts, whole_period }
import ./periods { Day, Period }
import ./plain_lists { first_dates, month_name }

// An exception is harder to keep in mind than its few characters suggest.
const exception_penalty = 5

pub const weekday_names: [Str; 7] = ["Mon", "Tue", "Wed", "Thu", "Fri", "Sat", "Sun"]

// A weekday by itself is spelled out, since "Sat 3 Apr–30 Oct" would seem to mean every day from
// Saturday 3 April on.
pub const weekday_plurals: [Str; 7] = [
  "Mondays", "Tuesdays", "Wednesdays", "Thursdays", "Fridays", "Saturdays", "Sundays",
]

pub const month_names: [Str; 12] = [
  "Jan", "Feb", "Mar", "Apr", "May", "Jun", "Jul", "Aug", "Sep", "Oct", "Nov", "Dec",
]

// Lower is better.
pub fn score(clauses: [Clause], period: Period) -> Int {
  claim result == text(clauses, period).char_count() + 5 * exceptions_in(clauses)

  text(clauses, period).char_count() + exception_penalty * exception_count(clauses)
}

// Each date, range or holiday set after a "not" or an "also" is an exception.
pub spec fn exceptions_in(clauses: [Clause]) -> Int {
  if clauses.size <= 1 { return 0 }
  last = clauses[clauses.size - 1]
  exceptions_in(clauses[..clauses.size - 1])
    + if last.holidays is not none { 1 } else { last.spans.size }
}

fn exception_count(clauses: [Clause]) -> Int {
  claim result == exceptions_in(clauses)

  if clauses.is_empty() { return 0 }
  clauses[1..].sum(clause => if clause.holidays is none { clause.spans.size } else { 1 })
}

pub fn text(clauses: [Clause], period: Period) -> Text {
  claim if clauses.is_empty() { result == "Does not run" }
  claim if clauses is [clause] and is_list(clause) and not clause.spans.is_empty() {
    result.bytes == "Runs ".bytes + list_words(clause.spans, period)
  }

  if clauses.is_empty() { return "Does not run" }

  var parts = List<Text>()
  for index, clause in clauses {
    verb = if not clause.runs { "not" } else if index == 0 { "Runs" } else { "also" }
    parts.push("{verb} {clause_text(clause, period)}")
  }

  parts.join("; ")
}

// If the period has only one day, a list of that day is "daily".
pub spec fn list_words(spans: [Span], period: Period) -> [u8] {
  if period.days.size == 1 and spans is [span] and span.last == 0 { return "daily".bytes }
  first_dates(spans.size, starts(spans), period)
}

fn clause_text(clause: Clause, period: Period) -> Text {
  claim if is_list(clause) and not clause.spans.is_empty() {
    result.bytes == list_words(clause.spans, period)
  }

  if clause.holidays is none and clause.spans == [whole_period(period)] {
    return weekdays_text(clause.weekdays)
  }

  has_whole_week = clause.spans.any(span => span.lasts_a_week())
  dates = match clause.holidays {
    some(name) if has_whole_week or clause.weekdays != daily => "during {name}"
    some(name) => "on {name}"
    none => spans_text(clause.spans, period)
  }

  // "Runs in Jul–Aug" would leave a passenger asking on which days.
  is_long = if clause.holidays is none {
    clause.spans.all(span => span.lasts_a_week())
  } else {
    has_whole_week
  }

  needs_daily = clause.runs and is_long
  if clause.weekdays == daily and not needs_daily { return dates }

  // "Saturdays in Jan, 6 Mar–3 Apr" would seem to mean every day from 6 March on.
  needs_brackets = clause.weekdays != daily and clause.holidays is none and clause.spans.size > 1
  weekdays = weekdays_text(clause.weekdays)
  if needs_brackets { "{weekdays} ({dates})" } else { "{weekdays} {dates}" }
}

// Writes "daily", "Saturdays", "Sat & Sun", "Mon–Wed & Fri" or "Fri–Mon".
pub fn weekdays_text(weekdays: Weekdays) -> Text {
  if weekdays == daily { return "daily" }
  first = weekdays.find(true) else panic("a clause has no weekday")
  if weekdays.count(is_on => is_on) == 1 { return weekday_plurals[first] }

  var parts = List<Text>()
  for day in 0..7 {
    if not weekdays[day] { continue }
    (start, length) = weekday_run(weekdays, day)
    if length < 3 {
      parts.push(weekday_names[day])
    } else if day == start {
      parts.push("{weekday_names[start]}–{weekday_names[(start + length - 1) % 7]}")
    }
  }

  last = parts.pop() else panic("each weekday is in some part")
  if parts.is_empty() { last } else { "{parts.join(", ")} & {last}" }
}

// Returns the start and length of the run of weekdays that `day` is in, which may go past Sunday.
fn weekday_run(weekdays: Weekdays, day: Int) -> (Int, Int) {
  require weekdays != daily

  var start = day, length = 1
  while weekdays[(start + 6) % 7] { start = (start + 6) % 7 }
  while weekdays[(start + length) % 7] { length += 1 }
  (start, length)
}

// The ways to write a span.
type Form =
  | one_day        // 5 May
  | within_month   // 5–9 May
  | across_months  // 28 Apr–5 May
  | one_month      // in May
  | whole_months   // in May–Sep
  | up_to          // up to 5 May
  | onwards        // from 5 May

fn form_of(span: Span, period: Period) -> Form {
  is_whole = period.starts_month(span.first) and period.ends_month(span.last)
  if span.first == span.last { return :one_day }
  if in_same_month(span.first, span.last, period) {
    return if is_whole { :one_month } else { :within_month }
  }

  if span.first == 0 { return :up_to }
  if span.last == period.size() - 1 { return :onwards }
  if is_whole { :whole_months } else { :across_months }
}

fn in_same_month(a: Size, b: Size, period: Period) -> Bool {
  period.days[a].date.year_month() == period.days[b].date.year_month()
}

// Dates in the same month name it once, as in "3, 10, 17–19 May".
pub fn spans_text(spans: [Span], period: Period) -> Text {
  claim if are_single(spans) {
    result.bytes == first_dates(spans.size, starts(spans), period)
  }

  var out = ""
  for index, span in spans {
    invariant if are_single(spans) { out.bytes == first_dates(index, starts(spans), period) }

    if index > 0 { out.add(", ") }
    first = period.days[span.first]
    last = period.days[span.last]
    next_names_month = spans.get(index + 1) is some(next)
      and form_of(next, period) is :one_day | :within_month
      and in_same_month(span.first, next.first, period)

    month = if next_names_month { "" } else { " {month_text(last)}" }
    out.add(match form_of(span, period) {
      :one_day => "{first.date.day}{month}"
      :within_month => "{first.date.day}–{last.date.day}{month}"
      :across_months => "{date_text(first)}–{date_text(last)}"
      :one_month => "in {month_text(first)}"
      :whole_months => "in {month_text(first)}–{month_text(last)}"
      :up_to => "up to {date_text(last)}"
      :onwards => "from {date_text(first)}"
    })
  }

  out
}

pub fn date_text(day: Day) -> Text { "{day.date.day} {month_text(day)}" }

fn month_text(day: Day) -> Text {
  claim result.bytes == month_name(day.date, day.needs_year)

  name = month_names[day.date.month - 1]
  if day.needs_year { "{name} {day.date.year}" } else { name }
}

pub fn full_date_text(date: Date) -> Text { "{date.day} {month_names[date.month - 1]} {date.year}" }
