// What a footnote means. A footnote is a list of clauses, each of which says that the train runs,
// or doesn't, on some days. Where two disagree, the later one holds.
import ./months { Weekday }
import ./periods { DaySet, Period }
import ./plain_lists { running_positions }

pub const week = 7  // in days

// The days from one position in the period to another, including both.
pub data Span { first: Size, last: Size } where first <= last

pub fn Span.has(self, at: Int) -> Bool { @first <= at <= @last }
pub fn Span.size(self) -> Int { @last - @first + 1 }

// A shorter span doesn't have every weekday, so it's no season and isn't called "daily".
pub fn Span.lasts_a_week(self) -> Bool { @size() >= week }

// From the first of these days to the last.
pub fn extent(days: [Bool]) -> Span? {
  Span { first: try days.find(true), last: try days.find_last_where(is_in => is_in) }
}

// Joins days that follow each other into one span.
pub fn spans_of(days: [Bool]) -> List<Span> {
  var spans = List<Span>()
  for at, is_included in days {
    if not is_included { continue }
    if edit spans.last() is some(span) and span.last == at - 1 {
      span.last = at
    } else {
      spans.push(Span { first: at, last: at })
    }
  }

  spans
}

// One Bool for each day of the week, from Monday on.
pub type Weekdays = [Bool; 7]

pub const daily: Weekdays = [true; 7]

pub fn weekdays_where(is_wanted: fn(Weekday) -> Bool) -> Weekdays {
  var weekdays = [false; 7]
  for weekday in 0..7 { weekdays[weekday] = is_wanted(weekday) }
  weekdays
}

pub data Clause {
  runs: Bool,
  weekdays: Weekdays = daily,
  spans: List<Span>,
  // If the spans are those of a holiday set, its name is written in their place.
  holidays: Text? = none,
}

pub fn whole_period(period: Period) -> Span { Span { first: 0, last: period.size() - 1 } }

pub spec fn covers(clause: Clause, weekday: Weekday, at: Int) -> Bool {
  clause.weekdays[weekday] and any span in clause.spans { span.first <= at <= span.last }
}

// The last clause that covers a day decides it. If none does, the train doesn't run.
pub spec fn runs_on(clauses: [Clause], weekday: Weekday, at: Int) -> Bool {
  last = clauses.last() else return false
  if covers(last, weekday, at) { return last.runs }
  runs_on(clauses[..clauses.size - 1], weekday, at)
}

pub spec fn describes(clauses: [Clause], period: Period, days: [Bool]) -> Bool {
  days.size == period.days.size
    and every at in 0..days.size { days[at] == runs_on(clauses, period.days[at].weekday, at) }
}

pub fn running_days(clauses: [Clause], period: Period) -> DaySet {
  claim describes(clauses, period, result)

  var days = period.no_days()
  for clause in clauses { apply(clause, period, edit days) }

  days
}

fn apply(clause: Clause, period: Period, edit days: DaySet) {
  require days.size == period.size()
  claim days.size == old days.size
  claim every at in 0..days.size {
    days[at]
      == if covers(clause, period.days[at].weekday, at) { clause.runs } else { (old days)[at] }
  }

  for span in clause.spans {
    for at in span.first..span.last + 1 {
      if clause.weekdays[period.days[at].weekday] { days[at] = clause.runs }
    }
  }
}

// The clause only says that the train runs on some single dates.
pub spec fn is_list(clause: Clause) -> Bool {
  clause.runs and clause.weekdays == daily and clause.holidays is none and are_single(clause.spans)
}

pub spec fn are_single(spans: [Span]) -> Bool {
  every span in spans { span.first == span.last }
}

pub spec fn starts(spans: [Span]) -> [Int] { spans.map(span => Int(span.first)) }

// The plainest wording, which names every date by itself.
pub fn listing(days: [Bool]) -> List<Clause> {
  claim every at, runs in days {
    every weekday in 0..7 { runs_on(result, weekday, at) == runs }
  }

  claim if running_positions(days).is_empty() {
    result.is_empty()
  } else {
    result is [clause] and is_list(clause) and starts(clause.spans) == running_positions(days)
  }

  var spans = List<Span>()
  for at, runs in days {
    invariant are_single(spans)
    invariant starts(spans) == range_list(0, at).filter(i => days[i])

    if runs { spans.push(Span { first: at, last: at }) }
  }

  if spans.is_empty() { [] } else { [Clause { runs: true, spans }] }
}
