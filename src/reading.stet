// Reads a footnote back into dates, from nothing but what a passenger sees.
import time { Date, YearMonth }
import ./clauses { Clause, Span, Weekdays, daily, running_days, whole_period }
import ./holidays { HolidaySet }
import ./periods { DaySet, Period }
import ./wording { month_names, weekday_names, weekday_plurals }

// Returns none if the text isn't a footnote with one meaning, or names a date that the period
// doesn't have.
pub fn read(footnote: Str, period: Period, sets: [HolidaySet]) -> DaySet? {
  if footnote == "Does not run" { return period.no_days() }

  var clauses = List<Clause>()
  for part in footnote.split_text("; ") { clauses.push(try read_clause(part, period, sets)) }
  running_days(clauses, period)
}

// Reads dates as the key gives them, with no verb or weekdays.
pub fn read_dates(text: Str, period: Period) -> DaySet? {
  running_days([Clause { runs: true, spans: try read_spans(text, period) }], period)
}

fn read_clause(text: Str, period: Period, sets: [HolidaySet]) -> Clause? {
  (verb, some(rest)) = text.cut(' ') else return none
  runs = match verb {
    "Runs" | "also" => true
    "not" => false
    else => return none
  }

  words = rest.split(' ').list()
  dates_start =
    words.find_where(word => word != "&" and read_weekday_word(word) is none) else words.size

  weekdays = try read_weekdays(words[..dates_start])
  if dates_start == words.size {
    return Clause { runs, weekdays, spans: [whole_period(period)] }
  }

  if words[dates_start] is "on" | "during" {
    name = words[dates_start + 1..].join(" ")
    set = try sets.first_where(each_set => each_set.name == name)
    return Clause { runs, weekdays, spans: set.spans, holidays: name }
  }

  dates = words[dates_start..].join(" ")
  in_brackets = dates.strip_prefix("(")?.strip_suffix(")")
  spans = try read_spans(in_brackets else dates, period)

  // Some passengers carry weekdays past a comma and some don't, unless it's inside brackets.
  if weekdays != daily and spans.size > 1 and in_brackets is none { return none }
  Clause { runs, weekdays, spans }
}

// A clause that names no weekday is about all of them.
fn read_weekdays(words: [Str]) -> Weekdays? {
  if words.is_empty() { return daily }
  if words.first() == "&" or words.last() == "&" { return none }

  var weekdays = [false; 7]
  for word in words {
    if word == "&" { continue }
    (first, last) = try read_weekday_word(word)
    for step in 0..=(last - first).floor_mod(7) { weekdays[(first + step) % 7] = true }
  }

  weekdays
}

// Returns the first and last weekday that a word such as "Sundays", "Wed," or "Fri–Mon" stands for.
fn read_weekday_word(word: Str) -> (Int, Int)? {
  if word == "daily" { return (0, 6) }
  if weekday_plurals.find(word) is some(day) { return (day, day) }
  (first, last) = word.trim_suffix(",").cut_text("–")
  (try weekday_names.find(first), try weekday_names.find(last else first))
}

// In "3, 10 May" the 3 takes its month from what follows, so this reads from the end.
pub fn read_spans(text: Str, period: Period) -> List<Span>? {
  items = text.split_text(", ").list()
  var spans = List<Span>(), next_month: YearMonth? = none
  for item in reverse items {
    (first, last) = try read_range(item, next_month, period)
    if last < first { return none }
    spans.push(Span { first: try period.position(first), last: try period.position(last) })
    next_month = first.year_month()
  }

  spans
}

fn read_range(item: Str, next_month: YearMonth?, period: Period) -> (Date, Date)? {
  start = period.days[0].date
  end = period.days[period.size() - 1].date
  if item.strip_prefix("up to ") is some(date) { return (start, try read_date(date, none, period)) }
  if item.strip_prefix("from ") is some(date) { return (try read_date(date, none, period), end) }
  if item.strip_prefix("in ") is some(months) {
    (from, to) = months.cut_text("–")
    first = try read_month(from, period)
    last = try read_month(to else from, period)
    return (max(first.first_day(), start), min(last.last_day(), end))
  }

  (from, to) = item.cut_text("–")
  last = try read_date(to else from, next_month, period)
  (try read_date(from, last.year_month(), period), last)
}

fn read_date(text: Str, implied_month: YearMonth?, period: Period) -> Date? {
  (day, named_month) = text.cut(' ')
  month = try if named_month is some(name) { read_month(name, period) } else { implied_month }
  Date.of(month.year, month.month, try day.parse_digits(10))
}

// Returns none unless exactly one of the period's months goes by this name.
fn read_month(text: Str, period: Period) -> YearMonth? {
  (name, year) = text.cut(' ')
  number = 1 + try month_names.find(name)
  months =
    period.days[0].date.year_month().through(period.days[period.size() - 1].date.year_month())
  [month] = months.filter(each_month => {
    each_month.month == number and (year is none or year == "{each_month.year}")
  }) else return none

  month
}
