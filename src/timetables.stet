// Reads the planners' file.
//
//     period: 2026-12-13..2027-12-11
//     holidays school holidays: 2026-12-19..2027-01-03 2027-02-20..2027-02-28
//     train IC 1521: 2027-01-04 2027-01-05
//       2027-01-11..2027-01-15
import time { Date }
import unicode
import ./holidays { HolidaySet }
import ./mistakes { Mistake }
import ./names
import ./periods { DaySet, Period }

pub data Train { name: Text, days: DaySet }
pub data Timetable { period: Period, holidays: List<HolidaySet>, trains: List<Train> }

// A heading with a colon after it, and the dates that follow, up to the next heading.
type Entry { line_number: Int, keyword: Str, name: Str, ranges: List<Range> }

// A single date is a range of one day.
type Range { line_number: Int, first: Date, last: Date } where first <= last

spec fn lists(entry: Entry, date: Date) -> Bool {
  any range in entry.ranges { range.first <= date <= range.last }
}

// The entry lists no date outside the period, and `days` are just the dates that it lists.
spec fn has_dates_of(days: [Bool], entry: Entry, period: Period) -> Bool {
  is_inside(entry, period)
    and days.size == period.days.size
    and every at in 0..days.size { days[at] == lists(entry, period.days[at].date) }
}

spec fn is_inside(entry: Entry, period: Period) -> Bool {
  every range in entry.ranges {
    period.days[0].date <= range.first and range.last <= period.days[period.days.size - 1].date
  }
}

// Each "train" entry has become one train, in order, with its name and its dates.
spec fn are_trains_of(trains: [Train], entries: [Entry], period: Period) -> Bool {
  written = entries.filter(entry => entry.keyword == "train")
  trains.size == written.size and every at, train in trains {
    train.name == written[at].name and has_dates_of(train.days, written[at], period)
  }
}

// The set has the entry's name, and just those of its dates that are in the period.
spec fn is_set_of(set: HolidaySet, entry: Entry, period: Period) -> Bool {
  set.name == entry.name and every at, day in period.days { set.has(at) == lists(entry, day.date) }
}

spec fn has_sets_of(sets: [HolidaySet], entries: [Entry], period: Period) -> Bool {
  every entry in entries {
    if entry.keyword == "holidays" {
      any set in sets { is_set_of(set, entry, period) }
    }
  }
}

pub fn parse(text: Str) -> Timetable {
  claim if succeeds {
    are_trains_of(result.trains, parse_entries(text), result.period)
  }

  claim if succeeds {
    has_sets_of(result.holidays, parse_entries(text), result.period)
  }

  claim if succeeds { holidays.have_distinct_names(result.holidays) }

  claim if succeeds {
    (every train in result.trains { names.suits_train(train.name) })
      and every set in result.holidays { names.suits_holiday_set(set.name) }
  }

  entries = parse_entries(text)
  period = parse_period(entries)
  var trains = List<Train>(), train_names = Set<Text>()
  var sets = List<HolidaySet>(), set_names = Set<Text>()
  for index in 1..entries.size {
    // Each entry so far has become its train or its holiday set.
    invariant are_trains_of(trains, entries[..index], period)
    invariant has_sets_of(sets, entries[..index], period)
    invariant holidays.have_distinct_names(sets)
    invariant every set in sets { set_names.has(names.key(set.name)) }

    entry = entries[index]
    match entry.keyword {
      "train" => trains.push(new_train(entry, edit train_names, period))
      "holidays" => sets.push(new_holiday_set(entry, edit set_names, period))
      "period" => fail entry.mistake("there's already a period")
      else => fail entry.mistake("expected \"train NAME:\" or \"holidays NAME:\"")
    }
  }

  if not set_names.has(names.key(holidays.public_holidays_name)) {
    sets.insert(0, holidays.public_holidays(period))
  }

  Timetable { period, holidays: sets, trains }
}

fn Entry.mistake(self, message: Str) -> Mistake { Mistake { line_number: @line_number, message } }

// Any line with a colon may be a heading, even in a comment. So none comes between an entry's
// heading and its dates.
spec fn is_unbroken(entry: Entry, lines: [Str]) -> Bool {
  every range in entry.ranges { has_no_colon(lines, entry.line_number, range.line_number) }
}

// It looks at the lines that are numbered above `after`, up to and including `last`.
spec fn has_no_colon(lines: [Str], after: Int, last: Int) -> Bool {
  every at, line in lines {
    if after < at + 1 <= last { not line.has(':') }
  }
}

fn parse_entries(text: Str) -> List<Entry> {
  spec lines = text.trim_prefix("\u{feff}").lines()
  claim if succeeds {
    every entry in result { is_unbroken(entry, lines) }
  }

  var entries = List<Entry>()
  var colon_comment: Int? = none  // Its line number, if the latest line with a colon is a comment.
  for index, whole_line in text.trim_prefix("\u{feff}").lines() {
    invariant every entry in entries { is_unbroken(entry, lines) }
    invariant if colon_comment is none and entries.last() is some(entry) {
      has_no_colon(lines, entry.line_number, index)
    }

    line_number = index + 1
    line = whole_line.trim()
    if line.chars.any(is_line_break) {
      fail Mistake { line_number, message: "there's a line break that isn't LF or CR LF" }
    }

    if line.starts_with("#") and line.has(':') { colon_comment = line_number }
    if line.is_empty() or line.starts_with("#") { continue }

    // A name may have a colon, as in "the 08:15", but a date never does.
    (before_colon, after_colon) = line.cut_last(':')
    if after_colon is not none {
      (keyword, name) = split_heading(before_colon)
      names.check_colons(name) catch bad { fail Mistake { line_number, message: bad.message } }
      entries.push(Entry { line_number, keyword, name, ranges: [] })
      colon_comment = none
    }

    words = (after_colon else line).split_in(separators).filter(word => not word.is_empty())
    if colon_comment is some(comment_line) and not words.is_empty() {
      fail Mistake {
        line_number,
        message: "these dates are below the comment on line {comment_line}, "
          + "and a remark among dates can't have a colon",
      }
    }

    edit entry = entries.last() else fail missing_period(line_number)
    for word in words { entry.ranges.push(parse_range(word, line_number)) }
  }

  entries
}

// Returns the keyword and the name.
fn split_heading(heading: Str) -> (Str, Str) {
  keyword = heading.words().first() else ""
  (keyword, unicode.trim(heading.trim_prefix(keyword)))
}

// An editor may start a new line at any of these, and a comment would then hide that line's dates.
fn is_line_break(c: Char) -> Bool {
  c is '\r' | '\u{b}' | '\u{c}' | '\u{85}' | '\u{2028}' | '\u{2029}'
}

const separators = ascii_set(" \t,")

fn parse_range(word: Str, line_number: Int) -> Range {
  (from, to) = word.cut_text("..")
  (some(first), some(last)) = (Date.parse(from), Date.parse(to else from))
    else fail Mistake { line_number, message: "\"{word}\" isn't a date such as 2027-05-31" }

  if last < first {
    fail Mistake { line_number, message: "{word} ends before it begins" }
  }

  Range { line_number, first, last }
}

fn missing_period(line_number: Int) -> Mistake {
  Mistake { line_number, message: "expected a period, such as \"period: 2026-12-13..2027-12-11\"" }
}

fn parse_period(entries: [Entry]) -> Period {
  entry = entries.first() else fail missing_period(1)
  if entry.keyword != "period" or entry.name != "" { fail missing_period(entry.line_number) }
  [range] = entry.ranges else fail missing_period(entry.line_number)
  Period.between(range.first, range.last) catch problem { fail entry.mistake(problem.message) }
}

fn new_train(entry: Entry, edit taken: Set<Text>, period: Period) -> Train {
  names.add_train(entry.name, edit taken) catch bad { fail entry.mistake(bad.message) }
  Train { name: entry.name, days: listed_days(entry, period) }
}

// The same list of holidays may serve several timetables, so its dates can lie outside the period.
fn new_holiday_set(entry: Entry, edit taken: Set<Text>, period: Period) -> HolidaySet {
  claim if succeeds { is_set_of(result, entry, period) }

  names.add_holiday_set(entry.name, edit taken) catch bad { fail entry.mistake(bad.message) }
  days = period.days.map(day => entry.ranges.any(range => range.first <= day.date <= range.last))
  HolidaySet.of(entry.name, days)
}

fn listed_days(entry: Entry, period: Period) -> DaySet {
  claim succeeds == is_inside(entry, period)
  claim if succeeds { has_dates_of(result, entry, period) }

  var days = period.no_days()
  for range in entry.ranges {
    first = position(range.first, range.line_number, period)
    last = position(range.last, range.line_number, period)
    for at in first..=last { days[at] = true }
  }

  days
}

fn position(date: Date, line_number: Int, period: Period) -> Size {
  period.position(date) else fail Mistake { line_number, message: "{date} is outside the period" }
}
