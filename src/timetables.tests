import server/scenarios { CommandResult, run_command }
import ./main { refusal, with_tool }
import ./sample_pages { above_key, page_of }
import ./samples { DrawnPeriod, dates_of, period_line, shifted, spans }

pub fn trains_in(text: Str) -> List<Text> {
  timetable = parse(text)
  timetable.trains.map(train => "{train.name}={dates_of(timetable.period, train.days)}")
}

test "dates may be in any order, repeated, in ranges and on several lines" {
  text = period_line + "train IC 1: 2027-05-09,2027-05-01, 2027-05-09\n\n\t2027-04-30..2027-05-02\n"
  expect trains_in(text) == ["IC 1=2027-04-30 2027-05-01 2027-05-02 2027-05-09"]
}

test "a train may have no dates, and a colon in its name" {
  expect trains_in(period_line + "train the 08:15:\ntrain 2: 2026-12-13")
    == ["the 08:15=", "2=2026-12-13"]
  expect trains_in(period_line + "train 8:15-09:30: 2026-12-13") == ["8:15-09:30=2026-12-13"]
}

test "comments, a byte-order mark and CR LF are passed over" {
  expect trains_in(
    "\u{feff}# Draft: 3\r\nperiod: 2027-01-01..2027-01-31\r\ntrain 1: 2027-01-31\r\n"
  ) == ["1=2027-01-31"]
}

test "a holiday set keeps the dates that are in the period" {
  timetable =
    parse(period_line + "holidays winter: 2026-12-01..2026-12-14 2026-12-15 2027-01-01 2028-01-01")
  expect timetable.holidays.last() == HolidaySet {
    name: "winter",
    spans: spans(timetable.period, "2026-12-13..2026-12-15 2027-01-01"),
  }
}

test "the public holidays are known, unless the planners give their own" {
  expect parse(period_line).holidays.map(set => set.name).join(",") == "public holidays"
  own = parse(period_line + "holidays Public Holidays: 2027-05-05")
  expect own.holidays
    == [HolidaySet { name: "Public Holidays", spans: spans(own.period, "2027-05-05") }]
}

test "the planners' own public holidays are printed under their name" with scenarios {
  input = """
    period: 2026-12-13..2027-12-11
    holidays Public Holidays: 2026-05-05 2027-01-01 2027-03-26 2027-05-05 2027-10-03 2028-01-01
    train 1: 2027-10-03,2027-05-05
      2027-01-01 2027-03-26 2027-05-05
    """

  stdout =
    page_of("1  A  Runs on Public Holidays\n", "Public Holidays: 1 Jan, 26 Mar, 5 May, 3 Oct\n")
  with_tool(() => {
    expect run_command("", input: input) == CommandResult { stdout }
  })
}

test "a mistake is reported with its line" {
  (lines, line_number, message) = each(
    ("train 1: 2027-02-29", 2, "\"2027-02-29\" isn't a date such as 2027-05-31"),
    ("train 1:\n 2027-01-01\n 2027-12-12", 4, "2027-12-12 is outside the period"),
    ("train 1: 2026-12-12..2027-01-01", 2, "2026-12-12 is outside the period"),
    ("train 1: 2027-01-02..2027-01-01", 2, "2027-01-02..2027-01-01 ends before it begins"),
    ("train 1:\ntrain 2 2027-01-01", 3, "\"train\" isn't a date such as 2027-05-31"),
    ("train ic 1:\ntrain IC 1:", 3, "\"IC 1\" is listed twice"),
    ("train: 2027-01-01", 2, "expected a name after \"train\""),
    ("train a\u{1b}b:", 2, "the name has a character that can't be printed"),
    ("bus 1: 2027-01-01", 2, "expected \"train NAME:\" or \"holidays NAME:\""),
    ("holidays a; b:", 2, "the name has a \";\", which would split a footnote"),
    ("holidays Easter:\nholidays easter:", 3, "\"easter\" is listed twice"),
    ("period: 2027-01-01..2027-01-02", 2, "there's already a period"),
  )

  expect parse(period_line + lines) fails Mistake(found)
    and found == Mistake { line_number, message }
}

test "the file begins with one period, of up to a year" {
  text = each("", "2027-01-01", "train 1: 2027-01-01", "period:", "period: 2027-01-01 2027-02-01")
  expect parse(text) fails Mistake(found) and found == missing_period(1)
  expect parse("period: 2027-01-01..2028-12-31") fails Mistake { line_number: 1, .. }
}

test "a damaged file is read or refused, with no panic" (position: u16, new_byte: u8?) {
  var input =
    concat([period_line, "# x\ntrain a: 2027-01-01,2027-02-01..2027-02-03\n 2027-03-01\n"])
  index = Int(position) % input.size
  if new_byte is some(byte) { input[index] = byte } else { input.truncate(index) }
  _ = parse(input.utf8_lossy()) catch _ { return }
}

// What may come between two dates. The comments have dates and a heading's words, which don't
// count.
table Gap            | text: Str {
  space              | " "
  comma              | ","
  comma_and_space    | ", "
  tab                | "\t"
  new_line           | "\n"
  windows_line       | ",\r\n  "
  blank_line         | " \n\n\t"
  comment            | "\n# 2027-01-01..2027-01-31\n"
  heading_in_comment | "\r\n  # train 9 2027-01-01\r\n"
}

pub table NameStem | text: Str {
  plain            | "IC"
  with_colon       | "the 08:15"
  like_a_heading   | "train holidays"
  like_a_comment   | "# é"
  with_date        | "Extra 1-1-2027"
}

data DrawnRange { gap: Gap, start: u16, extra_days: u8? }
data DrawnEntry { is_train: Bool, stem: NameStem, ranges: List<DrawnRange> }
data DrawnFile { period: DrawnPeriod, entries: List<DrawnEntry>, ends_line: Bool }

// A train's ranges stay in the period. A holiday set's may stick out at either end.
fn DrawnEntry.dates_in(self, range: DrawnRange, period: [Date]) -> List<Date> {
  margin = if @is_train { 0 } else { 10 }
  room = period.size + 2 * margin
  start = Int(range.start) % room
  end = min(start + Int(range.extra_days else 0), room - 1)
  shifted(period[0], start - margin).through(shifted(period[0], end - margin))
}

fn DrawnFile.text(self) -> Text {
  period = @period.dates()
  var text = "period: {period[0]}..{period[period.size - 1]}"
  for index, entry in @entries {
    text.add("\n{if entry.is_train { "train" } else { "holidays" }} {entry.stem.text} {index}:")
    for range in entry.ranges {
      dates = entry.dates_in(range, period)
      text.add("{range.gap.text}{dates[0]}")
      if range.extra_days is not none { text.add("..{dates[dates.size - 1]}") }
    }
  }

  if @ends_line { text + "\n" } else { text }
}

test "each train and holiday set gets just the dates that were written for it" (file: DrawnFile) {
  period = file.period.dates()
  var trains = List<Train>(), sets = List<Train>()
  for index, entry in file.entries {
    written = Set.of(entry.ranges.flat_map(range => entry.dates_in(range, period)))
    expected = Train {
      name: "{entry.stem.text} {index}",
      days: period.map(day => written.has(day)),
    }

    if entry.is_train { trains.push(expected) } else { sets.push(expected) }
  }

  timetable = parse(file.text())
  expect timetable.period.days.map(day => day.date) == period
  expect timetable.trains == trains
  expect sets == timetable.holidays[1..].map(set => Train {
    name: set.name,
    days: List.filled_by(period.size, at => set.has(at)),
  })
}

test "one date outside the period gets the file refused, wherever it's written" (
  file: DrawnFile,
  gap: Gap,
  later_gap: Gap,
  distance: u8,
) {
  period = file.period.dates()
  early = shifted(period[0], -1 - Int(distance))
  late = shifted(period[period.size - 1], 1 + Int(distance))
  (written, stray) = each(
    ("{early}", early),
    ("{late}", late),
    ("{early}..{period[0]}", early),
    ("{period[0]}..{late}", late),
    ("{early}..{late}", early),
  )

  before = "{file.text()}\ntrain stray: {period[0]}{gap.text}"
  expect parse("{before}{written}{later_gap.text}{period[0]}\ntrain last:") fails Mistake(found)
    and found
      == Mistake { line_number: before.count("\n") + 1, message: "{stray} is outside the period" }
}

test "a comment can't hide the next line behind a line break of another kind" {
  line_break = each("\r", "\u{b}", "\u{c}", "\u{85}", "\u{2028}", "\u{2029}")
  expect parse(period_line + "train 1:\n# extra{line_break}2027-03-03\n") fails Mistake(found)
    and found == Mistake { line_number: 3, message: "there's a line break that isn't LF or CR LF" }
}

test "the dates under a heading that's commented out don't go to the train above" {
  text = period_line + "train 1: 2027-01-04\n# train 2:\n  2027-05-05\n"
  expect parse(text) fails Mistake(found) and found == dates_below_colon(4, 3)
}

test "a canceled train's dates don't go to the entry above" with scenarios {
  canceled = """
    period: 2026-12-13..2027-12-11
    train 1:
      2027-01-01
    # cancelled train 2:
      2027-03-03
    """

  further_down = """
    period: 2026-12-13..2027-12-11
    holidays fair days:
      2027-01-01
    # was: 08:15 to Zwolle

    # spring
      2027-03-03
    train 3: 2027-01-01
    """

  reason =
    "these dates are below the comment on line 4, and a remark among dates can't have a colon"
  with_tool(() => {
    expect run_command("", input: canceled) == refusal(1, "line 5: {reason}")
    expect run_command("", input: further_down) == refusal(1, "line 7: {reason}")
  })
}

test "remarks with no colon, and a train that's all commented out, are passed over" with scenarios {
  input = """
    # made: 7 January
    period: 2026-12-13..2027-12-11
    train 1:
      2027-01-01
    # summer
      2027-07-03
    # cancelled train 2:
    #  2027-03-03

    train 3:
      2027-01-01
    """

  stdout = """
    1  A  Runs 1 Jan, 3 Jul
    3  B  Runs 1 Jan

    {above_key}

    """

  with_tool(() => {
    expect run_command("", input: input) == CommandResult { stdout }
  })
}

test "a remark among a train's dates can't have a colon, but one after them can" {
  remark = each(
    "# summer holidays:",
    "# holidays:",
    "# trains 1 and 2: extra",
    "# train 2 is next:",
    "# leaves at 08:15",
    "  # as train 9: 2027-01-01",
  )

  among = period_line + "train 1:\n{remark}\n  2027-05-05\n"
  expect parse(among) fails Mistake(found) and found == dates_below_colon(4, 3)
  expect trains_in(among.replace(remark, remark.replace(":", ""))) == ["1=2027-05-05"]
  expect trains_in(period_line + "train 1:\n  2027-05-05\n{remark}\n") == ["1=2027-05-05"]
}

test "the period's dates can't be below a comment with a colon either" {
  lines = each("period:\n# was: 2026", "\n# old period:")
  expect parse("{lines}\n  2026-12-13..2027-12-11\n") fails Mistake(found)
    and found == dates_below_colon(3, 2)
}

test "commenting a heading out takes out just its entry, or gets the file refused" (
  file: DrawnFile,
) {
  whole = parse(file.text())
  mark = each("#", "# ", "  ## ", "#\t# ")
  for index, entry in file.entries {
    name = "{entry.stem.text} {index}"
    heading = "{if entry.is_train { "train" } else { "holidays" }} {name}:"
    text = file.text().replace("\n{heading}", "\n{mark}{heading}")
    if entry.ranges.any(range => range.gap.text.has('\n')) {
      expect parse(text) fails Mistake { .. }
    } else {
      rest = parse(text)
      expect rest.trains == whole.trains.filter(train => train.name != name)
      expect rest.holidays == whole.holidays.filter(set => set.name != name)
    }
  }
}

// A comment with anything written before and after `middle`, on one line.
data DrawnComment { before: Text, after: Text, is_indented: Bool }

fn DrawnComment.around(self, middle: Str) -> Text {
  words = unicode.split_where("{@before}{middle}{@after}", c => c == '\n' or is_line_break(c))
  "{if @is_indented { " \t" } else { "" }}#{words.join(" ")}"
}

test "whatever is written around a commented-out heading, no other entry gets its dates" (
  file: DrawnFile,
  comment: DrawnComment,
) {
  whole = parse(file.text())
  for index, entry in file.entries {
    name = "{entry.stem.text} {index}"
    heading = "{if entry.is_train { "train" } else { "holidays" }} {name}:"
    text = file.text().replace("\n{heading}", "\n{comment.around(heading)}")
    rest = parse(text) catch _ { continue }
    expect rest.trains == whole.trains.filter(train => train.name != name)
    expect rest.holidays == whole.holidays.filter(set => set.name != name)
  }
}

type Line = heading | dates | blank | commas | remark(DrawnComment) | with_colon(DrawnComment)

fn Line.text(self, line_number: Int) -> Text {
  match self {
    :heading =>
      "{if line_number % 2 == 0 { "train" } else { "holidays" }} x{line_number}: 2027-01-01"
    :dates => "  2027-03-03, 2027-05-01..2027-05-09"
    :blank => ""
    :commas => " , ,"
    :remark(comment) => comment.around("").replace(":", "")
    :with_colon(comment) => comment.around(":")
  }
}

test "a file is refused just when it has dates below a comment with a colon" (drawn: List<Line>) {
  lines = [Line.heading] + drawn
  text = period_line + List.filled_by(lines.size, at => lines[at].text(at + 2)).join("\n")
  for at, line in lines {
    above = lines[..at].find_last_where(other => other is :heading | :with_colon(_)) else continue
    if line is :dates and lines[above] is :with_colon(_) {
      expect parse(text) fails Mistake(found) and found == dates_below_colon(at + 2, above + 2)
      return
    }
  }

  expect parse(text) succeeds
}

fn dates_below_colon(line_number: Int, comment_line: Int) -> Mistake {
  rule = "a remark among dates can't have a colon"
  Mistake {
    line_number,
    message: "these dates are below the comment on line {comment_line}, and {rule}",
  }
}

// The dates that a planner would see under each train: all that follows the first colon of its
// heading, up to the next heading, except for lines that start with "#".
fn dates_seen(text: Str) -> List<Set<Date>> {
  var trains = List<Set<Date>>(), is_in_train = false
  for line in text.replace("\r", "\n").split('\n').map(line => line.trim()) {
    if line.starts_with("#") { continue }
    (_, after_colon) = line.cut(':')
    if after_colon is not none {
      is_in_train = line.starts_with("train")
      if is_in_train { trains.push(Set()) }
    }

    if not is_in_train { continue }
    rest = (after_colon else line).bytes
    for at in 0..rest.size {
      first = Date.parse(rest[at..].first_items(10)) else continue
      end = rest[at + 10..].strip_prefix("..") else rest[at..]
      trains[trains.size - 1].extend(first.through(Date.parse(end.first_items(10)) else first))
    }
  }

  trains
}

test "after any one slip of the keyboard, no date is lost unless the file is refused" {
  sample = """
    period: 2027-01-01..2027-01-31
    train the 08:15: 2027-01-01,2027-01-03..2027-01-05
    # note
      2027-01-07 2027-01-09
    holidays fair: 2027-01-11
    train 2: 2027-01-13
    train 3: 2027-01-15
    """

  var accepted = 0
  for at in 0..sample.size {
    for typed in ["", " ", ":", "#", ",", ".", "1", "\n", "\r"] {
      for overwritten in 0..=1 {
        text = sample[..at] + typed + sample[at + overwritten..]
        timetable = parse(text) catch _ { continue }
        expect timetable.trains.map(train => dates_of(timetable.period, train.days))
          == dates_seen(text).map(dates => dates.keys().sorted().map(day => "{day}").join(" "))
        accepted += 1
      }
    }
  }

  expect accepted > sample.size
}

// Each colon is in a time of its own: one or two digits, the colon and two digits.
fn has_only_times(name: Str) -> Bool {
  name.bytes.split_where(byte => not byte.is_digit() and byte != ':').all(piece => {
    (hours, minutes) = piece.cut(':')
    minutes is none or (hours.size is 1 | 2 and minutes?.size == 2 and minutes?.has(':') == false)
  })
}

// This is here, and not in names.tests, to stop at the entries. A period for each name would be
// slow.
test "a name's colons are accepted just when they're in times" {
  keyword = each("train", "holidays")
  var names: List<Text> = [""]
  for _ in 0..9 {
    names = names.flat_map(name => ["1", ":", "x"].map(next => name + next))
  }

  for name in names {
    entries = parse_entries("{period_line}{keyword} {name}: 2027-01-05") catch mistake {
      expect not has_only_times(name) and mistake.line_number == 2
      continue
    }

    expect has_only_times(name) and entries[1].name == name
  }
}
