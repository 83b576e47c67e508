import unicode
import server/scenarios { CommandResult }
import ./main { refusal, run_after, with_tool }
import ./mistakes { Mistake }
import ./report
import ./sample_pages { above_key, how_to_read, page_of, validity }
import ./samples { dates_of, period_line, year_2027 }
import ./timetables { Timetable }

// Each train with its symbol and dates, or why the page is refused.
pub fn outcome(page: [u8]) -> Text {
  period = year_2027()
  edition = parse(page, period) catch e { return "line {e.line_number}: {e.message}" }
  edition.trains
    .map(train => "{train.name}|{train.symbol}|{dates_of(period, train.days)}")
    .join("\n")
}

const sample_rows = """
  IC 1521                   A  Runs 5 May
  the 08:15                 B  Runs on the 10:30 fair; also 1 Jan
  Liège                     C  Does not run
  Symbols no longer in use  A  Runs Wednesdays 3–9 May

  """

const sample_key = "the 10:30 fair: 3, 10 Jul\n"

const sample_changes = """
  Symbols no longer in use: new, A
  the 08:15: D is now B; gains 1 Jan; loses in Feb, 3, 10 Mar
  Liège: AA is now C; loses 5 May
  No train has changed.: withdrawn, was E

  """

fn third_edition(changes: Str = sample_changes, retired: Str = "D, E, AA") -> Text {
  "{sample_rows}\nEdition 3. {above_key}\n{sample_key}\n"
    + "Changes since edition 2:\n{changes}Symbols no longer in use: {retired}\n"
}

test "a page is read with its own key, whatever its line ends" {
  page = each("", "\u{feff}") + page_of(sample_rows, sample_key).replace("\n", each("\n", "\r\n"))
  expect outcome(page) == """
    IC 1521|A|2027-05-05
    the 08:15|B|2027-01-01 2027-07-03 2027-07-10
    Liège|C|
    Symbols no longer in use|A|2027-05-05
    """
}

test "a page that's cut short anywhere is refused" {
  page = each(page_of(sample_rows, sample_key), third_edition()).replace("\n", each("\n", "\r\n"))
  for size in 0..page.size {
    expect parse(page.bytes[..size], year_2027()) fails Mistake { .. }
  }

  expect outcome("") == "line 1: {cut_short}"
  expect outcome(page.bytes[..page.size - 1]) == "line {page.lines().size}: {cut_short}"
}

test "a page for another period is refused" {
  expect outcome(page_of("").replace("11 Dec", "10 Dec"))
    == "line 2: the page is for another period: expected \"{validity}\""
}

test "what isn't a page is refused" {
  expect outcome("{period_line}train 1:\n") == "line 2: {cut_short}"
  expect outcome("Dear editor,\n\nHere it is.\n") == "line 3: expected \"{validity}\""
  expect outcome("\n{validity}\nfair: 1 Jan\n") == "line 3: expected \"{how_to_read}\""
  expect outcome(page_of("") + page_of("")) == "line 4: expected the page to end after its key"

  expect outcome(concat(["caf", [0xe9], page_of("  A  Runs daily\n")]))
    == "line 1: the line isn't UTF-8"
  expect outcome(page_of("1{each("\r", "\t", "\u{1b}", "\u{2028}")}2  A  Runs daily\n"))
    == "line 1: the line has a character that can't be printed"
}

test "the key needs each set's name once, and its dates" {
  expect outcome(page_of("", each("fair\n", "fair: \n", ": 1 Jan\n", "fair: 1 Dec\n")))
    == "line 4: expected a holiday set and its dates"
  expect outcome(page_of("", "fair: 1 Jan\nFair: 2 Jan\n")) == "line 5: \"Fair\" is listed twice"
}

test "a page that disagrees with itself is refused" {
  expect outcome(page_of("IC 1  A  Runs daily\nic\u{a0}1  A  Runs daily\n"))
    == "line 2: \"ic\u{a0}1\" is also on line 1"
  expect outcome(page_of("1  A  Runs daily\n2  B  Runs 1 Jan\n3  B  Runs 2 Jan\n"))
    == "line 3: B stands for other dates on line 2"
  expect outcome(page_of("1  A  Runs 1, 2 Jan\n2  B  Runs 1–2 Jan\n"))
    == "line 2: the same dates have another symbol on line 1"
}

const name_pieces: List<Text> = [
  "  A  Runs daily",
  "  B  Does not run",
  "  AA  Runs on fair",
  "  A",
  "  ",
  " ",
  "; not 5 May",
  "08:15",
  "東京",
  "❤\u{fe0f}",
  "\u{feff}",
  "\u{200d}",
  "\u{a0}",
  "Valid",
  "fair",
  "#",
]

const stand_in = "␣␣"  // For two spaces in a row.

data AwkwardName { pieces: [u8?; 3], rest: Text? }

fn AwkwardName.text(self) -> Text {
  @pieces.filter_map(pick => name_pieces[Int(try pick) % name_pieces.size]).join("")
    + (@rest else "")
}

test "a printed page reads back, whatever its names" (set: AwkwardName, trains: [AwkwardName?; 3]) {
  dates = [
    "2027-01-05 2027-02-10 2027-03-11 2027-04-07 2027-05-03 2027-06-08 2027-07-09 2027-08-05 2027-09-01",
    "2027-05-05",
    "",
  ]

  set_name = set.text().replace("  ", stand_in)
  var file = "{period_line}holidays x{set_name}: {dates[0]}\n"
  for at, train in trains {
    if train is some(name) { file.add("train {name.text()}{at}: {dates[at]}\n") }
  }

  var timetable = timetables.parse(file) catch _ { return }  // No page is printed for such names.

  // The planners' file can't have two spaces in a set's name any more, but an older page can.
  if each(false, true) {
    for edit named in timetable.holidays {
      named.name = "{unicode.trim(named.name.replace(stand_in, "  "))}"
    }
  }

  page = report.page(timetable)
  edition = parse(layout.lines(page).join("\n") + "\n", timetable.period)
  expect edition.trains.map(train => (names.key(train.name), train.days))
    == timetable.trains.map(train => (names.key(train.name), train.days))
  expect edition.trains.map(train => train.symbol) == page.rows.map(row => row.symbol)

  // The names are in the lines about changes too, as new trains and then as withdrawn ones.
  var previous = parse(page_of(""), timetable.period)
  for next in [timetable, Timetable { ..timetable, trains: [] }] {
    later = report.page(next, previous)
    previous = parse(layout.lines(later).join("\n") + "\n", timetable.period)
    expect previous.number == later.edition.number and previous.retired == later.edition.retired
  }
}

test "a previous page may have names that the planners' file can't have any more" with scenarios {
  previous = """
    1521:52 weeks except  A  Runs on fair 2027-03-01
    Extra 2027-04-27      B  Runs 27 Apr

    Edition 2. {above_key}
    fair 2027-03-01: 1 Mar

    Changes since edition 1:
    1521:52 weeks except: new, A
    Extra 2027-04-27: new, B
    Symbols no longer in use: none

    """

  input = "{period_line}train Extra 27 Apr: 2027-04-27\n"
  stdout = """
    Extra 27 Apr  B  Runs 27 Apr

    Edition 3. {above_key}

    Changes since edition 2:
    Extra 27 Apr: new, B
    1521:52 weeks except: withdrawn, was A
    Extra 2027-04-27: withdrawn, was B
    Symbols no longer in use: A

    """

  with_tool(() => {
    expect run_after(previous, input) == CommandResult { stdout }
    expect run_after(stdout, input).stdout.contains("\nNo train has changed.\n")
  })
}

test "a later edition has its number and its symbols that are no longer in use" {
  period = year_2027()
  first = parse(page_of(sample_rows, sample_key), period)
  expect first.number.to_int() == 1 and first.retired.is_empty()

  third = Edition { ..first, number: big.Integer.from_int(3), retired: ["D", "E", "AA"] }
  expect parse(third_edition().replace("\n", each("\n", "\r\n")), period) == third
  expect parse(third_edition("No train has changed.\n", "none"), period)
    == Edition { ..third, retired: [] }

  late = third_edition()
    .replace("Edition 3", "Edition 1{"0".repeat(20)}")
    .replace("edition 2", "edition {"9".repeat(20)}")
  expect "{parse(late, period).number}" == "1{"0".repeat(20)}"
}

test "a later edition needs the right numbers and period" {
  expect outcome(
    third_edition().replace("n 3", "n {each("1", "0", "03", "-3", "+3", "3x", "1_0", "")}")
  ) == "line 6: expected an edition number of 2 or more"
  expect outcome(third_edition().replace("edition 2", "edition 1"))
    == "line 10: expected \"Changes since edition 2:\""
  expect outcome(third_edition().replace("Edition 3. ", ""))
    == "line 9: expected the page to end after its key"
  expect outcome(third_edition().replace("13 Dec", "14 Dec"))
    == "line 6: the page is for another period: expected \"{validity}\""
}

test "a later edition's changes have to be well formed" {
  unexpected = "expected a train's change, or the symbols that are no longer in use"
  wrong = each(
    "",
    "1: new",
    "1: new, b",
    "1: A is now B",
    "1: A is now B; gains 30 Feb",
    "1: A is now B; loses 1 Jan; gains 2 Jan",
    "No train has changed.",
  )
  expect outcome(third_edition("IC 1521: new, A\n{wrong}\n")) == "line 12: {unexpected}"
  expect outcome(third_edition(retired: each("", "D,", "D E", "d", "D, none")))
    == "line 15: {unexpected}"
  expect outcome(third_edition("")) == "line 11: expected \"No train has changed.\""
  expect outcome(third_edition() + "\n") == "line 16: expected the page to end after its changes"
}

test "a symbol can't be both in a row and no longer in use" {
  expect outcome(third_edition(retired: "B, D"))
    == "line 2: B is no longer in use, according to line 15"
}

test "a change that the rows contradict is refused, with the reason" {
  (change, message) = each(
    ("8: D is now A; gains 5 May", "\"8\" has no row"),
    ("Liège: new, B", "\"Liège\" has C on line 3"),
    ("Liège: withdrawn, was C", "\"Liège\" has C on line 3"),
    ("Liège: D is now C; gains 5 May", "these gains and losses don't fit the dates on line 3"),
    ("the 08:15: D is now B; loses in Jul", "these gains and losses don't fit the dates on line 2"),
    ("ic  1521: new, A", "\"ic  1521\" is also on line 11"),
    ("Liège: F is now C; loses 5 May", "F is neither in a row nor on the last line"),
  )

  expect outcome(third_edition("IC 1521: new, A\n{change}\n")) == "line 12: {message}"
}

test "a previous page whose changes contradict its rows is refused" with scenarios {
  start = """
    1  A  Runs 1 Mar

    Edition 2. {above_key}

    Changes since edition 1:

    """

  lost_row = start + "2: new, B\nSymbols no longer in use: none\n"
  lost_symbol = start + "2: withdrawn, was B\n3: withdrawn, was C\nSymbols no longer in use: B\n"
  input = "{period_line}train 1: 2027-03-01\ntrain 3: 2027-07-07\n"
  with_tool(() => {
    expect run_after(lost_row, input) == refusal(1, "old.txt: line 7: \"2\" has no row")
    expect run_after(lost_symbol, input)
      == refusal(1, "old.txt: line 8: C is neither in a row nor on the last line")
  })
}

test "the first wrong change is reported, unless the planners' file has a mistake" with scenarios {
  previous = """
    1  B  Runs 2 Mar
    2  C  Runs 3 Mar

    Edition 2. {above_key}

    Changes since edition 1:
    2: new, C
    1: A is now B; gains 4 Mar; loses 1 Mar
    2: new, C
    Symbols no longer in use: A

    """

  input = "{period_line}train 1: 2027-03-02\n"
  with_tool(() => {
    expect run_after(previous, input)
      == refusal(1, "old.txt: line 9: these gains and losses don't fit the dates on line 1")
    expect run_after(previous, input + "train 2: 2027-12-12\n")
      == refusal(1, "line 3: 2027-12-12 is outside the period")
  })
}

// These pages have trains "t0" to "t2", which run on either, both or neither of two dates.
data Dates { in_march: Bool, in_may: Bool }
type TrainNumber = Int where 0 <= it < 3

fn Dates.symbol(self) -> Text { ["A", "B", "C", "D"][Int(@in_march) + 2 * Int(@in_may)] }

fn Dates.joined(self, march: Str, may: Str) -> Text {
  [(@in_march, march), (@in_may, may)].filter(pair => pair.0).map(pair => pair.1).join(", ")
}

fn Dates.words(self) -> Text { @joined("1 Mar", "5 May") }

// A symbol is drawn as the dates that it stands for.
type DrawnChange =
  | added(now: Dates)
  | altered(was: Dates, now: Dates, gains: Dates, losses: Dates)
  | withdrawn(was: Dates)

fn DrawnChange.text(self) -> Text {
  match self {
    :added(now) => "new, {now.symbol()}"
    :withdrawn(was) => "withdrawn, was {was.symbol()}"
    :altered(was, now, gains, losses) => "{was.symbol()} is now {now.symbol()}"
      + (if gains.words() == "" { "" } else { "; gains {gains.words()}" })
      + (if losses.words() == "" { "" } else { "; loses {losses.words()}" })
  }
}

fn DrawnChange.is_borne_out(self, row: Dates?, on_page: [Dates]) -> Bool {
  match self {
    :added(now) => row == now
    :withdrawn(was) => row is none and on_page.has(was)
    :altered(was, now, gains, losses) => row == now
      and on_page.has(was)
      and (gains.words() != "" or losses.words() != "")
      and not (if now.in_march { losses } else { gains }).in_march
      and not (if now.in_may { losses } else { gains }).in_may
  }
}

test "a page is refused at the first change that its rows don't bear out, and only then" (
  rows: [Dates?; 3],
  dropped: Dates,
  changes: List<(TrainNumber, DrawnChange)>,
) {
  in_rows = rows.filter_map(row => row)
  var top = ""
  for number, row in rows {
    dates = row else continue
    footnote = if dates.words() == "" { "Does not run" } else { "Runs {dates.words()}" }
    top.add("t{number}  {dates.symbol()}  {footnote}\n")
  }

  top.add("\nEdition 2. {above_key}\n\nChanges since edition 1:\n")
  last = "{layout.retired_label}{if in_rows.has(dropped) { "none" } else { dropped.symbol() }}\n"

  // Each change is tried below those that were right.
  var listed = List<TrainNumber>()
  for (number, change) in changes {
    line = "T{number}: {change.text()}\n"
    if change.is_borne_out(rows[number], in_rows + [dropped]) and not listed.has(number) {
      expect parse(top + line + last, year_2027()) succeeds
      top.add(line)
      listed.push(number)
    } else {
      expect parse(top + line + last, year_2027()) fails Mistake(found)
        and found.line_number == top.count("\n") + 1
    }
  }
}

test "each edition serves as the old page, but not without the row of a new or changed train" (
  chain: [[Dates?; 3]; 4],
) {
  var previous: Edition? = none
  for trains in chain {
    var file: Text = period_line
    for number, train in trains {
      dates = train else continue
      file.add("train t{number}: {dates.joined("2027-03-01", "2027-05-05")}\n")
    }

    page = report.page(timetables.parse(file), previous)
    lines = layout.lines(page)
    for at, row in page.rows {
      if not lines.any(line => line.starts_with("{row.train}: ")) { continue }
      damaged = (lines[..at] + lines[at + 1..]).join("\n") + "\n"
      expect parse(damaged, page.period) fails Mistake { .. }
    }

    previous = parse(lines.join("\n") + "\n", page.period)
    expect previous == page.edition
  }
}
