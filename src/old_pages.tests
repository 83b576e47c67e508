import unicode
import server/scenarios { CommandResult }
import ./main { run_after, with_tool }
import ./mistakes { Mistake }
import ./report
import ./sample_pages {
  above_key, how_to_read, page_of, sample_key, sample_rows, third_edition, validity,
}
import ./samples { dates_of, period_line, year_2027 }
import ./timetables { Timetable }

// Each train with its symbol and dates, or why the page is refused.
pub fn outcome(page: [u8]) -> Text {
  period = year_2027()
  edition = parse(page, period) catch e { return "line {e.line_number}: {e.message}" }
  edition.trains
    .map(train => "{train.name}|{train.symbol}|{dates_of(period, train.days)}")
    .join("\n")
}

test "a page is read with its own key, whatever its line ends" {
  page = each("", "\u{feff}") + page_of(sample_rows, sample_key).replace("\n", each("\n", "\r\n"))
  expect outcome(page) == """
    IC 1521|A|2027-05-05
    the 08:15|B|2027-01-01 2027-07-03 2027-07-10
    Liège|C|
    Symbols no longer in use|A|2027-05-05
    """
}

test "a page that's cut short anywhere is refused" {
  page = each(page_of(sample_rows, sample_key), third_edition()).replace("\n", each("\n", "\r\n"))
  for size in 0..page.size {
    expect parse(page.bytes[..size], year_2027()) fails Mistake { .. }
  }

  expect outcome("") == "line 1: {cut_short}"
  expect outcome(page.bytes[..page.size - 1]) == "line {page.lines().size}: {cut_short}"
}

test "a page for another period is refused" {
  expect outcome(page_of("").replace("11 Dec", "10 Dec"))
    == "line 2: the page is for another period: expected \"{validity}\""
}

test "what isn't a page is refused" {
  expect outcome("{period_line}train 1:\n") == "line 2: {cut_short}"
  expect outcome("Dear editor,\n\nHere it is.\n") == "line 3: expected \"{validity}\""
  expect outcome("\n{validity}\nfair: 1 Jan\n") == "line 3: expected \"{how_to_read}\""
  expect outcome(page_of("") + page_of("")) == "line 4: expected the page to end after its key"

  expect outcome(concat(["caf", [0xe9], page_of("  A  Runs daily\n")]))
    == "line 1: the line isn't UTF-8"
  expect outcome(page_of("1{each("\r", "\t", "\u{1b}", "\u{2028}")}2  A  Runs daily\n"))
    == "line 1: the line has a character that can't be printed"
}

test "the key needs each set's name once, and its dates" {
  expect outcome(page_of("", each("fair\n", "fair: \n", ": 1 Jan\n", "fair: 1 Dec\n")))
    == "line 4: expected a holiday set and its dates"
  expect outcome(page_of("", "fair: 1 Jan\nFair: 2 Jan\n")) == "line 5: \"Fair\" is listed twice"
}

const name_pieces: List<Text> = [
  "  A  Runs daily",
  "  B  Does not run",
  "  AA  Runs on fair",
  "  A",
  "  ",
  " ",
  "; not 5 May",
  "08:15",
  "東京",
  "❤\u{fe0f}",
  "\u{feff}",
  "\u{200d}",
  "\u{a0}",
  "Valid",
  "fair",
  "#",
]

const stand_in = "␣␣"  // For two spaces in a row.

data AwkwardName { pieces: [u8?; 3], rest: Text? }

fn AwkwardName.text(self) -> Text {
  @pieces.filter_map(pick => name_pieces[Int(try pick) % name_pieces.size]).join("")
    + (@rest else "")
}

test "a printed page reads back, whatever its names" (set: AwkwardName, trains: [AwkwardName?; 3]) {
  dates = [
    "2027-01-05 2027-02-10 2027-03-11 2027-04-07 2027-05-03 2027-06-08 2027-07-09 2027-08-05 2027-09-01",
    "2027-05-05",
    "",
  ]

  set_name = set.text().replace("  ", stand_in)
  var file = "{period_line}holidays x{set_name}: {dates[0]}\n"
  for at, train in trains {
    if train is some(name) { file.add("train {name.text()}{at}: {dates[at]}\n") }
  }

  var timetable = timetables.parse(file) catch _ { return }  // No page is printed for such names.

  // The planners' file can't have two spaces in a set's name any more, but an older page can.
  if each(false, true) {
    for edit named in timetable.holidays {
      named.name = "{unicode.trim(named.name.replace(stand_in, "  "))}"
    }
  }

  page = report.page(timetable)
  edition = parse(layout.lines(page).join("\n") + "\n", timetable.period)
  expect edition.trains.map(train => (names.key(train.name), train.days))
    == timetable.trains.map(train => (names.key(train.name), train.days))
  expect edition.trains.map(train => train.symbol) == page.rows.map(row => row.symbol)

  // The names are in the lines about changes too, as new trains and then as withdrawn ones.
  var previous = parse(page_of(""), timetable.period)
  for next in [timetable, Timetable { ..timetable, trains: [] }] {
    later = report.page(next, previous)
    previous = parse(layout.lines(later).join("\n") + "\n", timetable.period)
    expect previous.number == later.edition.number and previous.last_line == later.edition.last_line
  }
}

test "a previous page may have names that the planners' file can't have any more" with scenarios {
  previous = """
    1521:52 weeks except  A  Runs on fair 2027-03-01
    Extra 2027-04-27      B  Runs 27 Apr

    Edition 2. {above_key}
    fair 2027-03-01: 1 Mar

    Changes since edition 1:
    1521:52 weeks except: new, A
    Extra 2027-04-27: new, B
    Symbols no longer in use: none

    """

  input = "{period_line}train Extra 27 Apr: 2027-04-27\n"
  stdout = """
    Extra 27 Apr  B  Runs 27 Apr

    Edition 3. {above_key}

    Changes since edition 2:
    Extra 27 Apr: new, B
    1521:52 weeks except: withdrawn, was A
    Extra 2027-04-27: withdrawn, was B
    Symbols no longer in use: A

    """

  with_tool(() => {
    expect run_after(previous, input) == CommandResult { stdout }
    expect run_after(stdout, input).stdout.contains("\nNo train has changed.\n")
  })
}

test "a later edition has its number and its symbols that are no longer in use" {
  period = year_2027()
  first = parse(page_of(sample_rows, sample_key), period)
  expect first.number.to_int() == 1 and first.last_line.is_empty()

  third = Edition { ..first, number: big.Integer.from_int(3), last_line: ["D", "E", "AA"] }
  expect parse(third_edition().replace("\n", each("\n", "\r\n")), period) == third
  expect parse(third_edition("No train has changed.\n", "none"), period)
    == Edition { ..third, last_line: [] }

  late = third_edition()
    .replace("Edition 3", "Edition 1{"0".repeat(20)}")
    .replace("edition 2", "edition {"9".repeat(20)}")
  expect "{parse(late, period).number}" == "1{"0".repeat(20)}"
}

test "a later edition needs the right numbers and period" {
  expect outcome(
    third_edition().replace("n 3", "n {each("1", "0", "03", "-3", "+3", "3x", "1_0", "")}")
  ) == "line 6: expected an edition number of 2 or more"
  expect outcome(third_edition().replace("edition 2", "edition 1"))
    == "line 10: expected \"Changes since edition 2:\""
  expect outcome(third_edition().replace("Edition 3. ", ""))
    == "line 9: expected the page to end after its key"
  expect outcome(third_edition().replace("13 Dec", "14 Dec"))
    == "line 6: the page is for another period: expected \"{validity}\""
}

test "a later edition's changes have to be well formed" {
  unexpected = "expected a train's change, or the symbols that are no longer in use"
  wrong = each(
    "",
    "1: new",
    "1: new, b",
    "1: A is now B",
    "1: A is now B; gains 30 Feb",
    "1: A is now B; loses 1 Jan; gains 2 Jan",
    "No train has changed.",
  )
  expect outcome(third_edition("IC 1521: new, A\n{wrong}\n")) == "line 12: {unexpected}"
  expect outcome(third_edition(last_line: each("", "D,", "D E", "d", "D, none")))
    == "line 15: {unexpected}"
  expect outcome(third_edition("")) == "line 11: expected \"No train has changed.\""
  expect outcome(third_edition() + "\n") == "line 16: expected the page to end after its changes"
}
