import server/scenarios
import ./layout
import ./main { refusal, run_after, with_tool }
import ./mistakes { Mistake }
import ./old_pages { outcome, parse }
import ./report
import ./sample_pages { above_key, page_of, third_edition }
import ./samples { period_line, year_2027 }
import ./timetables

test "a page that disagrees with itself is refused" {
  expect outcome(page_of("IC 1  A  Runs daily\nic\u{a0}1  A  Runs daily\n"))
    == "line 2: \"ic\u{a0}1\" is also on line 1"
  expect outcome(page_of("1  A  Runs daily\n2  B  Runs 1 Jan\n3  B  Runs 2 Jan\n"))
    == "line 3: B stands for other dates on line 2"
  expect outcome(page_of("1  A  Runs 1, 2 Jan\n2  B  Runs 1–2 Jan\n"))
    == "line 2: the same dates have another symbol on line 1"
}

test "a symbol can't be both in a row and no longer in use" {
  expect outcome(third_edition(last_line: "B, D"))
    == "line 2: B is no longer in use, according to line 15"
}

test "a change that the rows contradict is refused, with the reason" {
  (change, message) = each(
    ("8: D is now A; gains 5 May", "\"8\" has no row"),
    ("Liège: new, B", "\"Liège\" has C on line 3"),
    ("Liège: withdrawn, was C", "\"Liège\" has C on line 3"),
    ("Liège: D is now C; gains 5 May", "these gains and losses don't fit the dates on line 3"),
    ("the 08:15: D is now B; loses in Jul", "these gains and losses don't fit the dates on line 2"),
    ("ic  1521: new, A", "\"ic  1521\" is also on line 11"),
    ("Liège: F is now C; loses 5 May", "F is neither in a row nor on the last line"),
  )

  expect outcome(third_edition("IC 1521: new, A\n{change}\n")) == "line 12: {message}"
}

test "a previous page whose changes contradict its rows is refused" with scenarios {
  start = """
    1  A  Runs 1 Mar

    Edition 2. {above_key}

    Changes since edition 1:

    """

  lost_row = start + "2: new, B\nSymbols no longer in use: none\n"
  lost_symbol = start + "2: withdrawn, was B\n3: withdrawn, was C\nSymbols no longer in use: B\n"
  input = "{period_line}train 1: 2027-03-01\ntrain 3: 2027-07-07\n"
  with_tool(() => {
    expect run_after(lost_row, input) == refusal(1, "old.txt: line 7: \"2\" has no row")
    expect run_after(lost_symbol, input)
      == refusal(1, "old.txt: line 8: C is neither in a row nor on the last line")
  })
}

test "the first wrong change is reported, unless the planners' file has a mistake" with scenarios {
  previous = """
    1  B  Runs 2 Mar
    2  C  Runs 3 Mar

    Edition 2. {above_key}

    Changes since edition 1:
    2: new, C
    1: A is now B; gains 4 Mar; loses 1 Mar
    2: new, C
    Symbols no longer in use: A

    """

  input = "{period_line}train 1: 2027-03-02\n"
  with_tool(() => {
    expect run_after(previous, input)
      == refusal(1, "old.txt: line 9: these gains and losses don't fit the dates on line 1")
    expect run_after(previous, input + "train 2: 2027-12-12\n")
      == refusal(1, "line 3: 2027-12-12 is outside the period")
  })
}

// These pages have trains "t0" to "t2", which run on either, both or neither of two dates.
data Dates { in_march: Bool, in_may: Bool }
type TrainNumber = Int where 0 <= it < 3

fn Dates.symbol(self) -> Text { ["A", "B", "C", "D"][Int(@in_march) + 2 * Int(@in_may)] }

fn Dates.joined(self, march: Str, may: Str) -> Text {
  [(@in_march, march), (@in_may, may)].filter(pair => pair.0).map(pair => pair.1).join(", ")
}

fn Dates.words(self) -> Text { @joined("1 Mar", "5 May") }

// A symbol is drawn as the dates that it stands for.
type DrawnChange =
  | added(now: Dates)
  | altered(was: Dates, now: Dates, gains: Dates, losses: Dates)
  | withdrawn(was: Dates)

fn DrawnChange.text(self) -> Text {
  match self {
    :added(now) => "new, {now.symbol()}"
    :withdrawn(was) => "withdrawn, was {was.symbol()}"
    :altered(was, now, gains, losses) => "{was.symbol()} is now {now.symbol()}"
      + (if gains.words() == "" { "" } else { "; gains {gains.words()}" })
      + (if losses.words() == "" { "" } else { "; loses {losses.words()}" })
  }
}

fn DrawnChange.is_borne_out(self, row: Dates?, on_page: [Dates]) -> Bool {
  match self {
    :added(now) => row == now
    :withdrawn(was) => row is none and on_page.has(was)
    :altered(was, now, gains, losses) => row == now
      and on_page.has(was)
      and (gains.words() != "" or losses.words() != "")
      and not (if now.in_march { losses } else { gains }).in_march
      and not (if now.in_may { losses } else { gains }).in_may
  }
}

test "a page is refused at the first change that its rows don't bear out, and only then" (
  rows: [Dates?; 3],
  dropped: Dates,
  changes: List<(TrainNumber, DrawnChange)>,
) {
  in_rows = rows.filter_map(row => row)
  var top = ""
  for number, row in rows {
    dates = row else continue
    footnote = if dates.words() == "" { "Does not run" } else { "Runs {dates.words()}" }
    top.add("t{number}  {dates.symbol()}  {footnote}\n")
  }

  top.add("\nEdition 2. {above_key}\n\nChanges since edition 1:\n")
  last = "{layout.last_line_label}{if in_rows.has(dropped) { "none" } else { dropped.symbol() }}\n"

  // Each change is tried below those that were right.
  var listed = List<TrainNumber>()
  for (number, change) in changes {
    line = "T{number}: {change.text()}\n"
    if change.is_borne_out(rows[number], in_rows + [dropped]) and not listed.has(number) {
      expect parse(top + line + last, year_2027()) succeeds
      top.add(line)
      listed.push(number)
    } else {
      expect parse(top + line + last, year_2027()) fails Mistake(found)
        and found.line_number == top.count("\n") + 1
    }
  }
}

test "each edition serves as the old page, but not without the row of a new or changed train" (
  chain: [[Dates?; 3]; 4],
) {
  var previous: Edition? = none
  for trains in chain {
    var file: Text = period_line
    for number, train in trains {
      dates = train else continue
      file.add("train t{number}: {dates.joined("2027-03-01", "2027-05-05")}\n")
    }

    page = report.page(timetables.parse(file), previous)
    lines = layout.lines(page)
    for at, row in page.rows {
      if not lines.any(line => line.starts_with("{row.train}: ")) { continue }
      damaged = (lines[..at] + lines[at + 1..]).join("\n") + "\n"
      expect parse(damaged, page.period) fails Mistake { .. }
    }

    previous = parse(lines.join("\n") + "\n", page.period)
    expect previous == page.edition
  }
}
