import server/scenarios { CommandResult, run_command }
import ./main { refusal, run_after, with_tool }
import ./mistakes { Mistake }
import ./sample_pages { above_key, first_edition }
import ./samples { period_line }
import ./timetables { NameStem, parse, trains_in }

// Which names are the same.

test "the planners' public holidays replace the built-in ones, even with a no-break space" {
  expect parse(period_line + "holidays public\u{a0}holidays: 2027-05-05").holidays.size == 1
}

table Unseen       | text: Str {
  soft_hyphen      | "\u{ad}"
  zero_width_space | "\u{200b}"
  word_joiner      | "\u{2060}"
  byte_order_mark  | "\u{feff}"
}

// The name "public holidays", with characters that take up no room, and any gap between its words.
data Lookalike { unseen: List<(u8, Unseen)>, gap: u8 }

fn Lookalike.text(self) -> Text {
  gaps = [" ", "  ", "\u{a0}", "\u{202f}", " \u{a0}", "\u{2009}", "\u{3000}"]
  var parts = "public{gaps[Int(@gap) % gaps.size]}holidays".char_list().map(c => "{c}")
  for (at, unseen) in @unseen { parts.insert(Int(at) % (parts.size + 1), unseen.text) }
  parts.join("")
}

test "names that look the same are the same name" (a: Lookalike, b: Lookalike) {
  keyword = each("train", "holidays")
  if keyword == "holidays"
      and [a, b].first_where(name => name.text().contains("  ")) is some(name) {
    expect parse("{period_line}holidays {name.text()}:") fails Mistake(found)
      and found == Mistake { line_number: 2, message: two_spaces }
    return
  }

  if keyword == "holidays" {
    expect parse("{period_line}holidays {a.text()}:").holidays.size == 1
  }

  expect parse("{period_line}{keyword} {a.text()}:\n{keyword} {b.text()}:") fails Mistake(found)
    and found == Mistake { line_number: 3, message: "\"{b.text()}\" is listed twice" }

  expect parse("{period_line}{keyword} {a.text()}:\n{keyword} {b.text()} 2:").trains.size
    == if keyword == "train" { 2 } else { 0 }
}

test "a name that can't be seen is no name" (unseen: List<Unseen>) {
  name = unseen.map(character => character.text).join(" ")
  expect parse("{period_line}holidays {name}:") fails Mistake(found)
    and found == Mistake { line_number: 2, message: "expected a name after \"holidays\"" }
}

// Spaces in a name.

const two_spaces = "the name has two spaces in a row, which would look like a new column"

test "a holiday set's name can't have two spaces in a row inside it, but a train's can" {
  name = each("school  holidays", "a b   c", "x  A  Runs daily", "public  holidays")
  expect parse("{period_line}train 1:\nholidays {name}:\n  2027-01-01") fails Mistake(found)
    and found == Mistake { line_number: 3, message: two_spaces }
  expect trains_in("{period_line}train {name}:") == ["{name}="]
}

test "spaces around a holiday set's name, or of another kind, are no mistake" {
  name = each("a b c", "a \u{a0}b", "a \u{200b} b")
  expect parse("{period_line}holidays   {name}  :  2027-01-01").holidays.last()?.name == name
}

test "two spaces in a row are a mistake in a holiday set's name, but not in a train's"
    with scenarios {
  in_set = """
    period: 2026-12-13..2027-12-11
    train 1: 2027-01-01
    holidays school  holidays: 2027-02-20..2027-02-28
    """

  in_train = """
    period: 2026-12-13..2027-12-11
    holidays school holidays: 2027-02-20..2027-02-28
    train IC  1521: 2026-12-13..2027-12-11
    """

  stdout = """
    IC  1521  A  Runs daily

    {above_key}

    """

  refused =
    refusal(1, "line 3: the name has two spaces in a row, which would look like a new column")
  with_tool(() => {
    expect run_command("", input: in_set) == refused
    expect run_after(first_edition, in_set) == refused
    expect run_command("", input: in_train) == CommandResult { stdout }
  })
}

// Colons in a name.

const stray_colon = "there's a second \":\", and a name can only have one in a time such as 08:15"

test "dates can't hide in a name, before a second colon" {
  line = each(
    "train 1: 2027-01-01 2027-01-02 train 2: 2027-03-03",
    "train 1: 2027-01-01 # was: 2027-03-03",
    "train 1:2027-01-01:2027-03-03",
    "train the 08:15: 2027-01-01..2027-01-05:",
    "train 1: 2027-01-0: 2027-03-03",
    "holidays fair: 2027-01-01 train 2: 2027-03-03",
  )

  expect parse(period_line + line) fails Mistake(found)
    and found == Mistake { line_number: 2, message: "there's another \":\" after the dates" }
}

test "a remark or a heading after the colon doesn't become part of the name" {
  line = each(
    "train 1: # canceled, was: 2027-03-03",
    "train 1: daily except: 2027-03-03",
    "train 1: 1-5-2027 extra: 2027-03-03",
    "train 1: train 2: 2027-03-03",
  )

  expect parse(period_line + line) fails Mistake(found)
    and found == Mistake { line_number: 2, message: stray_colon }
}

test "a remark right after a heading's colon doesn't pass for a time" with scenarios {
  heading = "{each("train", "holidays")} 1521:52 weeks except"
  with_tool(() => {
    expect run_command("", input: "{period_line}{heading}: 2027-01-05\n")
      == refusal(1, "line 2: {stray_colon}")
  })
}

table Piece  | text: Str {
  space      | " "
  comma      | ","
  colon      | ":"
  hash       | "#"
  word       | "except"
  heading    | "train 2"
  date       | "2027-01-01"
  dutch_date | "1-5-2027"
  time       | " 08:15"
}

test "whatever follows a heading's colon, the name ends there or the file is refused" (
  stem: NameStem,
  pieces: List<Piece>,
) {
  keyword = each("train", "holidays")
  name = "{stem.text} 1"
  line = "{keyword} {name}:{pieces.map(piece => piece.text).join("")}{each("", ": 2027-03-03")}"
  timetable = parse(period_line + line) catch _ { return }
  expect timetable.trains.map(train => train.name) + timetable.holidays[1..].map(set => set.name)
    == [name]
}

// Dates in a name.

test "a name can't have a date in the file's form, even a mistyped one" {
  keyword = each("train", "holidays")
  name = each("2027-01-01", "Extra 2027-02-30", "12027-01-01..2027-01-05", "2027-01-01 the 08:15")
  message = "the name has a date in it, so a \":\" may be missing"
  expect parse("{period_line}{keyword} {name}:\n  2027-03-03") fails Mistake(found)
    and found == Mistake { line_number: 2, message }
}

test "a name may have a date in another form" {
  name = each("Extra 27 Apr", "27-04-2027", "2027-04", "2027-4-27", "20270427", "2027/04/27")
  expect trains_in("{period_line}train {name}:") == ["{name}="]
}

test "a heading that lacks its colon doesn't take the next one into its name" with scenarios {
  input = """
    period: 2026-12-13..2027-12-11
    train 0: 2027-03-01
    {each("train", "holidays")} 1 2027-01-01 train 2: 2027-02-02
    """

  with_tool(() => {
    expect run_command("", input: input)
      == refusal(1, "line 3: the name has a date in it, so a \":\" may be missing")
  })
}

test "a stray colon is reported before a date in an earlier name" with scenarios {
  input = "{period_line}train Extra 2027-04-27: 2027-04-27\ntrain 1521: daily except: 2027-01-05\n"
  with_tool(() => {
    expect run_command("", input: input) == refusal(1, "line 3: {stray_colon}")
  })
}

// Names that a footnote avoids.

test "a holiday set called \"weekeinden\" or \"Mo-Fr\" gets its dates" with scenarios {
  input = """
    period: 2026-12-13..2027-12-11
    holidays weekeinden: 2027-03-06..2027-03-07 2027-06-12..2027-06-13 2027-10-09..2027-10-10
    holidays Mo-Fr: 2027-02-09 2027-04-14 2027-09-23
    holidays kermis: 2027-01-20 2027-07-08 2027-11-16
    train IC 8:15: 2027-03-06..2027-03-07 2027-06-12..2027-06-13 2027-10-09..2027-10-10
    train N 25:10: 2027-02-09 2027-04-14 2027-09-23
    train 1521:2027-01-20 2027-07-08 2027-11-16
    """

  stdout = """
    IC 8:15  A  Runs 6–7 Mar, 12–13 Jun, 9–10 Oct
    N 25:10  B  Runs 9 Feb, 14 Apr, 23 Sep
    1521     C  Runs on kermis

    {above_key}
    kermis: 20 Jan, 8 Jul, 16 Nov

    """

  with_tool(() => {
    expect run_command("", input: input) == CommandResult { stdout }
  })
}

test "a name reads as days if it has only the calendar's words and numbers" {
  expect reads_as_days(each("up to 5 May", "5th of May", "25-12", "2027", "ma t/m vr", "week 42"))
  expect not reads_as_days(each("public holidays", "May Day", "meivakantie", "Marken", "A", "†"))
}

test "every weekday reads as days, in each of its forms" {
  for day in "Monday Tuesday Wednesday Thursday Friday Saturday Sunday".words() {
    for form in [day, "{day}s", day[..3], "{day[..3]}s", day[..2]] {
      expect reads_as_days(form) and reads_as_days("Mo-{form}") and reads_as_days("{form} & Su")
    }
  }

  for day in "maandag dinsdag woensdag donderdag vrijdag zaterdag zondag".words() {
    for form in [day, "{day}en", "{day}s", "'s {day}s", "’s {day}s", day[..2]] {
      expect reads_as_days(form)
    }
  }

  expect reads_as_days(each("weekeinde", "weekeinden", "weekenden", "weekdag", "weekdagen"))
}

test "every day of a month reads as days, in figures or in words" {
  for day in 1..=31 {
    for ending in ["", "e", "de", "ste"] { expect reads_as_days("{day}{ending} mei") }
  }

  english = "first second third fourth fifth sixth seventh eighth ninth"
  for day in english.words() {
    for tens in ["", "twenty-", "thirty-"] { expect reads_as_days("the {tens}{day} of May") }
  }

  for stem in "ten eleven twelf thirteen fourteen fifteen sixteen seventeen eighteen".words() {
    expect reads_as_days("{stem}th of May")
  }

  expect reads_as_days("{each("nineteenth", "twentieth", "thirtieth")} of May")
}

test "a name with a word that isn't on the list doesn't read as days" {
  expect not reads_as_days(each("Sundays only", "every day", "First Advent", "1e paasdag", "fir"))
}

const readme: [u8] = embed "../README.md"

test "README.md gives the whole list" {
  for list in [calendar_words, whole_words] {
    expect readme.contains("\n\n    {list.replace("\n", "\n    ")}\n\n")
  }
}
