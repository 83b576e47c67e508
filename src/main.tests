// These tests run the real main on a simulated machine. They cover the command's input, output and
// exit codes. Runs that are about another subject are with its tests, and use the helpers here.
import server/scenarios { CommandResult, run_command, start_command }
import ./sample_pages { above_key, first_edition, how_to_read, new_dates, second_edition }
import ./samples { period_line }

const trains = """
  period: 2026-12-13..2027-12-11
  train IC 1521: 2027-05-05 2027-06-02
  train 88:
  train 7: 2027-06-02 2027-05-05 2027-06-02
  """

const page = """
  IC 1521  A  Runs 5 May, 2 Jun
  88       B  Does not run
  7        A  Runs 5 May, 2 Jun

  {above_key}

  """

pub fn with_tool(scene: fn()) {
  scenarios.run(main, autostart: false, files: [("trains", trains)], scene)
}

pub fn refusal(exit_code: u8, message: Str) -> CommandResult {
  CommandResult { exit_code, stderr: "running-days: {message}\n" }
}

pub fn run_after(previous: [u8], input: Str) -> CommandResult {
  scenarios.write_file("old.txt", previous)
  run_command("--previous old.txt", input: input)
}

test "each train gets a line, from a file or from standard input" with scenarios {
  with_tool(() => {
    expect run_command("trains") == CommandResult { stdout: page }
    expect run_command("", input: trains) == CommandResult { stdout: page }
    expect run_command("-", input: trains) == CommandResult { stdout: page }
  })
}

test "the key has the holiday sets that are mentioned, and no others" with scenarios {
  input = """
    period: 2027-01-01..2027-12-31
    train 1: 2027-02-20..2027-02-28 2027-04-24..2027-05-09 2027-10-16..2027-10-24
    holidays carnival: 2027-02-07..2027-02-09
    holidays half term: 2027-02-20..2027-02-28 2027-04-24..2027-05-09 2027-10-16..2027-10-24
    """

  stdout = """
    1  A  Runs daily during half term

    Valid 1 Jan 2027–31 Dec 2027. Ranges include both ends.
    {how_to_read}
    half term: 20–28 Feb, 24 Apr–9 May, 16–24 Oct

    """

  with_tool(() => {
    expect run_command("", input: input) == CommandResult { stdout }
  })
}

test "a run that fails prints no footnotes" with scenarios {
  with_tool(() => {
    expect run_command("", input: trains + "\n2028-01-01")
      == refusal(1, "line 5: 2028-01-01 is outside the period")

    scenarios.write_file("latin", concat(["train caf", [0xe9], ":"]))
    expect run_command("latin") == refusal(1, "the input isn't UTF-8")
    expect run_command("x") == refusal(2, "\"x\": no such file or folder")
  })
}

test "a canceled train's dates don't go to the entry above" with scenarios {
  canceled = """
    period: 2026-12-13..2027-12-11
    train 1:
      2027-01-01
    # cancelled train 2:
      2027-03-03
    """

  further_down = """
    period: 2026-12-13..2027-12-11
    holidays fair days:
      2027-01-01
    # was: 08:15 to Zwolle

    # spring
      2027-03-03
    train 3: 2027-01-01
    """

  reason =
    "these dates are below the comment on line 4, and a remark among dates can't have a colon"
  with_tool(() => {
    expect run_command("", input: canceled) == refusal(1, "line 5: {reason}")
    expect run_command("", input: further_down) == refusal(1, "line 7: {reason}")
  })
}

test "remarks with no colon, and a train that's all commented out, are passed over" with scenarios {
  input = """
    # made: 7 January
    period: 2026-12-13..2027-12-11
    train 1:
      2027-01-01
    # summer
      2027-07-03
    # cancelled train 2:
    #  2027-03-03

    train 3:
      2027-01-01
    """

  stdout = """
    1  A  Runs 1 Jan, 3 Jul
    3  B  Runs 1 Jan

    {above_key}

    """

  with_tool(() => {
    expect run_command("", input: input) == CommandResult { stdout }
  })
}

test "a reader that goes away ends the tool with 141" with scenarios {
  with_tool(() => {
    process = start_command("trains")
    process.close_output()
    expect process.wait_for_exit(1m) == 141
  })
}

test "the next edition keeps its symbols and says what changed" with scenarios {
  with_tool(() => {
    scenarios.write_file("old.txt", first_edition)
    scenarios.write_file("new.txt", new_dates)
    expect run_command("--previous old.txt new.txt") == CommandResult { stdout: second_edition }
  })
}

test "two spaces in a row are a mistake in a holiday set's name, but not in a train's"
    with scenarios {
  in_set = """
    period: 2026-12-13..2027-12-11
    train 1: 2027-01-01
    holidays school  holidays: 2027-02-20..2027-02-28
    """

  in_train = """
    period: 2026-12-13..2027-12-11
    holidays school holidays: 2027-02-20..2027-02-28
    train IC  1521: 2026-12-13..2027-12-11
    """

  stdout = """
    IC  1521  A  Runs daily

    {above_key}

    """

  refused =
    refusal(1, "line 3: the name has two spaces in a row, which would look like a new column")
  with_tool(() => {
    expect run_command("", input: in_set) == refused
    expect run_after(first_edition, in_set) == refused
    expect run_command("", input: in_train) == CommandResult { stdout }
  })
}

test "a previous page that can't be used is named, and nothing is printed" with scenarios {
  next_year = "period: 2027-12-12..2028-12-09\ntrain IC 1521: 2027-12-12..2028-12-09\n"
  other_period = "the page is for another period: "
    + "expected \"Valid 12 Dec 2027–9 Dec 2028. Ranges include both ends.\""

  cut_short = "it ends here, so it's cut short or isn't a page that this program printed"
  with_tool(() => {
    expect run_after(first_edition, next_year) == refusal(1, "old.txt: line 5: {other_period}")
    expect run_after(second_edition.cut_text("\nChanges").0, new_dates)
      == refusal(1, "old.txt: line 6: {cut_short}")
    expect run_after(first_edition.replace("  C  ", "  A  "), new_dates)
      == refusal(1, "old.txt: line 3: A stands for other dates on line 1")
    expect run_after([0xe9, '\n'], new_dates) == refusal(1, "old.txt: line 1: the line isn't UTF-8")
    expect run_command("--previous x trains") == refusal(2, "\"x\": no such file or folder")
  })
}

test "a remark right after a heading's colon doesn't pass for a time" with scenarios {
  heading = "{each("train", "holidays")} 1521:52 weeks except"
  message = "there's a second \":\", and a name can only have one in a time such as 08:15"
  with_tool(() => {
    expect run_command("", input: "{period_line}{heading}: 2027-01-05\n")
      == refusal(1, "line 2: {message}")
  })
}

test "a heading that lacks its colon doesn't take the next one into its name" with scenarios {
  input = """
    period: 2026-12-13..2027-12-11
    train 0: 2027-03-01
    {each("train", "holidays")} 1 2027-01-01 train 2: 2027-02-02
    """

  with_tool(() => {
    expect run_command("", input: input)
      == refusal(1, "line 3: the name has a date in it, so a \":\" may be missing")
  })
}

test "a previous page may have names that the planners' file can't have any more" with scenarios {
  previous = """
    1521:52 weeks except  A  Runs on fair 2027-03-01
    Extra 2027-04-27      B  Runs 27 Apr

    Edition 2. {above_key}
    fair 2027-03-01: 1 Mar

    Changes since edition 1:
    1521:52 weeks except: new, A
    Extra 2027-04-27: new, B
    Symbols no longer in use: none

    """

  input = "{period_line}train Extra 27 Apr: 2027-04-27\n"
  stdout = """
    Extra 27 Apr  B  Runs 27 Apr

    Edition 3. {above_key}

    Changes since edition 2:
    Extra 27 Apr: new, B
    1521:52 weeks except: withdrawn, was A
    Extra 2027-04-27: withdrawn, was B
    Symbols no longer in use: A

    """

  with_tool(() => {
    expect run_after(previous, input) == CommandResult { stdout }
    expect run_after(stdout, input).stdout.contains("\nNo train has changed.\n")
  })
}

test "a holiday set called \"weekeinden\" or \"Mo-Fr\" gets its dates" with scenarios {
  input = """
    period: 2026-12-13..2027-12-11
    holidays weekeinden: 2027-03-06..2027-03-07 2027-06-12..2027-06-13 2027-10-09..2027-10-10
    holidays Mo-Fr: 2027-02-09 2027-04-14 2027-09-23
    holidays kermis: 2027-01-20 2027-07-08 2027-11-16
    train IC 8:15: 2027-03-06..2027-03-07 2027-06-12..2027-06-13 2027-10-09..2027-10-10
    train N 25:10: 2027-02-09 2027-04-14 2027-09-23
    train 1521:2027-01-20 2027-07-08 2027-11-16
    """

  stdout = """
    IC 8:15  A  Runs 6–7 Mar, 12–13 Jun, 9–10 Oct
    N 25:10  B  Runs 9 Feb, 14 Apr, 23 Sep
    1521     C  Runs on kermis

    {above_key}
    kermis: 20 Jan, 8 Jul, 16 Nov

    """

  with_tool(() => {
    expect run_command("", input: input) == CommandResult { stdout }
  })
}
