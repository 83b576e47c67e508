// These tests run the real main on a simulated machine.
import server/scenarios { CommandResult, run_command, start_command }

const trains = """
  period: 2026-12-13..2027-12-11
  train IC 1521: 2027-05-05 2027-06-02
  train 88:
  train 7: 2027-06-02 2027-05-05 2027-06-02
  """

const page = """
  IC 1521  A  Runs 5 May, 2 Jun
  88       B  Does not run
  7        A  Runs 5 May, 2 Jun

  Valid 13 Dec 2026–11 Dec 2027. Ranges include both ends.
  Where two parts of a footnote disagree, the later one holds.

  """

fn with_tool(scene: fn()) {
  scenarios.run(main, autostart: false, files: [("trains", trains)], scene)
}

fn refusal(exit_code: u8, message: Str) -> CommandResult {
  CommandResult { exit_code, stderr: "running-days: {message}\n" }
}

test "each train gets a line, from a file or from standard input" with scenarios {
  with_tool(() => {
    expect run_command("trains") == CommandResult { stdout: page }
    expect run_command("", input: trains) == CommandResult { stdout: page }
    expect run_command("-", input: trains) == CommandResult { stdout: page }
  })
}

test "the key has the holiday sets that are mentioned, and no others" with scenarios {
  input = """
    period: 2027-01-01..2027-12-31
    train 1: 2027-02-20..2027-02-28 2027-04-24..2027-05-09 2027-10-16..2027-10-24
    holidays carnival: 2027-02-07..2027-02-09
    holidays half term: 2027-02-20..2027-02-28 2027-04-24..2027-05-09 2027-10-16..2027-10-24
    """

  stdout = """
    1  A  Runs daily during half term

    Valid 1 Jan 2027–31 Dec 2027. Ranges include both ends.
    Where two parts of a footnote disagree, the later one holds.
    half term: 20–28 Feb, 24 Apr–9 May, 16–24 Oct

    """

  with_tool(() => {
    expect run_command("", input: input) == CommandResult { stdout }
  })
}

test "a run that fails prints no footnotes" with scenarios {
  with_tool(() => {
    expect run_command("", input: trains + "\n2028-01-01")
      == refusal(1, "line 5: 2028-01-01 is outside the period")

    scenarios.write_file("latin", concat(["train caf", [0xe9], ":"]))
    expect run_command("latin") == refusal(1, "the input isn't UTF-8")
    expect run_command("x") == refusal(2, "\"x\": no such file or folder")
  })
}

test "a canceled train's dates don't go to the entry above" with scenarios {
  canceled = """
    period: 2026-12-13..2027-12-11
    train 1:
      2027-01-01
    # cancelled train 2:
      2027-03-03
    """

  further_down = """
    period: 2026-12-13..2027-12-11
    holidays fair days:
      2027-01-01
    # was: 08:15 to Zwolle

    # spring
      2027-03-03
    train 3: 2027-01-01
    """

  reason =
    "these dates are below the comment on line 4, and a remark among dates can't have a colon"
  with_tool(() => {
    expect run_command("", input: canceled) == refusal(1, "line 5: {reason}")
    expect run_command("", input: further_down) == refusal(1, "line 7: {reason}")
  })
}

test "remarks with no colon, and a train that's all commented out, are passed over" with scenarios {
  input = """
    # made: 7 January
    period: 2026-12-13..2027-12-11
    train 1:
      2027-01-01
    # summer
      2027-07-03
    # cancelled train 2:
    #  2027-03-03

    train 3:
      2027-01-01
    """

  stdout = """
    1  A  Runs 1 Jan, 3 Jul
    3  B  Runs 1 Jan

    Valid 13 Dec 2026–11 Dec 2027. Ranges include both ends.
    Where two parts of a footnote disagree, the later one holds.

    """

  with_tool(() => {
    expect run_command("", input: input) == CommandResult { stdout }
  })
}

test "a reader that goes away ends the tool with 141" with scenarios {
  with_tool(() => {
    process = start_command("trains")
    process.close_output()
    expect process.wait_for_exit(1m) == 141
  })
}
