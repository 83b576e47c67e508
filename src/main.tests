// These tests run the real main on a simulated machine. They cover the command's input, output and
// exit codes. Runs that are about another subject are with its tests, and use the helpers here.
import server/scenarios { CommandResult, run_command, start_command }
import ./sample_pages { above_key, first_edition, how_to_read, new_dates, second_edition }

const trains = """
  period: 2026-12-13..2027-12-11
  train IC 1521: 2027-05-05 2027-06-02
  train 88:
  train 7: 2027-06-02 2027-05-05 2027-06-02
  """

const page = """
  IC 1521  A  Runs 5 May, 2 Jun
  88       B  Does not run
  7        A  Runs 5 May, 2 Jun

  {above_key}

  """

pub fn with_tool(scene: fn()) {
  scenarios.run(main, autostart: false, files: [("trains", trains)], scene)
}

pub fn refusal(exit_code: u8, message: Str) -> CommandResult {
  CommandResult { exit_code, stderr: "running-days: {message}\n" }
}

pub fn run_after(previous: [u8], input: Str) -> CommandResult {
  scenarios.write_file("old.txt", previous)
  run_command("--previous old.txt", input: input)
}

test "each train gets a line, from a file or from standard input" with scenarios {
  with_tool(() => {
    expect run_command("trains") == CommandResult { stdout: page }
    expect run_command("", input: trains) == CommandResult { stdout: page }
    expect run_command("-", input: trains) == CommandResult { stdout: page }
  })
}

test "the key has the holiday sets that are mentioned, and no others" with scenarios {
  input = """
    period: 2027-01-01..2027-12-31
    train 1: 2027-02-20..2027-02-28 2027-04-24..2027-05-09 2027-10-16..2027-10-24
    holidays carnival: 2027-02-07..2027-02-09
    holidays half term: 2027-02-20..2027-02-28 2027-04-24..2027-05-09 2027-10-16..2027-10-24
    """

  stdout = """
    1  A  Runs daily during half term

    Valid 1 Jan 2027–31 Dec 2027. Ranges include both ends.
    {how_to_read}
    half term: 20–28 Feb, 24 Apr–9 May, 16–24 Oct

    """

  with_tool(() => {
    expect run_command("", input: input) == CommandResult { stdout }
  })
}

test "a run that fails prints no footnotes" with scenarios {
  with_tool(() => {
    expect run_command("", input: trains + "\n2028-01-01")
      == refusal(1, "line 5: 2028-01-01 is outside the period")

    scenarios.write_file("latin", concat(["train caf", [0xe9], ":"]))
    expect run_command("latin") == refusal(1, "the input isn't UTF-8")
    expect run_command("x") == refusal(2, "\"x\": no such file or folder")
  })
}

test "a reader that goes away ends the tool with 141" with scenarios {
  with_tool(() => {
    process = start_command("trains")
    process.close_output()
    expect process.wait_for_exit(1m) == 141
  })
}

test "the next edition keeps its symbols and says what changed" with scenarios {
  with_tool(() => {
    scenarios.write_file("old.txt", first_edition)
    scenarios.write_file("new.txt", new_dates)
    expect run_command("--previous old.txt new.txt") == CommandResult { stdout: second_edition }
  })
}

const readme: [u8] = embed "../README.md"

// Returns the indented block that comes after these words in README.md.
fn readme_block(after: Str) -> Text {
  (_, some(rest)) = readme.cut_bytes("{after}\n\n") else panic("README.md has lost an example")
  text = rest.utf8_lossy()
  lines = text.lines()
  end = lines.find_where(line => line != "" and not line.starts_with("    ")) else lines.size
  lines[..end].map(line => line.trim_prefix("    ")).join("\n")
}

test "the examples in README.md run as shown" with scenarios {
  first = readme_block("a key below them:")
  with_tool(() => {
    scenarios.write_file("trains.txt", readme_block("as trains.txt:"))
    expect run_command("trains.txt") == CommandResult { stdout: first }

    scenarios.write_file("first.txt", first)
    scenarios.write_file("revised.txt", readme_block("as revised.txt:"))
    expect run_command("--previous first.txt revised.txt")
      == CommandResult { stdout: readme_block("prints the next edition:") }
  })
}

test "a previous page that can't be used is named, and nothing is printed" with scenarios {
  next_year = "period: 2027-12-12..2028-12-09\ntrain IC 1521: 2027-12-12..2028-12-09\n"
  other_period = "the page is for another period: "
    + "expected \"Valid 12 Dec 2027–9 Dec 2028. Ranges include both ends.\""

  cut_short = "it ends here, so it's cut short or isn't a page that this program printed"
  with_tool(() => {
    expect run_after(first_edition, next_year) == refusal(1, "old.txt: line 5: {other_period}")
    expect run_after(second_edition.cut_text("\nChanges").0, new_dates)
      == refusal(1, "old.txt: line 6: {cut_short}")
    expect run_after(first_edition.replace("  C  ", "  A  "), new_dates)
      == refusal(1, "old.txt: line 3: A stands for other dates on line 1")
    expect run_after([0xe9, '\n'], new_dates) == refusal(1, "old.txt: line 1: the line isn't UTF-8")
    expect run_command("--previous x trains") == refusal(2, "\"x\": no such file or folder")
  })
}
