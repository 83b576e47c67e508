// Which symbols a later edition gives out, and which its last line lists.
import server/scenarios { CommandResult, run_command }
import ./main { run_after, with_tool }
import ./sample_pages { above_key, second_edition }
import ./samples { period_line }

test "symbols are given in order of first use, and used again" {
  day_sets: List<List<Bool>> = [
    [true, true],
    [false, true],
    [true, true],
    [false, false],
    [false, true],
  ]
  expect assign_symbols(day_sets.map(days => Train { name: "", days }), Edition.blank()).join(" ")
    == "A B A C B"
}

// Each digit stands for a different set of dates.
fn day_set(digit: u8) -> List<Bool> { List.filled_by(10, at => at == digit - '0') }

// Reads "1A 2B" as two trains with their dates and symbols.
fn edition(rows: Str, no_longer_used: Str = "") -> Edition {
  Edition {
    ..Edition.blank(),
    trains: rows.words()
      .map(row => PrintedTrain { name: "", symbol: row[1..], days: day_set(row[0]) }),
    last_line: no_longer_used.words().map(word => "{word}"),
  }
}

// The symbols of trains with these dates, and then those on the last line.
fn next(previous: Edition, digits: Str) -> Text {
  in_use =
    assign_symbols(digits.bytes.map(digit => Train { name: "", days: day_set(digit) }), previous)
  "{in_use.join(" ")} / {last_line_after(previous, in_use).join(" ")}"
}

test "dates keep their symbol, and other dates go on after the highest" {
  expect next(edition("1A 2B 3C"), "4314") == "D C A D / B"
  expect next(edition("1AA 2Z"), "32") == "AB Z / AA"
  expect next(edition("1A", "Z C"), "21") == "AA A / "
  expect next(edition("1{"Z".repeat(20)}"), "12") == "{"Z".repeat(20)} {"A".repeat(21)} / "
}

test "a symbol that's dropped is listed once, in order, and never used again" {
  expect next(edition("1AA 1AA 2B 3Z", "C A A"), "") == " / B Z AA"
  expect next(edition("", "A"), "1") == "B / "
}

test "of the symbols that were dropped earlier, just the highest so far stays listed" {
  expect next(edition("1A 2C", "B"), "12") == "A C / "
  expect next(edition("1A 2C", "B"), "1") == "A / C"
  expect next(edition("1A", "B C"), "1") == "A / C"
  expect next(edition("1A 2B", "AA Z AA"), "1") == "A / B AA"
  expect next(edition("", "A B"), "") == " / B"
  expect next(edition("1A 2B", "C"), "13") == "A D / B"
}

test "a symbol goes with its dates, whichever train has them" with scenarios {
  previous = """
    1  A  Runs daily
    2  B  Runs 1 Jan
    3  C  Does not run
    4  D  Runs 3 Mar

    {above_key}

    """

  input = """
    period: 2026-12-13..2027-12-11
    train 1: 2027-01-01
    train 2: 2026-12-13..2027-12-11
    train 3: 2027-02-01..2027-03-31
    train 5: 2027-03-03
    train 6: 2027-02-01..2027-03-31
    """

  stdout = """
    1  B  Runs 1 Jan
    2  A  Runs daily
    3  E  Runs daily in Feb–Mar
    5  D  Runs 3 Mar
    6  E  Runs daily in Feb–Mar

    Edition 2. {above_key}

    Changes since edition 1:
    1: A is now B; loses in Dec 2026, from 2 Jan
    2: B is now A; gains in Dec 2026, from 2 Jan
    3: C is now E; gains in Feb–Mar
    5: new, D
    6: new, E
    4: withdrawn, was D
    Symbols no longer in use: C

    """

  with_tool(() => {
    expect run_after(previous, input) == CommandResult { stdout }
  })
}

test "an old symbol is read with the old key, whatever the holiday sets are now" with scenarios {
  previous = """
    1  A  Runs daily; not during school holidays
    2  A  Runs daily; not during school holidays

    {above_key}
    school holidays: 20–28 Feb, 24 Apr–2 May, 17 Jul–29 Aug, 16–24 Oct

    """

  input = """
    period: 2026-12-13..2027-12-11
    holidays school holidays: 2027-02-20..2027-02-28 2027-04-24..2027-05-02 2027-06-04 2027-07-17..2027-08-29 2027-10-16..2027-10-24
    train 1: 2026-12-13..2027-02-19 2027-03-01..2027-04-23 2027-05-03..2027-06-03 2027-06-05..2027-07-16 2027-08-30..2027-10-15 2027-10-25..2027-12-11
    train 2: 2026-12-13..2027-02-19 2027-03-01..2027-04-23 2027-05-03..2027-07-16 2027-08-30..2027-10-15 2027-10-25..2027-12-11
    """

  stdout = """
    1  B  Runs daily; not during school holidays
    2  A  Runs daily; not during school holidays; also 4 Jun

    Edition 2. {above_key}
    school holidays: 20–28 Feb, 24 Apr–2 May, 4 Jun, 17 Jul–29 Aug, 16–24 Oct

    Changes since edition 1:
    1: A is now B; loses 4 Jun
    Symbols no longer in use: none

    """

  with_tool(() => {
    expect run_after(previous, input) == CommandResult { stdout }
  })
}

test "new symbols go on after those that are no longer in use" with scenarios {
  previous = """
    1  A  Runs 1 Mar
    3  C  Runs 3 Mar

    Edition 3. {above_key}

    Changes since edition 2:
    No train has changed.
    Symbols no longer in use: B, D, E, F, G, H, I, J, K, L, M, N, O, P, Q, R, S, T, U, V, W, X, Y, Z

    """

  input = """
    period: 2026-12-13..2027-12-11
    train 26: 2027-03-26
    train 1: 2027-03-01
    """

  stdout = """
    26  AA  Runs 26 Mar
    1   A   Runs 1 Mar

    Edition 4. {above_key}

    Changes since edition 3:
    26: new, AA
    3: withdrawn, was C
    Symbols no longer in use: C

    """

  with_tool(() => {
    expect run_after(previous, input) == CommandResult { stdout }
  })
}

test "the last line leaves off what earlier editions dropped" with scenarios {
  input = """
    period: 2026-12-13..2027-12-11
    train IC 1521: 2026-12-13..2027-12-11
    train IC 1523: 2026-12-13..2027-06-11 2027-06-14..2027-12-11
    """

  stdout = """
    IC 1521  A  Runs daily
    IC 1523  E  Runs daily; not 12–13 Jun

    Edition 3. {above_key}

    Changes since edition 2:
    Extra 28001: withdrawn, was D
    Symbols no longer in use: D

    """

  with_tool(() => {
    expect run_after(second_edition, input) == CommandResult { stdout }
  })
}

test "the last line says none if this edition drops nothing" with scenarios {
  input = """
    period: 2026-12-13..2027-12-11
    train Extra 28001: 2027-07-03 2027-07-10
    train IC 1521: 2026-12-13..2027-12-11
    train IC 1523: 2026-12-13..2027-06-11 2027-06-14..2027-12-11
    """

  stdout = """
    Extra 28001  D  Runs 3, 10 Jul
    IC 1521      A  Runs daily
    IC 1523      E  Runs daily; not 12–13 Jun

    Edition 3. {above_key}

    Changes since edition 2:
    No train has changed.
    Symbols no longer in use: none

    """

  with_tool(() => {
    expect run_after(second_edition, input) == CommandResult { stdout }
  })
}

test "a symbol is dropped when its last train gets other dates" with scenarios {
  input = """
    period: 2026-12-13..2027-12-11
    train Extra 28001: 2027-07-03 2027-07-10
    train IC 1521: 2026-12-13..2027-12-11
    train IC 1523: 2026-12-13..2027-12-11
    train SPR 5414: 2027-04-28
    """

  stdout = """
    Extra 28001  D  Runs 3, 10 Jul
    IC 1521      A  Runs daily
    IC 1523      A  Runs daily
    SPR 5414     F  Runs 28 Apr

    Edition 3. {above_key}

    Changes since edition 2:
    IC 1523: E is now A; gains 12–13 Jun
    SPR 5414: new, F
    Symbols no longer in use: E

    """

  with_tool(() => {
    expect run_after(second_edition, input) == CommandResult { stdout }
  })
}

test "a symbol that moves isn't dropped, and one that was shared is listed once" with scenarios {
  previous = """
    1  A  Runs 1 Mar
    2  C  Runs 3 Mar
    3  C  Runs 3 Mar
    4  D  Runs 4 Mar
    5  E  Runs 5 Mar

    Edition 2. {above_key}

    Changes since edition 1:
    6: withdrawn, was B
    Symbols no longer in use: B

    """

  input = """
    period: 2026-12-13..2027-12-11
    train 1: 2027-03-04
    train 5: 2027-03-05
    train 7: 2027-03-01
    """

  stdout = """
    1  D  Runs 4 Mar
    5  E  Runs 5 Mar
    7  A  Runs 1 Mar

    Edition 3. {above_key}

    Changes since edition 2:
    1: A is now D; gains 4 Mar; loses 1 Mar
    7: new, A
    2: withdrawn, was C
    3: withdrawn, was C
    4: withdrawn, was D
    Symbols no longer in use: C

    """

  with_tool(() => {
    expect run_after(previous, input) == CommandResult { stdout }
  })
}

test "dropped symbols are in symbol order" with scenarios {
  previous = """
    27  AA  Runs 27 Mar
    26  Z   Runs 26 Mar
    28  AB  Runs 28 Mar
    1   A   Runs 1 Mar

    Edition 6. {above_key}

    Changes since edition 5:
    No train has changed.
    Symbols no longer in use: B, C, D, E, F, G, H, I, J, K, L, M, N, O, P, Q, R, S, T, U, V, W, X, Y

    """

  input = """
    period: 2026-12-13..2027-12-11
    train 28: 2027-03-28
    """

  stdout = """
    28  AB  Runs 28 Mar

    Edition 7. {above_key}

    Changes since edition 6:
    27: withdrawn, was AA
    26: withdrawn, was Z
    1: withdrawn, was A
    Symbols no longer in use: A, Z, AA

    """

  with_tool(() => {
    expect run_after(previous, input) == CommandResult { stdout }
  })
}

test "the highest symbol stays on the last line until there's a higher one" with scenarios {
  one = "{period_line}train 1: 2027-03-01\n"
  three = one + "train 2: 2027-03-02\ntrain 3: 2027-03-03\n"
  with_tool(() => {
    var latest = run_command("", input: three).stdout
    for listed in ["B, C", "C", "C"] {
      latest = run_after(latest, one).stdout
      expect latest.ends_with("\nSymbols no longer in use: {listed}\n")
    }

    // Posters of the first edition may still say that B is 2 Mar and C is 3 Mar.
    expect run_after(latest, one + "train 4: 2027-07-07\n").stdout
      .ends_with("\n4: new, D\nSymbols no longer in use: none\n")
  })
}

test "the highest symbol is read from the last line, and the others are left off" with scenarios {
  previous = """
    1  A  Runs 1 Mar

    Edition 2. {above_key}

    Changes since edition 1:
    2: withdrawn, was B
    3: withdrawn, was C
    Symbols no longer in use: B, C

    """

  stdout = """
    1  A  Runs 1 Mar

    Edition 3. {above_key}

    Changes since edition 2:
    No train has changed.
    Symbols no longer in use: C

    """

  with_tool(() => {
    expect run_after(previous, "{period_line}train 1: 2027-03-01\n") == CommandResult { stdout }
  })
}
