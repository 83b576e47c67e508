// Pages for the timetable year 2027, and their parts, which the tests share. They're typed out, so
// that they don't depend on the code that prints or reads a page.

pub const validity = "Valid 13 Dec 2026–11 Dec 2027. Ranges include both ends."
pub const how_to_read = "Where two parts of a footnote disagree, the later one holds."
pub const above_key = "{validity}\n{how_to_read}"

pub fn page_of(rows: Str, key: Str = "") -> Text { "{rows}\n{above_key}\n{key}" }

// With `new_dates`, this page leads to `second_edition`.
pub const first_edition = """
  IC 1521   A  Runs daily
  IC 1523   B  Runs daily; not 5 May
  SPR 5412  C  Runs 27 Apr

  {above_key}

  """

pub const new_dates = """
  period: 2026-12-13..2027-12-11
  train Extra 28001: 2027-07-03 2027-07-10
  train IC 1521: 2026-12-13..2027-12-11
  train IC 1523: 2026-12-13..2027-06-11 2027-06-14..2027-12-11
  """

pub const second_edition = """
  Extra 28001  D  Runs 3, 10 Jul
  IC 1521      A  Runs daily
  IC 1523      E  Runs daily; not 12–13 Jun

  Edition 2. {above_key}

  Changes since edition 1:
  Extra 28001: new, D
  IC 1523: B is now E; gains 5 May; loses 12–13 Jun
  SPR 5412: withdrawn, was C
  Symbols no longer in use: B, C

  """

pub const sample_rows = """
  IC 1521                   A  Runs 5 May
  the 08:15                 B  Runs on the 10:30 fair; also 1 Jan
  Liège                     C  Does not run
  Symbols no longer in use  A  Runs Wednesdays 3–9 May

  """

pub const sample_key = "the 10:30 fair: 3, 10 Jul\n"

const sample_changes = """
  Symbols no longer in use: new, A
  the 08:15: D is now B; gains 1 Jan; loses in Feb, 3, 10 Mar
  Liège: AA is now C; loses 5 May
  No train has changed.: withdrawn, was E

  """

pub fn third_edition(changes: Str = sample_changes, last_line: Str = "D, E, AA") -> Text {
  "{sample_rows}\nEdition 3. {above_key}\n{sample_key}\n"
    + "Changes since edition 2:\n{changes}Symbols no longer in use: {last_line}\n"
}
