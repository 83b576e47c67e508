import server/scenarios { CommandResult }
import ./main { run_after, with_tool }
import ./old_pages { outcome }
import ./sample_pages { above_key, page_of }
import ./samples { period_line }

test "a page may have no trains, or columns that don't line up" {
  expect outcome(page_of("")) == ""
  expect outcome(page_of("1  A  Runs 1 Jan\nIC  22    AB  Does not run\n"))
    == "1|A|2027-01-01\nIC  22|AB|"
}

test "a row needs a name, a symbol and a footnote that the page's key explains" {
  row = each(
    "1 A  Runs daily",
    "1  A Runs daily",
    "1  a  Runs daily",
    "1  A  not 5 May",
    "\u{200b}  A  Runs daily",
    "A  Runs daily",
    "1  A",
  )
  expect outcome(page_of("{row}\n")) == "line 1: expected a train, its symbol and its footnote"

  footnote = each("Runs on public holidays", "Runs 29 Feb", "Runs sometimes")
  expect outcome(page_of("1  A  Runs daily\n2  B  {footnote}\n"))
    == "line 2: the footnote can't be read with the page's key"
}

test "a name that looks like the rest of a row ends where the columns and the key say" {
  key = "x  B  Runs 1 Jan: 3 Jul\n"
  expect outcome(page_of("1  A  Runs 2 Jan  A  Runs 1 Jan\n")) == "1  A  Runs 2 Jan|A|2027-01-01"
  expect outcome(page_of("1  A  Runs on x  B  Runs 1 Jan\n", key)) == "1|A|2027-07-03"

  rows = """
    1  A  Runs on x  B  Runs 1 Jan
    東京             A  Runs on x  B  Runs 1 Jan

    """

  expect outcome(page_of(rows, key)) == "1  A  Runs on x|B|2027-01-01\n東京|A|2027-07-03"
  expect outcome(page_of(rows)) == "line 2: the footnote can't be read with the page's key"
}

test "a train whose name looks like a row keeps its symbol" with scenarios {
  previous =
    "\u{feff}" + page_of("x  A  Runs daily  A  Runs 1 Mar\n7                 B  Runs 2 Mar\n")
  input = "{period_line}train 7: 2027-03-02\ntrain x  A  Runs daily: 2027-03-01\n"
  stdout = """
    7                 B  Runs 2 Mar
    x  A  Runs daily  A  Runs 1 Mar

    Edition 2. {above_key}

    Changes since edition 1:
    No train has changed.
    Symbols no longer in use: none

    """

  with_tool(() => {
    expect run_after(previous, input) == CommandResult { stdout }
  })
}

test "a page isn't taken for another when the key to such a name is cut off" {
  expect outcome(page_of("1  A  Runs on x  B  Runs 1 Jan\n"))
    == "line 1: it isn't clear where the train's name ends"
}

// These trains may be "1" and "2", or "1  A  Runs on x" and "2  B  Runs on y".
test "a page that can be read in two ways is refused" {
  rows = """
    1  A  Runs on x  A  Runs daily; not on y  B  Runs daily
    2  B  Runs on y  B  Runs daily; not on x  A  Runs daily

    """

  key = "x  A  Runs daily: 1–3 Jul\ny  B  Runs daily: 3–5 Jul\n"
  expect outcome(page_of(rows, key)) == "line 1: it isn't clear where the train's name ends"
}
