import ./changes { Alteration, date_list }
import ./editions { Edition }
import ./footnotes { Footnote }
import ./sample_pages { above_key }
import ./samples { year_2027 }

fn row(train: Str, symbol: Str) -> Row {
  Row { train, symbol, footnote: Footnote { clauses: [], text: "Does not run" } }
}

fn page_with(rows: [Row]) -> Page {
  Page { period: year_2027(), rows, key: [], edition: Edition.blank().next([]), changes: none }
}

test "the columns line up, whatever the width of a name or a symbol" {
  rows: List<Row> = [row("Liège", "A"), row("東京", "AA"), row("7", "B")]
  expect lines(page_with(rows))[..4].join("\n") == """
    Liège  A   Does not run
    東京   AA  Does not run
    7      B   Does not run

    """
}

test "a page with no trains still says when it's valid" {
  expect lines(page_with([])).join("\n") == """

    {above_key}
    """
}

fn tenth_edition(all_changes: [Change], last_line: [Text]) -> Text {
  edition = Edition { number: big.Integer.from_int(10), trains: [], last_line }
  lines(Page { ..page_with([]), edition, changes: copy all_changes }).join("\n")
}

test "a later edition has its number, and ends with its changes" {
  both = Alteration {
    old_symbol: "B",
    new_symbol: "E",
    gains: date_list("5 May", "2027-05-05"),
    losses: date_list("12–13 Jun", "2027-06-12..2027-06-13"),
  }

  all_changes: List<Change> = [
    :added("1", "D"),
    :altered("2", both),
    :altered("3", Alteration { ..both, gains: none }),
    :altered("4", Alteration { ..both, losses: none }),
    :withdrawn("5", "C"),
  ]

  expect tenth_edition(all_changes, ["B", "C"]) == """

    Edition 10. {above_key}

    Changes since edition 9:
    1: new, D
    2: B is now E; gains 5 May; loses 12–13 Jun
    3: B is now E; loses 12–13 Jun
    4: B is now E; gains 5 May
    5: withdrawn, was C
    Symbols no longer in use: B, C
    """

  expect tenth_edition([], [])
    .ends_with("9:\nNo train has changed.\nSymbols no longer in use: none")
}
