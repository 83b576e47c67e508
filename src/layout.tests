import ./footnotes { Footnote }
import ./samples { year_2027 }

fn row(train: Str, symbol: Str) -> Row {
  Row { train, symbol, footnote: Footnote { clauses: [], text: "Does not run" } }
}

test "the columns line up, whatever the width of a name or a symbol" {
  rows: List<Row> = [row("Liège", "A"), row("東京", "AA"), row("7", "B")]
  expect lines(Page { period: year_2027(), rows, key: [] })[..4].join("\n") == """
    Liège  A   Does not run
    東京   AA  Does not run
    7      B   Does not run

    """
}

test "a page with no trains still says when it's valid" {
  expect lines(Page { period: year_2027(), rows: [], key: [] }).join("\n") == """

    Valid 13 Dec 2026–11 Dec 2027. Ranges include both ends.
    Where two parts of a footnote disagree, the later one holds.
    """
}
