import server/scenarios { CommandResult }
import ./main { run_after, with_tool }
import ./sample_pages { above_key, first_edition }
import ./samples { DrawnPeriod, days_in, spans, year_2027 }

fn printed(name: Str, symbol: Str, dates: Str) -> PrintedTrain {
  PrintedTrain { name, symbol, days: days_in(year_2027(), dates) }
}

pub fn date_list(text: Str, dates: Str) -> DateList {
  DateList { spans: spans(year_2027(), dates), text }
}

test "new and changed trains come in the later order, and withdrawn ones in the earlier order" {
  earlier: List<PrintedTrain> = [
    printed("9", "A", "2027-01-01"),
    printed("IC 1", "B", "2027-05-05 2027-06-12..2027-06-13"),
    printed("8", "A", "2027-01-01"),
    printed("SPR 2", "A", "2027-01-01"),
    printed("3", "C", ""),
  ]

  later: List<PrintedTrain> = [
    printed("3", "A", "2027-01-01"),
    printed("spr\u{a0}2", "A", "2027-01-01"),
    printed("4", "C", ""),
    printed("ic  1", "D", "2027-02-01..2027-02-28 2027-05-05"),
  ]

  expected: List<Change> = [
    :altered("3", Alteration {
      old_symbol: "C",
      new_symbol: "A",
      gains: date_list("1 Jan", "2027-01-01"),
      losses: none,
    }),
    :added("4", "C"),
    :altered("ic  1", Alteration {
      old_symbol: "B",
      new_symbol: "D",
      gains: date_list("in Feb", "2027-02-01..2027-02-28"),
      losses: date_list("12–13 Jun", "2027-06-12..2027-06-13"),
    }),
    :withdrawn("9", "A"),
    :withdrawn("8", "A"),
  ]

  expect between(earlier, later, year_2027()) == expected
  expect between(later, later, year_2027()).is_empty()
}

// The train starts or stops running at each of these positions.
fn switching_at(switches: [u16], period: Period) -> PrintedTrain {
  days = List.filled_by(
    period.size(),
    at => switches.count(day => Int(day) % period.size() <= at) % 2 == 1,
  )
  PrintedTrain { name: "1", symbol: "A", days }
}

test "any gains and losses lead from the old dates to the new, in any period" (
  drawn: DrawnPeriod,
  old_switches: List<u16>,
  new_switches: List<u16>,
) {
  period = drawn.period()
  was = switching_at(old_switches, period)
  now = switching_at(new_switches, period)
  change = alteration(was, now, period)
  gains = reading.read_dates(change.gains?.text else "", period) else period.no_days()
  losses = reading.read_dates(change.losses?.text else "", period) else period.no_days()
  expect List.filled_by(period.size(), at => (was.days[at] or gains[at]) and not losses[at])
    == now.days
}

test "another order, case or line end isn't a change" with scenarios {
  previous = first_edition.replace("\n", "\r\n")
  input = """
    period: 2026-12-13..2027-12-11
    train spr 5412: 2027-04-27
    train IC 1523: 2026-12-13..2027-05-04 2027-05-06..2027-12-11
    train IC 1521: 2026-12-13..2027-12-11
    """

  stdout = """
    spr 5412  C  Runs 27 Apr
    IC 1523   B  Runs daily; not 5 May
    IC 1521   A  Runs daily

    Edition 2. {above_key}

    Changes since edition 1:
    No train has changed.
    Symbols no longer in use: none

    """

  with_tool(() => {
    expect run_after(previous, input) == CommandResult { stdout }
  })
}
