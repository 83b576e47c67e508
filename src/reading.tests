import ./samples { DrawnPeriod, dates_of, sample_holidays, weekdays_from_bits, year_2027 }

fn dates_in(footnote: Str) -> Text? {
  period = year_2027()
  dates_of(period, try read(footnote, period, sample_holidays(period)))
}

test "a footnote is read as a passenger would" {
  expect dates_in("Does not run") == ""
  expect dates_in("Runs 25 Dec 2026, 3, 9–10 May") == "2026-12-25 2027-05-03 2027-05-09 2027-05-10"
  expect dates_in("Runs Sundays in Feb; not 14 Feb; also 1 Mar")
    == "2027-02-07 2027-02-21 2027-02-28 2027-03-01"
  expect dates_in("Runs Wed & Sat–Mon 30 Apr–6 May")
    == "2027-05-01 2027-05-02 2027-05-03 2027-05-05"
  expect dates_in("Runs Fridays (up to 20 Dec 2026, from 30 Nov)")
    == "2026-12-18 2027-12-03 2027-12-10"
}

test "a holiday set is read by its name" {
  expect dates_in("Runs on King's Day") == "2027-04-27"
  expect dates_in(
    "Runs Tuesdays during school holidays; not on King's Day; not up to 31 Mar, from 1 Jun"
  ) == "2027-05-04"
  expect dates_in("Runs on Queen's Day") is none
}

test "what isn't a footnote, or has no one meaning, is refused" {
  expect dates_in(
    each(
      "",
      "Runs",
      "Runs ",
      "daily",
      "Runs &",
      "Runs 5",
      "Runs 29 Feb",
      "Runs 9–3 May",
      "Runs in Oct–Apr",
      "Runs 5 Dec",
      "Runs 12 Dec 2027",
      "Runs 5 May 2026",
      "Runs daily;",
      "Runs Mon–Fun",
      "Runs Fridays up to 20 Dec 2026, from 30 Nov",
      "Runs daily; not Sat & Sun in Feb, in Oct",
      "Runs Sundays; also Mon, Wed & Fri 3, 10–19 May",
      "Runs Fridays (in Jan, in Mar), in May",
      "Runs Fridays (in Jan, in Mar",
      "Runs Fridays in Jan, in Mar)",
      "Runs Fridays ()",
      "Runs 99999999999999999999 May",
    )
  ) is none
}

data SampleClause { runs: Bool, weekdays: Weekdays, first_span: SampleSpan, more: List<SampleSpan> }
data SampleSpan { start: u16, length: u16, is_whole_months: Bool }

fn SampleSpan.inside(self, period: Period) -> Span {
  var first = Int(@start) % period.size()
  var last = min(first + Int(@length) % 400, period.size() - 1)
  while @is_whole_months and not period.starts_month(first) { first -= 1 }
  while @is_whole_months and not period.ends_month(last) { last += 1 }
  Span { first, last }
}

test "any clauses read back as the days that they mean" (
  drawn: DrawnPeriod,
  samples: List<SampleClause>,
) {
  period = drawn.period()
  clauses = samples.filter(sample => sample.weekdays.has(true)).map(sample => Clause {
    runs: sample.runs,
    weekdays: sample.weekdays,
    spans: [sample.first_span.inside(period)] + sample.more.map(span => span.inside(period)),
  })

  expect read(wording.text(clauses, period), period, []) == running_days(clauses, period)
}

test "every choice of weekdays reads back" {
  period = year_2027()
  for bits in 1..128 {
    weekdays = weekdays_from_bits(bits)
    clauses = [Clause { runs: true, weekdays, spans: [whole_period(period)] }]
    expect read(wording.text(clauses, period), period, []) == running_days(clauses, period)
  }
}
