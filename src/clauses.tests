import ./samples { dates_of, spans, weekdays, year_2027 }

test "a clause covers its weekdays inside its spans, and a later one overrides it" {
  period = year_2027()
  weekends = Clause {
    runs: true,
    weekdays: weekdays("67"),
    spans: spans(period, "2027-05-01..2027-05-15"),
  }

  canceled = Clause { runs: false, spans: spans(period, "2027-05-02..2027-05-08") }

  expect dates_of(period, running_days([weekends, canceled], period))
    == "2027-05-01 2027-05-09 2027-05-15"
  expect dates_of(period, running_days([canceled, weekends], period))
    == "2027-05-01 2027-05-02 2027-05-08 2027-05-09 2027-05-15"
}

test "a listing gives its dates back" (positions: List<u16>) {
  period = year_2027()
  var days = period.no_days()
  for at in positions { days[Int(at) % days.size] = true }
  expect running_days(listing(days), period) == days
}
