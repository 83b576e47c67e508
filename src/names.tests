test "a name reads as days if it has only the calendar's words and numbers" {
  expect reads_as_days(each("up to 5 May", "5th of May", "25-12", "2027", "ma t/m vr", "week 42"))
  expect not reads_as_days(each("public holidays", "May Day", "meivakantie", "Marken", "A", "†"))
}
