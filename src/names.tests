test "a name reads as days if it has only the calendar's words and numbers" {
  expect reads_as_days(each("up to 5 May", "5th of May", "25-12", "2027", "ma t/m vr", "week 42"))
  expect not reads_as_days(each("public holidays", "May Day", "meivakantie", "Marken", "A", "†"))
}

test "every weekday reads as days, in each of its forms" {
  for day in "Monday Tuesday Wednesday Thursday Friday Saturday Sunday".words() {
    for form in [day, "{day}s", day[..3], "{day[..3]}s", day[..2]] {
      expect reads_as_days(form) and reads_as_days("Mo-{form}") and reads_as_days("{form} & Su")
    }
  }

  for day in "maandag dinsdag woensdag donderdag vrijdag zaterdag zondag".words() {
    for form in [day, "{day}en", "{day}s", "'s {day}s", "’s {day}s", day[..2]] {
      expect reads_as_days(form)
    }
  }

  expect reads_as_days(each("weekeinde", "weekeinden", "weekenden", "weekdag", "weekdagen"))
}

test "every day of a month reads as days, in figures or in words" {
  for day in 1..=31 {
    for ending in ["", "e", "de", "ste"] { expect reads_as_days("{day}{ending} mei") }
  }

  english = "first second third fourth fifth sixth seventh eighth ninth"
  for day in english.words() {
    for tens in ["", "twenty-", "thirty-"] { expect reads_as_days("the {tens}{day} of May") }
  }

  for stem in "ten eleven twelf thirteen fourteen fifteen sixteen seventeen eighteen".words() {
    expect reads_as_days("{stem}th of May")
  }

  expect reads_as_days("{each("nineteenth", "twentieth", "thirtieth")} of May")
}

test "a name with a word that isn't on the list doesn't read as days" {
  expect not reads_as_days(each("Sundays only", "every day", "First Advent", "1e paasdag", "fir"))
}

const readme: [u8] = embed "../README.md"

test "README.md gives the whole list" {
  for list in [calendar_words, whole_words] {
    expect readme.contains("\n\n    {list.replace("\n", "\n    ")}\n\n")
  }
}
