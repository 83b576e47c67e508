// What a name in the planners' file may be, which names are the same, and which a footnote avoids.
import unicode

pub data BadName { message: Text }

// A name is printed as given, so it mustn't be able to break a line of the page. A date in it would
// be lost to its train or its holiday set.
pub spec fn suits_train(name: Str) -> Bool { is_printable(name) and not has_date(name) }

// No footnote has a gap like those between the columns, so a row can be read in only one way.
pub spec fn suits_holiday_set(name: Str) -> Bool { suits_train(name) and not name.contains("  ") }

spec fn is_printable(name: Str) -> Bool { not name.chars.any(c => c.is_unsafe_to_print()) }

// Some part of the name is written as YYYY-MM-DD, whether or not there's such a day.
spec fn has_date(name: Str) -> Bool {
  any start in 0..name.size - 9 {
    every at in start..start + 10 {
      if at - start is 4 | 7 { name[at] == '-' } else { '0' <= name[at] <= '9' }
    }
  }
}

// Checks a train's name, and adds its key to those that are taken.
pub fn add_train(name: Str, edit taken: Set<Text>) {
  claim if succeeds { suits_train(name) }

  add(name, "train", edit taken)
}

// A holiday set's name also has to fit inside a footnote.
pub fn add_holiday_set(name: Str, edit taken: Set<Text>) {
  claim if succeeds { suits_holiday_set(name) }

  add(name, "holidays", edit taken)
  if name.has(';') {
    fail bad_name("the name has a \";\", which would split a footnote")
  }

  if name.contains("  ") {
    fail bad_name("the name has two spaces in a row, which would look like a new column")
  }
}

fn add(name: Str, keyword: Str, edit taken: Set<Text>) {
  claim if succeeds { is_printable(name) and not has_date(name) }

  name_key = key(name)
  if name_key.is_empty() { fail bad_name("expected a name after \"{keyword}\"") }
  if name.chars.any(c => c.is_unsafe_to_print()) {
    fail bad_name("the name has a character that can't be printed")
  }

  if contains_form(name, "YYYY-MM-DD") {
    fail bad_name("the name has a date in it, so a \":\" may be missing")
  }

  if not taken.add(name_key) { fail bad_name("\"{name}\" is listed twice") }
}

// A heading ends at its line's last colon. If the planner meant an earlier one, as in "train 1:
// daily except: 2027-01-05", what's between the two would pass for part of the name. So this is
// checked as the file is split, before any other rule for names.
pub fn check_colons(name: Str) {
  (_, some(after_colon)) = name.cut(':') else return

  // A date may be mistyped, so this only looks for a year and a month.
  if contains_form(after_colon, "YYYY-MM-") {
    fail bad_name("there's another \":\" after the dates")
  }

  for at, byte in name.bytes {
    if byte == ':' and not is_in_time(name[..at], name[at + 1..]) {
      fail bad_name("there's a second \":\", and a name can only have one in a time such as 08:15")
    }
  }
}

// Takes the text on either side of a colon. A time has one or two digits before its colon, and two
// after it. Those can't begin another time, as they would in "8:15:30".
fn is_in_time(before: Str, after: Str) -> Bool {
  hour_digits = before.size - before.trim_end_chars(digits).size
  minute_digits = after.skip(0, digits)
  hour_digits is 1 | 2 and minute_digits == 2 and after.get(2) != ':'
}

const digits = ascii_set("0123456789")

// Each letter in the form stands for any digit.
fn contains_form(text: Str, form: Str) -> Bool {
  text.bytes
    .map(byte => if byte.is_digit() { '0' } else { byte })
    .contains(form.bytes.map(byte => if byte.is_letter() { '0' } else { byte }))
}

fn bad_name(message: Str) -> BadName { BadName { message } }

// Two names have the same key if they differ only in case, in the spaces between their words, or in
// characters that can't be seen. Text that's pasted from a document often has a no-break space.
pub fn key(name: Str) -> Text {
  visible = unicode.split_where(name, c => unicode.is_default_ignorable(c)).join("")
  unicode.name_key(unicode.words(visible).join(" "))
}

// Nobody would look "not during October" or "Runs on 5 May" up in the key. This is true for a name
// that has only the calendar's words and numbers, such as those, but not for "October break".
pub fn reads_as_days(name: Str) -> Bool {
  seen = key(name)
  words = unicode.split_where(seen, c => not unicode.is_letter(c)).filter(word => word != "")

  // A mark such as "†" sends a passenger to the key.
  if words.is_empty() { return seen.chars.any(c => c.is_digit()) }
  words.all(word => is_calendar_word(word))
}

// The start of a word counts too, which covers "Sunday", "Thurs" and "Oct".
fn is_calendar_word(word: Str) -> Bool {
  whole_words.words().has(word)
    or (word.size >= 3 and calendar_words.words().any(whole => whole.starts_with(word)))
}

// The planners may write Dutch, which their passengers read too. README.md gives both lists.
const calendar_words = """
  mondays tuesdays wednesdays thursdays fridays saturdays sundays daily weekdays weekends
  january february march april may june july august september october november december
  maandagen dinsdagen woensdagen donderdagen vrijdagen zaterdagen zondagen dagelijks weekenden
  maandags dinsdags woensdags donderdags vrijdags zaterdags zondags weekdagen weekeinden
  januari februari maart mrt mei juni juli augustus oktober
  """

// These only count in full, as in "5th of May", "1e mei", "'s zondags", "Mo-Fr" and "ma t/m vr".
const whole_words = """
  and every from in of the to until up st nd rd th
  mo tu we fr sa su mons weds thus fris sats suns
  first second third fourth fifth sixth seventh eighth ninth tenth eleventh twelfth thirteenth
  fourteenth fifteenth sixteenth seventeenth eighteenth nineteenth twentieth twenty thirtieth thirty
  en t m tot van vanaf ma di wo do vr za zo s e de ste
  """
