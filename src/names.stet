// How the planners' names look to a passenger.
import unicode

// Two names have the same key if they differ only in case, in the spaces between their words, or in
// characters that can't be seen. Text that's pasted from a document often has a no-break space.
pub fn key(name: Str) -> Text {
  visible = unicode.split_where(name, c => unicode.is_default_ignorable(c)).join("")
  unicode.name_key(unicode.words(visible).join(" "))
}

// Nobody would look "not during October" or "Runs on 5 May" up in the key. This is true for a name
// that has only the calendar's words and numbers, such as those, but not for "October break".
pub fn reads_as_days(name: Str) -> Bool {
  seen = key(name)
  words = unicode.split_where(seen, c => not unicode.is_letter(c)).filter(word => word != "")

  // A mark such as "†" sends a passenger to the key.
  if words.is_empty() { return seen.chars.any(c => c.is_digit()) }
  words.all(word => is_calendar_word(word))
}

// The start of a word counts too, which covers "Sunday", "Thurs" and "Oct".
fn is_calendar_word(word: Str) -> Bool {
  whole_words.words().has(word)
    or (word.size >= 3 and calendar_words.words().any(whole => whole.starts_with(word)))
}

// The planners may write Dutch, which their passengers read too. README.md gives both lists.
const calendar_words = """
  mondays tuesdays wednesdays thursdays fridays saturdays sundays daily weekdays weekends
  january february march april may june july august september october november december
  maandagen dinsdagen woensdagen donderdagen vrijdagen zaterdagen zondagen dagelijks weekenden
  maandags dinsdags woensdags donderdags vrijdags zaterdags zondags weekdagen weekeinden
  januari februari maart mrt mei juni juli augustus oktober
  """

// These only count in full, as in "5th of May", "1e mei", "'s zondags", "Mo-Fr" and "ma t/m vr".
const whole_words = """
  and every from in of the to until up st nd rd th
  mo tu we fr sa su mons weds thus fris sats suns
  first second third fourth fifth sixth seventh eighth ninth tenth eleventh twelfth thirteenth
  fourteenth fifteenth sixteenth seventeenth eighteenth nineteenth twentieth twenty thirtieth thirty
  en t m tot van vanaf ma di wo do vr za zo s e de ste
  """
