// Chooses the words for one set of running days.
import ./clauses { Clause, describes, listing }
import ./holidays { HolidaySet, all_name_truly }
import ./names
import ./periods { Period }
import ./plain_lists { plain_list }
import ./reading
import ./search
import ./wording

pub data Footnote { clauses: List<Clause>, text: Text }

// The footnote means exactly these days, reads back as them, and scores no worse than their list.
pub spec fn suits(footnote: Footnote, days: [Bool], period: Period, sets: [HolidaySet]) -> Bool {
  describes(footnote.clauses, period, days)
    and all_name_truly(footnote.clauses, sets)
    and footnote.text == wording.text(footnote.clauses, period)
    and reading.read(footnote.text, period, sets) == days
    and wording.score(footnote.clauses, period) <= wording.score(listing(days), period)
    and footnote.text.char_count() + 5 * wording.exceptions_in(footnote.clauses)
      <= plain_list(days, period).size
}

pub fn write(days: [Bool], period: Period, sets: [HolidaySet]) -> Footnote {
  require days.size == period.size()

  claim suits(result, days, period, sets)

  found = search.best_wording(days, period, sets.filter(set => not names.reads_as_days(set.name)))
  listed = listing(days)
  clauses = if wording.score(found, period) < wording.score(listed, period) {
    found
  } else {
    listed
  }

  text = wording.text(clauses, period)

  // The clauses are proved exact, but the words for them aren't, so read those as a passenger
  // would.
  if reading.read(text, period, sets) != days { panic("a footnote doesn't read back as its dates") }
  Footnote { clauses, text }
}
