// Chooses the words for one set of running days.
import ./clauses { Clause, describes, listing }
import ./holidays { HolidaySet }
import ./periods { Period }
import ./reading
import ./search
import ./wording

pub data Footnote { clauses: List<Clause>, text: Text }

pub fn write(days: [Bool], period: Period, sets: [HolidaySet]) -> Footnote {
  require days.size == period.size()

  claim describes(result.clauses, period, days)
  claim result.text == wording.text(result.clauses, period)
  claim reading.read(result.text, period, sets) == days
  claim wording.score(result.clauses, period) <= wording.score(listing(days), period)

  found = search.best_wording(days, period, sets)
  listed = listing(days)
  clauses = if wording.score(found, period) < wording.score(listed, period) {
    found
  } else {
    listed
  }

  text = wording.text(clauses, period)

  // The clauses are proved exact, but the words for them aren't, so read those as a passenger
  // would.
  if reading.read(text, period, sets) != days { panic("a footnote doesn't read back as its dates") }
  Footnote { clauses, text }
}
