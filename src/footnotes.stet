// Chooses the words for one set of running days.
import ./clauses { Clause, describes, listing }
import ./periods { Period }
import ./reading
import ./wording

pub data Footnote { clauses: List<Clause>, text: Text }

pub fn write(days: [Bool], period: Period) -> Footnote {
  require days.size == period.size()

  claim describes(result.clauses, period, days)
  claim result.text == wording.text(result.clauses, period)
  claim reading.read(result.text, period) == days

  clauses = listing(days)
  text = wording.text(clauses, period)

  // The clauses are proved exact, but the words for them aren't, so read those as a passenger
  // would.
  if reading.read(text, period) != days { panic("a footnote doesn't read back as its dates") }
  Footnote { clauses, text }
}
