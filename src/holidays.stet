// Named sets of days, such as the school holidays, which a footnote can mention in place of dates.
import ./clauses { Span }

pub data HolidaySet { name: Text, spans: List<Span> }

pub fn HolidaySet.of(take name: Text, days: [Bool]) -> HolidaySet {
  var spans = List<Span>()
  for at, is_holiday in days {
    if not is_holiday { continue }
    if edit spans.last() is some(span) and span.last == at - 1 {
      span.last = at
    } else {
      spans.push(Span { first: at, last: at })
    }
  }

  HolidaySet { name, spans }
}

pub fn HolidaySet.has(self, at: Size) -> Bool { @spans.any(span => span.has(at)) }
