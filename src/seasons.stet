// Proposes clauses such as "Sat & Sun in Apr–Oct", which hold on some weekdays for part of the
// year.
import ./clauses { Clause, Span, Weekdays, daily }
import ./corrections
import ./months { Weekday }
import ./periods { DaySet, Period }

// A day that a new clause would put right, with a gain of 1, or make wrong, with a gain of -1.
pub data Stake { at: Size, weekday: Weekday, gain: Int }

// A season is only worth its words if it gains more days than its price. The low price follows
// every break in the service, and the high one leaves short breaks to be exceptions.
const prices = [1, 4]

// Putting a clause into words is slow, so only the choices of weekdays that gain most are proposed.
const shortlist_size = 3

type Fit { weekdays: Weekdays, spans: List<Span>, gain: Int }

// `stakes` has to be in date order.
pub fn propose(runs: Bool, stakes: [Stake], period: Period) -> List<Clause> {
  claim every clause in result { clause.holidays is none }

  choices = weekday_choices(stakes)
  harmless = harmless_days(stakes, period)
  var proposals = List<Clause>()
  for price in prices {
    var fits = choices.map(weekdays => best_fit(weekdays, stakes, price))
    fits.sort_by_int(fit => -fit.gain)
    for rank, fit in fits {
      // A daily clause is always tried, since it needn't name any weekdays.
      if fit.spans.is_empty() or (rank >= shortlist_size and fit.weekdays != daily) { continue }

      one_season = Span { first: fit.spans[0].first, last: fit.spans[fit.spans.size - 1].last }
      for spans in [fit.spans, [one_season]] {
        said = spans.map(span => {
          room = room_around(span, fit.weekdays, harmless, period)
          corrections.shortest_to_say(span, room, period)
        })

        proposals.push_unique(Clause { runs, weekdays: fit.weekdays, spans: said })
      }
    }
  }

  proposals
}

// Returns the whole week, and every combination of the weekdays on which there's something to gain.
fn weekday_choices(stakes: [Stake]) -> List<Weekdays> {
  var combinations: List<Weekdays> = [[false; 7]]
  for weekday in 0..7 {
    if not stakes.any(stake => stake.weekday == weekday and stake.gain > 0) { continue }
    for index in 0..combinations.size {
      var with_weekday = combinations[index]
      with_weekday[weekday] = true
      combinations.push(with_weekday)
    }
  }

  combinations.push_unique(daily)
  combinations[1..]
}

// Finds the spans that gain most on these weekdays, after each has paid its price. The running
// total of the gains rises through a season, so a season lasts from a low of that total to the next
// peak.
fn best_fit(weekdays: Weekdays, stakes: [Stake], price: Int) -> Fit {
  var fit = Fit { weekdays, spans: [], gain: 0 }
  var first = 0, last = 0, total = 0, peak = 0
  for stake in stakes {
    if not weekdays[stake.weekday] { continue }
    if peak == 0 { first = stake.at }
    total += stake.gain
    if total > peak {
      peak = total
      last = stake.at
    } else if total <= 0 or peak - total > price {
      if peak > price { fit.add(Span { first, last }, peak - price) }
      total = 0
      peak = 0
    }
  }

  if peak > price { fit.add(Span { first, last }, peak - price) }
  fit
}

fn Fit.add(edit self, span: Span, gain: Int) {
  @spans.push(span)
  @gain += gain
}

// Returns how far a span could stretch on these weekdays, and cover only days that are `harmless`.
pub fn room_around(span: Span, weekdays: Weekdays, harmless: [Bool], period: Period) -> Span {
  var first = span.first, last = span.last
  while first > 0 and can_cover(first - 1, weekdays, harmless, period) { first -= 1 }
  while last + 1 < period.size() and can_cover(last + 1, weekdays, harmless, period) { last += 1 }
  Span { first, last }
}

fn can_cover(at: Size, weekdays: Weekdays, harmless: [Bool], period: Period) -> Bool {
  harmless[at] or not weekdays[period.days[at].weekday]
}

// Returns the days that a new clause wouldn't make wrong.
fn harmless_days(stakes: [Stake], period: Period) -> DaySet {
  var days = List.filled(period.size(), true)
  for stake in stakes { days[stake.at] = stake.gain > 0 }
  days
}
