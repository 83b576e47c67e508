// Proposes clauses such as "Sat & Sun in Apr–Oct", which hold on some weekdays for part of the
// year.
import ./clauses { Clause, Span, Weekdays, daily }
import ./corrections
import ./months { Weekday }
import ./periods { Period }

// A day that a new clause would put right, with a gain of 1, or make wrong, with a gain of -1.
pub data Stake { at: Size, weekday: Weekday, gain: Int }

// A season is only worth its words if it gains more days than its price. The low price follows
// every break in the service, and the high one leaves short breaks to be exceptions.
const prices = [1, 4]

// Putting a clause into words is slow, so only the choices of weekdays that gain most are proposed.
const shortlist_size = 3

type Fit { weekdays: Weekdays, spans: List<Span>, gain: Int }

// `stakes` has to be in date order.
pub fn propose(runs: Bool, stakes: [Stake], period: Period) -> List<Clause> {
  claim every clause in result { clause.holidays is none }

  choices = weekday_choices(stakes)
  var proposals = List<Clause>()
  for price in prices {
    var fits = choices.map(weekdays => best_fit(weekdays, stakes, price))
    fits.sort_by_int(fit => -fit.gain)
    for rank, fit in fits {
      // A daily clause is always tried, since it needn't name any weekdays.
      if fit.spans.is_empty() or (rank >= shortlist_size and fit.weekdays != daily) { continue }

      one_season = Span { first: fit.spans[0].first, last: fit.spans[fit.spans.size - 1].last }
      for spans in [fit.spans, [one_season]] {
        said = spans.map(span => {
          corrections.shortest_to_say(span, room_around(span, fit.weekdays, stakes, period), period)
        })

        proposals.push_unique(Clause { runs, weekdays: fit.weekdays, spans: said })
      }
    }
  }

  proposals
}

// Returns the whole week, and every combination of the weekdays on which there's something to gain.
fn weekday_choices(stakes: [Stake]) -> List<Weekdays> {
  var combinations: List<Weekdays> = [[false; 7]]
  for weekday in 0..7 {
    if not stakes.any(stake => stake.weekday == weekday and stake.gain > 0) { continue }
    for index in 0..combinations.size {
      var with_weekday = combinations[index]
      with_weekday[weekday] = true
      combinations.push(with_weekday)
    }
  }

  combinations.push_unique(daily)
  combinations[1..]
}

// Finds the spans that gain most on these weekdays, after each has paid its price. The running
// total of the gains rises through a season, so a season lasts from a low of that total to the next
// peak.
fn best_fit(weekdays: Weekdays, stakes: [Stake], price: Int) -> Fit {
  var fit = Fit { weekdays, spans: [], gain: 0 }
  var first = 0, last = 0, total = 0, peak = 0
  for stake in stakes {
    if not weekdays[stake.weekday] { continue }
    if peak == 0 { first = stake.at }
    total += stake.gain
    if total > peak {
      peak = total
      last = stake.at
    } else if total <= 0 or peak - total > price {
      if peak > price { fit.add(Span { first, last }, peak - price) }
      total = 0
      peak = 0
    }
  }

  if peak > price { fit.add(Span { first, last }, peak - price) }
  fit
}

fn Fit.add(edit self, span: Span, gain: Int) {
  @spans.push(span)
  @gain += gain
}

// Returns how far a span could stretch without making another day wrong.
fn room_around(span: Span, weekdays: Weekdays, stakes: [Stake], period: Period) -> Span {
  var room = clauses.whole_period(period)
  for stake in stakes {
    if stake.gain > 0 or not weekdays[stake.weekday] { continue }
    if stake.at < span.first { room.first = stake.at + 1 }
    if stake.at > span.last { return Span { ..room, last: stake.at - 1 } }
  }

  room
}
