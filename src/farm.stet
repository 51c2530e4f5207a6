// The site: its pens, its silos and the feed boat's calls.
import ./appetite { Appetite }
import ./pen { Grams, Pen }

pub type Kg = Int where 0 <= it <= 1_000_000_000
pub type Millimetres = Decimal(1)

// Each pellet size has one silo, which all the pens share. A pellet is named by its silo's
// position.
pub data Silo { pellet: Millimetres, smallest_fish: Grams, capacity: Kg, stock: Kg }
  where stock <= capacity

// The silos are in order of pellet size.
pub data Farm { pens: List<Pen>, silos: List<Silo>, appetite: Appetite }
  where pens.all(pen => pen.pellet < silos.size and silos[pen.pellet].smallest_fish <= pen.grams)

// The load of an open call is still to be chosen. An ordered one has its kg for each silo.
pub type Call = no_call | open | ordered(List<Kg>)

// Returns the kg that's on order for each of so many silos, which is 0 unless the call is ordered.
pub fn Call.ordered_kg(self, silos: Size) -> List<Kg> {
  if self is :ordered(load) { load } else { List.filled(silos, Kg(0)) }
}

// The days from one call of the boat until the next. The boat comes before the first day's feeding.
pub data Period { first_day: Size, end_day: Size, call: Call } where first_day < end_day

// Whether the periods follow each other from day 0, and each has all the days until the next call.
pub spec fn last_until_calls(periods: [Period], first_call: Int, interval: Int) -> Bool {
  every at, period in periods {
    period.first_day == (if at == 0 { 0 } else { periods[at - 1].end_day })
      and period.end_day
        == if period.first_day < first_call { first_call } else { period.first_day + interval }
  }
}

// Returns the periods that begin within `days`, so the last may run on past them. The days before
// the first call are a period too.
pub fn periods(days: Size, first_call: Size, interval: Size) -> List<Period> {
  require days > 0, interval > 0
  claim every period in result { period.call is not :ordered(_) }
  claim last_until_calls(result, first_call, interval)
  claim result.last() is some(last) and last.first_day < days <= last.end_day

  var periods = List<Period>()
  if first_call > 0 {
    periods.push(Period { first_day: 0, end_day: first_call, call: :no_call })
  }

  for first_day in first_call..days by interval {
    periods.push(Period { first_day, end_day: first_day + interval, call: :open })
  }

  periods
}
