// The site: its pens, its silos and the feed boat's calls.
import ./appetite { Appetite }
import ./pen { Grams, Pen }

pub type Kg = Int where 0 <= it <= 1_000_000_000
pub type Millimetres = Decimal(1)

// Each pellet size has one silo, which all the pens share. A pellet is named by its silo's
// position.
pub data Silo { pellet: Millimetres, smallest_fish: Grams, capacity: Kg, stock: Kg }
  where stock <= capacity

// The silos are in order of pellet size.
pub data Farm { pens: List<Pen>, silos: List<Silo>, appetite: Appetite }
  where pens.all(pen => pen.pellet < silos.size)

// The load of an open call is still to be chosen. An ordered one has its kg for each silo.
pub type Call = no_call | open | ordered(List<Kg>)

// The days from one call of the boat until the next. The boat comes before the first day's feeding.
pub data Period { first_day: Size, end_day: Size, call: Call } where first_day < end_day

// Cuts the forecast's days at each call. The days before the first call are a period too.
pub fn periods(days: Size, first_call: Size, interval: Size) -> List<Period> {
  require days > 0, interval > 0

  var periods = List<Period>()
  if first_call > 0 {
    periods.push(Period { first_day: 0, end_day: min(first_call, days), call: :no_call })
  }

  for first_day in first_call..days by interval {
    periods.push(Period { first_day, end_day: min(first_day + interval, days), call: :open })
  }

  periods
}

// Whether this period's call can bring a pellet, so that a pen may change to it.
pub fn Period.can_bring(self, pellet: Size) -> Bool {
  match @call {
    :no_call => false
    :open => true
    :ordered(load) => load.get(pellet) is some(kg) and kg > 0
  }
}

// Returns the pellet that a pen gets in a period, given the least that its fish may weigh by then.
pub fn next_pellet(silos: [Silo], current: Size, lightest: F32, period: Period) -> Size {
  require current < silos.size, silos[current].smallest_fish <= lightest
  claim current <= result < silos.size and silos[result].smallest_fish <= lightest

  // No pen is held back from a larger pellet that it could have.
  claim every larger in result + 1..silos.size {
    not (period.can_bring(larger) and silos[larger].smallest_fish <= lightest)
  }

  for larger in reverse current + 1..silos.size {
    if period.can_bring(larger) and silos[larger].smallest_fish <= lightest { return larger }
  }

  current
}
