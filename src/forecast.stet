// Grows every pen through every possible year, and finds the pellets and the feed that they need.
//
// All the years advance together, a period at a time. So when the boat calls, each pen's lightest
// weight in any year is already known, and one pass can both choose pellets and add up their feed.
import ./demand { Demand, whole_kg }
import ./farm { Farm, Kg, Period, Silo, move_up_from_stock, next_pellet }
import ./growth { Ahead, Growth }
import ./lists
import ./pen { Pen }
import ./rows { width }
import ./sea { Outlook }
import ./setting { Setting }
import ./stock { Stocks }
import ./tally { Tally }

pub data PelletChange { day: Size, pellet: Size, lightest: F32 }

// How one pen ends one possible year. Its weight is the harvest's, if there was one.
pub data Outcome { harvest_day: Size?, grams: F32, tally: Tally }

pub type Forecast {
  // These have an item for each pen.
  pub readonly changes: List<List<PelletChange>>,
  pellets: List<Size>,
  // The first morning on which the pen has no fish left, or else the morning after the forecast.
  end_days: List<Size>,
  pub readonly growth: Growth,
  // The silos as they'd be with only the loads on order. They're needed up to the last of those.
  ordered_stocks: Stocks?,
  last_order_day: Size,
  ahead: Ahead = Ahead.new(),
}
  claim @growth.is_plain()
  claim @pellets.size == @growth.lightest.size

// The periods have to follow each other from day 0, as `farm.periods` makes them.
pub fn Forecast.new(farm: Farm, outlook: Outlook, periods: [Period], years: Size) -> Forecast {
  require years > 0, periods.size > 0

  days = periods[periods.size - 1].end_day
  last_order = periods.last_where(period => period.call is :ordered(_))
  Forecast {
    changes: List.filled(farm.pens.size, List<PelletChange>()),
    pellets: farm.pens.map(pen => pen.pellet),
    end_days: farm.pens.map(
      pen => pen.tallies(days).find_where(tally => tally.alive == 0) else days
    ),
    growth: Growth.new(Setting.new(farm, outlook, years, days)),
    ordered_stocks: last_order.map(_ => Stocks.new(farm.silos, years)),
    last_order_day: last_order?.first_day else 0,
  }
}

// Settles the next period's pellets, grows the fish, and replaces `demand` with what they eat.
// `spared` is the number of years in which a silo may run empty at the accepted risk.
pub fn Forecast.run_period(edit self, period: Period, spared: Size, edit demand: Demand) {
  require period.first_day == @growth.day, period.end_day <= @growth.setting.days

  silos = copy @growth.setting.farm.silos

  // The least that each pen's fish may weigh, unless it has stopped eating.
  weights = List.filled_by(@pellets.size, at => {
    lightest = @growth.lightest[at]
    is_eating = @growth.is_growing(at) and period.first_day < @end_days[at]
    if is_eating { some(lightest) } else { none }
  })

  var pellets = copy @pellets
  for at, weight in weights {
    if weight is some(lightest) {
      pellets[at] = next_pellet(silos, pellets[at], lightest, period)
    }
  }

  // Fish eat the same whatever their pellet, so they can grow before it's settled.
  contested = if period.call is :ordered(_) { contested_pens(silos, pellets, weights) } else { [] }

  @growth.grow_ahead(edit @ahead, contested, period.end_day)
  if not contested.is_empty() and @ordered_stocks is some(stocks) {
    move_up_from_stock(edit pellets, silos, weights, (silo, proposed) => {
      lasts(stocks, silo, @ahead, proposed, spared)
    })
  }

  eaters = List.filled_by(silos.size, silo => eaters_of(silo, pellets, weights))
  demand.refill(eaters, (edit parts) => {
    @growth.grow_until(
      period.end_day,
      @ahead,
      edit parts,
      (edit part, number, eaten) => part.add_batch(number, eaten, eaters),
    )
  })

  for at, pellet in pellets {
    if pellet != @pellets[at] and weights[at] is some(lightest) {
      @changes[at].push(PelletChange { day: period.first_day, pellet, lightest })
    }
  }

  @pellets = pellets
  if period.first_day >= @last_order_day { (@ordered_stocks, @ahead) = (none, Ahead.new()) }
  if edit @ordered_stocks is some(stocks) {
    load = if period.call is :ordered(kg) { kg } else { List.filled(silos.size, Kg(0)) }
    _ = stocks.run_period(load, demand)
  }
}

// Returns the pens that are large enough to move up, and those on a size that one could move to.
fn contested_pens(silos: [Silo], pellets: [Size], weights: [F32?]) -> List<Size> {
  require weights.size == pellets.size
  claim growth.are_distinct(result)
    and every at in result { at < weights.size and weights[at] is not none }

  var is_wanted = List.filled(silos.size, false), may_move = List.filled(pellets.size, false)
  for at, weight in weights {
    lightest = weight else continue
    for larger in pellets[at] + 1..silos.size {
      if silos[larger].smallest_fish <= lightest {
        (is_wanted[larger], may_move[at]) = (true, true)
      }
    }
  }

  lists.positions_where(pellets.size, at => {
    weights[at] is not none and (may_move[at] or is_wanted[pellets[at]])
  })
}

// Returns the pens that eat from a silo.
fn eaters_of(silo: Size, pellets: [Size], weights: [F32?]) -> List<Size> {
  lists.positions_where(pellets.size, at => pellets[at] == silo and weights[at] is not none)
}

// Whether a silo that gets no load can feed its pens for the period, in all but `spared` years.
simd fn lasts(stocks: Stocks, silo: Size, ahead: Ahead, pellets: [Size], spared: Size) -> Bool {
  eaters = lists.positions_where(ahead.pens.size, at => pellets[ahead.pens[at]] == silo)
  var empty_years = 0
  for batch in 0..stocks.years.ceil_div(width) {
    kg = whole_kg(ahead.eaten_in(batch), eaters)
    empty_years += stocks.years_short_of(kg, batch, silo)
    if empty_years > spared { return false }
  }

  true
}

// `pen` is the farm's pen at position `at`.
pub fn Forecast.outcome(self, pen: Pen, at: Size, year: Size) -> Outcome {
  (grams, growing_days) = @growth.fish(at, pen.harvest_grams, year)
  outcome_of(pen, pen.tallies(@growth.day), grams, growing_days)
}

// Returns the outcomes at these ranks among the years. The earliest harvest has rank 0, the years
// without one come last, and within each of those the heaviest fish come first.
pub fn Forecast.ranked_outcomes(self, pen: Pen, at: Size, ranks: [Size]) -> List<Outcome> {
  mornings = pen.tallies(@growth.day)
  too_many_days = max(@end_days[at] - pen.harvest_fast_days, 0)
  @growth.fish_at_ranks(at, pen.harvest_grams, too_many_days, ranks)
    .map(((grams, growing_days)) => outcome_of(pen, mornings, grams, growing_days))
}

fn outcome_of(pen: Pen, mornings: [Tally], grams: F32, growing_days: Size) -> Outcome {
  days = mornings.size - 1
  day = growing_days + pen.harvest_fast_days
  if day >= days or mornings[day].alive == 0 {
    return Outcome { harvest_day: none, grams, tally: mornings[days] }
  }

  var tally = mornings[day]
  tally.harvest()
  Outcome { harvest_day: day, grams, tally }
}
