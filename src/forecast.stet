// Grows every pen through every possible year, and finds the pellets and the feed that they need.
//
// All the years advance together, a period at a time. So when the boat calls, each pen's lightest
// weight in any year is already known, and one pass can both choose pellets and add up their feed.
import parallel
import ./demand { Demand, add_batch, whole_kg }
import ./farm { Farm, Kg, Period, move_up_from_stock, next_pellet }
import ./growth { Growth }
import ./pen { Pen }
import ./rows { Row, batches_per_part, width }
import ./sea { Outlook }
import ./stock { Stocks }
import ./tally { Tally }

pub data PelletChange { day: Size, pellet: Size, lightest: F32 }

// How one pen ends one possible year. Its weight is the harvest's, if there was one.
pub data Outcome { harvest_day: Size?, grams: F32, tally: Tally }

pub type Forecast {
  // These have an item for each pen.
  pub readonly changes: List<List<PelletChange>>,
  pellets: List<Size>,
  tallies: List<List<Tally>>,
  pub readonly growth: Growth,
  orders: Orders?,
}

// What it takes to move pens up to feed in stock, which is needed up to the last call on order.
data Orders {
  last_day: Size,
  // The silos as they'd be with only the loads on order.
  stocks: Stocks,
  // The grams eaten in a period, for each batch and within that for each pen.
  eaten: List<Row<F32>> = [],
}

// The periods have to follow each other from day 0, as `farm.periods` makes them.
pub fn Forecast.new(farm: Farm, outlook: Outlook, periods: [Period], years: Size) -> Forecast {
  require years > 0, periods.size > 0

  days = periods[periods.size - 1].end_day
  last_order = periods.last_where(period => period.call is :ordered(_))
  Forecast {
    changes: List.filled(farm.pens.size, List<PelletChange>()),
    pellets: farm.pens.map(pen => pen.pellet),
    tallies: farm.pens.map(pen => pen.tallies(days)),
    growth: Growth.new(farm, outlook, years, days),
    orders: last_order.map(period => Orders {
      last_day: period.first_day,
      stocks: Stocks.new(farm.silos, years),
    }),
  }
}

// Settles the next period's pellets, grows the fish, and replaces `demand` with what they eat.
// `spared` is the number of years in which a silo may run empty at the accepted risk.
pub fn Forecast.run_period(
  edit self,
  farm: Farm,
  outlook: Outlook,
  period: Period,
  spared: Size,
  edit demand: Demand,
) {
  require period.first_day == @growth.day

  // The least that each pen's fish may weigh, unless it has stopped eating.
  weights = List.filled_by(farm.pens.size, at => {
    lightest = @growth.lightest[at]
    is_eating = lightest < farm.pens[at].harvest_grams and @tallies[at][period.first_day].alive > 0
    if is_eating { some(lightest) } else { none }
  })

  var pellets = copy @pellets, may_move_up = false
  for at, weight in weights {
    lightest = weight else continue
    pellets[at] = next_pellet(farm.silos, pellets[at], lightest, period)
    if farm.silos[pellets[at] + 1..].any(silo => silo.smallest_fish <= lightest) {
      may_move_up = true
    }
  }

  silos = farm.silos.size
  if may_move_up and period.call is :ordered(_) and edit @orders is some(orders) {
    // Fish eat the same whatever their pellet, so they can grow before it's settled.
    pens = farm.pens.size
    batches = @growth.years.ceil_div(width)
    part_size = min(batches, batches_per_part) * pens
    if orders.eaten.is_empty() {
      orders.eaten = List.filled(rows.parts_in(@growth.years) * part_size, rows.filled(F32(0)))
    }

    @growth.grow_until(
      period.end_day,
      farm,
      outlook,
      edit orders.eaten,
      part_size,
      (edit kept, number, eaten) => { kept.chunk(number, pens).copy_from(eaten) },
    )

    eaten = orders.eaten[..batches * pens]
    move_up_from_stock(edit pellets, farm.silos, weights, (silo, proposed) => {
      lasts(orders.stocks, silo, eaters_of(silo, proposed, weights), eaten, pens, spared)
    })

    eaters = List.filled_by(silos, silo => eaters_of(silo, pellets, weights))
    demand.refill(eaters, (edit kg, size) => {
      parallel.each_index(rows.parts_in(@growth.years), part => {
        kept = eaten.chunk_up_to(part, part_size)
        for number in 0..kept.size / pens {
          add_batch(edit kg.chunk(part, size), number, kept.chunk(number, pens), eaters)
        }
      })
    })
  } else {
    eaters = List.filled_by(silos, silo => eaters_of(silo, pellets, weights))
    demand.refill(eaters, (edit kg, size) => {
      @growth.grow_until(
        period.end_day,
        farm,
        outlook,
        edit kg,
        size,
        (edit columns, number, eaten) => { add_batch(edit columns, number, eaten, eaters) },
      )
    })
  }

  for at, pellet in pellets {
    if pellet != @pellets[at] and weights[at] is some(lightest) {
      @changes[at].push(PelletChange { day: period.first_day, pellet, lightest })
    }
  }

  @pellets = pellets
  if edit @orders is some(orders) and period.first_day < orders.last_day {
    load = if period.call is :ordered(kg) { kg } else { List.filled(silos, Kg(0)) }
    _ = orders.stocks.run_period(load, demand)
  } else {
    @orders = none
  }
}

// Returns the pens that eat from a silo.
fn eaters_of(silo: Size, pellets: [Size], weights: [F32?]) -> List<Size> {
  var pens = List<Size>()
  for at, pellet in pellets {
    if pellet == silo and weights[at] is not none { pens.push(at) }
  }

  pens
}

// Whether a silo that gets no load can feed its pens for the period, in all but `spared` years.
simd fn lasts(
  stocks: Stocks,
  silo: Size,
  eaters: [Size],
  eaten: [Row<F32>],
  pens: Size,
  spared: Size,
) -> Bool {
  var empty_years = 0
  for batch in 0..eaten.size / pens {
    kg = whole_kg(eaten.chunk(batch, pens), eaters)
    empty_years += stocks.years_short_of(kg, batch, silo)
    if empty_years > spared { return false }
  }

  true
}

// `pen` is the farm's pen at position `at`.
pub fn Forecast.outcome(self, pen: Pen, at: Size, year: Size) -> Outcome {
  (grams, growing_days) = @growth.fish(at, pen.harvest_grams, year)
  outcome_of(pen, @tallies[at], grams, growing_days)
}

// Returns the outcomes at these ranks among the years. The earliest harvest has rank 0, the years
// without one come last, and within each of those the heaviest fish come first.
pub fn Forecast.ranked_outcomes(self, pen: Pen, at: Size, ranks: [Size]) -> List<Outcome> {
  mornings = @tallies[at]
  too_late = mornings.find_where(tally => tally.alive == 0) else mornings.size - 1
  too_many_days = max(too_late - pen.harvest_fast_days, 0)
  @growth.fish_at_ranks(at, pen.harvest_grams, too_many_days, ranks)
    .map(((grams, growing_days)) => { outcome_of(pen, mornings, grams, growing_days) })
}

fn outcome_of(pen: Pen, mornings: [Tally], grams: F32, growing_days: Size) -> Outcome {
  days = mornings.size - 1
  day = growing_days + pen.harvest_fast_days
  if day >= days or mornings[day].alive == 0 {
    return Outcome { harvest_day: none, grams, tally: mornings[days] }
  }

  var tally = mornings[day]
  tally.harvest()
  Outcome { harvest_day: day, grams, tally }
}
