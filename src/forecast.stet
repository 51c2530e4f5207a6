// Grows every pen through every possible year, and finds the pellets and the feed that they need.
//
// All the years advance together, a period at a time. So when the boat calls, each pen's lightest
// weight in any year is already known, and one pass can both choose pellets and add up their feed.
import parallel
import ./demand { Demand, Part, whole_kg }
import ./farm { Farm, Kg, Period, move_up_from_stock, next_pellet }
import ./growth { Growth }
import ./pen { Pen }
import ./rows { Row, lanes, vectors, width, years_per_part }
import ./sea { Outlook }
import ./stock { Stocks }
import ./tally { Tally }

pub data PelletChange { day: Size, pellet: Size, lightest: F32 }

// How one pen ends one possible year. Its weight is the harvest's, if there was one.
pub data Outcome { harvest_day: Size?, grams: F32, tally: Tally }

pub type Forecast {
  // These have an item for each pen.
  pub readonly changes: List<List<PelletChange>>,
  pellets: List<Size>,
  tallies: List<List<Tally>>,
  pub readonly growth: Growth,
  // The silos as they'd be with only the loads on order. They're needed up to the last of those.
  ordered_stocks: Stocks?,
  last_order_day: Size,
}

// The periods have to follow each other from day 0, as `farm.periods` makes them.
pub fn Forecast.new(farm: Farm, outlook: Outlook, periods: [Period], years: Size) -> Forecast {
  require years > 0, periods.size > 0

  days = periods[periods.size - 1].end_day
  last_order = periods.last_where(period => period.call is :ordered(_))
  Forecast {
    changes: List.filled(farm.pens.size, List<PelletChange>()),
    pellets: farm.pens.map(pen => pen.pellet),
    tallies: farm.pens.map(pen => pen.tallies(days)),
    growth: Growth.new(farm, outlook, years, days),
    ordered_stocks: last_order.map(_ => Stocks.new(farm.silos, years)),
    last_order_day: last_order?.first_day else 0,
  }
}

// Settles the next period's pellets, grows the fish, and returns what they eat. `spared` is the
// number of years in which a silo may run empty at the accepted risk.
pub fn Forecast.run_period(
  edit self,
  farm: Farm,
  outlook: Outlook,
  period: Period,
  spared: Size,
) -> Demand {
  require period.first_day == @growth.day

  // The least that each pen's fish may weigh, unless it has stopped eating.
  weights = List.filled_by(farm.pens.size, at => {
    lightest = @growth.lightest[at]
    is_eating = lightest < farm.pens[at].harvest_grams and @tallies[at][period.first_day].alive > 0
    if is_eating { some(lightest) } else { none }
  })

  var pellets = copy @pellets, may_move_up = false
  for at, weight in weights {
    lightest = weight else continue
    pellets[at] = next_pellet(farm.silos, pellets[at], lightest, period)
    if farm.silos[pellets[at] + 1..].any(silo => silo.smallest_fish <= lightest) {
      may_move_up = true
    }
  }

  silos = farm.silos.size
  parts = if may_move_up and period.call is :ordered(_) and @ordered_stocks is some(stocks) {
    // Fish eat the same whatever their pellet, so they can grow before it's settled.
    eaten = @growth.grow_until(period.end_day, farm, outlook, () => List<Row<F32>>(), keep_batch)
    move_up_from_stock(edit pellets, farm.silos, weights, (silo, proposed) => {
      lasts(stocks, silo, eaters_of(silo, proposed, weights), eaten, farm.pens.size, spared)
    })

    eaters = List.filled_by(silos, silo => eaters_of(silo, pellets, weights))
    parallel.map(eaten, kept => {
      var part = Part.new(silos)
      for batch in kept.chunks(farm.pens.size) { part.add_batch(batch, eaters) }
      part
    })
  } else {
    eaters = List.filled_by(silos, silo => eaters_of(silo, pellets, weights))
    @growth.grow_until(
      period.end_day,
      farm,
      outlook,
      () => Part.new(silos),
      (edit part, batch) => part.add_batch(batch, eaters),
    )
  }

  for at, pellet in pellets {
    if pellet != @pellets[at] and weights[at] is some(lightest) {
      @changes[at].push(PelletChange { day: period.first_day, pellet, lightest })
    }
  }

  @pellets = pellets
  demand = Demand.new(@growth.years, parts)
  if period.first_day >= @last_order_day { @ordered_stocks = none }
  if edit @ordered_stocks is some(stocks) {
    load = if period.call is :ordered(kg) { kg } else { List.filled(silos, Kg(0)) }
    _ = stocks.run_period(load, demand)
  }

  demand
}

fn keep_batch(edit kept: List<Row<F32>>, eaten: [Row<F32>]) {
  if kept.is_empty() { kept.reserve(rows.batches_per_part * eaten.size) }
  kept.extend(eaten)
}

// Returns the pens that eat from a silo.
fn eaters_of(silo: Size, pellets: [Size], weights: [F32?]) -> List<Size> {
  var pens = List<Size>()
  for at, pellet in pellets {
    if pellet == silo and weights[at] is not none { pens.push(at) }
  }

  pens
}

// Whether a silo that gets no load can feed its pens for the period, in all but `spared` years.
simd fn lasts(
  stocks: Stocks,
  silo: Size,
  eaters: [Size],
  eaten: [List<Row<F32>>],
  pens: Size,
  spared: Size,
) -> Bool {
  var empty_years = 0
  for part, kept in eaten {
    for number in 0..kept.size / pens {
      kg = whole_kg(kept.chunk(number, pens), eaters)
      for lane, held in stocks.kg(part, silo)[number * width..].first_items(width) {
        empty_years += Int(kg[lane / lanes][lane % lanes] > held)
      }
    }

    if empty_years > spared { return false }
  }

  true
}

// `pen` is the farm's pen at position `at`.
pub fn Forecast.outcome(self, pen: Pen, at: Size, year: Size) -> Outcome {
  (grams, growing_days) = @growth.fish(at, pen.harvest_grams, year)
  outcome_of(pen, @tallies[at], grams, growing_days)
}

// Returns the outcomes at these ranks among the years. The earliest harvest has rank 0, the years
// without one come last, and within each of those the heaviest fish come first.
pub fn Forecast.ranked_outcomes(self, pen: Pen, at: Size, ranks: [Size]) -> List<Outcome> {
  mornings = @tallies[at]
  too_late = mornings.find_where(tally => tally.alive == 0) else mornings.size - 1
  too_many_days = max(too_late - pen.harvest_fast_days, 0)
  @growth.fish_at_ranks(at, pen.harvest_grams, too_many_days, ranks)
    .map(((grams, growing_days)) => { outcome_of(pen, mornings, grams, growing_days) })
}

fn outcome_of(pen: Pen, mornings: [Tally], grams: F32, growing_days: Size) -> Outcome {
  days = mornings.size - 1
  day = growing_days + pen.harvest_fast_days
  if day >= days or mornings[day].alive == 0 {
    return Outcome { harvest_day: none, grams, tally: mornings[days] }
  }

  var tally = mornings[day]
  tally.harvest()
  Outcome { harvest_day: day, grams, tally }
}
