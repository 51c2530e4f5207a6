// Grows every pen through every possible year, and finds the pellets and the feed that they need.
//
// All the years advance together, a period at a time. So when the boat calls, each pen's lightest
// weight in any year is already known, and one pass can both choose pellets and add up their feed.
import parallel
import ./deliveries { Demand }
import ./farm { Farm, Kg, Period, Silo, move_up_from_stock }
import ./lanes { Lanes, width }
import ./pen { Pen }
import ./sea { Outlook, Years }
import ./stock { Stock }
import ./tally { Tally }

pub data PelletChange { day: Size, pellet: Size, lightest: F32 }

// How one pen ends one possible year. Its weight is the harvest's, if there was one.
pub data Outcome { harvest_day: Size?, grams: F32, tally: Tally }

pub type Forecast {
  pub readonly demand: Demand,
  // These have an item for each pen.
  pub readonly changes: List<List<PelletChange>>,
  tallies: List<List<Tally>>,
  blocks: List<Block>,
}

// The pens would eat more from one silo between two calls than a `Kg` holds.
pub data TooMuchFeed {}

// The years that share a set of lanes, with `Lanes` for each pen and the period's kg for each silo.
data Block { years: Years, pens: List<Lanes>, kg: List<[u32; width]> }

// The periods have to follow each other from day 0, as `farm.periods` makes them. `spared` is the
// number of years in which a silo may run empty at the accepted risk.
pub fn Forecast.of(
  farm: Farm,
  outlook: Outlook,
  periods: [Period],
  years: Size,
  spared: Size,
) -> Forecast {
  require years > 0, periods.size > 0

  days = periods[periods.size - 1].end_day
  mouths = farm.pens.map(pen => pen.mouths(days))
  tallies = farm.pens.map(pen => pen.tallies(days))
  var blocks = parallel.filled_by(years.ceil_div(width), at => Block.new(farm, outlook, at, years))
  var pellets = farm.pens.map(pen => pen.pellet)
  var changes = List.filled(farm.pens.size, List<PelletChange>())
  var demand = Demand.new(years)

  // The silos as they'd be with only the loads on order. They're needed up to the last of those.
  var stocks = farm.silos.map(silo => Stock.new(silo, years))
  last_order = periods.find_last_where(period => period.call is :ordered(_))
  for number, period in periods {
    choices = parallel.filled_by(farm.pens.size, at => {
      choose_pellet(farm.silos, pellets[at], blocks, at, period)
    })

    var weights = List<F32?>()
    for at, (pellet, lightest) in choices {
      is_eating = lightest < farm.pens[at].harvest_grams and tallies[at][period.first_day].alive > 0
      if is_eating { pellets[at] = pellet }
      weights.push(if is_eating { some(lightest) } else { none })
    }

    if period.call is :ordered(_) {
      // Fish eat the same whatever their pellet, so they can grow before it's settled.
      blocks.parallel_each((_, edit block) => block.grow(farm, outlook, period, mouths))
      move_up_from_stock(edit pellets, farm.silos, weights, (silo, proposed) => {
        lasts(stocks[silo], silo, proposed, blocks, spared)
      })

      blocks.parallel_each((_, edit block) => block.add_up_feed(pellets))
    } else {
      // One pass over the blocks is faster than two.
      blocks.parallel_each((_, edit block) => {
        block.grow(farm, outlook, period, mouths)
        block.add_up_feed(pellets)
      })
    }

    for at, (_, lightest) in choices {
      before = changes[at].last()?.pellet else farm.pens[at].pellet
      if pellets[at] != before {
        changes[at].push(PelletChange { day: period.first_day, pellet: pellets[at], lightest })
      }
    }

    demand.add_period(List.filled_by(farm.silos.size, silo => {
      if pellets.has(silo) { some(kg_by_year(blocks, silo, years)) } else { none }
    }))

    if last_order is some(last) and number < last {
      for silo, edit stock in stocks {
        load = if period.call is :ordered(kg) { kg[silo] } else { 0 }
        _ = stock.run_period(load, demand.of(number, silo))
      }
    }
  }

  Forecast { demand, changes, tallies, blocks }
}

// Spare lanes repeat the last year, so that they can't change a pen's lightest weight.
fn Block.new(farm: Farm, outlook: Outlook, at: Size, years: Size) -> Block {
  var numbers = [Size(0); width]
  for lane in 0..width { numbers[lane] = min(at * width + lane, years - 1) }
  Block {
    years: outlook.years(numbers),
    pens: farm.pens.map(pen => Lanes.new(pen.grams)),
    kg: List.filled(farm.silos.size, [u32(0); width]),
  }
}

// Returns the pellet that suits a pen in every year, and the pen's lightest weight.
simd fn choose_pellet(
  silos: [Silo],
  current: Size,
  blocks: [Block],
  pen: Size,
  period: Period,
) -> (Size, F32) {
  claim result.0 < silos.size
  claim every block in blocks {
    every grams in block.pens[pen].grams { not (grams < silos[result.0].smallest_fish) }
  }

  var by_lane = [F32.infinity(); width]
  for at, block in blocks {
    invariant every k in 0..width { not by_lane[k].is_nan() }
    invariant every done in 0..at {
      every k in 0..width { not (blocks[done].pens[pen].grams[k] < by_lane[k]) }
    }

    by_lane = lighter_of(by_lane, block.pens[pen].grams)
  }

  var lightest = F32.infinity()
  for lane, grams in by_lane {
    invariant not lightest.is_nan() and every k in 0..lane { lightest <= by_lane[k] }

    if grams < lightest { lightest = grams }
  }

  (farm.next_pellet(silos, current, lightest, period), lightest)
}

inline fn lighter_of(a: [F32; width], b: [F32; width]) -> [F32; width] {
  claim every k in 0..width {
    identical(result[k], if b[k] < a[k] { b[k] } else { a[k] })
  }

  var lighter = a
  for k in 0..width {
    lighter[k] = if b[k] < a[k] { b[k] } else { a[k] }
  }

  lighter
}

simd fn Block.grow(edit self, farm: Farm, outlook: Outlook, period: Period, mouths: [List<F32>]) {
  sea = @years.next(outlook, period.end_day - period.first_day)
  for at, pen in farm.pens {
    edit lanes = @pens[at]
    lanes.eaten = [0.0; width]
    lanes.grow(farm.appetite, pen.harvest_grams, mouths[at][period.first_day..period.end_day], sea)
  }
}

// Whether a silo that gets no load can feed its pens for the period, in all but `spared` years.
simd fn lasts(stock: Stock, silo: Size, pellets: [Size], blocks: [Block], spared: Size) -> Bool {
  var empty_years = 0
  for at, block in blocks {
    grams = block.eaten_from(silo, pellets)
    for lane, kg in stock.kg[at * width..].first_items(width) {
      empty_years += Int(F64(kg_of(grams[lane])) > F64(kg))
    }

    if empty_years > spared { return false }
  }

  true
}

simd fn Block.add_up_feed(edit self, pellets: [Size]) {
  for silo in 0..@kg.size { @kg[silo] = whole_kg(@eaten_from(silo, pellets)) }
}

// Returns the grams that the pens which have this silo's pellet ate in the period.
inline fn Block.eaten_from(self, silo: Size, pellets: [Size]) -> [F32; width] {
  var grams = [F32(0); width]
  for at, lanes in @pens {
    if pellets[at] != silo { continue }
    for k in 0..width { grams[k] += lanes.eaten[k] }
  }

  grams
}

// Rounds up, so that rounding never hides an empty silo.
inline fn kg_of(grams: F32) -> F32 { (grams / 1000.0).ceil() }

inline fn whole_kg(grams: [F32; width]) -> [u32; width] {
  var kg = [u32(0); width], too_much: u32 = 0
  for k in 0..width {
    too_much |= if grams[k] < 1e12 { 0 } else { 1 }
  }

  if too_much != 0 { fail TooMuchFeed {} }

  for k in 0..width {
    kg[k] = u32(kg_of(grams[k]).to_int_clamped(0, 1_000_000_000))
  }

  kg
}

fn kg_by_year(blocks: [Block], silo: Size, years: Size) -> List<u32> {
  var kg = List<u32>()
  kg.reserve(blocks.size * width)
  for block in blocks { kg.extend(block.kg[silo]) }
  kg.truncate(years)
  kg
}

// `pen` is the farm's pen at position `at`.
pub fn Forecast.outcome(self, pen: Pen, at: Size, year: Size) -> Outcome {
  require year < @demand.years

  fish = @blocks[year / width].pens[at].fish(year % width)
  mornings = @tallies[at]
  days = mornings.size - 1
  day = Int(fish.growing_days) + pen.harvest_fast_days
  if day >= days or mornings[day].alive == 0 {
    return Outcome { harvest_day: none, grams: fish.grams, tally: mornings[days] }
  }

  var tally = mornings[day]
  tally.harvest()
  Outcome { harvest_day: day, grams: fish.grams, tally }
}
