// Grows one pen through a batch of possible years, with a year in each SIMD lane.
//
// A pen's weights are close together, so for a few days they nearly always stay within one or two
// bands of the appetite table. Those cases have loops of their own, and src/lanes.stet has the
// rest.
import ./appetite as tables { Appetite, Band, cells_per_band, rate_unit }
import ./lanes as any_bands { Lanes }
import ./plain { Fish, HarvestWeight }
import ./rates { Rates, Span }
import ./rows { Row, lanes, vectors }
import ./sea { Warmth }

part proofs/batch

// What's known of a row of weights without reading it. `band` is the lightest one's.
pub data Range { lightest: F32, heaviest: F32, band: u32 }

pub spec fn Range.has(self, grams: F32, appetite: Appetite) -> Bool {
  1.0 <= grams and @lightest <= grams <= @heaviest and @band <= appetite.band_of(grams)
}

pub spec fn Range.has_all(self, grams: Row<F32>, appetite: Appetite) -> Bool {
  every v in 0..vectors {
    every k in 0..lanes { @has(grams[v][k], appetite) }
  }
}

pub fn Range.new(grams: F32, appetite: Appetite) -> Range {
  Range { lightest: grams, heaviest: grams, band: u32(appetite.band_of(grams)) }
}

// The mornings on which a pen's fish were still below their harvest weight, for each batch of a
// part. It's only right for a lane that has that weight, and takes no memory until some lane nears
// it.
pub type GrowingDays { batches: List<Row<u16>> = [] }

pub fn GrowingDays.new() -> GrowingDays { GrowingDays {} }

pub inline fn GrowingDays.of(self, number: Size) -> Row<u16> {
  @batches.get(number) else rows.filled(u16(0))
}

inline fn GrowingDays.make_ready(edit self, number: Size) {
  claim every other: Size { @of(other) == (old self).of(other) }

  if @batches.is_empty() {
    @batches = List.filled(rows.batches_per_part, rows.filled(u16(0)))
  }

  @batches.prefetch(number + 1)
}

// Brings the count up to `day` in the lanes that are below a harvest weight, before that's lowered.
pub simd fn GrowingDays.catch_up(
  edit self,
  number: Size,
  grams: Row<F32>,
  harvest_grams: F32,
  day: u16,
) {
  claim is_counted(@of(number), (old self).of(number), grams, harvest_grams, day)
  claim every other: Size { other == number or @of(other) == (old self).of(other) }

  @make_ready(number)
  count_day(edit @batches[number], grams, harvest_grams, day)
}

// A pen's part in a span. `mouths` has the number of fish to feed on each day.
pub data Feeding { first_day: u16, mouths: [F32], harvest_grams: HarvestWeight }

// What's stored of a pen's fish in a batch of years, on the morning of `day`.
pub spec data Batch { grams: Row<F32>, growing_days: Row<u16>, eaten: Row<F32>, day: u16 }

// The fish that one lane stands for.
pub spec fn Batch.fish(self, harvest_grams: F32, v: Int, k: Int) -> Fish {
  require 0 <= v < vectors, 0 <= k < lanes

  Fish {
    grams: @grams[v][k],
    growing_days: if @grams[v][k] < harvest_grams { @day } else { @growing_days[v][k] },
    eaten: @eaten[v][k],
  }
}

// A plain run of one lane's year, through the first `days` of a span.
pub spec fn plain_run(
  start: Batch,
  span: Span,
  appetite: Appetite,
  feeding: Feeding,
  v: Int,
  k: Int,
  days: Int,
) -> Fish {
  require 0 <= v < vectors, 0 <= k < lanes, 0 <= days <= span.days, feeding.mouths.size == span.days

  fish = start.fish(feeding.harvest_grams, v, k)
  plain.after_days(fish, appetite, feeding.harvest_grams, feeding.mouths, span.year(v, k), days)
}

// Whether every lane is where a plain run is after the first `days` of a span, to the last bit.
pub spec fn follows_plain(
  now: Batch,
  start: Batch,
  span: Span,
  appetite: Appetite,
  feeding: Feeding,
  days: Int,
) -> Bool {
  require 0 <= days <= span.days, feeding.mouths.size == span.days

  every v in 0..vectors {
    every k in 0..lanes {
      identical(
        now.fish(feeding.harvest_grams, v, k),
        plain_run(start, span, appetite, feeding, v, k, days),
      )
    }
  }
}

pub spec fn are_amounts(eaten: Row<F32>) -> Bool {
  every v in 0..vectors {
    every k in 0..lanes { plain.is_amount(eaten[v][k]) }
  }
}

// Grows the fish through a span, and adds the pen's feed to `eaten`. `number` is the batch's in
// its part.
pub inline fn grow(
  edit grams: Row<F32>,
  edit range: Range,
  edit growing_days: GrowingDays,
  number: Size,
  edit eaten: Row<F32>,
  edit span: Span,
  appetite: Appetite,
  feeding: Feeding,
) {
  require feeding.mouths.size == span.days
  proved require feeding.first_day + span.days <= u16.max_value()
  proved require range.has_all(grams, appetite) and are_amounts(eaten)
  proved require span.is_for(appetite) and plain.are_counts(feeding.mouths)
  spec start = Batch {
    grams: old grams,
    growing_days: (old growing_days).of(number),
    eaten: old eaten,
    day: feeding.first_day,
  }

  spec end_day = u16(feeding.first_day + feeding.mouths.size)

  // Each lane ends where a plain run of its year does.
  claim follows_plain(
    Batch { grams, growing_days: growing_days.of(number), eaten, day: end_day },
    start,
    old span,
    appetite,
    feeding,
    feeding.mouths.size,
  )

  claim range.has_all(grams, appetite)
  claim span.is_for(appetite) and rates.have_same_sea(span, old span)
  claim every other: Size {
    other == number or growing_days.of(other) == (old growing_days).of(other)
  }

  if range.lightest >= feeding.harvest_grams {
    proof grown_batch_stays(start, range, span, appetite, feeding, end_day)
    return
  }

  band = Int(range.band)

  // No fish can weigh more than `last_morning` when it has its last meal of the span.
  leap = appetite.leaps[band]
  var last_morning = range.heaviest
  for days in 0..rates.max_days - 1 {
    invariant identical(last_morning, reach(range.heaviest, leap, days))

    last_morning *= leap
  }

  has_one_band = is_out_of_reach(appetite, band + 1, last_morning, feeding.harvest_grams)
  may_stop = last_morning * leap >= feeding.harvest_grams or appetite.may_round_below_zero
  if has_one_band or is_out_of_reach(appetite, band + 2, last_morning, feeding.harvest_grams) {
    span.look_up(appetite, band)
    if not has_one_band { span.look_up(appetite, band + 1) }

    if may_stop { growing_days.make_ready(number) }
    proof choice_suits(start, range, span, appetite, feeding, Loop {
      band,
      has_two_bands: not has_one_band,
      may_stop,
    })

    as_constant(may_stop, stops => as_constant(not has_one_band, has_two_bands => {
      choice = Loop { band, has_two_bands, may_stop: stops }
      grow_in(edit grams, edit growing_days, number, edit eaten, span, appetite, feeding, choice)
    }))
  } else {
    growing_days.make_ready(number)
    grow_in_any_bands(
      edit grams,
      edit growing_days.batches[number],
      edit eaten,
      span,
      appetite,
      feeding,
    )
  }

  spec end = Batch { grams, growing_days: growing_days.of(number), eaten, day: end_day }
  proof no_lane_falls_back(end, start, range, span, appetite, feeding)
  range = range_of(grams, band, appetite)
}

// Makes a copy of `run` for each case, which does only what that case needs.
inline fn as_constant(is_so: Bool, run: fn(Bool)) {
  if is_so { run(true) } else { run(false) }
}

// Whether no fish will eat in this band, given the most that any weighs on the last morning.
inline fn is_out_of_reach(
  appetite: Appetite,
  band: Size,
  last_morning: F32,
  harvest_grams: F32,
) -> Bool {
  band >= appetite.bands.size
    or last_morning < appetite.bands[band].from
    or harvest_grams <= appetite.bands[band].from
}

spec fn have_reached(grams: Row<F32>, band: Int, appetite: Appetite) -> Bool {
  every v in 0..vectors {
    every k in 0..lanes { 1.0 <= grams[v][k] and band <= appetite.band_of(grams[v][k]) }
  }
}

inline fn range_of(grams: Row<F32>, first_band: Size, appetite: Appetite) -> Range {
  proved require have_reached(grams, first_band, appetite)
  claim result.has_all(grams, appetite)

  lightest = rows.fold(grams, (a, b) => pick(a < b, a, b))
  heaviest = rows.fold(grams, (a, b) => pick(a > b, a, b))
  var band = first_band
  while band + 1 < appetite.bands.size {
    if lightest < appetite.bands[band + 1].from { break }
    band += 1
  }

  Range { lightest, heaviest, band: u32(band) }
}

// The fish have to stay in `band`, or with `has_two_bands` in that and the next. Without
// `may_stop`, none may reach its harvest weight, and no meal may round to below zero.
data Loop { band: Size, has_two_bands: Bool, may_stop: Bool }

inline fn grow_in(
  edit grams: Row<F32>,
  edit growing_days: GrowingDays,
  number: Size,
  edit eaten: Row<F32>,
  span: Span,
  appetite: Appetite,
  feeding: Feeding,
  choice: Loop,
) {
  proved require feeding.mouths.size == span.days
    and feeding.first_day + span.days <= u16.max_value()
  proved require span.is_for(appetite) and plain.are_counts(feeding.mouths)
  proved require span.has_looked_up(choice.band)
    and span.has_looked_up(choice.band + Int(choice.has_two_bands))
  spec start = Batch {
    grams: old grams,
    growing_days: (old growing_days).of(number),
    eaten: old eaten,
    day: feeding.first_day,
  }

  proved require suits_batch(start, span, appetite, feeding, choice)
  claim follows_plain(
    Batch {
      grams,
      growing_days: growing_days.of(number),
      eaten,
      day: u16(feeding.first_day + span.days),
    },
    start,
    span,
    appetite,
    feeding,
    span.days,
  )

  claim every other: Size {
    other == number or growing_days.of(other) == (old growing_days).of(other)
  }

  next_band = choice.band + Int(choice.has_two_bands)
  (lower, upper) = (copy appetite.bands[choice.band], copy appetite.bands[next_band])
  for day, mouths in feeding.mouths {
    // Each pass is one day of the plain run, in every lane.
    invariant follows_plain(
      Batch {
        grams,
        growing_days: growing_days.of(number),
        eaten,
        day: u16(feeding.first_day + day),
      },
      start,
      span,
      appetite,
      feeding,
      day,
    )

    spec morning = Batch {
      grams,
      growing_days: growing_days.of(number),
      eaten,
      day: u16(feeding.first_day + day),
    }

    if choice.may_stop {
      count_day(
        edit growing_days.batches[number],
        grams,
        feeding.harvest_grams,
        feeding.first_day + u16(day) + 1,
      )
    }

    if mouths != 0.0 {
      meal = Meal { lower, upper, mouths, harvest_grams: feeding.harvest_grams, choice }
      feed(
        edit grams,
        edit eaten,
        meal,
        span.rates_of(choice.band, day),
        span.rates_of(next_band, day),
      )
    }

    spec next = Batch {
      grams,
      growing_days: growing_days.of(number),
      eaten,
      day: u16(feeding.first_day + day + 1),
    }

    proof day_follows_plain(next, morning, start, span, appetite, feeding, choice, day)
  }
}

pub spec fn is_counted(
  counts: Row<u16>,
  before: Row<u16>,
  grams: Row<F32>,
  harvest_grams: F32,
  days: u16,
) -> Bool {
  every v in 0..vectors {
    every k in 0..lanes {
      counts[v][k] == if grams[v][k] < harvest_grams { days } else { before[v][k] }
    }
  }
}

inline fn count_day(edit counts: Row<u16>, grams: Row<F32>, harvest_grams: F32, days: u16) {
  claim is_counted(counts, old counts, grams, harvest_grams, days)

  for v in 0..vectors {
    for k in 0..lanes {
      counts[v][k] = pick(grams[v][k] < harvest_grams, days, counts[v][k])
    }
  }
}

// What the lanes have in common on a day when they're fed.
data Meal { lower: Band, upper: Band, mouths: F32, harvest_grams: F32, choice: Loop }

// Returns one lane's weight and feed after the meal.
inline fn Meal.feed_lane(
  self,
  weight: F32,
  eaten: F32,
  lower_rates: Rates,
  upper_rates: Rates,
  v: Size,
  k: Size,
) -> (F32, F32) {
  require v < vectors, k < lanes

  is_upper = @choice.has_two_bands & (weight >= @upper.from)
  from = pick(is_upper, @upper.from, @lower.from)
  per_gram = pick(is_upper, @upper.per_gram, @lower.per_gram)
  gain = pick<F32>(is_upper, @upper.gain, @lower.gain)
  low = pick(is_upper, upper_rates.low[v][k], lower_rates.low[v][k])
  rise = pick(is_upper, upper_rates.rise[v][k], lower_rates.rise[v][k])
  rate = low + rise * ((weight - from) * per_gram)
  eats = (not @choice.may_stop) | ((weight < @harvest_grams) & (rate > 0.0))
  meal = pick(eats, weight * rate_unit * rate, 0.0)
  (weight + meal * gain, eaten + meal * @mouths)
}

spec fn is_fed(
  grams: Row<F32>,
  eaten: Row<F32>,
  old_grams: Row<F32>,
  old_eaten: Row<F32>,
  meal: Meal,
  lower_rates: Rates,
  upper_rates: Rates,
) -> Bool {
  every v in 0..vectors {
    every k in 0..lanes {
      identical(
        (grams[v][k], eaten[v][k]),
        meal.feed_lane(old_grams[v][k], old_eaten[v][k], lower_rates, upper_rates, v, k),
      )
    }
  }
}

inline fn feed(
  edit grams: Row<F32>,
  edit eaten: Row<F32>,
  meal: Meal,
  lower_rates: Rates,
  upper_rates: Rates,
) {
  claim is_fed(grams, eaten, old grams, old eaten, meal, lower_rates, upper_rates)

  for v in 0..vectors {
    invariant every done in 0..v {
      every k in 0..lanes {
        identical(
          (grams[done][k], eaten[done][k]),
          meal.feed_lane(
            (old grams)[done][k],
            (old eaten)[done][k],
            lower_rates,
            upper_rates,
            done,
            k,
          ),
        )
      }
    }

    var weights = grams[v], totals = eaten[v]
    for k in 0..lanes {
      (weights[k], totals[k]) =
        meal.feed_lane(weights[k], totals[k], lower_rates, upper_rates, v, k)
    }

    grams[v] = weights
    eaten[v] = totals
  }
}

// Both values are worked out first, so that this needs no branch.
inline fn pick<T: Plain>(is_first: Bool, first: T, second: T) -> T {
  if is_first { first } else { second }
}

simd fn grow_in_any_bands(
  edit grams: Row<F32>,
  edit growing_days: Row<u16>,
  edit eaten: Row<F32>,
  span: Span,
  appetite: Appetite,
  feeding: Feeding,
) {
  proved require feeding.mouths.size == span.days
    and feeding.first_day + span.days <= u16.max_value()
  spec start = Batch {
    grams: old grams,
    growing_days: old growing_days,
    eaten: old eaten,
    day: feeding.first_day,
  }

  spec end_day = u16(feeding.first_day + span.days)
  claim follows_plain(
    Batch { grams, growing_days, eaten, day: end_day },
    start,
    span,
    appetite,
    feeding,
    span.days,
  )

  for pair in 0..vectors / 2 {
    invariant every v in 2 * pair..vectors {
      identical(grams[v], start.grams[v])
        and identical(eaten[v], start.eaten[v])
        and growing_days[v] == start.growing_days[v]
    }

    first = 2 * pair
    var both = lanes_of(grams, growing_days, eaten, feeding, first)
    sea = sea_of(span, first)
    spec before = both
    both.grow(appetite, feeding.harvest_grams, feeding.mouths, sea[..span.days])
    prove every lane in 0..any_bands.years_at_once {
      identical(
        both.fish(lane),
        plain_run(start, span, appetite, feeding, first + lane / lanes, lane % lanes, span.days),
      ) and (not (both.grams[lane] < feeding.harvest_grams) or both.growing_days[lane] == end_day)
    } by {
      spec year = span.year(first + lane / lanes, lane % lanes)
      prove any_bands.year(sea[..span.days], lane) == year
      prove identical(
        before.fish(lane),
        start.fish(feeding.harvest_grams, first + lane / lanes, lane % lanes),
      )
      plain.counts_every_morning(
        before.fish(lane),
        appetite,
        feeding.harvest_grams,
        feeding.mouths,
        year,
        span.days,
      )
    }

    store(edit grams[first], edit growing_days[first], edit eaten[first], both, 0)
    store(edit grams[first + 1], edit growing_days[first + 1], edit eaten[first + 1], both, lanes)
  }
}

// Returns the fish of two vectors, from `first` on.
inline fn lanes_of(
  grams: Row<F32>,
  growing_days: Row<u16>,
  eaten: Row<F32>,
  feeding: Feeding,
  first: Size,
) -> Lanes {
  require first + 1 < vectors
  spec stored = Batch { grams, growing_days, eaten, day: feeding.first_day }
  claim every lane in 0..any_bands.years_at_once {
    identical(
      result.fish(lane),
      stored.fish(feeding.harvest_grams, first + lane / lanes, lane % lanes),
    )
  }

  var both = Lanes {
    grams: joined(grams[first], grams[first + 1]),
    eaten: joined(eaten[first], eaten[first + 1]),
  }

  counts = joined(growing_days[first], growing_days[first + 1])
  for k in 0..any_bands.years_at_once {
    both.growing_days[k] = pick(both.grams[k] < feeding.harvest_grams, feeding.first_day, counts[k])
  }

  both
}

inline fn sea_of(span: Span, first: Size) -> [[Warmth; any_bands.years_at_once]; rates.max_days] {
  require first + 1 < vectors
  claim every day in 0..span.days {
    every lane in 0..any_bands.years_at_once {
      result[day][lane] == span.warmth_in(day, first + lane / lanes, lane % lanes)
    }
  }

  var sea = [[Warmth(0); any_bands.years_at_once]; rates.max_days]
  for day in 0..span.days {
    sea[day] = joined(span.warmth(day, first), span.warmth(day, first + 1))
  }

  sea
}

// Copies a vector's worth of fish, from lane `at` on.
inline fn store(
  edit grams: [F32; lanes],
  edit growing_days: [u16; lanes],
  edit eaten: [F32; lanes],
  both: Lanes,
  at: Size,
) {
  require at <= lanes
  claim every k in 0..lanes {
    identical(
      Fish { grams: grams[k], growing_days: growing_days[k], eaten: eaten[k] },
      both.fish(at + k),
    )
  }

  for k in 0..lanes { grams[k] = both.grams[at + k] }
  for k in 0..lanes { eaten[k] = both.eaten[at + k] }
  for k in 0..lanes { growing_days[k] = u16(both.growing_days[at + k]) }
}

inline fn joined<T: Plain>(first: [T; lanes], second: [T; lanes]) -> [T; any_bands.years_at_once] {
  claim every k in 0..any_bands.years_at_once {
    identical(result[k], if k < lanes { first[k] } else { second[k - lanes] })
  }

  var both = [first[0]; any_bands.years_at_once]
  for k in 0..lanes { both[k] = first[k] }
  for k in 0..lanes { both[lanes + k] = second[k] }
  both
}
