// Grows one pen through a batch of possible years, with a year in each SIMD lane.
//
// A pen's weights are close together, so for a few days they nearly always stay within one or two
// bands of the appetite table. Those cases have loops of their own, and src/lanes.stet has the
// rest.
import ./appetite { Appetite, rate_unit }
import ./lanes as any_bands { Lanes }
import ./rates { Spell }
import ./rows { Row, lanes, vectors }
import ./sea { Warmth }

// What's known of a row of weights without reading it. `band` is the lightest one's.
pub data Range { lightest: F32, heaviest: F32, band: u32 }

pub fn Range.new(grams: F32, appetite: Appetite) -> Range {
  Range { lightest: grams, heaviest: grams, band: u32(appetite.band_of(grams)) }
}

// The mornings on which a pen's fish were still below their harvest weight, for each batch of a
// part. It's only right for a lane that has that weight, and takes no memory until some lane nears
// it.
pub type GrowingDays { batches: List<Row<u16>> = [] }

pub fn GrowingDays.new() -> GrowingDays { GrowingDays {} }

pub inline fn GrowingDays.of(self, number: Size) -> Row<u16> {
  @batches.get(number) else rows.filled(u16(0))
}

inline fn GrowingDays.make_ready(edit self, number: Size) {
  if @batches.is_empty() {
    @batches = List.filled(rows.batches_per_part, rows.filled(u16(0)))
  }

  @batches.prefetch(number + 1)
}

// A pen's part in a spell. `mouths` has the number of fish to feed on each day.
pub data Feeding { first_day: u16, mouths: [F32], harvest_grams: F32 }

// Grows the fish through a spell, and adds the pen's feed to `eaten`. `number` is the batch's in
// its part.
pub inline fn grow(
  edit grams: Row<F32>,
  edit range: Range,
  edit growing_days: GrowingDays,
  number: Size,
  edit eaten: Row<F32>,
  edit spell: Spell,
  appetite: Appetite,
  feeding: Feeding,
) {
  require feeding.mouths.size == spell.days

  if range.lightest >= feeding.harvest_grams { return }

  band = Int(range.band)

  // No fish can weigh more than `last_morning` when it has its last meal of the spell.
  leap = appetite.leaps[band]
  var last_morning = range.heaviest
  for _ in 1..rates.max_days { last_morning *= leap }

  has_one_band = is_out_of_reach(appetite, band + 1, last_morning, feeding.harvest_grams)
  may_stop = last_morning * leap >= feeding.harvest_grams or appetite.may_round_below_zero
  if has_one_band or is_out_of_reach(appetite, band + 2, last_morning, feeding.harvest_grams) {
    spell.look_up(appetite, band)
    if not has_one_band { spell.look_up(appetite, band + 1) }

    if may_stop { growing_days.make_ready(number) }
    as_constant(may_stop, stops => as_constant(not has_one_band, has_two_bands => {
      grow_in(
        edit grams,
        edit growing_days,
        number,
        edit eaten,
        spell,
        appetite,
        feeding,
        band,
        has_two_bands,
        stops,
      )
    }))
  } else {
    growing_days.make_ready(number)
    grow_in_any_bands(
      edit grams,
      edit growing_days.batches[number],
      edit eaten,
      spell,
      appetite,
      feeding,
    )
  }

  range = range_of(grams, band, appetite)
}

// Makes a copy of `run` for each case, which does only what that case needs.
inline fn as_constant(is_so: Bool, run: fn(Bool)) {
  if is_so { run(true) } else { run(false) }
}

// Whether no fish will eat in this band, given the most that any weighs on the last morning.
inline fn is_out_of_reach(
  appetite: Appetite,
  band: Size,
  last_morning: F32,
  harvest_grams: F32,
) -> Bool {
  band >= appetite.bands.size
    or last_morning < appetite.bands[band].from
    or harvest_grams <= appetite.bands[band].from
}

// Every lane has to have reached `first_band`.
inline fn range_of(grams: Row<F32>, first_band: Size, appetite: Appetite) -> Range {
  lightest = rows.fold(grams, (a, b) => pick(a < b, a, b))
  heaviest = rows.fold(grams, (a, b) => pick(a > b, a, b))
  var band = first_band
  while band + 1 < appetite.bands.size {
    if lightest < appetite.bands[band + 1].from { break }
    band += 1
  }

  Range { lightest, heaviest, band: u32(band) }
}

// The fish have to stay in `band`, or with `has_two_bands` in that and the next. Without
// `may_stop`, none may reach its harvest weight, and no meal may round to below zero.
inline fn grow_in(
  edit grams: Row<F32>,
  edit growing_days: GrowingDays,
  number: Size,
  edit eaten: Row<F32>,
  spell: Spell,
  appetite: Appetite,
  feeding: Feeding,
  band: Size,
  has_two_bands: Bool,
  may_stop: Bool,
) {
  next_band = band + Int(has_two_bands)
  (lower, upper) = (copy appetite.bands[band], copy appetite.bands[next_band])
  harvest_grams = feeding.harvest_grams
  for day, mouths in feeding.mouths {
    if may_stop {
      edit counts = growing_days.batches[number]
      days = feeding.first_day + u16(day) + 1
      for v in 0..vectors {
        for k in 0..lanes {
          counts[v][k] = pick(grams[v][k] < harvest_grams, days, counts[v][k])
        }
      }
    }

    if mouths == 0.0 { continue }

    lower_rates = spell.rates_of(band, day)
    upper_rates = spell.rates_of(next_band, day)
    for v in 0..vectors {
      var weights = grams[v], feed = eaten[v]
      for k in 0..lanes {
        weight = weights[k]
        is_upper = has_two_bands & (weight >= upper.from)
        from = pick(is_upper, upper.from, lower.from)
        per_gram = pick(is_upper, upper.per_gram, lower.per_gram)
        gain = pick<F32>(is_upper, upper.gain, lower.gain)
        low = pick(is_upper, upper_rates.low[v][k], lower_rates.low[v][k])
        rise = pick(is_upper, upper_rates.rise[v][k], lower_rates.rise[v][k])
        rate = low + rise * ((weight - from) * per_gram)
        is_fed = (not may_stop) | ((weight < harvest_grams) & (rate > 0.0))
        meal = pick(is_fed, weight * rate_unit * rate, 0.0)
        feed[k] += meal * mouths
        weights[k] = weight + meal * gain
      }

      grams[v] = weights
      eaten[v] = feed
    }
  }
}

// Both values are worked out first, so that this needs no branch.
inline fn pick<T: Plain>(is_first: Bool, first: T, second: T) -> T {
  if is_first { first } else { second }
}

simd fn grow_in_any_bands(
  edit grams: Row<F32>,
  edit growing_days: Row<u16>,
  edit eaten: Row<F32>,
  spell: Spell,
  appetite: Appetite,
  feeding: Feeding,
) {
  var sea = [[Warmth(0); any_bands.width]; rates.max_days]
  for first in 0..vectors by 2 {
    for day in 0..spell.days {
      sea[day] = joined(spell.warmth(day, first), spell.warmth(day, first + 1))
    }

    var both = Lanes {
      grams: joined(grams[first], grams[first + 1]),
      eaten: joined(eaten[first], eaten[first + 1]),
    }

    both.grow(appetite, feeding.harvest_grams, feeding.mouths, sea[..spell.days])
    for half in 0..2 {
      (v, at) = (first + half, half * lanes)
      for k in 0..lanes { grams[v][k] = both.grams[at + k] }
      for k in 0..lanes { eaten[v][k] = both.eaten[at + k] }
      for k in 0..lanes {
        days = both.growing_days[at + k]
        growing_days[v][k] = pick(days > 0, u16(u32(feeding.first_day) + days), growing_days[v][k])
      }
    }
  }
}

inline fn joined<T: Plain>(first: [T; lanes], second: [T; lanes]) -> [T; any_bands.width] {
  var both = [first[0]; any_bands.width]
  for k in 0..lanes { both[k] = first[k] }
  for k in 0..lanes { both[lanes + k] = second[k] }
  both
}
