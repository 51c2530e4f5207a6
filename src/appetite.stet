// How much a fish eats and gains in a day, by its weight and the sea's temperature.
import ./pen { Grams }
import ./plain { no_harvest_weight }
import ./sea { Celsius, Warmth }

part proofs/appetite

// A day's feed, as a percentage of the fish's weight.
pub type FeedPercent = F64 where 0.0 <= it <= 25.0

// The feed conversion ratio: grams of feed for each gram gained.
pub type Conversion = F64 where 0.1 <= it <= 100.0

// One line of the feed supplier's table, with a percentage for each temperature.
pub data AppetiteRow { grams: Grams, conversion: Conversion, percents: List<FeedPercent> }

// The weights from one row of the table up to the next.
pub data Band {
  from: F32,
  // 1 over the band's width, or 0 below the first row and above the last.
  per_gram: F32,
  // Grams gained for each gram eaten.
  gain: F32 where 0.0 < it <= 10.0,
}

// A rate of 1 is this share of a fish's weight. That makes a table's hundredths of a percent exact,
// and lets 25% fit in 16 bits.
pub const rate_unit: F32 = 0.000_004

pub const cells_per_band = 421

// No two different weights are closer than this, since they're floats of at least 1.
const narrowest_band: F32 = 0.000_000_1

type BandWidth = F32 where it >= narrowest_band

pub type Appetite {
  pub readonly bands: List<Band>,
  // A cell for each band and Warmth. Its low half is the rate at the band's lightest weight, and
  // its high half is the rate at its heaviest, so that a lane needs only one lookup a day.
  pub readonly cells: List<u32>,
  // The same cells as floats: the rate at the lightest weight, and how much it rises by the
  // heaviest.
  pub readonly lows: List<F32>,
  pub readonly rises: List<F32>,
  // For each band, a factor that no fish in it or above it grows by in one day.
  pub readonly leaps: List<F32>,
  // Whether some band's rate falls to nothing, so that rounding could make a meal negative.
  pub readonly may_round_below_zero: Bool,
}
  where bands.size > 0,
    cells.size == bands.size * cells_per_band,
    every j in 0..bands.size {
      every i in 0..j { bands[i].from <= bands[j].from }
    }
  claim are_floats_of(@lows, @rises, @cells)
  claim have_their_widths(@bands)
  claim are_leaps_of(@leaps, @bands, @cells)
  claim @may_round_below_zero or never_falls_to_nothing(@cells)

pub spec fn are_floats_of(lows: [F32], rises: [F32], cells: [u32]) -> Bool {
  opaque

  lows.size == cells.size and rises.size == cells.size and every at in 0..cells.size {
    identical(lows[at], low_of(cells[at])) and identical(rises[at], rise_of(cells[at]))
  }
}

pub inline fn low_of(cell: u32) -> F32 { F32(i32(cell & 0xffff)) }
pub inline fn rise_of(cell: u32) -> F32 { F32(i32(cell >> 16)) - low_of(cell) }

spec fn have_their_widths(bands: [Band]) -> Bool {
  opaque

  every at in 0..bands.size {
    0.0 <= bands[at].from <= 100_000.0
      and if 0 < at < bands.size - 1 {
        spans(bands[at], bands[at + 1].from)
      } else {
        bands[at].per_gram == 0.0
      }
  }
}

spec fn spans(band: Band, next: F32) -> Bool {
  1.0 <= band.from
    and next - band.from >= narrowest_band
    and identical(band.per_gram, 1.0 / (next - band.from))
}

spec fn are_leaps_of(leaps: [F32], bands: [Band], cells: [u32]) -> Bool {
  opaque

  leaps.size == bands.size
    and cells.size == bands.size * cells_per_band
    and every at in 0..bands.size {
      1.0 <= leaps[at] <= 4.0 and covers(leaps[at], bands, cells, at)
    }
}

// Whether a leap allows for every cell from band `first` on.
spec fn covers(leap: F32, bands: [Band], cells: [u32], first: Int) -> Bool {
  require first >= 0, cells.size == bands.size * cells_per_band

  every at in first * cells_per_band..cells.size {
    leap_for(F32(top_of(cells[at])) * rate_unit * bands[at / cells_per_band].gain) <= leap
  }
}

spec fn never_falls_to_nothing(cells: [u32]) -> Bool {
  opaque

  every cell in cells { cell == 0 or cell >> 16 > 0 }
}

pub table TableError      | message: Str {
  empty                   | "the table needs at least one weight and one temperature"
  temperatures_not_rising | "the temperatures have to rise from left to right"
  weights_not_rising      | "the weights have to rise from top to bottom"
}

// Between a table's rows and columns the rate is interpolated. Beyond them, the edge holds.
pub fn Appetite.new(temperatures: [Celsius], rows: [AppetiteRow]) -> Appetite {
  require rows.all(row => row.percents.size == temperatures.size)

  if rows.is_empty() or temperatures.is_empty() { fail TableError.empty }
  for i in 1..temperatures.size {
    if temperatures[i] <= temperatures[i - 1] { fail TableError.temperatures_not_rising }
  }

  for i in 1..rows.size {
    if rows[i].grams <= rows[i - 1].grams { fail TableError.weights_not_rising }
  }

  var bands = List<Band>(), cells = List<u32>()
  for i in 0..rows.size + 1 {
    invariant bands.size == i
    invariant every at in 0..i {
      identical(bands[at].from, if at == 0 { 0.0 } else { F32(rows[at - 1].grams) })
        and if 0 < at < rows.size {
          spans(bands[at], rows[at].grams)
        } else {
          bands[at].per_gram == 0.0
        }
    }

    lighter = rows[max(i - 1, 0)]
    heavier = rows[min(i, rows.size - 1)]
    per_gram: F32 = if 0 < i < rows.size {
      1.0 / BandWidth(heavier.grams - lighter.grams)
    } else {
      0.0
    }

    bands.push(Band {
      from: if i == 0 { 0.0 } else { lighter.grams },
      per_gram,
      gain: F32(1.0 / lighter.conversion),
    })

    for warmth in 0..cells_per_band {
      celsius = sea.celsius(Warmth(warmth))
      low = rate_of(percent_at(temperatures, lighter.percents, celsius))
      high = rate_of(percent_at(temperatures, heavier.percents, celsius))
      cells.push(low | (high << 16))
    }
  }

  may_round_below_zero = cells.any(cell => cell != 0 and cell >> 16 == 0)
  lows = cells.map(cell => low_of(cell))
  rises = cells.map(cell => rise_of(cell))
  Appetite { bands, cells, lows, rises, leaps: leaps_of(bands, cells), may_round_below_zero }
}

fn leaps_of(bands: [Band], cells: [u32]) -> List<F32> {
  require cells.size == bands.size * cells_per_band
  claim are_leaps_of(result, bands, cells)

  var leaps = List.filled(bands.size, F32(0)), share = F32(0)
  for at, band in reverse bands {
    invariant 0.0 <= share <= 2.7 and covers(leap_for(share), bands, cells, at)
    invariant every done in at..bands.size {
      1.0 <= leaps[done] <= 4.0 and covers(leaps[done], bands, cells, done)
    }

    spec before = share
    rate = top_rate(cells.chunk(at, cells_per_band))
    own = F32(rate) * rate_unit * band.gain
    share = max(share, own)
    prove leap_for(before) <= leap_for(share) and leap_for(own) <= leap_for(share)
    prove every cell in at * cells_per_band..(at + 1) * cells_per_band {
      leap_for(F32(top_of(cells[cell])) * rate_unit * band.gain) <= leap_for(own)
    } by {
      prove cells[cell] == cells.chunk(at, cells_per_band)[cell - at * cells_per_band]
      leap_rises_with_rate(top_of(cells[cell]), rate, band.gain)
    }

    leaps[at] = leap_for(share)
  }

  leaps
}

// The margins are many times what rounding can add.
fn leap_for(share: F32) -> F32 { 1.000_001 + 1.001 * share }

fn top_rate(cells: [u32]) -> u32 {
  claim result <= 0xffff and every cell in cells { top_of(cell) <= result }

  var rate: u32 = 0
  for cell in cells { rate = max(rate, top_of(cell)) }
  rate
}

fn top_of(cell: u32) -> u32 { max(cell & 0xffff, cell >> 16) }

fn percent_at(temperatures: [Celsius], percents: [FeedPercent], celsius: F64) -> F64 {
  warmer =
    temperatures.find_where(column => column > celsius) else return percents[percents.size - 1]
  if warmer == 0 { return percents[0] }

  colder = warmer - 1
  share = (celsius - temperatures[colder]) / (temperatures[warmer] - temperatures[colder])
  percents[colder] + (percents[warmer] - percents[colder]) * share
}

fn rate_of(percent: F64) -> u32 {
  u32((percent * 2500.0).round().to_int(0, 0xffff) else panic("25% fits in 16 bits"))
}

// Returns the position of the band that has this weight.
pub fn Appetite.band_of(self, grams: F32) -> Size {
  claim result < @bands.size
  claim every at in 1..@bands.size { (at <= result) == (grams >= @bands[at].from) }

  var band: Size = 0
  while band + 1 < @bands.size and grams >= @bands[band + 1].from { band += 1 }
  band
}

// Returns the grams that a fish of this weight eats in a day.
pub fn Appetite.meal(self, grams: F32, warmth: Warmth) -> F32 {
  claim result >= 0.0

  at = @band_of(grams)
  band = @bands[at]
  cell = @cells[at * cells_per_band + warmth]
  low = F32(i32(cell & 0xffff))
  high = F32(i32(cell >> 16))
  meal = grams * rate_unit * (low + (high - low) * ((grams - band.from) * band.per_gram))

  // Rounding may pass 0 at the end of a band whose rate falls to nothing.
  if meal > 0.0 { meal } else { 0.0 }
}

// The rate as the fast loops work it out, before they multiply it by the weight.
pub spec fn Appetite.rate(self, grams: F32, warmth: Warmth) -> F32 {
  at = @band_of(grams)
  cell = @cells[at * cells_per_band + warmth]
  low_of(cell) + rise_of(cell) * ((grams - @bands[at].from) * @bands[at].per_gram)
}

// What the fast loops take for granted about a fish that has reached band `first`.
pub proof fn meal_is_bounded(appetite: Appetite, first: Size, grams: F32, warmth: Warmth) {
  require 1.0 <= grams <= no_harvest_weight, first <= appetite.band_of(grams)

  spec at = appetite.band_of(grams)
  spec rate = appetite.rate(grams, warmth)
  spec meal = appetite.meal(grams, warmth)

  // No fish grows by more than its band's leap in a day.
  claim appetite.leaps.size == appetite.bands.size
    and grams + meal * appetite.bands[at].gain <= grams * appetite.leaps[first]

  // A rate can only be below zero in a table that says so.
  claim rate >= 0.0 or appetite.may_round_below_zero
  claim if rate >= 0.0 { meal == grams * rate_unit * rate }
  claim if not (rate > 0.0) { meal == 0.0 }

  spec band = appetite.bands[at]
  spec cell = appetite.cells[at * cells_per_band + warmth]
  spec share = (grams - band.from) * band.per_gram
  spec high = F32(i32(cell >> 16))
  spec most = F32(top_of(cell))
  prove 0.0 <= share <= 1.000_001 by {
    if 0 < at < appetite.bands.size - 1 {
      share_is_in_range(band.from, appetite.bands[at + 1].from, grams)
    }
  }

  rate_is_in_range(low_of(cell), high, share, most)
  meal_has_sign_of_rate(grams, rate)
  if cell >> 16 > 0 { rate_is_positive(low_of(cell), high, share) }
  prove (at * cells_per_band + warmth) / cells_per_band == at
  prove appetite.leaps.size == appetite.bands.size and 1.0 <= appetite.leaps[first] <= 4.0
  prove leap_for(most * rate_unit * band.gain) <= appetite.leaps[first]
  if rate >= 0.0 {
    growth_is_within_leap(grams, rate, most, band.gain, appetite.leaps[first])
  }
}

pub proof fn bands_rise(appetite: Appetite, lighter: F32, heavier: F32) {
  require lighter <= heavier
  claim appetite.band_of(lighter) <= appetite.band_of(heavier)
}

pub proof fn leaps_are_in_range(appetite: Appetite, band: Size) {
  require band < appetite.bands.size
  claim band < appetite.leaps.size and 1.0 <= appetite.leaps[band] <= 4.0
}
