// How much a fish eats and gains in a day, by its weight and the sea's temperature.
import ./pen { Grams }
import ./sea { Celsius, Warmth }

// A day's feed, as a percentage of the fish's weight.
pub type Percent = F64 where 0.0 <= it <= 25.0

// The feed conversion ratio: grams of feed for each gram gained.
pub type Conversion = F64 where 0.1 <= it <= 100.0

// One line of the feed supplier's table, with a percentage for each temperature.
pub data Row { grams: Grams, conversion: Conversion, percents: List<Percent> }

// The weights from one row of the table up to the next.
pub data Band {
  from: F32,
  // 1 over the band's width, or 0 below the first row and above the last.
  per_gram: F32,
  // Grams gained for each gram eaten.
  gain: F32 where 0.0 < it <= 10.0,
}

// A rate of 1 is this share of a fish's weight. That makes a table's hundredths of a percent exact,
// and lets 25% fit in 16 bits.
pub const rate_unit: F32 = 0.000_004

pub const cells_per_band = 421

pub type Appetite {
  pub readonly bands: List<Band>,
  // A cell for each band and Warmth. Its low half is the rate at the band's lightest weight, and
  // its high half is the rate at its heaviest, so that a lane needs only one lookup a day.
  pub readonly cells: List<u32>,
  // The same cells as floats: the rate at the lightest weight, and how much it rises by the
  // heaviest.
  pub readonly lows: List<F32>,
  pub readonly rises: List<F32>,
  // For each band, a factor that no fish in it or above it grows by in one day.
  pub readonly leaps: List<F32>,
  // Whether some band's rate falls to nothing, so that rounding could make a meal negative.
  pub readonly may_round_below_zero: Bool,
}
  where bands.size > 0,
    cells.size == bands.size * cells_per_band,
    every j in 0..bands.size {
      every i in 0..j { bands[i].from <= bands[j].from }
    }

pub table TableError      | message: Str {
  empty                   | "the table needs at least one weight and one temperature"
  temperatures_not_rising | "the temperatures have to rise from left to right"
  weights_not_rising      | "the weights have to rise from top to bottom"
}

// Between a table's rows and columns the rate is interpolated. Beyond them, the edge holds.
pub fn Appetite.new(temperatures: [Celsius], rows: [Row]) -> Appetite {
  require rows.all(row => row.percents.size == temperatures.size)

  if rows.is_empty() or temperatures.is_empty() { fail TableError.empty }
  for i in 1..temperatures.size {
    if temperatures[i] <= temperatures[i - 1] { fail TableError.temperatures_not_rising }
  }

  for i in 1..rows.size {
    if rows[i].grams <= rows[i - 1].grams { fail TableError.weights_not_rising }
  }

  var bands = List<Band>(), cells = List<u32>()
  for i in 0..=rows.size {
    lighter = rows[max(i - 1, 0)]
    heavier = rows[min(i, rows.size - 1)]
    bands.push(Band {
      from: if i == 0 { 0.0 } else { lighter.grams },
      per_gram: if 0 < i < rows.size { 1.0 / (heavier.grams - lighter.grams) } else { 0.0 },
      gain: F32(1.0 / lighter.conversion),
    })

    for warmth in 0..cells_per_band {
      celsius = sea.celsius(Warmth(warmth))
      low = rate_of(percent_at(temperatures, lighter.percents, celsius))
      high = rate_of(percent_at(temperatures, heavier.percents, celsius))
      cells.push(low | (high << 16))
    }
  }

  may_round_below_zero = cells.any(cell => cell != 0 and cell >> 16 == 0)
  lows = cells.map(cell => F32(cell & 0xffff))
  rises = cells.map(cell => F32(cell >> 16) - F32(cell & 0xffff))
  Appetite { bands, cells, lows, rises, leaps: leaps_of(bands, cells), may_round_below_zero }
}

// The margins are many times what rounding can add.
fn leaps_of(bands: [Band], cells: [u32]) -> List<F32> {
  var leaps = List.filled(bands.size, F32(0)), share = F32(0)
  for at, band in reverse bands {
    var rate: u32 = 0
    for cell in cells.chunk(at, cells_per_band) { rate = max(rate, max(cell & 0xffff, cell >> 16)) }
    share = max(share, F32(rate) * rate_unit * band.gain)
    leaps[at] = 1.000_001 + 1.001 * share
  }

  leaps
}

fn percent_at(temperatures: [Celsius], percents: [Percent], celsius: F64) -> F64 {
  warmer =
    temperatures.find_where(column => column > celsius) else return percents[percents.size - 1]
  if warmer == 0 { return percents[0] }

  colder = warmer - 1
  share = (celsius - temperatures[colder]) / (temperatures[warmer] - temperatures[colder])
  percents[colder] + (percents[warmer] - percents[colder]) * share
}

fn rate_of(percent: F64) -> u32 {
  u32((percent * 2500.0).round().to_int(0, 0xffff) else panic("25% fits in 16 bits"))
}

// Returns the position of the band that has this weight.
pub fn Appetite.band_of(self, grams: F32) -> Size {
  claim result < @bands.size
  claim every at in 1..@bands.size { (at <= result) == (grams >= @bands[at].from) }

  var band: Size = 0
  while band + 1 < @bands.size and grams >= @bands[band + 1].from { band += 1 }
  band
}

// Returns the grams that a fish of this weight eats in a day.
pub fn Appetite.meal(self, grams: F32, warmth: Warmth) -> F32 {
  claim result >= 0.0

  at = @band_of(grams)
  band = @bands[at]
  cell = @cells[at * cells_per_band + warmth]
  low = F32(i32(cell & 0xffff))
  high = F32(i32(cell >> 16))
  meal = grams * rate_unit * (low + (high - low) * ((grams - band.from) * band.per_gram))

  // Rounding may pass 0 at the end of a band whose rate falls to nothing.
  if meal > 0.0 { meal } else { 0.0 }
}
