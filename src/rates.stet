// Looks up the appetite table for a batch of years. All the pens have the same sea, so those whose
// fish are in the same band can share one lookup.
import cpu/simd
import ./appetite { Appetite, cells_per_band }
import ./rows { Row, lanes, vectors }
import ./sea { Warmth }

// Longer spells would fit in one or two bands less often, and crowd the first-level cache.
pub const max_days = 4

// The pens come in order of weight, so only two neighboring bands are in use at a time.
const slots = 2

// Each lane's rate at a band's lightest weight, and how much that rises by its heaviest.
pub data Rates { low: Row<F32>, rise: Row<F32> }

// A few days of a batch's sea, with the rates that have been looked up for them.
pub type Spell {
  pub readonly days: Int where 0 <= it <= max_days = 0,
  // Each lane's Warmth is its step above the first of the day's window.
  steps: [Row<u32>; max_days] = [[[0; lanes]; vectors]; max_days],
  rates: [[Rates; max_days]; slots] =
    [[Rates { low: [[0.0; lanes]; vectors], rise: [[0.0; lanes]; vectors] }; max_days]; slots],
  windows: [Window; max_days] = [Window { first: 0, last_step: 0 }; max_days],
  bands: [Size?; slots] = [none; slots],
}

// The cells of a band that one day's temperatures fall in.
data Window { first: u32, last_step: u32 }

// A window of up to this many cells fits in registers, where a lookup is much faster than a gather.
const widest_window = 64

pub fn Spell.new() -> Spell { Spell {} }

pub inline fn Spell.clear(edit self) {
  @days = 0
  @bands = [none; slots]
}

pub inline fn Spell.add_day(edit self, warmth: Row<Warmth>) {
  require @days < max_days

  coldest: u32 = rows.fold(warmth, (a, b) => min(a, b))
  first = min(coldest, cells_per_band - widest_window)
  @windows[@days] = Window { first, last_step: rows.fold(warmth, (a, b) => max(a, b)) - first }

  // No lane is colder than `first`, so this never wraps.
  for v in 0..vectors {
    for k in 0..lanes { @steps[@days][v][k] = warmth[v][k] -% first }
  }

  @days += 1
}

// Returns the temperatures of one of the row's vectors.
pub inline fn Spell.warmth(self, day: Size, v: Size) -> [Warmth; lanes] {
  var warmth = [Warmth(0); lanes]
  for k in 0..lanes { warmth[k] = Warmth(@steps[day][v][k] + @windows[day].first) }
  warmth
}

// Call this after the last `add_day`. It keeps the rates of the band on either side.
pub inline fn Spell.look_up(edit self, appetite: Appetite, band: Size) {
  if @bands[band % slots] != band { @fill_slot(appetite, band) }
}

// The band has to have been looked up.
pub inline fn Spell.rates_of(self, band: Size, day: Size) -> read Rates {
  @rates[band % slots][day]
}

simd fn Spell.fill_slot(edit self, appetite: Appetite, band: Size) {
  lows = appetite.lows.chunk(band, cells_per_band)
  rises = appetite.rises.chunk(band, cells_per_band)
  for day in 0..@days {
    Window { first, last_step } = @windows[day]
    edit rates = @rates[band % slots][day]
    if last_step < 32 {
      shuffle<0>(edit rates, lows[first..], rises[first..], @steps[day])
    } else if last_step < 48 {
      shuffle<16>(edit rates, lows[first..], rises[first..], @steps[day])
    } else if last_step < widest_window {
      shuffle<32>(edit rates, lows[first..], rises[first..], @steps[day])
    } else {
      gather(edit rates, appetite.cells.chunk(band, cells_per_band)[first..], @steps[day])
    }
  }

  @bands[band % slots] = band
}

// Every step has to be below 32 + `more`.
inline fn shuffle<more>(edit rates: Rates, lows: [F32], rises: [F32], steps: Row<u32>) {
  require lows.size >= widest_window, rises.size >= widest_window

  (near_lows, far_lows) = (cells_at<32>(lows, 0), cells_at<more>(lows, 32))
  (near_rises, far_rises) = (cells_at<32>(rises, 0), cells_at<more>(rises, 32))
  for v in 0..vectors {
    at = copy steps[v]
    for k in 0..lanes { rates.low[v][k] = cell_of(near_lows, far_lows, at[k]) }
    for k in 0..lanes { rates.rise[v][k] = cell_of(near_rises, far_rises, at[k]) }
  }
}

inline fn cells_at<n>(cells: [F32], first: Size) -> [F32; n] {
  require first + n <= cells.size

  var part = [F32(0); n]
  for k in 0..n { part[k] = cells[first + k] }
  part
}

inline fn cell_of<more>(near: [F32; 32], far: [F32; more], step: u32) -> F32 {
  cold = near[Int(step % 32)]
  if more == 0 { return cold }

  warm = far[Int(step % u32(more))]
  if step >= 32 { warm } else { cold }
}

simd fn gather(edit rates: Rates, cells: [u32], steps: Row<u32>) {
  simd.enable_gathers()
  for v in 0..vectors {
    var found = [u32(0); lanes]
    for k in 0..lanes { found[k] = cells[Int(steps[v][k])] }
    for k in 0..lanes { rates.low[v][k] = F32(i32(found[k] & 0xffff)) }
    for k in 0..lanes {
      rates.rise[v][k] = F32(i32(found[k] >> 16)) - rates.low[v][k]
    }
  }
}
