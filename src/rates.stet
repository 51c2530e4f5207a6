// Looks up the appetite table for a batch of years. All the pens have the same sea, so those whose
// fish are in the same band can share one lookup.
import cpu/simd
import ./appetite { Appetite, cells_per_band, low_of, rise_of }
import ./rows { Row, lanes, vectors }
import ./sea { Warmth }

// Longer spans would fit in one or two bands less often, and crowd the first-level cache.
pub const max_days = 4

// The pens come in order of weight, so only two neighboring bands are in use at a time.
const slots = 2

// Each lane's rate at a band's lightest weight, and how much that rises by its heaviest.
pub data Rates { low: Row<F32>, rise: Row<F32> }

// A few days of a batch's sea, with the rates that have been looked up for them.
pub type Span {
  pub readonly days: Int where 0 <= it <= max_days = 0,
  // Each lane's Warmth is its step above the first of the day's window.
  steps: [Row<u32>; max_days] = [[[0; lanes]; vectors]; max_days],
  rates: [[Rates; max_days]; slots] =
    [[Rates { low: [[0.0; lanes]; vectors], rise: [[0.0; lanes]; vectors] }; max_days]; slots],
  windows: [Window; max_days] = [Window { first: 0, last_step: 0 }; max_days],
  bands: [Size?; slots] = [none; slots],
}
  claim every day in 0..@days { fits(@steps[day], @windows[day]) }

// The cells of a band that one day's temperatures fall in.
data Window { first: u32, last_step: u32 }

// A window of up to this many cells fits in registers, where a lookup is much faster than a gather.
const widest_window = 64

spec fn fits(steps: Row<u32>, window: Window) -> Bool {
  window.first + widest_window <= cells_per_band
    and window.first + window.last_step < cells_per_band
    and are_below(steps, window.last_step + 1)
}

spec fn are_below(steps: Row<u32>, end: Int) -> Bool {
  every v in 0..vectors {
    every k in 0..lanes { steps[v][k] < end }
  }
}

// One lane's temperature on one of the days.
pub spec fn Span.warmth_in(self, day: Int, v: Int, k: Int) -> Warmth {
  require 0 <= day < @days, 0 <= v < vectors, 0 <= k < lanes

  Warmth(@steps[day][v][k] + @windows[day].first)
}

pub spec fn Span.year(self, v: Int, k: Int) -> [Warmth] {
  require 0 <= v < vectors, 0 <= k < lanes
  claim result.size == @days and every day in 0..@days { result[day] == @warmth_in(day, v, k) }

  range_list(0, @days).map(day => @warmth_in(day, v, k))
}

pub spec fn Span.has_looked_up(self, band: Int) -> Bool {
  band >= 0 and @bands[band % slots] == band
}

pub spec fn Span.has_no_rates(self) -> Bool { @bands[0] is none and @bands[1] is none }

// Whether the rates that have been looked up are those of this table.
pub spec fn Span.is_for(self, appetite: Appetite) -> Bool {
  every slot in 0..slots {
    if @bands[slot] is some(band) {
      every day in 0..@days {
        are_rates(
          @rates[slot][day],
          appetite.cells,
          band * cells_per_band + @windows[day].first,
          @steps[day],
        )
      }
    }
  }
}

// Whether each lane has the rates of the cell that's its step above `first`.
spec fn are_rates(rates: Rates, cells: [u32], first: Int, steps: Row<u32>) -> Bool {
  every v in 0..vectors {
    every k in 0..lanes { rates.has_cell(v, k, cells, first + steps[v][k]) }
  }
}

pub spec fn Rates.has_cell(self, v: Int, k: Int, cells: [u32], at: Int) -> Bool {
  require 0 <= v < vectors, 0 <= k < lanes

  0 <= at < cells.size
    and identical(@low[v][k], low_of(cells[at]))
    and identical(@rise[v][k], rise_of(cells[at]))
}

pub spec fn have_same_sea(a: Span, b: Span) -> Bool {
  a.days == b.days and identical(a.steps, b.steps) and identical(a.windows, b.windows)
}

pub fn Span.new() -> Span { Span {} }

pub inline fn Span.clear(edit self) {
  claim @days == 0 and @has_no_rates()

  @days = 0
  @bands = [none; slots]
}

pub inline fn Span.add_day(edit self, warmth: Row<Warmth>) {
  require @days < max_days

  // Rates that were looked up earlier would lack this day.
  proved require @has_no_rates()
  claim @has_no_rates() and @days == old @days + 1
  claim every day in 0..@days {
    every v in 0..vectors {
      every k in 0..lanes {
        @warmth_in(day, v, k)
          == if day == old @days { warmth[v][k] } else { (old self).warmth_in(day, v, k) }
      }
    }
  }

  coldest: u32 = rows.fold(warmth, (a, b) => min(a, b))
  first = min(coldest, cells_per_band - widest_window)
  @windows[@days] = Window { first, last_step: rows.fold(warmth, (a, b) => max(a, b)) - first }
  set_steps(edit @steps[@days], warmth, first)
  @days += 1
}

inline fn set_steps(edit steps: Row<u32>, warmth: Row<Warmth>, first: u32) {
  claim every v in 0..vectors {
    every k in 0..lanes { steps[v][k] == warmth[v][k] -% first }
  }

  // No lane is colder than `first`, so this never wraps.
  for v in 0..vectors {
    for k in 0..lanes { steps[v][k] = warmth[v][k] -% first }
  }
}

// Returns the temperatures of one of the row's vectors.
pub inline fn Span.warmth(self, day: Size, v: Size) -> [Warmth; lanes] {
  proved require day < @days and v < vectors
  claim every k in 0..lanes { result[k] == @warmth_in(day, v, k) }

  var warmth = [Warmth(0); lanes]
  for k in 0..lanes { warmth[k] = Warmth(@steps[day][v][k] + @windows[day].first) }
  warmth
}

// It keeps the rates of the band on either side.
pub inline fn Span.look_up(edit self, appetite: Appetite, band: Size) {
  proved require @is_for(appetite)
  claim @is_for(appetite) and @has_looked_up(band) and have_same_sea(self, old self)
  claim if (old self).has_looked_up(band - 1) { @has_looked_up(band - 1) }

  if @bands[band % slots] != band {
    fill_slot(edit @rates[band % slots], appetite, band, @windows[..@days], @steps)
    @bands[band % slots] = band
  }
}

pub inline fn Span.rates_of(self, band: Size, day: Size) -> read Rates {
  proved require @has_looked_up(band)
  claim identical(result, @rates_in(band, day))

  @rates[band % slots][day]
}

pub spec fn Span.rates_in(self, band: Size, day: Size) -> Rates {
  require day < max_days

  @rates[band % slots][day]
}

// A slot holds the band that's asked for.
pub proof fn rates_are_the_bands(span: Span, appetite: Appetite, band: Size, day: Size) {
  require span.is_for(appetite), span.has_looked_up(band), day < span.days
  claim every v in 0..vectors {
    every k in 0..lanes {
      span.rates_in(band, day)
        .has_cell(v, k, appetite.cells, band * cells_per_band + span.warmth_in(day, v, k))
    }
  }
}

simd fn fill_slot(
  edit slot: [Rates; max_days],
  appetite: Appetite,
  band: Size,
  windows: [Window],
  steps: [Row<u32>; max_days],
) {
  require windows.size <= max_days
  proved require every day, window in windows { fits(steps[day], window) }
  claim every day, window in windows {
    are_rates(slot[day], appetite.cells, band * cells_per_band + window.first, steps[day])
  }

  for day, window in windows {
    first = band * cells_per_band + window.first
    if window.last_step < 32 {
      shuffle<0>(edit slot[day], appetite, first, steps[day])
    } else if window.last_step < 48 {
      shuffle<16>(edit slot[day], appetite, first, steps[day])
    } else if window.last_step < widest_window {
      shuffle<32>(edit slot[day], appetite, first, steps[day])
    } else {
      gather(edit slot[day], appetite.cells, first, steps[day])
    }
  }
}

inline fn shuffle<more>(edit rates: Rates, appetite: Appetite, first: Size, steps: Row<u32>) {
  proved require are_below(steps, 32 + more)
  claim are_rates(rates, appetite.cells, first, steps)

  (lows, rises) = (appetite.lows[..], appetite.rises[..])
  (near_lows, far_lows) = (cells_at<32>(lows, first), cells_at<more>(lows, first + 32))
  (near_rises, far_rises) = (cells_at<32>(rises, first), cells_at<more>(rises, first + 32))

  for v in 0..vectors {
    at = copy steps[v]
    rates.low[v] = cells_of(near_lows, far_lows, at)
    rates.rise[v] = cells_of(near_rises, far_rises, at)
  }
}

inline fn cells_at<n>(cells: [F32], first: Size) -> [F32; n] {
  require first + n <= cells.size
  claim every k in 0..n { identical(result[k], cells[first + k]) }

  var part = [F32(0); n]
  for k in 0..n { part[k] = cells[first + k] }
  part
}

inline fn cells_of<more>(near: [F32; 32], far: [F32; more], steps: [u32; lanes]) -> [F32; lanes] {
  claim every k in 0..lanes { identical(result[k], cell_of(near, far, steps[k])) }

  var cells = [F32(0); lanes]
  for k in 0..lanes { cells[k] = cell_of(near, far, steps[k]) }
  cells
}

inline fn cell_of<more>(near: [F32; 32], far: [F32; more], step: u32) -> F32 {
  cold = near[Int(step % 32)]
  if more == 0 { return cold }

  warm = far[Int(step % u32(more))]
  if step >= 32 { warm } else { cold }
}

simd fn gather(edit rates: Rates, cells: [u32], first: Size, steps: Row<u32>) {
  claim are_rates(rates, cells, first, steps)

  simd.enable_gathers()
  window = cells[first..]
  for v in 0..vectors {
    invariant every done in 0..v {
      every k in 0..lanes { rates.has_cell(done, k, cells, first + steps[done][k]) }
    }

    var found = [u32(0); lanes], low = [F32(0); lanes], rise = [F32(0); lanes]
    for k in 0..lanes { found[k] = window[Int(steps[v][k])] }
    for k in 0..lanes { low[k] = low_of(found[k]) }
    for k in 0..lanes { rise[k] = rise_of(found[k]) }
    rates.low[v] = low
    rates.rise[v] = rise
  }
}
