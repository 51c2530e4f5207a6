// Grows one pen through 32 possible years at once, with a year in each SIMD lane, however far
// apart their weights are. src/batch.stet is faster where they're close.
import cpu/simd
import ./appetite { Appetite, cells_per_band, rate_unit }
import ./plain
import ./sea { Warmth }

// Each day waits on the last one's weight, so it takes several vectors to keep a core busy.
// This was faster than 16 or 64.
pub const years_at_once = 32

// The fields of `plain.Fish`, with an item for each lane.
pub data Lanes {
  grams: [F32; years_at_once],
  growing_days: [u32; years_at_once] = [0; years_at_once],
  eaten: [F32; years_at_once] = [0.0; years_at_once],
}

pub fn Lanes.new(grams: F32) -> Lanes { Lanes { grams: [grams; years_at_once] } }

pub fn Lanes.fish(self, lane: Size) -> plain.Fish {
  require lane < years_at_once

  plain.Fish { grams: @grams[lane], growing_days: @growing_days[lane], eaten: @eaten[lane] }
}

// `mouths` has the number of fish to feed on each day, and `sea` has that day's temperatures.
pub simd fn Lanes.grow(
  edit self,
  appetite: Appetite,
  harvest_grams: F32,
  mouths: [F32],
  sea: [[Warmth; years_at_once]],
) {
  require sea.size == mouths.size
  require every k in 0..years_at_once { Int(@growing_days[k]) + sea.size <= plain.max_days }

  // Each lane ends where a plain run of its year does, to the last bit.
  claim every lane in 0..years_at_once {
    identical(
      @fish(lane),
      plain.after_days(
        (old self).fish(lane),
        appetite,
        harvest_grams,
        mouths,
        year(sea, lane),
        sea.size,
      ),
    )
  }

  simd.enable_gathers()

  // Fish never shrink, so no lane will fall below this band.
  first = lowest_band(appetite, @grams)
  var lanes = self
  for day, warmth in sea {
    invariant every lane in 0..years_at_once {
      identical(
        lanes.fish(lane),
        plain.after_days(@fish(lane), appetite, harvest_grams, mouths, year(sea, lane), day),
      )
    }

    lanes = after_day(lanes, appetite, first, harvest_grams, mouths[day], warmth)
  }

  self = lanes
}

pub spec fn year(sea: [[Warmth; years_at_once]], lane: Int) -> [Warmth] {
  require 0 <= lane < years_at_once

  sea.map(day => day[lane])
}

spec fn has_reached(appetite: Appetite, grams: [F32; years_at_once], band: Int) -> Bool {
  band == 0
    or (0 < band < appetite.bands.size
      and every k in 0..years_at_once { grams[k] >= appetite.bands[band].from })
}

// Returns a band that every lane has reached. It's usually the first lane's, or the one below.
inline fn lowest_band(appetite: Appetite, grams: [F32; years_at_once]) -> Size {
  claim has_reached(appetite, grams, result)

  var at = appetite.band_of(grams[0])
  while at > 0 {
    from = appetite.bands[at].from
    var any_below: u32 = 0
    for k in 0..years_at_once {
      any_below |= if grams[k] >= from { 0 } else { 1 }
    }

    if any_below == 0 { break }
    at -= 1
  }

  at
}

inline fn after_day(
  lanes: Lanes,
  appetite: Appetite,
  first: Size,
  harvest_grams: F32,
  mouths: F32,
  warmth: [Warmth; years_at_once],
) -> Lanes {
  proved require has_reached(appetite, lanes.grams, first)
  proved require every k in 0..years_at_once { lanes.growing_days[k] < plain.max_days }
  claim has_reached(appetite, result.grams, first)
  claim every lane in 0..years_at_once {
    identical(
      result.fish(lane),
      plain.after_day(lanes.fish(lane), appetite, harvest_grams, mouths, warmth[lane]),
    )
  }

  var next = lanes
  for k in 0..years_at_once {
    next.growing_days[k] +%= if lanes.grams[k] < harvest_grams { 1 } else { 0 }
  }

  if mouths == 0.0 { return next }

  bands = bands_of(appetite, first, lanes.grams)
  meals = meals_of(appetite, bands, lanes.grams, warmth)
  for k in 0..years_at_once {
    grams = lanes.grams[k]
    is_growing = grams < harvest_grams
    next.eaten[k] = if is_growing { lanes.eaten[k] + meals[k] * mouths } else { lanes.eaten[k] }
    next.grams[k] = if is_growing { grams + meals[k] * bands.gain[k] } else { grams }
  }

  next
}

inline fn meals_of(
  appetite: Appetite,
  bands: Bands,
  grams: [F32; years_at_once],
  warmth: [Warmth; years_at_once],
) -> [F32; years_at_once] {
  proved require every k in 0..years_at_once {
    is_band(bands, k, appetite, appetite.band_of(grams[k]))
  }

  claim every k in 0..years_at_once { identical(result[k], appetite.meal(grams[k], warmth[k])) }

  var cells = [u32(0); years_at_once], meals = [F32(0); years_at_once]
  for k in 0..years_at_once { cells[k] = appetite.cells[Int(bands.row[k]) + warmth[k]] }

  for k in 0..years_at_once {
    low = F32(i32(cells[k] & 0xffff))
    high = F32(i32(cells[k] >> 16))
    share = (grams[k] - bands.from[k]) * bands.per_gram[k]
    meal = grams[k] * rate_unit * (low + (high - low) * share)
    meals[k] = if meal > 0.0 { meal } else { 0.0 }
  }

  meals
}

// The fields of each lane's `Band`, and where its cells start.
data Bands {
  from: [F32; years_at_once],
  per_gram: [F32; years_at_once],
  gain: [F32; years_at_once],
  row: [u32; years_at_once],
}

spec fn is_band(bands: Bands, lane: Int, appetite: Appetite, at: Int) -> Bool {
  require 0 <= lane < years_at_once, 0 <= at < appetite.bands.size

  identical(bands.from[lane], appetite.bands[at].from)
    and identical(bands.per_gram[lane], appetite.bands[at].per_gram)
    and identical(bands.gain[lane], appetite.bands[at].gain)
    and bands.row[lane] == at * cells_per_band
}

// One pen's weights are close together, so trying the bands from `first` up beats gathering them.
inline fn bands_of(appetite: Appetite, first: Size, grams: [F32; years_at_once]) -> Bands {
  proved require has_reached(appetite, grams, first)
  claim every k in 0..years_at_once { is_band(result, k, appetite, appetite.band_of(grams[k])) }

  lowest = appetite.bands[first]
  var bands = Bands {
    from: [lowest.from; years_at_once],
    per_gram: [lowest.per_gram; years_at_once],
    gain: [F32(lowest.gain); years_at_once],
    row: [u32(first * cells_per_band); years_at_once],
  }

  for at in first + 1..appetite.bands.size {
    invariant every k in 0..years_at_once {
      is_band(bands, k, appetite, min(appetite.band_of(grams[k]), at - 1))
    }

    band = appetite.bands[at]
    var any_reached: u32 = 0
    for k in 0..years_at_once {
      any_reached |= if grams[k] >= band.from { 1 } else { 0 }
    }

    if any_reached == 0 { break }

    row = u32(at * cells_per_band)
    for k in 0..years_at_once {
      is_in = grams[k] >= band.from
      bands.from[k] = if is_in { band.from } else { bands.from[k] }
      bands.per_gram[k] = if is_in { band.per_gram } else { bands.per_gram[k] }
      bands.gain[k] = if is_in { band.gain } else { bands.gain[k] }
      bands.row[k] = if is_in { row } else { bands.row[k] }
    }
  }

  bands
}
