// Grows one pen through 32 possible years at once, with a year in each SIMD lane.
import cpu/simd
import ./appetite { Appetite, cells_per_band, rate_unit }
import ./plain
import ./sea { Warmth }

// Each day waits on the last one's weight, so it takes several vectors to keep a core busy.
// This was faster than 16 or 64.
pub const width = 32

// The fields of `plain.Fish`, with an item for each lane.
pub data Lanes {
  grams: [F32; width],
  growing_days: [u32; width] = [0; width],
  eaten: [F32; width] = [0.0; width],
}

pub fn Lanes.new(grams: F32) -> Lanes { Lanes { grams: [grams; width] } }

pub fn Lanes.fish(self, lane: Size) -> plain.Fish {
  require lane < width

  plain.Fish { grams: @grams[lane], growing_days: @growing_days[lane], eaten: @eaten[lane] }
}

// Returns a band that every lane has reached. It's usually the first lane's, or the one below.
inline fn lowest_band(appetite: Appetite, grams: [F32; width]) -> Size {
  var at = appetite.band_of(grams[0])
  while at > 0 {
    from = appetite.bands[at].from
    var any_below: u32 = 0
    for k in 0..width {
      any_below |= if grams[k] >= from { 0 } else { 1 }
    }

    if any_below == 0 { break }
    at -= 1
  }

  at
}

// `mouths` has the number of fish to feed on each day, and `sea` has that day's temperatures.
pub simd fn Lanes.grow(
  edit self,
  appetite: Appetite,
  harvest_grams: F32,
  mouths: [F32],
  sea: [[Warmth; width]],
) {
  require sea.size == mouths.size
  tested claim every lane in 0..width {
    identical(
      @fish(lane),
      plain.grow((old self).fish(lane), appetite, harvest_grams, mouths, sea.map(day => day[lane])),
    )
  }

  simd.enable_gathers()
  bands = appetite.bands
  cells = appetite.cells

  // Fish never shrink, so no lane can be in a band below this one.
  first = lowest_band(appetite, @grams)
  var grams = @grams, growing_days = @growing_days, eaten = @eaten
  for day, warmth in sea {
    for k in 0..width {
      growing_days[k] +%= if grams[k] < harvest_grams { 1 } else { 0 }
    }

    fish = mouths[day]
    if fish == 0.0 { continue }

    // One pen's weights are close together, so this loop ends within a few bands.
    var from = [bands[first].from; width], per_gram = [bands[first].per_gram; width]
    var gain = [F32(bands[first].gain); width], row = [u32(first * cells_per_band); width]
    for at in first + 1..bands.size {
      band = bands[at]
      var any_reached: u32 = 0
      for k in 0..width {
        any_reached |= if grams[k] >= band.from { 1 } else { 0 }
      }

      if any_reached == 0 { break }

      band_row = u32(at * cells_per_band)
      for k in 0..width {
        has_reached = grams[k] >= band.from
        from[k] = if has_reached { band.from } else { from[k] }
        per_gram[k] = if has_reached { band.per_gram } else { per_gram[k] }
        gain[k] = if has_reached { band.gain } else { gain[k] }
        row[k] = if has_reached { band_row } else { row[k] }
      }
    }

    var cell = [u32(0); width]
    for k in 0..width { cell[k] = cells[Int(row[k] +% warmth[k])] }
    for k in 0..width {
      low = F32(i32(cell[k] & 0xffff))
      high = F32(i32(cell[k] >> 16))
      wanted = grams[k] * rate_unit * (low + (high - low) * ((grams[k] - from[k]) * per_gram[k]))
      meal = if wanted > 0.0 { wanted } else { 0.0 }
      is_growing = grams[k] < harvest_grams
      eaten[k] = if is_growing { eaten[k] + meal * fish } else { eaten[k] }
      grams[k] = if is_growing { grams[k] + meal * gain[k] } else { grams[k] }
    }
  }

  self = Lanes { grams, growing_days, eaten }
}
