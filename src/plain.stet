// Grows one pen through one year, a day at a time. This is what a SIMD lane has to agree with, so
// change the rules of growth here first.
import ./appetite { Appetite }
import ./sea { Warmth }

pub data Fish {
  grams: F32,
  // The mornings on which the fish were still below their harvest weight.
  growing_days: u32 = 0,
  // Grams of feed, for the whole pen.
  eaten: F32 = 0.0,
}

// `mouths` has the number of fish to feed on each day, and `sea` has that day's temperature.
pub fn grow(
  start: Fish,
  appetite: Appetite,
  harvest_grams: F32,
  mouths: [F32],
  sea: [Warmth],
) -> Fish {
  require sea.size == mouths.size

  var fish = start
  for day, warmth in sea {
    fish = after_day(fish, appetite, harvest_grams, mouths[day], warmth)
  }

  fish
}

pub fn after_day(
  fish: Fish,
  appetite: Appetite,
  harvest_grams: F32,
  mouths: F32,
  warmth: Warmth,
) -> Fish {
  // Fish that have reached their harvest weight fast until they're harvested.
  if not (fish.grams < harvest_grams) { return fish }

  growing_days = fish.growing_days + 1
  if mouths == 0.0 { return Fish { ..fish, growing_days } }

  meal = appetite.meal(fish.grams, warmth)
  gain = appetite.bands[appetite.band_of(fish.grams)].gain
  Fish { grams: fish.grams + meal * gain, growing_days, eaten: fish.eaten + meal * mouths }
}
