// Grows one pen through one year, a day at a time. This is what a SIMD lane has to agree with, so
// change the rules of growth here first.
import ./appetite { Appetite }
import ./sea { Warmth }

// The most that `growing_days` can count.
pub const max_days = 0xffff_ffff

// Stands for the harvest weight while that doesn't apply. A forecast is refused for too much feed
// long before a fish gets here. It's finite so that a day's growth can't overflow.
pub const no_harvest_weight: F32 = 1e30

// The weight at which fish stop eating.
pub type HarvestWeight = F32 where 1.0 <= it <= no_harvest_weight

pub data Fish {
  grams: F32,
  // The mornings on which the fish were still below their harvest weight.
  growing_days: u32 = 0,
  // Grams of feed, for the whole pen.
  eaten: F32 = 0.0,
}

// `mouths` has the number of fish to feed on each day, and `sea` has that day's temperature.
pub fn grow(
  start: Fish,
  appetite: Appetite,
  harvest_grams: F32,
  mouths: [F32],
  sea: [Warmth],
) -> Fish {
  require sea.size == mouths.size, start.growing_days + sea.size <= max_days
  claim identical(result, after_days(start, appetite, harvest_grams, mouths, sea, sea.size))

  // So a pellet that fits a pen's fish today will fit them tomorrow.
  claim if start.grams >= 0.0 { result.grams >= start.grams }

  var fish = start
  for day, warmth in sea {
    fish = after_day(fish, appetite, harvest_grams, mouths[day], warmth)
  }

  fish
}

// What `grow` has after its first `days` days.
pub spec fn after_days(
  start: Fish,
  appetite: Appetite,
  harvest_grams: F32,
  mouths: [F32],
  sea: [Warmth],
  days: Int,
) -> Fish {
  require 0 <= days <= sea.size, sea.size == mouths.size, start.growing_days + days <= max_days
  claim result.growing_days <= start.growing_days + days
  claim if start.grams >= 0.0 { result.grams >= start.grams }

  if days == 0 { return start }
  before = after_days(start, appetite, harvest_grams, mouths, sea, days - 1)
  after_day(before, appetite, harvest_grams, mouths[days - 1], sea[days - 1])
}

pub fn after_day(
  fish: Fish,
  appetite: Appetite,
  harvest_grams: F32,
  mouths: F32,
  warmth: Warmth,
) -> Fish {
  require fish.growing_days < max_days
  claim never panics
  claim terminates
  claim if fish.grams >= 0.0 { result.grams >= fish.grams }

  // Fasting fish eat nothing, whether it's for a handling or for harvest.
  claim if mouths == 0.0 or fish.grams >= harvest_grams {
    identical(result.eaten, fish.eaten) and identical(result.grams, fish.grams)
  }

  // Fish that have reached their harvest weight fast until they're harvested.
  if not (fish.grams < harvest_grams) { return fish }

  growing_days = fish.growing_days + 1
  if mouths == 0.0 { return Fish { ..fish, growing_days } }

  meal = appetite.meal(fish.grams, warmth)
  gain = appetite.bands[appetite.band_of(fish.grams)].gain
  Fish { grams: fish.grams + meal * gain, growing_days, eaten: fish.eaten + meal * mouths }
}

// The most fish that a pen can have.
pub const most_mouths: F32 = 1e9

pub spec fn are_counts(mouths: [F32]) -> Bool {
  every count in mouths { 0.0 <= count <= most_mouths }
}

// It isn't negative, -0 or NaN, so adding an empty meal leaves it as it is.
pub spec fn is_amount(grams: F32) -> Bool { grams > 0.0 or identical(grams, 0.0) }

pub spec fn Fish.is_sound(self) -> Bool { @grams >= 1.0 and is_amount(@eaten) }

pub proof fn day_keeps_sound(
  fish: Fish,
  appetite: Appetite,
  harvest_grams: F32,
  mouths: F32,
  warmth: Warmth,
) {
  require fish.growing_days < max_days, fish.is_sound(), 0.0 <= mouths <= most_mouths
  claim after_day(fish, appetite, harvest_grams, mouths, warmth).is_sound()
}

pub proof fn stays_sound(
  start: Fish,
  appetite: Appetite,
  harvest_grams: F32,
  mouths: [F32],
  sea: [Warmth],
  days: Int,
) {
  require 0 <= days <= sea.size, sea.size == mouths.size, start.growing_days + days <= max_days
  require start.is_sound(), are_counts(mouths)
  claim after_days(start, appetite, harvest_grams, mouths, sea, days).is_sound()

  if days > 0 {
    stays_sound(start, appetite, harvest_grams, mouths, sea, days - 1)
    spec before = after_days(start, appetite, harvest_grams, mouths, sea, days - 1)
    day_keeps_sound(before, appetite, harvest_grams, mouths[days - 1], sea[days - 1])
  }
}

// Fish that have their harvest weight are never fed again.
pub proof fn grown_fish_fast(
  start: Fish,
  appetite: Appetite,
  harvest_grams: F32,
  mouths: [F32],
  sea: [Warmth],
  days: Int,
) {
  require 0 <= days <= sea.size, sea.size == mouths.size, start.growing_days + days <= max_days
  require start.grams >= harvest_grams
  claim identical(after_days(start, appetite, harvest_grams, mouths, sea, days), start)

  if days > 0 {
    grown_fish_fast(start, appetite, harvest_grams, mouths, sea, days - 1)
  }
}

// Every morning is a day of growth until the fish have their harvest weight.
pub proof fn counts_every_morning(
  start: Fish,
  appetite: Appetite,
  harvest_grams: F32,
  mouths: [F32],
  sea: [Warmth],
  days: Int,
) {
  require 0 <= days <= sea.size, sea.size == mouths.size, start.growing_days + days <= max_days

  spec end = after_days(start, appetite, harvest_grams, mouths, sea, days)
  claim if end.grams < harvest_grams { end.growing_days == start.growing_days + days }

  if days > 0 {
    counts_every_morning(start, appetite, harvest_grams, mouths, sea, days - 1)
  }
}
