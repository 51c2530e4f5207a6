// Why rounding can't take a day's growth past a leap, or a rate below zero.
part of appetite

proof fn share_is_in_range(from: F32, next: F32, grams: F32) {
  require 1.0 <= from <= grams, grams < next, next <= 100_000.0, next - from >= narrowest_band
  claim 0.0 <= (grams - from) * (1.0 / (next - from)) <= 1.000_001
}

proof fn rate_is_positive(low: F32, high: F32, share: F32) {
  require 0.0 <= low <= 65_535.0, 1.0 <= high <= 65_535.0, 0.0 <= share <= 1.000_001
  claim low + (high - low) * share >= 0.0

  if high >= low {
    prove (high - low) * share >= 0.0
  } else {
    prove (high - low) * share >= (high - low) * 1.000_001
    prove low + (high - low) * 1.000_001 >= 0.0
  }
}

proof fn rate_is_in_range(low: F32, high: F32, share: F32, most: F32) {
  require 0.0 <= low <= most, 0.0 <= high <= most, most <= 65_535.0, 0.0 <= share <= 1.000_001
  claim -100_000.0 <= low + (high - low) * share <= most * 1.000_01 + 0.000_001
}

proof fn leap_rises_with_rate(less: u32, more: u32, gain: F32) {
  require less <= more <= 0xffff, 0.0 < gain <= 10.0
  claim leap_for(F32(less) * rate_unit * gain) <= leap_for(F32(more) * rate_unit * gain)
}

proof fn growth_is_within_leap(grams: F32, rate: F32, most: F32, gain: F32, leap: F32) {
  require 1.0 <= grams <= no_harvest_weight, 0.0 < gain <= 10.0
  require 0.0 <= most <= 65_535.0, 0.0 <= rate <= most * 1.000_01 + 0.000_001
  require leap_for(most * rate_unit * gain) <= leap <= 4.0
  claim grams + grams * rate_unit * rate * gain <= grams * leap
}

proof fn meal_has_sign_of_rate(grams: F32, rate: F32) {
  require 1.0 <= grams <= no_harvest_weight, -100_000.0 <= rate <= 100_000.0
  claim if rate >= 0.0 { grams * rate_unit * rate >= 0.0 }
  claim if rate <= 0.0 { grams * rate_unit * rate <= 0.0 }
}
