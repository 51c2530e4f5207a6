// Why the loops that do less than a plain day still give its result.
part of batch

// The most that a fish can weigh after some days.
spec fn reach(heaviest: F32, leap: F32, days: Int) -> F32 {
  if days <= 0 { heaviest } else { reach(heaviest, leap, days - 1) * leap }
}

proof fn reach_rises(heaviest: F32, leap: F32, fewer: Int, more: Int) {
  require 1.0 <= heaviest, 1.0 <= leap <= 4.0, 0 <= fewer <= more
  claim heaviest <= reach(heaviest, leap, fewer) <= reach(heaviest, leap, more)

  if more > 0 {
    reach_rises(heaviest, leap, min(fewer, more - 1), more - 1)
    scaling_keeps_weights_in_order(1.0, reach(heaviest, leap, more - 1), leap)
  }
}

proof fn scaling_keeps_weights_in_order(less: F32, more: F32, leap: F32) {
  require 0.0 <= less <= more, 1.0 <= leap <= 4.0
  claim less * leap <= more * leap and more <= more * leap
}

proof fn day_stays_in_reach(
  fish: Fish,
  appetite: Appetite,
  harvest_grams: HarvestWeight,
  mouths: F32,
  warmth: Warmth,
  band: Size,
  most: F32,
) {
  require fish.growing_days < plain.max_days, 1.0 <= fish.grams <= most
  require band <= appetite.band_of(fish.grams)
  require band < appetite.leaps.size, 1.0 <= appetite.leaps[band] <= 4.0
  claim plain.after_day(fish, appetite, harvest_grams, mouths, warmth).grams
    <= most * appetite.leaps[band]

  scaling_keeps_weights_in_order(fish.grams, most, appetite.leaps[band])
  if fish.grams < harvest_grams { tables.meal_is_bounded(appetite, band, fish.grams, warmth) }
}

proof fn run_stays_in_reach(
  start: Fish,
  appetite: Appetite,
  harvest_grams: HarvestWeight,
  mouths: [F32],
  sea: [Warmth],
  days: Int,
  range: Range,
) {
  require 0 <= days <= sea.size,
    sea.size == mouths.size,
    start.growing_days + days <= plain.max_days
  require range.has(start.grams, appetite)
  require range.band < appetite.leaps.size, 1.0 <= appetite.leaps[range.band] <= 4.0
  claim plain.after_days(start, appetite, harvest_grams, mouths, sea, days).grams
    <= reach(range.heaviest, appetite.leaps[range.band], days)

  if days > 0 {
    run_stays_in_reach(start, appetite, harvest_grams, mouths, sea, days - 1, range)
    spec before = plain.after_days(start, appetite, harvest_grams, mouths, sea, days - 1)
    spec most = reach(range.heaviest, appetite.leaps[range.band], days - 1)
    day_stays_in_reach(
      before,
      appetite,
      harvest_grams,
      mouths[days - 1],
      sea[days - 1],
      range.band,
      most,
    )
  }
}

// Whether the loop that's chosen for a span is right for a fish on one of its mornings.
spec fn suits(fish: Fish, appetite: Appetite, harvest_grams: F32, choice: Loop) -> Bool {
  fish.is_sound()
    and choice.band <= appetite.band_of(fish.grams)
    and (fish.grams >= harvest_grams
      or appetite.band_of(fish.grams) <= choice.band + Int(choice.has_two_bands))
    and (choice.may_stop or (fish.grams < harvest_grams and not appetite.may_round_below_zero))
}

// Whether it's right for one lane all through the span.
spec fn suits_lane(
  start: Batch,
  span: Span,
  appetite: Appetite,
  feeding: Feeding,
  choice: Loop,
  v: Int,
  k: Int,
) -> Bool {
  require 0 <= v < vectors, 0 <= k < lanes, feeding.mouths.size == span.days

  every day in 0..span.days {
    suits(
      plain_run(start, span, appetite, feeding, v, k, day),
      appetite,
      feeding.harvest_grams,
      choice,
    )
      and (choice.may_stop
        or plain_run(start, span, appetite, feeding, v, k, day + 1).grams < feeding.harvest_grams)
  }
}

proof fn choice_suits_lane(
  start: Batch,
  range: Range,
  span: Span,
  appetite: Appetite,
  feeding: Feeding,
  choice: Loop,
  v: Int,
  k: Int,
) {
  require 0 <= v < vectors, 0 <= k < lanes, feeding.mouths.size == span.days
  require plain.are_counts(feeding.mouths), plain.is_amount(start.eaten[v][k])
  require range.has(start.grams[v][k], appetite), choice.band == range.band
  require range.band < appetite.leaps.size, 1.0 <= appetite.leaps[range.band] <= 4.0

  spec leap = appetite.leaps[range.band]
  spec last_morning = reach(range.heaviest, leap, rates.max_days - 1)

  require is_out_of_reach(
    appetite,
    choice.band + Int(choice.has_two_bands) + 1,
    last_morning,
    feeding.harvest_grams,
  )
  require choice.may_stop
    or not (last_morning * leap >= feeding.harvest_grams or appetite.may_round_below_zero)

  claim suits_lane(start, span, appetite, feeding, choice, v, k)

  spec fish = start.fish(feeding.harvest_grams, v, k)
  spec sea = span.year(v, k)
  reach_rises(range.heaviest, leap, rates.max_days - 1, rates.max_days)
  prove every day in 0..span.days {
    suits(
      plain_run(start, span, appetite, feeding, v, k, day),
      appetite,
      feeding.harvest_grams,
      choice,
    )
      and (choice.may_stop
        or plain_run(start, span, appetite, feeding, v, k, day + 1).grams < feeding.harvest_grams)
  } by {
    run_stays_in_reach(fish, appetite, feeding.harvest_grams, feeding.mouths, sea, day, range)
    run_stays_in_reach(fish, appetite, feeding.harvest_grams, feeding.mouths, sea, day + 1, range)
    reach_rises(range.heaviest, leap, day, rates.max_days - 1)
    reach_rises(range.heaviest, leap, day + 1, rates.max_days)
    plain.stays_sound(fish, appetite, feeding.harvest_grams, feeding.mouths, sea, day)
    tables.bands_rise(
      appetite,
      fish.grams,
      plain_run(start, span, appetite, feeding, v, k, day).grams,
    )
  }
}

// `meal` is what the fast loop gives a fish.
proof fn meal_is_plain(
  fish: Fish,
  appetite: Appetite,
  harvest_grams: HarvestWeight,
  mouths: F32,
  warmth: Warmth,
  meal: F32,
  gain: F32,
) {
  require fish.growing_days < plain.max_days, fish.is_sound(), 0.0 < mouths <= plain.most_mouths
  require 0.0 < gain <= 10.0
  require if fish.grams < harvest_grams {
    meal == appetite.meal(fish.grams, warmth)
      and gain == appetite.bands[appetite.band_of(fish.grams)].gain
  } else {
    meal == 0.0
  }

  spec next = plain.after_day(fish, appetite, harvest_grams, mouths, warmth)
  claim identical(fish.grams + meal * gain, next.grams)
  claim identical(fish.eaten + meal * mouths, next.eaten)

  if fish.grams < harvest_grams {
    equal_meals_add_alike(fish.eaten, meal, appetite.meal(fish.grams, warmth), mouths)
  }
}

// Two meals that are equal may still be 0 and -0.
proof fn equal_meals_add_alike(eaten: F32, meal: F32, other: F32, mouths: F32) {
  require plain.is_amount(eaten), meal == other, 0.0 <= mouths <= plain.most_mouths
  claim identical(eaten + meal * mouths, eaten + other * mouths)
}

spec fn suits_batch(
  start: Batch,
  span: Span,
  appetite: Appetite,
  feeding: Feeding,
  choice: Loop,
) -> Bool {
  opaque

  require feeding.mouths.size == span.days

  every v in 0..vectors {
    every k in 0..lanes { suits_lane(start, span, appetite, feeding, choice, v, k) }
  }
}

proof fn choice_suits(
  start: Batch,
  range: Range,
  span: Span,
  appetite: Appetite,
  feeding: Feeding,
  choice: Loop,
) {
  require feeding.mouths.size == span.days,
    plain.are_counts(feeding.mouths),
    are_amounts(start.eaten)
  require range.has_all(start.grams, appetite),
    choice.band == range.band,
    range.band < appetite.leaps.size

  spec leap = appetite.leaps[range.band]
  spec last_morning = reach(range.heaviest, leap, rates.max_days - 1)

  require is_out_of_reach(
    appetite,
    choice.band + Int(choice.has_two_bands) + 1,
    last_morning,
    feeding.harvest_grams,
  )
  require choice.may_stop
    or not (last_morning * leap >= feeding.harvest_grams or appetite.may_round_below_zero)

  claim suits_batch(start, span, appetite, feeding, choice)

  prove every v in 0..vectors {
    every k in 0..lanes { suits_lane(start, span, appetite, feeding, choice, v, k) }
  } by {
    choice_suits_lane(start, range, span, appetite, feeding, choice, v, k)
  }
}

spec fn meal_of(appetite: Appetite, feeding: Feeding, choice: Loop, day: Int) -> Meal {
  require 0 <= day < feeding.mouths.size,
    choice.band + Int(choice.has_two_bands) < appetite.bands.size

  Meal {
    lower: appetite.bands[choice.band],
    upper: appetite.bands[choice.band + Int(choice.has_two_bands)],
    mouths: feeding.mouths[day],
    harvest_grams: feeding.harvest_grams,
    choice,
  }
}

proof fn lane_is_fed_plainly(
  fish: Fish,
  span: Span,
  appetite: Appetite,
  feeding: Feeding,
  choice: Loop,
  day: Size,
  v: Size,
  k: Size,
) {
  spec next_band = choice.band + Int(choice.has_two_bands)

  require v < vectors, k < lanes, day < span.days, feeding.mouths.size == span.days
  require next_band < appetite.bands.size, 0.0 < feeding.mouths[day] <= plain.most_mouths
  require span.is_for(appetite), span.has_looked_up(choice.band), span.has_looked_up(next_band)
  require fish.growing_days < plain.max_days, suits(fish, appetite, feeding.harvest_grams, choice)

  spec warmth = span.warmth_in(day, v, k)
  spec next = plain.after_day(fish, appetite, feeding.harvest_grams, feeding.mouths[day], warmth)
  claim identical(
    meal_of(appetite, feeding, choice, day).feed_lane(
      fish.grams,
      fish.eaten,
      span.rates_in(choice.band, day),
      span.rates_in(next_band, day),
      v,
      k,
    ),
    (next.grams, next.eaten),
  )

  spec own = if choice.has_two_bands and fish.grams >= appetite.bands[next_band].from {
    next_band
  } else {
    choice.band
  }

  spec gain = appetite.bands[own].gain
  if fish.grams < feeding.harvest_grams {
    rates.rates_are_the_bands(span, appetite, own, day)
    tables.meal_is_bounded(appetite, own, fish.grams, warmth)
    spec rate = appetite.rate(fish.grams, warmth)
    spec meal: F32 = if not choice.may_stop or rate > 0.0 {
      fish.grams * rate_unit * rate
    } else {
      0.0
    }

    meal_is_plain(fish, appetite, feeding.harvest_grams, feeding.mouths[day], warmth, meal, gain)
  }
}

proof fn day_follows_plain(
  next: Batch,
  morning: Batch,
  start: Batch,
  span: Span,
  appetite: Appetite,
  feeding: Feeding,
  choice: Loop,
  day: Size,
) {
  spec next_band = choice.band + Int(choice.has_two_bands)

  require day < span.days, feeding.mouths.size == span.days, plain.are_counts(feeding.mouths)
  require next_band < appetite.bands.size, next.day == morning.day + 1
  require span.is_for(appetite), span.has_looked_up(choice.band), span.has_looked_up(next_band)
  require suits_batch(start, span, appetite, feeding, choice)
  require follows_plain(morning, start, span, appetite, feeding, day)
  require not choice.may_stop
    or is_counted(
      next.growing_days, morning.growing_days, morning.grams, feeding.harvest_grams, next.day,
    )
  require if feeding.mouths[day] == 0.0 {
    identical(next.grams, morning.grams) and identical(next.eaten, morning.eaten)
  } else {
    is_fed(
      next.grams,
      next.eaten,
      morning.grams,
      morning.eaten,
      meal_of(appetite, feeding, choice, day),
      span.rates_in(choice.band, day),
      span.rates_in(next_band, day),
    )
  }

  claim follows_plain(next, start, span, appetite, feeding, day + 1)

  prove every v in 0..vectors {
    every k in 0..lanes {
      identical(
        next.fish(feeding.harvest_grams, v, k),
        plain_run(start, span, appetite, feeding, v, k, day + 1),
      )
    }
  } by {
    spec fish = morning.fish(feeding.harvest_grams, v, k)
    if feeding.mouths[day] != 0.0 {
      lane_is_fed_plainly(fish, span, appetite, feeding, choice, day, v, k)
    }
  }
}

proof fn grown_batch_stays(
  start: Batch,
  range: Range,
  span: Span,
  appetite: Appetite,
  feeding: Feeding,
  end_day: u16,
) {
  require feeding.mouths.size == span.days,
    range.has_all(start.grams, appetite),
    range.lightest >= feeding.harvest_grams
  claim follows_plain(Batch { ..start, day: end_day }, start, span, appetite, feeding, span.days)

  prove every v in 0..vectors {
    every k in 0..lanes {
      identical(
        plain_run(start, span, appetite, feeding, v, k, span.days),
        start.fish(feeding.harvest_grams, v, k),
      )
    }
  } by {
    plain.grown_fish_fast(
      start.fish(feeding.harvest_grams, v, k),
      appetite,
      feeding.harvest_grams,
      feeding.mouths,
      span.year(v, k),
      span.days,
    )
  }
}

proof fn no_lane_falls_back(
  end: Batch,
  start: Batch,
  range: Range,
  span: Span,
  appetite: Appetite,
  feeding: Feeding,
) {
  require feeding.mouths.size == span.days, range.has_all(start.grams, appetite)
  require follows_plain(end, start, span, appetite, feeding, span.days)
  claim have_reached(end.grams, range.band, appetite)

  prove every v in 0..vectors {
    every k in 0..lanes {
      1.0 <= end.grams[v][k] and range.band <= appetite.band_of(end.grams[v][k])
    }
  } by {
    tables.bands_rise(appetite, start.grams[v][k], end.grams[v][k])
  }
}
