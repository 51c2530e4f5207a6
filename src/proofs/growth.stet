// What it means for the stored fish to follow their plain runs, and why a span keeps that so.
part of growth

// What's stored of one pen in one batch.
spec data Stored { grams: Row<F32>, range: Range, growing_days: Row<u16> }

spec fn Part.stored(self, number: Int, pen: Int) -> Stored {
  opaque

  require 0 <= number < @seas.size, 0 <= pen < @pens

  Stored {
    grams: @grams[number * @pens + pen],
    range: @ranges[number * @pens + pen],
    growing_days: @growing_days[pen].of(number),
  }
}

spec fn Part.is_like(self, other: Part) -> Bool {
  @first_batch == other.first_batch and @seas.size == other.seas.size and @pens == other.pens
}

spec fn year_in(setting: Setting, batch: Size, v: Int, k: Int) -> Size {
  require 0 <= v < vectors, 0 <= k < lanes

  min(batch * years_per_batch + v * lanes + k, setting.years - 1)
}

spec fn Stored.has_fish(self, fish: Fish, harvest_grams: F32, day: Int, v: Int, k: Int) -> Bool {
  require 0 <= v < vectors, 0 <= k < lanes

  identical(@grams[v][k], fish.grams)
    and fish.growing_days == if fish.grams < harvest_grams { day } else { @growing_days[v][k] }
}

spec fn Stored.is_plain(self, setting: Setting, batch: Size, pen: Int, day: Int) -> Bool {
  opaque

  setting.has(pen, day)
    and @range.has_all(@grams, setting.farm.appetite)
    and every v in 0..vectors {
      every k in 0..lanes {
        @has_fish(
          setting.fish(pen, year_in(setting, batch, v, k), day),
          setting.harvest_grams(pen, day),
          day,
          v,
          k,
        )
      }
    }
}

// Whether each lane has what a plain run eats from the morning of `first` to that of `day`.
spec fn is_plain_feed(
  eaten: Row<F32>,
  setting: Setting,
  batch: Size,
  pen: Int,
  first: Int,
  day: Int,
) -> Bool {
  opaque

  setting.has(pen, day) and 0 <= first <= day and every v in 0..vectors {
    every k in 0..lanes {
      identical(
        eaten[v][k],
        setting.fish_since(pen, year_in(setting, batch, v, k), first, day).eaten,
      )
    }
  }
}

spec fn is_sea_on(sea: Years, setting: Setting, batch: Size, day: Int) -> Bool {
  opaque

  every v in 0..vectors {
    every k in 0..lanes {
      identical(
        sea.lane(v, k),
        setting.outlook.year_on(setting.outlook.year(year_in(setting, batch, v, k)), day),
      )
    }
  }
}

spec fn is_span_from(span: Span, setting: Setting, batch: Size, first_day: Int) -> Bool {
  opaque

  every day in 0..span.days {
    every v in 0..vectors {
      every k in 0..lanes {
        span.warmth_in(day, v, k) == setting.outlook.warmth_on(
          setting.outlook.year(year_in(setting, batch, v, k)),
          first_day + day,
        )
      }
    }
  }
}

spec fn Part.has_row(self, setting: Setting, number: Int, pen: Int, day: Int) -> Bool {
  0 <= number < @seas.size
    and 0 <= pen < @pens
    and @stored(number, pen).is_plain(setting, @first_batch + number, pen, day)
}

// On the sweep's first day, the feed hasn't been cleared yet.
spec fn Part.has_fed(
  self,
  eaten: Row<F32>,
  setting: Setting,
  number: Int,
  pen: Int,
  first: Int,
  day: Int,
) -> Bool {
  @has_row(setting, number, pen, day)
    and (day == first or is_plain_feed(eaten, setting, @first_batch + number, pen, first, day))
}

spec fn Part.changes_only(self, earlier: Part, number: Int, pens: [Size]) -> Bool {
  @is_like(earlier) and identical(@lightest, earlier.lightest) and every other in 0..@seas.size {
    every pen in 0..@pens {
      (other == number and pens.has(pen))
        or identical(@stored(other, pen), earlier.stored(other, pen))
    }
  }
}

spec fn Part.is_at_least(self, pen: Int, grams: F32) -> Bool {
  require 0 <= pen < @pens

  grams == grams
    and every number in 0..@seas.size { not (@ranges[number * @pens + pen].lightest < grams) }
}

spec fn is_at_most_all(grams: F32, parts: [Part], pen: Int) -> Bool {
  every part in parts {
    0 <= pen < part.pens and not (part.lightest[pen] < grams) and grams == grams
  }
}

spec fn Part.has_pen(self, setting: Setting, pen: Int, day: Int) -> Bool {
  0 <= pen < @pens and every number in 0..@seas.size {
    @has_row(setting, number, pen, day) and @lightest[pen] <= @stored(number, pen).range.lightest
  }
}

spec fn Part.has_sea(self, setting: Setting, day: Int) -> Bool {
  every number in 0..@seas.size {
    is_sea_on(@seas[number], setting, @first_batch + number, day)
  }
}

spec fn Part.keeps_pen(self, earlier: Part, pen: Int) -> Bool {
  @is_like(earlier)
    and 0 <= pen < @pens
    and identical(@lightest[pen], earlier.lightest[pen])
    and every number in 0..@seas.size {
      identical(@stored(number, pen), earlier.stored(number, pen))
    }
}

pub spec fn are_distinct(pens: [Size]) -> Bool {
  every later in 0..pens.size {
    every at in 0..later { pens[at] != pens[later] }
  }
}

spec fn Sweep.fits(self, setting: Setting) -> Bool {
  @first_day < @end_day <= setting.days
    and are_distinct(@order)
    and every pen in @order { pen < setting.farm.pens.size }
}

spec fn Part.is_ready_for(self, sweep: Sweep, setting: Setting) -> Bool {
  opaque

  @pens == setting.farm.pens.size
    and @has_sea(setting, sweep.first_day)
    and every pen in sweep.order { @has_pen(setting, pen, sweep.first_day) }
}

spec fn Part.has_grown(self, earlier: Part, sweep: Sweep, setting: Setting) -> Bool {
  opaque

  @has_sea(setting, sweep.sea_day()) and every pen in 0..@pens {
    if sweep.order.has(pen) {
      @has_pen(setting, pen, sweep.end_day)
    } else {
      @keeps_pen(earlier, pen)
    }
  }
}

spec fn Sweep.sea_day(self) -> Size {
  if @moves_sea { @end_day } else { @first_day }
}

spec fn Growth.has_pen(self, pen: Int, day: Int) -> Bool {
  opaque

  @setting.has(pen, day) and every part in @parts {
    part.has_pen(@setting, pen, day) and @lightest[pen] <= part.lightest[pen]
  }
}

spec fn Growth.has_sea(self, day: Int) -> Bool {
  opaque

  every part in @parts { part.has_sea(@setting, day) }
}

proof fn rows_are_apart(number: Int, pen: Int, other_number: Int, other_pen: Int, pens: Int) {
  require 0 <= pen < pens, 0 <= other_pen < pens, number != other_number or pen != other_pen
  claim number * pens + pen != other_number * pens + other_pen
}

proof fn plain_feed_is_amounts(
  eaten: Row<F32>,
  setting: Setting,
  batch: Size,
  pen: Int,
  first: Int,
  day: Int,
) {
  require is_plain_feed(eaten, setting, batch, pen, first, day)
  claim batches.are_amounts(eaten)

  prove every v in 0..vectors {
    every k in 0..lanes { plain.is_amount(eaten[v][k]) }
  } by {
    settings.feed_is_an_amount(setting, pen, year_in(setting, batch, v, k), first, day)
  }
}

// `counted` has the days of growth as the span left them, before any catching up.
proof fn span_keeps_row_plain(
  before: Stored,
  counted: Row<u16>,
  after: Stored,
  eaten_before: Row<F32>,
  eaten: Row<F32>,
  span: Span,
  feeding: Feeding,
  setting: Setting,
  batch: Size,
  pen: Int,
  first: Int,
) {
  spec day = feeding.first_day
  spec end_day = day + span.days

  require setting.has(pen, end_day), 0 <= first <= day, is_span_from(span, setting, batch, day)
  require identical(feeding.harvest_grams, setting.harvest_grams(pen, day))
  require not (day < setting.release_days[pen] < end_day)
  require if end_day == setting.release_days[pen] {
    batches.is_counted(
      after.growing_days,
      counted,
      after.grams,
      feeding.harvest_grams,
      u16(end_day),
    )
  } else {
    after.growing_days == counted
  }

  require identical(feeding.mouths, setting.mouths[pen][day..end_day])
  require before.is_plain(setting, batch, pen, day),
    is_plain_feed(eaten_before, setting, batch, pen, first, day)

  spec start = Batch {
    grams: before.grams,
    growing_days: before.growing_days,
    eaten: eaten_before,
    day,
  }

  spec end = Batch { grams: after.grams, growing_days: counted, eaten, day: u16(end_day) }

  require batches.follows_plain(end, start, span, setting.farm.appetite, feeding, span.days)
  require after.range.has_all(after.grams, setting.farm.appetite)

  claim after.is_plain(setting, batch, pen, end_day)
  claim is_plain_feed(eaten, setting, batch, pen, first, end_day)

  prove every v in 0..vectors {
    every k in 0..lanes {
      identical(
        end.fish(feeding.harvest_grams, v, k),
        setting.fish_since(pen, year_in(setting, batch, v, k), first, end_day),
      )
    }
  } by {
    spec year = year_in(setting, batch, v, k)
    settings.run_goes_on(setting, pen, year, first, day, feeding.mouths, span.year(v, k), span.days)
  }
}

proof fn grown_row_stays(
  stored: Stored,
  setting: Setting,
  batch: Size,
  pen: Int,
  day: Int,
  later: Int,
) {
  require setting.has(pen, later), 0 <= day <= later, stored.is_plain(setting, batch, pen, day)

  require stored.range.lightest >= setting.harvest_grams(pen, day)

  claim stored.is_plain(setting, batch, pen, later)

  prove every v in 0..vectors {
    every k in 0..lanes {
      stored.has_fish(
        setting.fish(pen, year_in(setting, batch, v, k), later),
        setting.harvest_grams(pen, later),
        later,
        v,
        k,
      )
    }
  } by {
    settings.growth_ends_at_harvest_weight(setting, pen, year_in(setting, batch, v, k), day, later)
  }
}

// A pen that has its harvest weight in every year needn't be grown any further.
proof fn grown_pen_stays(growth: Growth, pen: Int, day: Int, later: Int) {
  require growth.setting.has(pen, later), 0 <= day <= later, growth.has_pen(pen, day)
  require day == growth.day, not growth.is_growing(pen)
  claim growth.has_pen(pen, later)

  prove every part in growth.parts {
    every number in 0..part.seas.size { part.has_row(growth.setting, number, pen, later) }
  } by {
    grown_row_stays(
      part.stored(number, pen),
      growth.setting,
      part.first_batch + number,
      pen,
      day,
      later,
    )
  }
}

// Finds one year's fish.
proof fn year_is_stored(growth: Growth, pen: Int, year: Size) {
  require growth.is_plain(), 0 <= pen < growth.lightest.size, year < growth.setting.years

  spec part = growth.parts[year / years_per_part]
  spec number = year % years_per_part / years_per_batch
  spec fish = growth.setting.fish(pen, year, growth.day)
  spec harvest_grams = growth.setting.harvest_grams(pen, growth.day)
  claim number < part.seas.size
    and part.stored(number, pen)
      .has_fish(fish, harvest_grams, growth.day, year % years_per_batch / lanes, year % lanes)
    and growth.lightest[pen] <= part.stored(number, pen).range.lightest <= fish.grams

  prove part.has_pen(growth.setting, pen, growth.day) and growth.lightest[pen] <= part.lightest[pen]
  prove year_in(
    growth.setting,
    part.first_batch + number,
    year % years_per_batch / lanes,
    year % lanes,
  ) == year
}
