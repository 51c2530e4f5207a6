// Grows every pen through every possible year, on all cores. growth_ranks.stet ranks the years.
import parallel
import ./batch as batches { Batch, Feeding, GrowingDays, Range }
import ./lists
import ./plain { Fish }
import ./rates { Span }
import ./rows { Row, batches_per_part, lanes, vectors, years_per_batch, years_per_part }
import ./sea { Years }
import ./setting as settings { Setting }

part growth_ranks, proofs/growth

pub type Growth {
  pub readonly setting: Setting,
  // The fish are as they are on this day's morning.
  pub readonly day: Size = 0,
  // Each pen's least weight in any year.
  pub readonly lightest: List<F32>,
  parts: List<Part>,
}
  claim @lightest.size == @setting.farm.pens.size and @day <= @setting.days
  claim @parts.size * years_per_part >= @setting.years
  claim every at, part in @parts {
    part.first_batch == at * batches_per_part
      and part.pens == @lightest.size
      and part.seas.size * years_per_batch
        >= min(@setting.years - at * years_per_part, years_per_part)
  }

// Each part has lists of its own, so that the core which uses them is the one to set them up.
type Part {
  first_batch: u32,
  pens: Size,
  // An item for each batch.
  seas: List<Years>,
  // These have an item for each batch, and within that for each pen.
  grams: List<Row<F32>>,
  ranges: List<Range>,
  // These have an item for each pen.
  growing_days: List<GrowingDays>,
  lightest: List<F32>,
}
  claim 0 < @seas.size <= batches_per_part
    and @grams.size == @seas.size * @pens
    and @ranges.size == @grams.size
  claim @growing_days.size == @pens and @lightest.size == @pens

// Whether every pen, in every year, has the weight and the days of growth of a plain run.
pub spec fn Growth.is_plain(self) -> Bool {
  (every pen in 0..@lightest.size { @has_pen(pen, @day) })
    and (@has_sea(@day) or every pen in 0..@lightest.size { not @is_growing(pen) })
}

// The same, where some pens are on the morning of `end_day` already.
pub spec fn Growth.is_plain_with(self, ahead: [Size], end_day: Int) -> Bool {
  if ahead.is_empty() { return @is_plain() }
  @has_sea(@day) and every pen in 0..@lightest.size {
    @has_pen(pen, if ahead.has(pen) { end_day } else { @day })
  }
}

// Whether a pen is before its release day, or below its harvest weight in some year.
pub fn Growth.is_growing(self, pen: Size) -> Bool {
  require pen < @lightest.size

  @lightest[pen] < @setting.harvest_grams(pen, @day)
}

pub proof fn lightest_is_least(growth: Growth, pen: Int) {
  require growth.is_plain(), 0 <= pen < growth.lightest.size
  claim growth.setting.weighs_at_least(pen, growth.day, growth.lightest[pen])

  prove every year in 0..growth.setting.years {
    growth.lightest[pen] <= growth.setting.fish(pen, year, growth.day).grams
  } by {
    year_is_stored(growth, pen, year)
  }
}

pub fn Growth.new(take setting: Setting) -> Growth {
  claim result.is_plain() and result.day == 0 and identical(result.setting, old setting)

  lightest = setting.farm.pens.map(pen => F32(pen.grams))
  parts = parallel.filled_by(rows.parts_in(setting.years), part => Part.new(setting, part))
  Growth { setting, lightest, parts }
}

fn Part.new(setting: Setting, part: Size) -> Part {
  require part * years_per_part < setting.years
  claim result.first_batch == part * batches_per_part and result.pens == setting.farm.pens.size
  claim result.seas.size * years_per_batch
    >= min(setting.years - part * years_per_part, years_per_part)
  claim result.has_sea(setting, 0)
  claim every pen in 0..result.pens {
    result.has_pen(setting, pen, 0) and result.lightest[pen] == setting.farm.pens[pen].grams
  }

  pens = setting.farm.pens
  first_batch = u32(part * batches_per_part)
  count = rows.years_in_part(part, setting.years).ceil_div(years_per_batch)
  made = Part {
    first_batch,
    pens: pens.size,
    seas: List.filled_by(count, number => first_sea(setting, first_batch + number)),
    grams: List.filled_by(count * pens.size, at => rows.filled(F32(pens[at % pens.size].grams))),
    ranges: List.filled_by(
      count * pens.size,
      at => Range.new(pens[at % pens.size].grams, setting.farm.appetite),
    ),
    growing_days: List.filled(pens.size, GrowingDays.new()),
    lightest: pens.map(pen => F32(pen.grams)),
  }

  prove every pen in 0..pens.size {
    every number in 0..count {
      made.has_row(setting, number, pen, 0)
        and made.stored(number, pen).range.lightest == pens[pen].grams
    }
  } by {
    prove (number * pens.size + pen) % pens.size == pen
    prove identical(made.stored(number, pen).grams, rows.filled(F32(pens[pen].grams)))
    prove identical(
      made.stored(number, pen).range,
      Range.new(pens[pen].grams, setting.farm.appetite),
    )
  }

  made
}

fn first_sea(setting: Setting, batch: Size) -> Years {
  claim is_sea_on(result, setting, batch, 0)

  numbers = year_numbers(batch, setting.years)
  sea = setting.outlook.years(numbers)
  prove every v in 0..vectors {
    every k in 0..lanes {
      identical(sea.lane(v, k), setting.outlook.year(year_in(setting, batch, v, k)))
    }
  } by {
    prove numbers[v * lanes + k] == year_in(setting, batch, v, k)
  }

  sea
}

// Spare lanes repeat the last year, so that they can't change a pen's lightest weight.
fn year_numbers(batch: Size, years: Size) -> [Size; years_per_batch] {
  claim every lane in 0..years_per_batch {
    result[lane] == min(batch * years_per_batch + lane, years - 1)
  }

  var numbers = [Size(0); years_per_batch]
  for lane in 0..years_per_batch {
    numbers[lane] = min(batch * years_per_batch + lane, years - 1)
  }

  numbers
}

// Some pens that have been grown ahead of the others, and the grams that they ate. Each part has a
// row for each batch, and within that for each of these pens.
pub type Ahead { pub readonly pens: List<Size> = [], parts: List<List<Row<F32>>> = [] }

pub fn Ahead.new() -> Ahead { Ahead {} }

// Leaves no pen ahead, and keeps the memory.
pub fn Ahead.clear(edit self) { @pens.clear() }

pub inline fn Ahead.eaten_in(self, batch: Size) -> [Row<F32>] {
  @parts[batch / batches_per_part].chunk(batch % batches_per_part, @pens.size)
}

// Grows just these pens until the morning of `end_day`. The next `grow_until` has to be given the
// same day and `ahead`, whose memory is reused.
pub fn Growth.grow_ahead(edit self, edit ahead: Ahead, pens: [Size], end_day: Size) {
  proved require @is_plain() and @day < end_day <= @setting.days and are_distinct(pens)
  proved require every pen in pens { pen < @lightest.size and @is_growing(pen) }
  claim ahead.pens == pens and @is_plain_with(pens, end_day)
  claim @day == old @day and identical(@setting, old @setting)

  ahead.pens = copy pens
  if pens.is_empty() { return }

  ahead.parts.grow_to(@parts.size, [])
  sweep = Sweep { first_day: @day, end_day, order: @in_order(pens), moves_sea: false }
  @grow(sweep, edit ahead.parts, (edit kept, batch, edit eaten) => {
    if batch % batches_per_part == 0 {
      kept.clear()
      kept.reserve(batches_per_part * pens.size)
    }

    for pen in pens { kept.push(eaten[pen]) }
  })
}

// Grows the other pens until the morning of `end_day`. `add` is given each part's output, with each
// batch's number in the part and the grams that each pen ate, unless no pen is left to eat.
pub inline fn Growth.grow_until<T: Any>(
  edit self,
  end_day: Size,
  ahead: Ahead,
  edit outputs: [T],
  add: pure fn(edit T, Size, [Row<F32>]),
) {
  proved require @is_plain_with(ahead.pens, end_day) and @day < end_day <= @setting.days
  claim @is_plain() and @day == end_day and identical(@setting, old @setting)

  others = lists.positions_where(@lightest.size, pen => not ahead.pens.has(pen))
  sweep = Sweep { first_day: @day, end_day, order: @in_order(others), moves_sea: true }
  prove every pen in 0..@lightest.size {
    if sweep.order.has(pen) { @has_pen(pen, @day) } else { @has_pen(pen, end_day) }
  } by {
    if not ahead.pens.has(pen) and not @is_growing(pen) {
      grown_pen_stays(self, pen, @day, end_day)
    }
  }

  prove sweep.order.is_empty() or @is_growing(sweep.order[0])

  // Once every fish has its harvest weight, nothing is eaten, and the sea no longer matters.
  if not (sweep.order.is_empty() and ahead.pens.is_empty()) {
    @grow(sweep, edit outputs, (edit own, batch, edit eaten) => {
      for at, pen in ahead.pens { eaten[pen] = ahead.eaten_in(batch)[at] }
      add(edit own, batch % batches_per_part, eaten)
    })
  }

  @day = end_day
  prove every pen in 0..@lightest.size { @has_pen(pen, end_day) }
}

// Grows every pen until the morning of `end_day`, without counting its feed.
pub fn Growth.skip_to(edit self, end_day: Size) {
  require @day <= end_day <= @setting.days
  proved require @is_plain()
  claim @is_plain() and @day == end_day and identical(@setting, old @setting)

  if end_day == @day { return }
  var unused = List.filled(@parts.size, false)
  @grow_until(end_day, Ahead.new(), edit unused, (edit _own, _number, _eaten) => {})
}

// One sweep over all the years, which grows the pens in `order` through some days. Unless it
// `moves_sea`, the sea stays on the first morning, for other pens.
data Sweep { first_day: Size, end_day: Size, order: List<Size>, moves_sea: Bool }

// Returns those of the pens that are still growing in some year, from the lightest up.
fn Growth.in_order(self, pens: [Size]) -> List<Size> {
  proved require are_distinct(pens) and every pen in pens { pen < @lightest.size }
  claim are_distinct(result) and every pen in result { pen < @lightest.size }
  claim every pen in 0..@lightest.size { result.has(pen) == (pens.has(pen) and @is_growing(pen)) }

  pens.filter(pen => @is_growing(pen)).sorted_by(pen => @lightest[pen])
}

inline fn Growth.grow<T: Any>(
  edit self,
  sweep: Sweep,
  edit outputs: [T],
  add: pure fn(edit T, Size, edit [Row<F32>]),
) {
  proved require sweep.fits(@setting) and @has_sea(sweep.first_day)
  proved require every pen in sweep.order { @has_pen(pen, sweep.first_day) }
  claim @day == old @day and identical(@setting, old @setting) and @has_sea(sweep.sea_day())
  claim every pen in sweep.order { @has_pen(pen, sweep.end_day) }
  claim every pen in 0..@lightest.size {
    every day in 0..=@setting.days {
      if not sweep.order.has(pen) and (old self).has_pen(pen, day) { @has_pen(pen, day) }
    }
  }

  grow_parts(edit @parts, @setting, sweep, edit outputs, add)
  for place, pen in sweep.order {
    invariant every done in 0..place {
      is_at_most_all(@lightest[sweep.order[done]], @parts, sweep.order[done])
    }

    invariant every other in 0..@lightest.size {
      sweep.order.has(other) or identical(@lightest[other], (old @lightest)[other])
    }

    @lightest[pen] = lightest_in(@parts, pen)
  }

  prove every pen in sweep.order {
    every part in @parts {
      part.has_pen(@setting, pen, sweep.end_day) and @lightest[pen] <= part.lightest[pen]
    }
  } by {
    prove part.has_pen(@setting, pen, sweep.end_day)
    prove is_at_most_all(@lightest[pen], @parts, pen)
  }
}

inline fn grow_parts<T: Any>(
  edit parts: [Part],
  setting: Setting,
  sweep: Sweep,
  edit outputs: [T],
  add: pure fn(edit T, Size, edit [Row<F32>]),
) {
  proved require sweep.fits(setting) and every part in parts { part.is_ready_for(sweep, setting) }
  claim every at, part in parts {
    part.is_like((old parts)[at]) and part.has_grown((old parts)[at], sweep, setting)
  }

  parallel.each_index(parts.size, at => {
    invariant every done in 0..at {
      parts[done].is_like((old parts)[done])
        and parts[done].has_grown((old parts)[done], sweep, setting)
    }

    edit own = outputs[at]
    parts[at].grow(setting, sweep, (batch, edit eaten) => add(edit own, batch, edit eaten))
  })
}

fn lightest_in(parts: [Part], pen: Size) -> F32 {
  claim is_at_most_all(result, parts, pen)

  var least = F32.infinity()
  for part in parts {
    if part.lightest[pen] < least { least = part.lightest[pen] }
  }

  least
}

simd fn Part.grow(edit self, setting: Setting, sweep: Sweep, add: fn(Size, edit [Row<F32>])) {
  proved require sweep.fits(setting) and @is_ready_for(sweep, setting)
  claim @is_like(old self) and @has_grown(old self, sweep, setting)

  first_seas = if sweep.moves_sea { none } else { some(copy @seas) }
  var span = Span.new(), eaten = List.filled(@pens, rows.filled(F32(0)))
  for number in 0..@seas.size {
    invariant every other in 0..@seas.size {
      is_sea_on(
        @seas[other],
        setting,
        @first_batch + other,
        if other < number { sweep.end_day } else { sweep.first_day },
      )
    }

    invariant every other in 0..@seas.size {
      every pen in 0..@pens {
        if other < number and sweep.order.has(pen) {
          @has_row(setting, other, pen, sweep.end_day)
        } else {
          identical(@stored(other, pen), (old self).stored(other, pen))
        }
      }
    }

    @grow_batch(number, edit eaten, edit span, setting, sweep)
    add(@first_batch + number, edit eaten)
  }

  spec grown = self
  if first_seas is some(seas) { @seas = seas }
  spec ranged = self
  for place, pen in sweep.order {
    invariant every other in 0..@pens {
      if sweep.order[..place].has(other) {
        ranged.is_at_least(other, @lightest[other])
      } else {
        identical(@lightest[other], (old @lightest)[other])
      }
    }

    @lightest[pen] = @lightest_of(pen)
  }

  prove every number in 0..@seas.size {
    every pen in 0..@pens { identical(@stored(number, pen), grown.stored(number, pen)) }
  }

  prove every pen in sweep.order {
    every number in 0..@seas.size { @lightest[pen] <= @stored(number, pen).range.lightest }
  } by {
    prove @has_row(setting, number, pen, sweep.end_day)
    prove @stored(number, pen).range.has(@stored(number, pen).grams[0][0], setting.farm.appetite)
  }
}

// Grows a batch through the sweep. `eaten` gets the feed of each pen that's grown.
inline fn Part.grow_batch(
  edit self,
  number: Size,
  edit eaten: [Row<F32>],
  edit span: Span,
  setting: Setting,
  sweep: Sweep,
) {
  spec batch = old @first_batch + number
  proved require number < @seas.size and eaten.size == @pens and sweep.fits(setting)
  proved require is_sea_on(@seas[number], setting, batch, sweep.first_day)
  proved require every pen in sweep.order { @has_row(setting, number, pen, sweep.first_day) }
  claim @changes_only(old self, number, sweep.order)
  claim is_sea_on(@seas[number], setting, batch, sweep.end_day)
  claim every other in 0..@seas.size {
    other == number or identical(@seas[other], (old @seas)[other])
  }

  // Each lane has grown and eaten just as a plain run of its year does.
  claim every pen in sweep.order {
    @has_row(setting, number, pen, sweep.end_day)
      and is_plain_feed(eaten[pen], setting, batch, pen, sweep.first_day, sweep.end_day)
  }

  var day = sweep.first_day
  while day < sweep.end_day {
    // Each span takes up where the plain runs are on its first morning.
    invariant every pen in sweep.order {
      @has_fed(eaten[pen], setting, number, pen, sweep.first_day, day)
    }

    // A pen's harvest weight is the same all through a span.
    end_day = min(min(day + rates.max_days, sweep.end_day), setting.next_release[day])
    start_span(edit span, edit @seas[number], setting, @first_batch + number, day, end_day)
    @grow_span(number, edit eaten, edit span, setting, sweep, day)
    day = end_day
  }
}

// Replaces the span with these days of a batch's sea, and moves the sea on past them.
inline fn start_span(
  edit span: Span,
  edit sea: Years,
  setting: Setting,
  batch: Size,
  first_day: Size,
  end_day: Size,
) {
  proved require first_day <= end_day and is_sea_on(sea, setting, batch, first_day)
  claim span.has_no_rates() and span.days == end_day - first_day
  claim is_span_from(span, setting, batch, first_day) and is_sea_on(sea, setting, batch, end_day)

  span.clear()
  for day in first_day..end_day {
    invariant span.has_no_rates() and span.days == day - first_day
    invariant is_span_from(span, setting, batch, first_day) and is_sea_on(sea, setting, batch, day)

    warmth = sea.next(setting.outlook, day)
    span.add_day(warmth)
  }
}

// Grows the sweep's pens through the span that starts on `day`.
inline fn Part.grow_span(
  edit self,
  number: Size,
  edit eaten: [Row<F32>],
  edit span: Span,
  setting: Setting,
  sweep: Sweep,
  day: Size,
) {
  spec end_day = day + old span.days
  proved require number < @seas.size and eaten.size == @pens and sweep.fits(setting)
  proved require sweep.first_day <= day < end_day <= setting.days
  proved require settings.spans_no_release(setting.release_days, day, end_day)
  proved require span.has_no_rates() and is_span_from(span, setting, @first_batch + number, day)
  proved require every pen in sweep.order {
    @has_fed(eaten[pen], setting, number, pen, sweep.first_day, day)
  }

  claim @changes_only(old self, number, sweep.order) and identical(@seas, old @seas)
  claim every pen in sweep.order {
    @has_fed(eaten[pen], setting, number, pen, sweep.first_day, end_day)
  }

  order = sweep.order
  for place, pen in order {
    invariant every at, other in order {
      @has_fed(
        eaten[other],
        setting,
        number,
        other,
        sweep.first_day,
        if at < place { end_day } else { day },
      )
    }

    // The years don't all fit in the core's cache, so each row is fetched while the last grows.
    @grams.prefetch(number * @pens + (order.get(place + 1) else @pens + order[0]))
    @grow_row(number, pen, edit eaten[pen], edit span, setting, sweep.first_day, day)
  }
}

// Grows one pen through the span that starts on `day`. `eaten` counts from `first_day`.
inline fn Part.grow_row(
  edit self,
  number: Size,
  pen: Size,
  edit eaten: Row<F32>,
  edit span: Span,
  setting: Setting,
  first_day: Size,
  day: Size,
) {
  spec batch = old @first_batch + number
  spec end_day = day + old span.days
  proved require first_day <= day < end_day and setting.has(pen, end_day)
  proved require not (day < setting.release_days[pen] < end_day)
  proved require span.is_for(setting.farm.appetite) and is_span_from(span, setting, batch, day)
  proved require @has_fed(eaten, setting, number, pen, first_day, day)
  claim @has_fed(eaten, setting, number, pen, first_day, end_day)
  claim span.is_for(setting.farm.appetite) and span.days == old span.days
  claim is_span_from(span, setting, batch, day)
  claim @is_like(old self) and identical(@seas, old @seas) and identical(@lightest, old @lightest)
  claim every other_number in 0..@seas.size {
    every other in 0..@pens {
      (other_number == number and other == pen)
        or identical(@stored(other_number, other), (old self).stored(other_number, other))
    }
  } by {
    if other_number != number or other != pen {
      rows_are_apart(number, pen, other_number, other, @pens)
    }
  }

  if day == first_day { rows.clear(edit eaten) }

  feeding = Feeding {
    first_day: u16(day),
    mouths: setting.mouths[pen][day..day + span.days],
    harvest_grams: setting.harvest_grams(pen, day),
  }

  spec before = @stored(number, pen)
  spec eaten_before = eaten
  proof plain_feed_is_amounts(eaten, setting, batch, pen, first_day, day)
  at = number * @pens + pen
  batches.grow(
    edit @grams[at],
    edit @ranges[at],
    edit @growing_days[pen],
    number,
    edit eaten,
    edit span,
    setting.farm.appetite,
    feeding,
  )

  spec grown = @stored(number, pen)
  if day + span.days == setting.release_days[pen] {
    @growing_days[pen].catch_up(number, @grams[at], feeding.harvest_grams, u16(day + span.days))
  }

  proof span_keeps_row_plain(
    before,
    grown.growing_days,
    @stored(number, pen),
    eaten_before,
    eaten,
    old span,
    feeding,
    setting,
    batch,
    pen,
    first_day,
  )
}

inline fn Part.lightest_of(self, pen: Size) -> F32 {
  require pen < @pens
  claim @is_at_least(pen, result)

  var least = F32.infinity()
  for number in 0..@seas.size {
    invariant least == least
      and every done in 0..number { not (@ranges[done * @pens + pen].lightest < least) }

    lightest = @ranges[number * @pens + pen].lightest
    if lightest < least { least = lightest }
  }

  least
}

// Returns a pen's weight in one year, and the mornings on which it was below its harvest weight.
pub fn Growth.fish(self, pen: Size, year: Size) -> (F32, Size) {
  require pen < @lightest.size, year < @setting.years
  proved require @is_plain()
  spec plain_fish = @setting.fish(pen, year, @day)
  claim identical(result.0, plain_fish.grams) and result.1 == plain_fish.growing_days

  proof year_is_stored(self, pen, year)
  part = @parts[year / years_per_part]
  (number, v, k) =
    (year % years_per_part / years_per_batch, year % years_per_batch / lanes, year % lanes)
  grams = part.grams[number * @lightest.size + pen][v][k]
  if grams < @setting.harvest_grams(pen, @day) {
    (grams, @day)
  } else {
    (grams, part.growing_days[pen].of(number)[v][k])
  }
}
