// Grows every pen through every possible year, on all cores.
import masks
import parallel
import ./batch { Feeding, GrowingDays, Range }
import ./lists
import ./quantile
import ./rates { Spell }
import ./rows { Row, batches_per_part, lanes, vectors, width, years_per_part }
import ./sea { Outlook, Years }
import ./setting { Setting }

pub type Growth {
  pub readonly setting: Setting,
  // The fish are as they are on this day's morning.
  pub readonly day: Size = 0,
  // Each pen's least weight in any year.
  pub readonly lightest: List<F32>,
  parts: List<Part>,
}

// Each part has lists of its own, so that the core which uses them is the one to set them up.
data Part {
  // An item for each batch.
  seas: List<Years>,
  // These have an item for each batch, and within that for each pen.
  grams: List<Row<F32>>,
  ranges: List<Range>,
  // An item for each pen.
  growing_days: List<GrowingDays>,
}

pub fn Growth.new(take setting: Setting) -> Growth {
  lightest = setting.farm.pens.map(pen => F32(pen.grams))
  parts = parallel.filled_by(rows.parts_in(setting.years), part => Part.new(setting, part))
  Growth { setting, lightest, parts }
}

fn Part.new(setting: Setting, part: Size) -> Part {
  Setting { farm, outlook, years, .. } = setting
  batches = rows.years_in_part(part, years).ceil_div(width)
  Part {
    seas: List.filled_by(
      batches,
      at => outlook.years(year_numbers(part * batches_per_part + at, years)),
    ),
    grams: farm.pens.map(pen => rows.filled(F32(pen.grams))).repeat(batches),
    ranges: farm.pens.map(pen => Range.new(pen.grams, farm.appetite)).repeat(batches),
    growing_days: List.filled(farm.pens.size, GrowingDays.new()),
  }
}

// Spare lanes repeat the last year, so that they can't change a pen's lightest weight.
fn year_numbers(batch: Size, years: Size) -> [Size; width] {
  var numbers = [Size(0); width]
  for lane in 0..width { numbers[lane] = min(batch * width + lane, years - 1) }
  numbers
}

// Some pens that have been grown ahead of the others, and the grams that they ate. Each part has a
// row for each batch, and within that for each of these pens.
pub type Ahead { pub readonly pens: List<Size> = [], parts: List<List<Row<F32>>> = [] }

pub fn Ahead.new() -> Ahead { Ahead {} }

pub inline fn Ahead.eaten_in(self, batch: Size) -> [Row<F32>] {
  @parts[batch / batches_per_part].chunk(batch % batches_per_part, @pens.size)
}

// Grows just these pens until the morning of `end_day`. The next `grow_until` has to be given the
// same day and `ahead`, whose memory is reused.
pub fn Growth.grow_ahead(edit self, edit ahead: Ahead, pens: [Size], end_day: Size) {
  ahead.pens = copy pens
  if pens.is_empty() { return }

  ahead.parts.grow_to(@parts.size, [])
  stretch = Stretch { first_day: @day, end_day, order: @in_order(pens), moves_sea: false }
  @grow(stretch, edit ahead.parts, (edit kept, batch, edit eaten) => {
    if batch % batches_per_part == 0 {
      kept.clear()
      kept.reserve(batches_per_part * pens.size)
    }

    for pen in pens { kept.push(eaten[pen]) }
  })
}

// Grows the other pens until the morning of `end_day`. `add` is given each part's output, with each
// batch's number in the part and the grams that each pen ate, unless no pen is left to eat.
pub inline fn Growth.grow_until<T: Any>(
  edit self,
  end_day: Size,
  ahead: Ahead,
  edit outputs: [T],
  add: pure fn(edit T, Size, [Row<F32>]),
) {
  others = lists.positions_where(@lightest.size, pen => not ahead.pens.has(pen))
  stretch = Stretch { first_day: @day, end_day, order: @in_order(others), moves_sea: true }
  @day = end_day

  // Once every fish has its harvest weight, nothing is eaten, and the sea no longer matters.
  if stretch.order.is_empty() and ahead.pens.is_empty() { return }

  @grow(stretch, edit outputs, (edit own, batch, edit eaten) => {
    for at, pen in ahead.pens { eaten[pen] = ahead.eaten_in(batch)[at] }
    add(edit own, batch % batches_per_part, eaten)
  })
}

// The days ahead, and the pens to grow through them. Unless it `moves_sea`, the sea stays on the
// first morning, for other pens.
data Stretch { first_day: Size, end_day: Size, order: List<Size>, moves_sea: Bool }

// Returns those of the pens that are still growing in some year, from the lightest up.
fn Growth.in_order(self, pens: [Size]) -> List<Size> {
  pens
    .filter(pen => @lightest[pen] < @setting.farm.pens[pen].harvest_grams)
    .sorted_by(pen => @lightest[pen])
}

inline fn Growth.grow<T: Any>(
  edit self,
  stretch: Stretch,
  edit outputs: [T],
  add: pure fn(edit T, Size, edit [Row<F32>]),
) {
  setting = @setting
  pens = setting.farm.pens.size
  edit parts = @parts[..]
  count = parts.size
  var lightest = List.filled(count * pens, F32.infinity())
  parallel.each_index(count, part => {
    edit own = outputs[part]
    parts[part].grow(
      edit lightest.chunk(part, pens),
      setting,
      stretch,
      (number, edit eaten) => add(edit own, part * batches_per_part + number, edit eaten),
    )
  })

  for pen in stretch.order {
    var least = F32.infinity()
    for part in 0..count { least = least.min_ignoring_nan(lightest[part * pens + pen]) }
    @lightest[pen] = least
  }
}

simd fn Part.grow(
  edit self,
  edit lightest: [F32],
  setting: Setting,
  stretch: Stretch,
  add: fn(Size, edit [Row<F32>]),
) {
  Setting { farm, outlook, mouths, .. } = setting
  pens = farm.pens.size
  first_seas = if stretch.moves_sea { none } else { some(copy @seas) }
  var spell = Spell.new(), eaten = List.filled(pens, rows.filled(F32(0)))
  for number in 0..@seas.size {
    for first_day in stretch.first_day..stretch.end_day by rates.max_days {
      end_day = min(first_day + rates.max_days, stretch.end_day)
      start_spell(edit spell, edit @seas[number], outlook, first_day, end_day)
      for place, pen in stretch.order {
        at = number * pens + pen

        // The years don't all fit in the core's cache, so each row is fetched while the last grows.
        @grams.prefetch(number * pens + (stretch.order.get(place + 1) else pens + stretch.order[0]))

        if first_day == stretch.first_day { rows.clear(edit eaten[pen]) }
        feeding = Feeding {
          first_day: u16(first_day),
          mouths: mouths[pen][first_day..end_day],
          harvest_grams: farm.pens[pen].harvest_grams,
        }

        batch.grow(
          edit @grams[at],
          edit @ranges[at],
          edit @growing_days[pen],
          number,
          edit eaten[pen],
          edit spell,
          farm.appetite,
          feeding,
        )
      }
    }

    add(number, edit eaten)
  }

  if first_seas is some(seas) { @seas = seas }
  for pen in stretch.order {
    var least = F32.infinity()
    for number in 0..@seas.size {
      least = least.min_ignoring_nan(@ranges[number * pens + pen].lightest)
    }

    lightest[pen] = least
  }
}

// Replaces the spell with these days, and moves the sea on past them.
inline fn start_spell(
  edit spell: Spell,
  edit sea: Years,
  outlook: Outlook,
  first_day: Size,
  end_day: Size,
) {
  claim spell.has_no_rates()

  spell.clear()
  for day in first_day..end_day {
    invariant spell.has_no_rates()

    spell.add_day(sea.next(outlook, day))
  }
}

// Returns a pen's weight in one year, and the mornings on which it was below its harvest weight.
pub fn Growth.fish(self, pen: Size, harvest_grams: F32, year: Size) -> (F32, Size) {
  require year < @setting.years

  part = @parts[year / years_per_part]
  (number, v, k) = (year % years_per_part / width, year % width / lanes, year % lanes)
  grams = part.grams[number * @lightest.size + pen][v][k]
  if grams < harvest_grams {
    (grams, @day)
  } else {
    (grams, part.growing_days[pen].of(number)[v][k])
  }
}

// Returns what `fish` would for the years at these ranks, from the fastest year at 0 to the
// slowest. Years are ranked by their days of growth, counting at most `most_days`, and then
// heaviest first.
pub simd fn Growth.fish_at_ranks(
  self,
  pen: Size,
  harvest_grams: F32,
  most_days: Size,
  ranks: [Size],
) -> List<(F32, Size)> {
  require most_days <= @day, ranks.all(rank => rank < @setting.years)

  var counts = List.filled(most_days + 1, Size(0))
  for batch in 0..@setting.years.ceil_div(width) {
    days = @days_in(batch, pen, harvest_grams, most_days)
    for count in days[..min(@setting.years - batch * width, width)] { counts[count] += 1 }
  }

  // Each rank's days, and its rank among the years that have those.
  places = ranks.map(rank => {
    var days: Size = 0, left = rank
    while left >= counts[days] {
      left -= counts[days]
      days += 1
    }

    (days, left)
  })

  // Positive floats are in the same order as their bits.
  var weights = List.filled(most_days + 1, List<u32>())
  var wanted = List<u16>()
  for (days, _) in places { wanted.push_unique(u16(days)) }
  for batch in 0..@setting.years.ceil_div(width) {
    days = @days_in(batch, pen, harvest_grams, most_days)
    part = @parts[batch / batches_per_part]
    at = batch % batches_per_part * @lightest.size + pen
    part.grams.prefetch(at + @lightest.size)
    grams = part.grams[at]
    for count in wanted {
      for first in 0..width by 64 {
        var found = masks.bitmask_x64(k => days[first + k] == count)
        while found != 0 {
          lane = first + masks.first_set_bit(found)
          if batch * width + lane < @setting.years {
            weights[count].push(grams[lane / lanes][lane % lanes].bits())
          }

          found = masks.clear_first_set_bit(found)
        }
      }
    }
  }

  places.map(((days, rank)) => (F32.from_bits(quantile.enough_for(weights[days], rank)), days))
}

inline fn Growth.days_in(
  self,
  batch: Size,
  pen: Size,
  harvest_grams: F32,
  most_days: Size,
) -> [u16; width] {
  part = @parts[batch / batches_per_part]
  at = batch % batches_per_part * @lightest.size + pen
  growing_days = part.growing_days[pen].of(batch % batches_per_part)
  most = u16(most_days)
  var days = [u16(0); width]
  for v in 0..vectors {
    for k in 0..lanes { days[v * lanes + k] = min(growing_days[v][k], most) }
  }

  if part.ranges[at].lightest >= harvest_grams { return days }

  grams = part.grams[at]
  for v in 0..vectors {
    for k in 0..lanes {
      days[v * lanes + k] = if grams[v][k] < harvest_grams { most } else { days[v * lanes + k] }
    }
  }

  days
}
