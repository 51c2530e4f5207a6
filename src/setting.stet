// What a forecast starts from, and what a plain run makes of each pen in each possible year. The
// claims of the faster code are all stated in these terms.
import ./farm { Farm }
import ./plain { Fish, HarvestWeight }
import ./sea { Outlook, Warmth }

pub type Setting {
  pub readonly farm: Farm,
  pub readonly outlook: Outlook,
  pub readonly years: Size where it > 0,
  pub readonly days: Size where it <= u16.max_value(),
  // The number of fish to feed, for each pen and day.
  pub readonly mouths: List<List<F32>>,
  // The first morning on which each pen's harvest weight applies.
  pub readonly release_days: List<Size>,
  // For each day, the next morning on which some pen is released, or else the one after the
  // forecast.
  pub readonly next_release: List<Size>,
  // The first morning on which each pen has no fish left, or else the one after the forecast.
  pub readonly end_days: List<Size>,
}
  claim @end_days.size == @farm.pens.size
  claim @release_days.size == @farm.pens.size and @next_release.size == @days
  claim every at, pen in @farm.pens { @release_days[at] == pen.release_day() }
  claim every day, next in @next_release {
    day < next and spans_no_release(@release_days, day, next)
  }
  claim @mouths.size == @farm.pens.size
  claim every by_day in @mouths { by_day.size == @days and plain.are_counts(by_day) }
  claim are_fasts_kept(@farm, @mouths)

spec fn are_fasts_kept(farm: Farm, mouths: [List<F32>]) -> Bool {
  opaque

  mouths.size == farm.pens.size and every at, pen in farm.pens {
    every day, count in mouths[at] {
      if pen.goes_without_feed(day) { count == 0.0 }
    }
  }
}

pub spec fn spans_no_release(release_days: [Size], first_day: Int, end_day: Int) -> Bool {
  every release in release_days { not (first_day < release < end_day) }
}

pub fn Setting.new(farm: Farm, outlook: Outlook, years: Size, days: Size) -> Setting {
  require years > 0, days <= u16.max_value()
  claim identical(result.farm, farm) and identical(result.outlook, outlook)
  claim result.years == years and result.days == days
  claim every at, pen in farm.pens { identical(result.mouths[at], pen.mouths(days)) }

  mouths = farm.pens.map(pen => pen.mouths(days))
  release_days = farm.pens.map(pen => pen.release_day())
  next_release = List.filled_by(days, day => release_after(day, release_days, days))
  end_days = farm.pens.map(pen => pen.end_day(days))
  Setting { farm, outlook, years, days, mouths, release_days, next_release, end_days }
}

fn release_after(day: Size, release_days: [Size], days: Size) -> Size {
  require day < days
  claim day < result and spans_no_release(release_days, day, result)

  var next = days
  for release in release_days {
    if day < release < next { next = release }
  }

  next
}

// The weight at which a pen's fish stop eating on a day.
pub inline fn Setting.harvest_grams(self, pen: Size, day: Size) -> HarvestWeight {
  require pen < @farm.pens.size

  if day < @release_days[pen] { plain.no_harvest_weight } else { @farm.pens[pen].harvest_grams }
}

pub spec fn Setting.has(self, pen: Int, day: Int) -> Bool {
  0 <= pen < @farm.pens.size and 0 <= day <= @days
}

pub spec fn Setting.sea(self, year: Size) -> [Warmth] {
  opaque

  claim result.size == @days
  claim every day in 0..@days { result[day] == @outlook.warmth_on(@outlook.year(year), day) }

  first = @outlook.year(year)
  range_list(0, @days).map(day => @outlook.warmth_on(first, day))
}

// A pen's fish on the morning of `day`, in a plain run of one year.
pub spec fn Setting.fish(self, pen: Int, year: Size, day: Int) -> Fish {
  require @has(pen, day)
  claim result.growing_days <= day and result.grams >= @farm.pens[pen].grams

  if day == 0 { return Fish { grams: @farm.pens[pen].grams } }
  plain.after_day(
    @fish(pen, year, day - 1),
    @farm.appetite,
    @harvest_grams(pen, day - 1),
    @mouths[pen][day - 1],
    @sea(year)[day - 1],
  )
}

// The same fish, counting only what they've eaten since the morning of `first`.
pub spec fn Setting.fish_since(self, pen: Int, year: Size, first: Int, day: Int) -> Fish {
  require @has(pen, day), 0 <= first <= day
  claim identical(result.grams, @fish(pen, year, day).grams)
  claim result.growing_days == @fish(pen, year, day).growing_days

  if day == first { return Fish { ..@fish(pen, year, day), eaten: 0.0 } }
  plain.after_day(
    @fish_since(pen, year, first, day - 1),
    @farm.appetite,
    @harvest_grams(pen, day - 1),
    @mouths[pen][day - 1],
    @sea(year)[day - 1],
  )
}

// Whether a pen's fish weigh at least this much on the morning of `day`, in every year.
pub spec fn Setting.weighs_at_least(self, pen: Int, day: Int, grams: F32) -> Bool {
  opaque

  @has(pen, day) and every year in 0..@years { grams <= @fish(pen, year, day).grams }
}

pub proof fn fish_never_shrink(setting: Setting, pen: Int, year: Size, day: Int, later: Int) {
  require setting.has(pen, later), 0 <= day <= later
  claim setting.farm.pens[pen].grams <= setting.fish(pen, year, day).grams
  claim setting.fish(pen, year, day).grams <= setting.fish(pen, year, later).grams

  if day < later { fish_never_shrink(setting, pen, year, day, later - 1) }
}

// Fish eat nothing before they arrive, on a day of a handling's or a booking's fast, or once they
// have their harvest weight on a day when that applies.
pub proof fn fasting_fish_eat_nothing(
  setting: Setting,
  pen: Int,
  year: Size,
  first: Int,
  day: Int,
) {
  require setting.has(pen, day + 1), 0 <= first <= day

  spec own = setting.farm.pens[pen]

  require setting.fish(pen, year, day).grams >= setting.harvest_grams(pen, day)
    or own.goes_without_feed(day)

  claim identical(
    setting.fish_since(pen, year, first, day + 1).eaten,
    setting.fish_since(pen, year, first, day).eaten,
  )
}

// The days of growth end on the first morning that the fish have their harvest weight.
pub proof fn growth_ends_at_harvest_weight(
  setting: Setting,
  pen: Int,
  year: Size,
  day: Int,
  later: Int,
) {
  require setting.has(pen, later), 0 <= day <= later

  spec harvest_grams = setting.harvest_grams(pen, day)
  spec fish = setting.fish(pen, year, day)
  spec last = setting.fish(pen, year, later)
  claim if fish.grams >= harvest_grams { identical(last, fish) and last.growing_days <= day }
  claim if fish.grams < harvest_grams { last.growing_days >= min(day + 1, later) }

  counts_every_morning(setting, pen, year, day)
  if day < later {
    growth_ends_at_harvest_weight(setting, pen, year, day, later - 1)
  }
}

proof fn counts_every_morning(setting: Setting, pen: Int, year: Size, day: Int) {
  require setting.has(pen, day)

  spec fish = setting.fish(pen, year, day)
  claim if fish.grams < setting.harvest_grams(pen, day) { fish.growing_days == day }

  if day > 0 { counts_every_morning(setting, pen, year, day - 1) }
}

pub proof fn feed_is_an_amount(setting: Setting, pen: Int, year: Size, first: Int, day: Int) {
  require setting.has(pen, day), 0 <= first <= day
  claim setting.fish_since(pen, year, first, day).is_sound()

  if first < day {
    feed_is_an_amount(setting, pen, year, first, day - 1)
    spec before = setting.fish_since(pen, year, first, day - 1)
    plain.day_keeps_sound(
      before,
      setting.farm.appetite,
      setting.harvest_grams(pen, day - 1),
      setting.mouths[pen][day - 1],
      setting.sea(year)[day - 1],
    )
  }
}

// A year may be run a few days at a time. `mouths` and `sea` have the days from `day` on.
pub proof fn run_goes_on(
  setting: Setting,
  pen: Int,
  year: Size,
  first: Int,
  day: Int,
  mouths: [F32],
  sea: [Warmth],
  days: Int,
) {
  require setting.has(pen, day + sea.size),
    0 <= first <= day,
    0 <= days <= sea.size,
    mouths.size == sea.size,
    not (day < setting.release_days[pen] < day + sea.size)
  require every at in 0..sea.size {
    identical(mouths[at], setting.mouths[pen][day + at]) and sea[at] == setting.sea(year)[day + at]
  }

  spec start = setting.fish_since(pen, year, first, day)
  claim identical(
    plain.after_days(
      start,
      setting.farm.appetite,
      setting.harvest_grams(pen, day),
      mouths,
      sea,
      days,
    ),
    setting.fish_since(pen, year, first, day + days),
  )

  if days > 0 {
    run_goes_on(setting, pen, year, first, day, mouths, sea, days - 1)
  }
}
