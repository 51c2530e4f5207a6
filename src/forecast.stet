// Grows every pen through every possible year, and finds the feed that they need and how they end.
//
// All the years advance together, a period at a time. So when the boat calls, each pen's lightest
// weight in any year is already known, and one pass can both choose pellets and add up their feed.
import ./demand { Demand }
import ./farm { Farm, Period }
import ./growth { Growth }
import ./pellets { Pellets }
import ./pen { Pen, harvested_on }
import ./ranks as ranking
import ./sea { Outlook }
import ./setting as settings { Setting }
import ./tally { Tally }

// How one pen ends one possible year. The day and the weight are those of the harvest that took its
// last fish, if there was one.
pub data Outcome { harvest_day: Size?, grams: F32, tally: Tally }

pub type Forecast { pub readonly growth: Growth, pub readonly pellets: Pellets }
  claim @growth.is_plain() and @pellets.suit(@growth.setting, @growth.day)

// No pen is given a pellet that's too large for its fish, on any day of any year.
pub proof fn no_pellet_is_too_large(forecast: Forecast, pen: Size, year: Size, day: Size) {
  spec setting = forecast.growth.setting

  require setting.has(pen, day), year < setting.years

  spec silos = setting.farm.silos
  spec grams = setting.fish(pen, year, day).grams
  claim silos[setting.farm.pens[pen].pellet].smallest_fish <= grams
  claim every change in forecast.pellets.changes[pen] {
    if change.day <= day { silos[change.pellet].smallest_fish <= grams }
  } by {
    settings.fish_never_shrink(setting, pen, year, change.day, day)
  }
}

pub spec fn Forecast.is_for(self, farm: Farm, outlook: Outlook, years: Size) -> Bool {
  setting = @growth.setting
  identical(setting.farm, farm) and identical(setting.outlook, outlook) and setting.years == years
}

// The periods have to follow each other from day 0, as `farm.periods` makes them.
pub fn Forecast.new(farm: Farm, outlook: Outlook, periods: [Period], years: Size) -> Forecast {
  require years > 0, periods.size > 0
  claim result.is_for(farm, outlook, years)

  days = periods[periods.size - 1].end_day
  Forecast {
    growth: Growth.new(Setting.new(farm, outlook, years, days)),
    pellets: Pellets.new(farm, periods, years),
  }
}

// Settles the next period's pellets, grows the fish, and replaces `demand` with what they eat.
// `spared` is the number of years in which a silo may run empty at the accepted risk.
pub fn Forecast.run_period(edit self, period: Period, spared: Size, edit demand: Demand) {
  require period.first_day == @growth.day, period.end_day <= @growth.setting.days
  claim identical(@growth.setting, old @growth.setting) and @growth.day == period.end_day

  // At a call that isn't on order, a pen that may change moves to the largest pellet that suits it.
  claim if period.call is :open { @pellets.are_largest(old @growth) }

  eaters = @pellets.settle(edit @growth, period, spared)
  demand.refill(eaters, (edit parts) => {
    @growth.grow_until(
      period.end_day,
      @pellets.ahead,
      edit parts,
      (edit part, number, eaten) => part.add_batch(number, eaten, eaters),
    )
  })

  @pellets.follow_orders(period, demand)
}

// The first morning on which a pen has no fish left, or else the morning after the forecast.
fn Forecast.end_day(self, at: Size) -> Size {
  require at < @growth.lightest.size

  @growth.setting.end_days[at]
}

// The morning on which a plain run of one year harvests a pen. That follows its days of growth, its
// release day and its fast. If bookings or losses empty the pen first, this is its end day.
pub spec fn Forecast.plain_harvest_day(self, at: Size, year: Size) -> Int {
  require at < @growth.lightest.size

  setting = @growth.setting
  growing_days = setting.fish(at, year, @growth.day).growing_days
  pen = setting.farm.pens[at]
  min(max(growing_days, pen.release_day()) + pen.harvest_fast_days, @end_day(at))
}

// Returns how the pen at a position ends one year. The forecast has to have run to its end.
pub fn Forecast.outcome(self, at: Size, year: Size) -> Outcome {
  require at < @growth.lightest.size, year < @growth.setting.years
  claim (result.harvest_day else @end_day(at)) == @plain_harvest_day(at, year)

  pen = @growth.setting.farm.pens[at]
  (grams, growing_days) = @growth.fish(at, year)
  outcome_of(pen, pen.tallies(@growth.day), @end_day(at), grams, growing_days)
}

// Returns the outcomes at these ranks among the years. The earliest harvest has rank 0, the years
// without one come last, and within each of those the heaviest fish come first.
pub fn Forecast.ranked_outcomes(self, at: Size, ranks: [Size]) -> List<Outcome> {
  require at < @growth.lightest.size
  spec days = range_list(0, @growth.setting.years).map(year => @plain_harvest_day(at, year))
  claim result.size == ranks.size
  claim every place, outcome in result {
    ranking.is_at_rank(outcome.harvest_day else @end_day(at), days, ranks[place])
      and outcome.tally.stocked == @growth.setting.farm.pens[at].stocked_by(@growth.day - 1)
  }

  pen = @growth.setting.farm.pens[at]
  mornings = pen.tallies(@growth.day)
  too_many_days = max(@end_day(at) - pen.harvest_fast_days, 0)
  found = @growth.fish_at_ranks(at, too_many_days, ranks)
  prove every place, fish in found {
    ranking.is_at_rank(
      min(max(fish.1, pen.release_day()) + pen.harvest_fast_days, @end_day(at)),
      days,
      ranks[place],
    )
  } by {
    ranking.shifting_keeps_ranks(
      fish.1,
      @growth.plain_days(at, too_many_days),
      days,
      pen.release_day(),
      pen.harvest_fast_days,
      @end_day(at),
    )
  }

  found.map(((grams, growing_days)) => outcome_of(pen, mornings, @end_day(at), grams, growing_days))
}

fn outcome_of(
  pen: Pen,
  mornings: [Tally],
  end_day: Size,
  grams: F32,
  growing_days: Size,
) -> Outcome {
  proved require every day, morning in mornings {
    morning.stocked == pen.stocked_by(min(day, mornings.size - 2))
  }

  claim (result.harvest_day else end_day)
    == min(max(growing_days, pen.release_day()) + pen.harvest_fast_days, end_day)
  claim result.tally.stocked == pen.stocked_by(mornings.size - 2)

  // The last harvest takes every fish that's left.
  claim if result.harvest_day is not none { result.tally.alive == 0 }

  // One by weight never takes fish that are promised, and without one only the booked are
  // harvested.
  claim if result.harvest_day is some(day) and day < end_day {
    pen.arrival <= day and every booked, _ in pen.bookings { booked <= day }
  } else {
    result.tally == mornings[mornings.size - 1]
  }

  day = max(growing_days, pen.release_day()) + pen.harvest_fast_days
  if day >= end_day {
    last = mornings[mornings.size - 1]
    is_booked_out = last.alive == 0 and harvested_on(end_day, mornings) > 0
    return Outcome { harvest_day: if is_booked_out { end_day } else { none }, grams, tally: last }
  }

  var tally = mornings[day]
  tally.harvest()
  Outcome { harvest_day: day, grams, tally }
}
