// Grows every pen through every possible year, and finds the pellets and the feed that they need.
//
// All the years advance together, a period at a time. So when the boat calls, each pen's lightest
// weight in any year is already known, and one pass can both choose pellets and add up their feed.
import ./demand { Demand }
import ./farm { Farm, Kg, Period }
import ./growth { Ahead, Growth }
import ./pellets as pellet_rule {
  PelletChange, contested_pens, count_empty_years, eaters_of, largest_pellets, lead_to,
  may_change_on, move_up_on_order, note_changes,
}
import ./pen { Pen, harvested_on }
import ./ranks as ranking
import ./sea { Outlook }
import ./setting as settings { Setting }
import ./stock { Stocks }
import ./tally { Tally }

// How one pen ends one possible year. The day and the weight are those of the harvest that took its
// last fish, if there was one.
pub data Outcome { harvest_day: Size?, grams: F32, tally: Tally }

pub type Forecast {
  // These have an item for each pen.
  pub readonly changes: List<List<PelletChange>>,
  pellets: List<Size>,
  // The first morning on which the pen has no fish left, or else the morning after the forecast.
  end_days: List<Size>,
  pub readonly growth: Growth,
  // The silos as they'd be with only the loads on order. They're needed up to the last of those.
  ordered_stocks: Stocks?,
  last_order_day: Size,
  ahead: Ahead = Ahead.new(),
}
  claim @growth.is_plain()
  claim @pellets.size == @growth.lightest.size and @changes.size == @pellets.size
  claim @end_days.size == @pellets.size
  claim every pen, changes in @changes {
    lead_to(@pellets[pen], changes, @growth.setting, pen, @growth.day)
  }

// No pen is given a pellet that's too large for its fish, on any day of any year.
pub proof fn no_pellet_is_too_large(forecast: Forecast, pen: Size, year: Size, day: Size) {
  spec setting = forecast.growth.setting

  require setting.has(pen, day), year < setting.years

  spec silos = setting.farm.silos
  spec grams = setting.fish(pen, year, day).grams
  claim silos[setting.farm.pens[pen].pellet].smallest_fish <= grams
  claim every change in forecast.changes[pen] {
    if change.day <= day { silos[change.pellet].smallest_fish <= grams }
  } by {
    settings.fish_never_shrink(setting, pen, year, change.day, day)
  }
}

pub spec fn Forecast.is_for(self, farm: Farm, outlook: Outlook, years: Size) -> Bool {
  setting = @growth.setting
  identical(setting.farm, farm) and identical(setting.outlook, outlook) and setting.years == years
}

// The periods have to follow each other from day 0, as `farm.periods` makes them.
pub fn Forecast.new(farm: Farm, outlook: Outlook, periods: [Period], years: Size) -> Forecast {
  require years > 0, periods.size > 0
  claim result.is_for(farm, outlook, years)

  days = periods[periods.size - 1].end_day
  last_order = periods.last_where(period => period.call is :ordered(_))
  Forecast {
    changes: List.filled(farm.pens.size, List<PelletChange>()),
    pellets: farm.pens.map(pen => pen.pellet),
    end_days: farm.pens.map(pen => pen.end_day(days)),
    growth: Growth.new(Setting.new(farm, outlook, years, days)),
    ordered_stocks: last_order.map(_ => Stocks.new(farm.silos, years)),
    last_order_day: last_order?.first_day else 0,
  }
}

// Settles the next period's pellets, grows the fish, and replaces `demand` with what they eat.
// `spared` is the number of years in which a silo may run empty at the accepted risk.
pub fn Forecast.run_period(edit self, period: Period, spared: Size, edit demand: Demand) {
  require period.first_day == @growth.day, period.end_day <= @growth.setting.days
  claim identical(@growth.setting, old @growth.setting) and @growth.day == period.end_day

  // At a call that isn't on order, a pen that may change moves to the largest pellet that suits it.
  claim if succeeds {
    every pen, pellet in @pellets {
      every larger in pellet + 1..@growth.setting.farm.silos.size {
        not (period.call is :open
          and (old self).changing_weight(pen) is some(lightest)
          and @growth.setting.farm.silos[larger].smallest_fish <= lightest)
      }
    }
  }

  silos = copy @growth.setting.farm.silos
  weights = List.filled_by(@pellets.size, at => @changing_weight(at))
  eats = List.filled_by(@pellets.size, at => @eats_before(at, period.end_day))
  var pellets = if period.call is :open {
    largest_pellets(silos, @pellets, weights)
  } else {
    copy @pellets
  }

  // Fish eat the same whatever their pellet, so they can grow before it's settled.
  load = if period.call is :ordered(kg) { kg } else { List.filled(silos.size, Kg(0)) }
  contested = if period.call is :ordered(_) {
    contested_pens(silos, pellets, weights, eats, load)
  } else {
    []
  }

  @growth.grow_ahead(edit @ahead, contested, period.end_day)
  if not contested.is_empty() and @ordered_stocks is some(stocks) {
    move_up_on_order(edit pellets, silos, weights, load, spared, (silo, proposed, limit) => {
      count_empty_years(stocks, silo, load[silo], @ahead, proposed, limit)
    })
  }

  eaters = List.filled_by(silos.size, silo => eaters_of(silo, pellets, eats))
  demand.refill(eaters, (edit parts) => {
    @growth.grow_until(
      period.end_day,
      @ahead,
      edit parts,
      (edit part, number, eaten) => part.add_batch(number, eaten, eaters),
    )
  })

  note_changes(edit @changes, @pellets, pellets, weights, period, @growth.setting)
  @pellets = pellets
  if period.first_day >= @last_order_day { (@ordered_stocks, @ahead) = (none, Ahead.new()) }
  if edit @ordered_stocks is some(stocks) { _ = stocks.run_period(load, demand) }
}

// Whether a pen may eat on some day from this one until the morning of `end_day`.
fn Forecast.eats_before(self, pen: Size, end_day: Size) -> Bool {
  require pen < @pellets.size

  @growth.is_growing(pen)
    and @growth.setting.farm.pens[pen].arrival < end_day
    and @growth.day < @end_days[pen]
}

// The least that a pen's fish may weigh, if it may change its pellet this morning.
fn Forecast.changing_weight(self, pen: Size) -> F32? {
  require pen < @pellets.size
  claim if result is some(lightest) {
    @growth.is_growing(pen)
      and @growth.setting.weighs_at_least(pen, @growth.day, lightest)
      and may_change_on(@growth.day, @growth.setting, pen)
  }

  proof growth.lightest_is_least(@growth, pen)
  is_leaving = @growth.setting.farm.pens[pen].has_begun_last_fast(@growth.day)
  if @eats_before(pen, @growth.day + 1) and not is_leaving { @growth.lightest[pen] } else { none }
}

// The morning on which a plain run of one year harvests a pen. That follows its days of growth, its
// hold and its fast. If bookings or losses empty the pen first, this is its end day.
pub spec fn Forecast.plain_harvest_day(self, at: Size, year: Size) -> Int {
  require at < @pellets.size

  setting = @growth.setting
  growing_days = setting.fish(at, year, @growth.day).growing_days
  pen = setting.farm.pens[at]
  min(max(growing_days, pen.held_until()) + pen.harvest_fast_days, @end_days[at])
}

// Returns how the pen at a position ends one year. The forecast has to have run to its end.
pub fn Forecast.outcome(self, at: Size, year: Size) -> Outcome {
  require at < @pellets.size, year < @growth.setting.years
  claim (result.harvest_day else @end_days[at]) == @plain_harvest_day(at, year)

  pen = @growth.setting.farm.pens[at]
  (grams, growing_days) = @growth.fish(at, year)
  outcome_of(pen, pen.tallies(@growth.day), @end_days[at], grams, growing_days)
}

// Returns the outcomes at these ranks among the years. The earliest harvest has rank 0, the years
// without one come last, and within each of those the heaviest fish come first.
pub fn Forecast.ranked_outcomes(self, at: Size, ranks: [Size]) -> List<Outcome> {
  require at < @pellets.size
  spec days = range_list(0, @growth.setting.years).map(year => @plain_harvest_day(at, year))
  claim result.size == ranks.size
  claim every place, outcome in result {
    ranking.is_at_rank(outcome.harvest_day else @end_days[at], days, ranks[place])
      and outcome.tally.stocked == @growth.setting.farm.pens[at].stocked_by(@growth.day - 1)
  }

  pen = @growth.setting.farm.pens[at]
  mornings = pen.tallies(@growth.day)
  too_many_days = max(@end_days[at] - pen.harvest_fast_days, 0)
  found = @growth.fish_at_ranks(at, too_many_days, ranks)
  prove every place, fish in found {
    ranking.is_at_rank(
      min(max(fish.1, pen.held_until()) + pen.harvest_fast_days, @end_days[at]),
      days,
      ranks[place],
    )
  } by {
    ranking.shifting_keeps_ranks(
      fish.1,
      @growth.plain_days(at, too_many_days),
      days,
      pen.held_until(),
      pen.harvest_fast_days,
      @end_days[at],
    )
  }

  found.map(
    ((grams, growing_days)) => outcome_of(pen, mornings, @end_days[at], grams, growing_days)
  )
}

fn outcome_of(
  pen: Pen,
  mornings: [Tally],
  end_day: Size,
  grams: F32,
  growing_days: Size,
) -> Outcome {
  proved require every day, morning in mornings {
    morning.stocked == pen.stocked_by(min(day, mornings.size - 2))
  }

  claim (result.harvest_day else end_day)
    == min(max(growing_days, pen.held_until()) + pen.harvest_fast_days, end_day)
  claim result.tally.stocked == pen.stocked_by(mornings.size - 2)

  // The last harvest takes every fish that's left.
  claim if result.harvest_day is not none { result.tally.alive == 0 }

  // One by weight never takes fish that are promised, and without one only the booked are
  // harvested.
  claim if result.harvest_day is some(day) and day < end_day {
    pen.arrival <= day and every booked, _ in pen.bookings { booked <= day }
  } else {
    result.tally == mornings[mornings.size - 1]
  }

  day = max(growing_days, pen.held_until()) + pen.harvest_fast_days
  if day >= end_day {
    last = mornings[mornings.size - 1]
    is_booked_out = last.alive == 0 and harvested_on(end_day, mornings) > 0
    return Outcome { harvest_day: if is_booked_out { end_day } else { none }, grams, tally: last }
  }

  var tally = mornings[day]
  tally.harvest()
  Outcome { harvest_day: day, grams, tally }
}
