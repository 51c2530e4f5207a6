import sim
import ./booked
import ./demand { TooMuchFeed }
import ./farm { Kg, Silo }
import ./pen { Booking, Handling, daily_share_of, share_of }
import ./rows { years_per_batch, years_per_part }
import ./samples
import ./sea { Warmth }

// A pen's whole year, lived a day at a time as README.md tells it, with the weight on each morning,
// whether it might change its pellet then, and the fish booked out and grams eaten on each day.
data Diary {
  outcome: Outcome,
  grams: List<F32>,
  may_change: List<Bool>,
  taken: List<Int>,
  eaten: List<F32>,
}

fn live_through(farm: Farm, pen: Pen, temperatures: [Warmth]) -> Diary {
  var tally = Tally.new(0), grams = F32(pen.grams), days_fasted = 0
  var harvest_day: Size? = none, weights = List<F32>(), eaten = List<F32>()
  var may_change = List<Bool>(), taken = List<Int>()
  for day, warmth in temperatures {
    if day == pen.arrival { tally = Tally.new(pen.fish) }
    before = tally.alive
    if tally.alive > 0 and pen.bookings.get(day) is some(booking) {
      tally.harvest_up_to(if booking is :fish(count) { count } else { tally.alive })
      if tally.alive == 0 { harvest_day = day }
    }

    taken.push(before - tally.alive)
    weights.push(grams)
    var is_fed = tally.alive > 0
    is_promised = pen.bookings.any((booked_day, _) => booked_day > day)
    if is_fed and not is_promised and grams >= pen.harvest_grams {
      is_fed = false
      if days_fasted == pen.harvest_fast_days {
        tally.harvest()
        harvest_day = day
      }

      days_fasted += 1
    }

    fasts_for = pen.bookings.entry_list()
      .filter(entry => 1 <= entry.key - day <= pen.harvest_fast_days)
      .map(entry => entry.value)
    may_change.push(is_fed and not fasts_for.has(:all_fish))
    if not fasts_for.is_empty() { is_fed = false }
    for handling in pen.handlings {
      if 0 <= handling.day - day <= handling.fast_days { is_fed = false }
    }

    meal = if is_fed { farm.appetite.meal(grams, warmth) } else { 0.0 }
    eaten.push(meal * F32(tally.alive))
    grams += meal * farm.appetite.bands[farm.appetite.band_of(grams)].gain
    tally.lose(pen.daily_loss)
    for handling in pen.handlings.filter(handling => handling.day == day) {
      tally.lose(handling.loss)
    }
  }

  Diary { outcome: Outcome { harvest_day, grams, tally }, grams: weights, may_change, taken, eaten }
}

fn pellet_on(forecast: Forecast, pen: Pen, at: Size, day: Size) -> Size {
  forecast.pellets.changes[at].last_where(change => change.day <= day)?.pellet else pen.pellet
}

fn expect_plain_runs(farm: Farm, periods: [Period], years: Size, seed: Int) {
  outlook = samples.outlook(periods[periods.size - 1].end_day, 2.0, seed)
  (forecast, demands) = samples.whole_forecast(farm, outlook, periods, years, 0)
  var lightest = List.filled(farm.pens.size, List.filled(periods.size, F32.infinity()))
  var may_change = List.filled(farm.pens.size, List.filled(periods.size, false))
  for year in 0..years {
    diaries = farm.pens.map(pen => live_through(farm, pen, outlook.temperatures(year)))
    for at, pen in farm.pens { expect forecast.outcome(at, year) == diaries[at].outcome }

    for number, period in periods {
      var grams = List.filled(farm.silos.size, F32(0))
      for at, pen in farm.pens {
        var eaten = F32(0)
        for day in period.first_day..period.end_day {
          eaten += diaries[at].eaten[day]
          expect farm.silos[pellet_on(forecast, pen, at, day)].smallest_fish
            <= diaries[at].grams[day]
        }

        grams[pellet_on(forecast, pen, at, period.first_day)] += eaten
        lightest[at][number] = min(lightest[at][number], diaries[at].grams[period.first_day])
        if diaries[at].may_change[period.first_day] { may_change[at][number] = true }
      }

      for silo, total in grams {
        expect F32(demands[number].part(year / years_per_part, silo)[year % years_per_part])
          == (total / 1000.0).ceil()
      }
    }
  }

  // A pen that's still growing changes at the first call that every year allows, and no other does.
  for at, pen in farm.pens {
    for number, period in periods {
      if not (period.call is :open and may_change[at][number]) {
        expect not forecast.pellets.changes[at].any(change => change.day == period.first_day)
        continue
      }

      expect pellet_on(forecast, pen, at, period.first_day)
        == farm.silos.find_last_where(silo => silo.smallest_fish <= lightest[at][number])
    }
  }
}

fn farm_of(pens: List<Pen>) -> Farm {
  Farm { pens, silos: samples.silos(), appetite: samples.appetite() }
}

fn any_bookings(arrival: Size) -> Map<Size, Booking> {
  var bookings = Map<Size, Booking>(), day = arrival
  for _ in 0..sim.one_of([0, 0, 1, 2, 4]) {
    day += sim.one_of([0, Sim.below(6), Sim.below(40)])
    if Sim.below(4) == 0 {
      bookings[day] = :all_fish
      break
    }

    bookings[day] = :fish(sim.one_of([1, 7, 60, 100_000]))
    day += 1
  }

  bookings
}

fn any_pen() -> Pen {
  grams = F32(80 + Sim.below(1800))
  arrival = sim.one_of([0, 0, Sim.below(12), Sim.below(90)])
  Pen {
    name: "any",
    fish: [0, 1, 7, 180_000][Sim.below(4)],
    grams,
    harvest_grams: grams * (0.95 + F32(Sim.below(100)) / 100.0),
    harvest_fast_days: Sim.below(9),
    daily_loss: daily_share_of([0.0, 1.0, 90.0][Sim.below(3)]),
    handlings: List.filled_by(Sim.below(4), _ => Handling {
      day: Sim.below(100) - 10,
      fast_days: Sim.below(6),
      loss: share_of([0.0, 2.0, 30.0, 100.0][Sim.below(4)]),
    }),
    arrival,
    bookings: any_bookings(arrival),
  }
}

test "every year of a generated farm agrees with a plain run" (seed: Int) {
  pens = List.filled_by(1 + Sim.below(3), _ => any_pen())
  periods = farm.periods(1 + Sim.below(80), Sim.below(10), 1 + Sim.below(14))
  expect_plain_runs(farm_of(pens), periods, sim.one_of([1, 5, 32, 33, years_per_batch + 1]), seed)
}

// The kg that the pens on `silo` eat in a period, given each pen's diary for one year.
fn kg_eaten(diaries: [Diary], pellets: [Size], silo: Size, period: Period) -> Int {
  var grams = F32(0)
  for at, diary in diaries {
    var eaten = F32(0)
    for day in period.first_day..period.end_day { eaten += diary.eaten[day] }
    if pellets[at] == silo { grams += eaten }
  }

  (grams / 1000.0).ceil().to_int() else panic("the feed is finite")
}

// The years in which the pens on `silo` eat more than it holds.
fn plain_empty_years(
  years: [List<Diary>],
  held: [List<Int>],
  pellets: [Size],
  silo: Size,
  period: Period,
) -> Int {
  var count = 0
  for year, diaries in years {
    if kg_eaten(diaries, pellets, silo, period) > held[silo][year] { count += 1 }
  }

  count
}

// Each period's pellets, as README.md tells it. `years` has each year's diaries.
fn plain_pellets(
  farm: Farm,
  periods: [Period],
  years: [List<Diary>],
  spared: Size,
) -> List<List<Size>> {
  var pellets = farm.pens.map(pen => pen.pellet), by_period = List<List<Size>>()
  var held = farm.silos.map(silo => List.filled(years.size, Int(silo.stock)))
  for period in periods {
    day = period.first_day
    load = if period.call is :ordered(kg) { kg } else { farm.silos.map(_ => Kg(0)) }
    for size, silo in farm.silos {
      for edit kg in held[size] { kg = min(kg + load[size], silo.capacity) }
    }

    for size, silo in reverse farm.silos {
      for at, pen in farm.pens {
        is_large_enough = years.all(diaries => diaries[at].grams[day] >= silo.smallest_fish)
        may_change = years.any(diaries => diaries[at].may_change[day])
        if not (pellets[at] < size and is_large_enough and may_change) { continue }

        moved: List<Size> =
          List.filled_by(pellets.size, other => if other == at { size } else { pellets[other] })
        if_moved = plain_empty_years(years, held, moved, size, period)
        if_held_back = plain_empty_years(years, held, pellets, pellets[at], period)
        may_move = match period.call {
          :no_call => false
          :open => true
          :ordered(_) => not (if_moved > spared and (load[size] == 0 or if_held_back < if_moved))
        }

        if may_move { pellets[at] = size }
      }

      for year, diaries in years {
        held[size][year] = max(held[size][year] - kg_eaten(diaries, pellets, size, period), 0)
      }
    }

    by_period.push(copy pellets)
  }

  by_period
}

fn expect_plain_pellets(site: Farm, periods: [Period], count: Size, spared: Size, seed: Int) {
  outlook = samples.outlook(periods[periods.size - 1].end_day, 4.0, seed)
  years = List.filled_by(count, year => {
    site.pens.map(pen => live_through(site, pen, outlook.temperatures(year)))
  })

  (forecast, demands) = samples.whole_forecast(site, outlook, periods, years.size, spared)
  for number, pellets in plain_pellets(site, periods, years, spared) {
    period = periods[number]
    for at, pen in site.pens {
      pellet = pellet_on(forecast, pen, at, period.first_day)
      expect pellet == pellets[at]
      expect years.all(
        diaries => site.silos[pellet].smallest_fish <= diaries[at].grams[period.first_day]
      )
    }

    for silo in 0..site.silos.size {
      expect samples.kg_by_year(demands[number], silo).map(kg => Int(kg))
        == years.map(diaries => kg_eaten(diaries, pellets, silo, period))
    }
  }
}

test "with any calls on order, the pellets agree with a plain run" (seed: Int) {
  var site = farm_of(List.filled_by(1 + Sim.below(4), _ => {
    Pen { ..any_pen(), fish: sim.one_of([0, 100, 200, 400]) }
  }))

  // A pen eats some tens of kg between calls, so these silos often last in just some of the years.
  for edit silo in site.silos {
    capacity = Sim.below(100)
    silo = Silo { ..silo, capacity, stock: Sim.below(capacity + 1) }
  }

  days = 1 + Sim.below(40)
  var periods = farm.periods(days, Sim.below(4), 1 + Sim.below(10))
  for edit period in periods {
    if period.call is :open and Sim.below(5) > 0 {
      period.call = :ordered(site.silos.map(_ => Kg(sim.one_of([0, 0, 0, Sim.below(200)]))))
    }
  }

  years = sim.one_of([1, 5, 33, years_per_batch + 1])
  expect_plain_pellets(site, periods, years, Sim.below(years), seed)
}

// Each silo is offered what some of the pens eat in one of the years, so that the counts are close.
test "where an order lasts in just some years, the pellets agree with a plain run" (seed: Int) {
  var site = farm_of(List.filled_by(2 + Sim.below(4), _ => {
    (grams, pellet) = sim.one_of([(300, 0), (700, 0), (700, 1), (1600, 0), (1600, 1), (1600, 2)])
    Pen {
      name: "A",
      fish: 1000,
      grams: F32(grams),
      harvest_grams: 5000.0,
      harvest_fast_days: 1,
      pellet,
    }
  }))

  week = Period { first_day: 0, end_day: 7, call: :open }
  outlook = samples.outlook(7, 4.0, seed)
  var load = List<Kg>()
  for size in 0..site.silos.size {
    temperatures = outlook.temperatures(Sim.below(20))
    diaries = site.pens.map(pen => live_through(site, pen, temperatures))
    pellets = site.pens.map(pen => Size(pen.pellet + Sim.below(2)))
    kg = kg_eaten(diaries, pellets, size, week)
    stock = sim.one_of([0, kg / 2, kg])
    site.silos[size] = Silo { ..site.silos[size], capacity: sim.one_of([kg, 1000]), stock }
    load.push(kg - stock + sim.one_of([0, 0, 30]))
  }

  expect_plain_pellets(site, [Period { ..week, call: :ordered(load) }], 20, Sim.below(8), seed)
}

// The heavier pen eats more than 57 kg in 355 of the years. It eats more than 56 kg in 453, but
// only 352 of those are in the first part.
test "a move to feed in stock counts the years of several parts" {
  pen = Pen { name: "A", fish: 1000, grams: 700.0, harvest_grams: 5000.0, harvest_fast_days: 1 }
  var site = farm_of([Pen { ..pen, grams: 300.0 }, pen])
  site.silos[1].stock = each(56, 57)
  periods: List<Period> = [Period { first_day: 0, end_day: 7, call: :ordered([0, 0, 0]) }]
  expect_plain_pellets(site, periods, years_per_part + 300, 400, 1)
}

test "every year from smolt to harvest agrees with a plain run" {
  smolt = Pen {
    name: "smolt",
    fish: 200_000,
    grams: 100.0,
    harvest_grams: 4000.0,
    harvest_fast_days: 7,
    daily_loss: daily_share_of(1.0),
    handlings: [Handling { day: 200, fast_days: 4, loss: share_of(0.5) }],
  }

  grower = Pen { ..smolt, name: "grower", grams: 900.0, pellet: 1 }
  expect_plain_runs(farm_of([smolt, grower]), farm.periods(560, 3, 7), 70, 1)
}

test "more feed than can be counted is refused" {
  giants = Pen {
    name: "giants",
    fish: 1_000_000_000,
    grams: 90_000.0,
    harvest_grams: 100_000.0,
    harvest_fast_days: 0,
  }

  expect samples.whole_forecast(
    farm_of([giants]),
    samples.outlook(7, 1.0),
    farm.periods(7, 0, 7),
    1,
    0,
  ) fails TooMuchFeed {}
}

test "years in several parts agree with a plain run" {
  pen = Pen { name: "A", fish: 1000, grams: 485.0, harvest_grams: 530.0, harvest_fast_days: 1 }
  pens: List<Pen> = [Pen { ..pen, grams: 515.0 }, pen]
  expect_plain_runs(farm_of(pens), farm.periods(12, 1, 5), years_per_part + 3, 1)
}

test "ranked outcomes are those that a sort would find" (seed: Int) {
  var pen = any_pen()
  pen.harvest_grams = pen.grams * (0.99 + F32(Sim.below(20)) / 100.0)
  periods = farm.periods(1 + Sim.below(30), 0, 7)
  outlook = samples.outlook(35, sim.one_of([0.0, 4.0, 4.0]), seed)
  years = sim.one_of([1, 40, years_per_batch + 9])
  (forecast, _) = samples.whole_forecast(farm_of([pen]), outlook, periods, years, 0)
  in_order = List
    .filled_by(years, year => forecast.outcome(0, year))
    .sorted_by(outcome => (outcome.harvest_day else Int.max_value(), -outcome.grams))
  ranks: List<Size> = [0, Sim.below(years), Sim.below(years), years - 1]
  expect forecast.ranked_outcomes(0, ranks) == ranks.map(rank => in_order[rank])
}

test "fish that arrive at their harvest weight begin their fast that morning" {
  pen = Pen { name: "A", fish: 9, grams: 600.0, harvest_grams: 500.0, harvest_fast_days: 2 }
  arrival = each(0..13)
  site = farm_of([Pen { ..pen, arrival }])
  (forecast, _) =
    samples.whole_forecast(site, samples.outlook(14, 1.0), farm.periods(14, 0, 7), 1, 0)
  expect forecast.outcome(0, 0).harvest_day == if arrival < 12 { some(arrival + 2) } else { none }
}

// Each year passes the harvest weight on its own day, some before the last booking and some after.
test "years on both sides of the harvest weight at the last booking agree with a plain run" {
  pen = Pen { name: "A", fish: 1000, grams: 485.0, harvest_grams: 530.0, harvest_fast_days: 1 }
  pens = List.filled_by(9, at => Pen {
    ..pen,
    bookings: Map.of_pairs([(Size(6 + at), Booking.fish(10))]),
  })

  expect_plain_runs(farm_of(pens), farm.periods(20, 1, each(5, 20)), years_per_batch + 3, 1)
}

test "promised fish grow on past any weight that can be entered" {
  pen = Pen {
    name: "A",
    fish: 10,
    grams: 99_000.0,
    harvest_grams: 100_000.0,
    harvest_fast_days: 1,
    bookings: Map.of_pairs([(Size(30), Booking.all_fish)]),
  }

  expect_plain_runs(farm_of([pen]), farm.periods(35, 0, 7), 5, 1)
}

test "each booking takes the same fish in every year, at the weights that a sort would find" (
  seed: Int,
) {
  site = farm_of(List.filled_by(1 + Sim.below(4), _ => any_pen()))
  (days, years) = (1 + Sim.below(50), sim.one_of([1, 10, years_per_batch + 9]))
  outlook = samples.outlook(days, 4.0, seed)
  diaries = site.pens.map(pen => {
    List.filled_by(years, year => live_through(site, pen, outlook.temperatures(year)))
  })

  setting = Setting.new(site, outlook, years, days)
  harvests = booked.harvests(setting)
  ranks: List<Size> = [0, Sim.below(years), years - 1]
  weights = booked.weights(setting, harvests, ranks)
  var row = 0
  for day in 0..days {
    for at, pen in site.pens {
      booking = pen.bookings.get(day) else continue
      for diary in diaries[at] {
        expect harvests[row] == booked.Harvest { day, pen: at, booking, fish: diary.taken[day] }
      }

      heaviest_first = diaries[at].map(diary => diary.grams[day]).sorted_by(grams => -grams)
      expect weights[row] == ranks.map(rank => heaviest_first[rank])
      row += 1
    }
  }

  expect harvests.size == row
}
