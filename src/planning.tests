import ./pen { Handling, Pen }
import ./samples

// The pen eats about 4,500 kg between calls, apart from a fast that fills the first four periods.
fn site() -> Farm {
  fast = Handling { day: 15, fast_days: 15, loss: 0 }
  pen = Pen {
    name: "A",
    fish: 100_000,
    grams: 1000.0,
    harvest_grams: 5000.0,
    harvest_fast_days: 0,
    pellet: 1,
    handlings: [fast],
  }

  var silos = samples.silos()
  silos[1].stock = 0
  Farm { pens: [pen], silos, appetite: samples.appetite() }
}

const periods_of_site = farm.periods(24, 0, 4)

fn guess(periods: [Period], boat: Boat) -> List<Bool> {
  guess_breaks(site(), samples.outlook(24, 1.0), periods, 100_000, boat, 1000)
}

test "demand is kept only from where feed may have to come early" {
  expect guess(periods_of_site, Boat { capacity: 9000 }) == [true, true, true, true, true, true]
  expect guess(periods_of_site, Boat { capacity: 2600 }) == [true, true, false, false, false, true]
  expect guess(periods_of_site, Boat { capacity: 5000, bag: 2600 })
    == guess(periods_of_site, Boat { capacity: 2600 })
}

test "demand is kept for the room that rounding a second size may take" {
  var both = site()
  both.pens.push(Pen { ..both.pens[0], fish: 1, grams: 100.0, pellet: 0 })
  boat = Boat { capacity: 6000, bag: 3000 }
  expect not guess(periods_of_site, boat).has(false)
  expect guess_breaks(both, samples.outlook(24, 1.0), periods_of_site, 100_000, boat, 1000)
    .has(false)
}

test "demand is kept for an order only if an open call comes before it" {
  var periods = periods_of_site
  periods[4].call = :ordered([0, 0, 0])
  expect guess(periods, Boat { capacity: 9000 }) == [true, true, true, false, true, true]

  for at in 0..4 { periods[at].call = :ordered([0, 0, 0]) }
  expect guess(periods, Boat { capacity: 9000 }) == [true, true, true, true, true, true]
}

test "a wrong guess gives the same plan" {
  [wrong, whole] = [true, false].map(is_break => {
    outlook = samples.outlook(24, 1.0)
    forecast = Forecast.new(site(), outlook, periods_of_site, 5)
    (_, plan) = run_with_guess(
      forecast,
      site(),
      outlook,
      periods_of_site,
      Boat { capacity: 2600 },
      0,
      List.filled(6, is_break),
    )
    (plan.loads, plan.troubles)
  }) else panic("there are two plans")

  expect wrong == whole and whole.0[3][1] > 0
}

test "with enough years for a trial, the risks are those of feeding the forecast from the loads" {
  (years, boat) = (few_years + 5, Boat { capacity: each(9000, 2600) })
  outlook = samples.outlook(24, 3.0)
  (_, plan) = run(site(), outlook, periods_of_site, years, boat, 400)
  (_, demands) = samples.whole_forecast(site(), outlook, periods_of_site, years, 400)
  var left = List.filled(years, 0), empty_years = List<Int>()
  for at, demand in demands {
    for year, kg in samples.kg_by_year(demand, 1) {
      left[year] = max(left[year], 0) + plan.loads[at][1] - kg
    }

    empty_years.push(left.count(kg => kg < 0))
  }

  expect plan.troubles.map(by_silo => by_silo[1].empty_years) == empty_years
  expect empty_years.max() is some(most) and 0 < most <= 400
}
