import ./samples

fn half_full(years: Size) -> Stocks {
  Stocks.new([Silo { pellet: 9.0, smallest_fish: 1500.0, capacity: 100, stock: 50 }], years)
}

fn load_needed(reserve: Kg, spared: Size) -> Kg {
  demand = samples.demand([[10, 60, 80, 500]])
  half_full(4).loads_needed(demand, [Aim { silo: 0, reserve }], spared)[0]
}

test "a load covers all but the spared years, and never asks for more than the silo's room" {
  expect load_needed(0, 0) == 50
  expect load_needed(0, 1) == 30
  expect load_needed(15, 1) == 45
  expect load_needed(1000, 3) == 50
  expect load_needed(0, 3) == 0
}

test "eating the last pellet isn't running empty, and what doesn't fit is sent back" {
  var stocks = half_full(3)
  expect stocks.run_period([30], samples.demand([[0, 80, 90]]))
    == [Trouble { empty_years: 1, full_years: 0 }]
  expect stocks.run_period([30], samples.demand([[100, 31, 5]]))
    == [Trouble { empty_years: 1, full_years: 1 }]
  expect [0, 1, 2].map(year => stocks.in_year(0, year)) == [(0, false), (0, true), (25, true)]
  expect stocks.totals(0) == Totals { empty_years: 2, short_kg: 11, sent_back_kg: 10, left_kg: 25 }
  expect stocks.troubled_years() == 2
}

test "large amounts add up over several parts" {
  years = years_per_part + 5
  silo = Silo { pellet: 9.0, smallest_fish: 1500.0, capacity: 0, stock: 0 }
  var stocks = Stocks.new([silo], years)
  demand = samples.demand([List.filled(years, u32(1 << 29))])
  expect stocks.run_period([1_000_000_000], demand)
    == [Trouble { empty_years: years, full_years: years }]
  expect stocks.totals(0)
    == Totals { empty_years: years, short_kg: years << 29, sent_back_kg: years * 1_000_000_000 }
  expect stocks.troubled_years() == years
}
