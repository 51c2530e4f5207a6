fn half_full(years: Size) -> Stock {
  Stock.new(Silo { pellet: 9.0, smallest_fish: 1500.0, capacity: 100, stock: 50 }, years)
}

test "enough is the amount that a sort would find" (amounts: List<u32>, spared: u8) {
  expect enough_for(amounts, spared) == (amounts.sorted().reversed().get(spared) else 0)
}

test "a load covers all but the spared years, and never asks for more than the silo's room" {
  stock = half_full(4)
  expect stock.load_needed([10, 60, 80, 500], 0, 0) == 50
  expect stock.load_needed([10, 60, 80, 500], 0, 1) == 30
  expect stock.load_needed([10, 60, 80, 500], 15, 1) == 45
  expect stock.load_needed([10, 60, 80, 500], 1000, 3) == 50
  expect stock.load_needed([10, 60, 80, 500], 0, 3) == 0
}

test "eating the last pellet isn't running empty, and what doesn't fit is sent back" {
  var stock = half_full(3)
  expect stock.run_period(30, [0, 80, 90]) == Trouble { empty_years: 1, full_years: 0 }
  expect stock.run_period(30, [100, 31, 5]) == Trouble { empty_years: 1, full_years: 1 }
  expect stock.kg == [0, 0, 25]
  expect stock.has_run_empty == [false, true, true]
  expect (stock.short_kg, stock.sent_back_kg) == (11, 10)
}
