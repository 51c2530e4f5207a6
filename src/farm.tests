import ./samples

test "the periods cover each day once, and run on to the next call" (
  length: u8,
  first_call: u8,
  gap: u8,
) {
  days = Int(length) + 1
  interval = Int(gap) + 1
  var day = 0
  for period in periods(days, first_call, interval) {
    expect period.first_day == day
    expect (period.call is :open) == (day >= first_call and (day - first_call) % interval == 0)
    expect day < days
    expect period.end_day - day == if period.call is :open { interval } else { Int(first_call) }
    day = period.end_day
  }

  expect day >= days
}

test "a pen moves up to the largest pellet that fits" {
  silos = samples.silos()
  expect largest_pellet(silos, 0, 499.9) == 0
  expect largest_pellet(silos, 0, 500.0) == 1
  expect largest_pellet(silos, 0, 2500.0) == 2
}

// Two empty years are accepted, and the load lacks the largest size.
test "on order, a size has to last, or else be in the load and as safe as the present one" {
  (empty_years, expected) =
    each(([9, 9, 2], 2), ([9, 2, 3], 1), ([0, 2, 3], 1), ([2, 3, 3], 0), ([3, 3, 3], 1))
  var pellets: List<Size> = [0]
  move_up_on_order(
    edit pellets,
    samples.silos(),
    [2500.0],
    [500, 500, 0],
    2,
    (silo, _, _) => empty_years[silo],
  )
  expect pellets[0] == expected
}
