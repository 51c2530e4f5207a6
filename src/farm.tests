import ./samples

test "the periods cover each day once, and run on to the next call" (
  length: u8,
  first_call: u8,
  gap: u8,
) {
  days = Int(length) + 1
  interval = Int(gap) + 1
  var day = 0
  for period in periods(days, first_call, interval) {
    expect period.first_day == day
    expect (period.call is :open) == (day >= first_call and (day - first_call) % interval == 0)
    expect day < days
    expect period.end_day - day == if period.call is :open { interval } else { Int(first_call) }
    day = period.end_day
  }

  expect day >= days
}

test "a pen moves up to the largest pellet that fits, but only when the boat calls" {
  silos = samples.silos()
  [before, call] = periods(10, 3, 7) else panic("there's one call")
  expect next_pellet(silos, 0, 499.9, call) == 0
  expect next_pellet(silos, 0, 500.0, call) == 1
  expect next_pellet(silos, 0, 2500.0, call) == 2
  expect next_pellet(silos, 0, 2500.0, before) == 0
}

test "a call that's on order can bring only the pellets in its load" {
  call = Period { first_day: 0, end_day: 7, call: :ordered([500, 500, 0]) }
  expect next_pellet(samples.silos(), 0, 2500.0, call) == 1
}
