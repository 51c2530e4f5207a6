test "the periods cover each day once, and run on to the next call" (
  length: u8,
  first_call: u8,
  gap: u8,
) {
  days = Int(length) + 1
  interval = Int(gap) + 1
  var day = 0
  for period in periods(days, first_call, interval) {
    expect period.first_day == day
    expect (period.call is :open) == (day >= first_call and (day - first_call) % interval == 0)
    expect day < days
    expect period.end_day - day == if period.call is :open { interval } else { Int(first_call) }
    day = period.end_day
  }

  expect day >= days
}
