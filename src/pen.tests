fn pen_with(handlings: List<Handling>) -> Pen {
  Pen {
    name: "A",
    fish: 1000,
    grams: 500.0,
    harvest_grams: 5000.0,
    harvest_fast_days: 7,
    handlings,
  }
}

test "a handling stops the feed before it and on its day, and then takes its loss" {
  pen = pen_with([Handling { day: 3, fast_days: 2, loss: share_of(10.0) }])
  expect pen.mouths(6) == [1000.0, 0.0, 0.0, 0.0, 900.0, 900.0]
}

test "a past handling does nothing, and one beyond the last day still has its fast" {
  pen = pen_with([
    Handling { day: 5, fast_days: 3, loss: share_of(10.0) },
    Handling { day: -1, fast_days: 3, loss: share_of(10.0) },
  ])
  expect pen.mouths(4) == [1000.0, 1000.0, 0.0, 0.0]
}

test "two handlings on one day each take their loss" {
  half = Handling { day: 0, fast_days: 0, loss: share_of(50.0) }
  expect pen_with([half, half]).mouths(2) == [0.0, 250.0]
}

test "a monthly loss is reached in 30 days" {
  percent = each(0, 1, 25, 100)
  pen = Pen { ..pen_with([]), fish: 200_000, daily_loss: daily_share_of(F64(percent)) }
  expect pen.tallies(30)[30].lost == percent * 2000
}

test "a pen is neither fed nor loses fish until it arrives" {
  pen = Pen { ..pen_with([]), arrival: 2, daily_loss: share_of(10.0) }
  expect pen.mouths(4) == [0.0, 0.0, 1000.0, 900.0]
  expect pen.tallies(2)[2].stocked == 0
}

test "a booking has its fast before its day, and takes its fish before feeding" {
  bookings = Map.of_pairs([(Size(7), Booking.all_fish), (3, :fish(400))])
  pen = Pen { ..pen_with([]), harvest_fast_days: 2, bookings }
  expect pen.mouths(8) == [1000.0, 0.0, 0.0, 600.0, 600.0, 0.0, 0.0, 0.0]
  expect pen.mouths(6) == pen.mouths(8)[..6]
  expect (pen.release_day(), pen.end_day(9), pen.tallies(7)[7].harvested) == (7, 7, 400)
}

test "a booking follows the day's arrival, and comes before its losses" {
  half = Handling { day: 1, fast_days: 0, loss: share_of(50.0) }
  pen = Pen {
    ..pen_with([half]),
    arrival: 1,
    bookings: Map.of_pairs([(Size(1), Booking.fish(400))]),
  }

  end = pen.tallies(2)[2]
  expect (end.alive, end.lost, end.harvested) == (300, 300, 400)
}
