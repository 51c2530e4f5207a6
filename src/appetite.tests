fn small_table() -> Appetite {
  Appetite.new(
    [4.0, 14.0],
    [
      AppetiteRow { grams: 100.0, conversion: 0.8, percents: [1.0, 3.0] },
      AppetiteRow { grams: 1100.0, conversion: 1.25, percents: [0.5, 1.0] },
    ],
  )
}

fn percent_eaten(appetite: Appetite, grams: F32, tenths: Int) -> F32 {
  100.0 * appetite.meal(grams, Warmth(tenths + 20)) / grams
}

test "the table's own cells, the points between them and those beyond its edges" {
  (grams, tenths, percent) = each(
    (100, 40, 1.0),
    (100, 140, 3.0),
    (1100, 40, 0.5),
    (1100, 140, 1.0),
    (100, 90, 2.0),
    (600, 40, 0.75),
    (350, 65, 1.28125),
    (1, -20, 1.0),
    (9000, 400, 1.0),
  )
  expect F64(percent_eaten(small_table(), F32(grams), tenths)).is_near(percent, 0.0005)
}

test "a row's conversion holds up to the next row" {
  appetite = small_table()
  gains =
    [F32(50), 100.0, 1099.0, 1100.0].map(grams => appetite.bands[appetite.band_of(grams)].gain)
  expect gains == [1.25, 1.25, 1.25, 0.8]
}

test "a table of one cell gives that rate everywhere" (grams: Grams, warmth: Warmth) {
  appetite = Appetite.new([8.0], [AppetiteRow { grams: 500.0, conversion: 1.0, percents: [25.0] }])
  expect percent_eaten(appetite, grams, Int(warmth) - 20).is_near(25.0, 0.0005)
}

test "a table that's empty or out of order is refused" {
  row = AppetiteRow { grams: 100.0, conversion: 1.0, percents: [1.0, 2.0] }
  expect Appetite.new([4.0, 8.0], []) fails :empty
  expect Appetite.new([8.0, 8.0], [row]) fails :temperatures_not_rising
  expect Appetite.new([4.0, 8.0], [row, row]) fails :weights_not_rising
}

test "rows may be as close together as floats can be" {
  rows = [F32(1), F32(1).nextafter(2.0)].map(grams => AppetiteRow {
    grams,
    conversion: 1.0,
    percents: [2.0],
  })

  expect percent_eaten(Appetite.new([8.0], rows), 1.0, 80).is_near(2.0, 0.0005)
}
