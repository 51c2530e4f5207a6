import ./appetite { AppetiteRow }

// These fish eat 10% of their weight a day, and gain half of what they eat.
fn grown(harvest_grams: F32, mouths: [F32]) -> Fish {
  appetite = Appetite.new([8.0], [AppetiteRow { grams: 100.0, conversion: 2.0, percents: [10.0] }])
  grow(
    Fish { grams: 1000.0 },
    appetite,
    harvest_grams,
    mouths,
    List.filled(mouths.size, Warmth(100)),
  )
}

test "two days, worked by hand" {
  fish = grown(5000.0, [10.0, 8.0])
  expect fish.grams.is_near(1102.5, 0.001)
  expect fish.eaten.is_near(10.0 * 100.0 + 8.0 * 105.0, 0.001)
  expect fish.growing_days == 2
}

test "fasting fish neither eat nor grow" {
  expect grown(5000.0, [0.0, 0.0]) == Fish { grams: 1000.0, growing_days: 2, eaten: 0.0 }
}

test "feeding stops at the harvest weight" {
  expect grown(1040.0, [10.0, 10.0, 10.0]) == grown(1040.0, [10.0])
  expect grown(1000.0, [10.0]) == Fish { grams: 1000.0 }
}
