fn most_for(grams: F32) -> Kg {
  var demand = Demand.new(1)
  demand.refill([[0]], (edit columns, _) => add_batch(edit columns, 0, [rows.filled(grams)], [[0]]))
  demand.most[0]
}

test "feed is rounded up to a whole kg" {
  expect [F32(0), 0.1, 1000.0, 1000.1].map(grams => most_for(grams)) == [0, 1, 1, 2]
}

test "a million tonnes is refused, and anything less isn't" {
  expect most_for(F32(1e12).nextafter(0.0)) == 999_999_936
  expect most_for(each(F32(1e12), 1e20)) fails TooMuchFeed {}
}
