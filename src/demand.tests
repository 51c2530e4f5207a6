import sim
import ./samples

fn most_for(grams: F32) -> Kg {
  var demand = Demand.new(1)
  demand.refill([[0]], (edit parts) => parts[0].add_batch(0, [rows.filled(grams)], [[0]]))
  demand.most[0]
}

test "feed is rounded up to a whole kg" {
  expect [F32(0), 0.1, 1000.0, 1000.1].map(grams => most_for(grams)) == [0, 1, 1, 2]
}

test "a million tonnes is refused, and anything less isn't" {
  expect most_for(F32(1e12).nextafter(0.0)) == 999_999_936
  expect most_for(each(F32(1e12), 1e20)) fails TooMuchFeed {}
}

test "a packed demand comes back as it was" (seed: u8) {
  years = sim.one_of([1, 200, years_per_part + 3])
  kg = List.filled_by(2, _ => {
    (least, apart) = (sim.one_of([0, 50_000]), sim.one_of([0, 0xffff, 0x1_0000, 80_000]))
    List.filled_by(years, year => u32(least + year * 7 % 3 * apart / 2))
  })

  var other = samples.demand([List.filled(years, u32(9))])
  other.unpack(samples.demand(kg).pack())
  expect [samples.kg_by_year(other, 0), samples.kg_by_year(other, 1)] == kg
  expect other.most == kg.map(amounts => Kg(amounts.max() else 0))
}
