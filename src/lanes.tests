import random
import ./appetite { AppetiteRow }
import ./pen { Grams }
import ./samples

fn any_sea(edit rng: random.Rng, days: Size) -> List<[Warmth; years_at_once]> {
  var rows = List.filled(days, [Warmth(0); years_at_once])
  for edit row in rows {
    for k in 0..years_at_once { row[k] = Warmth(rng.between(0, sea.max_warmth)) }
  }

  rows
}

fn expect_plain_results(
  start: Lanes,
  appetite: Appetite,
  harvest_grams: F32,
  days: Size,
  seed: Int,
) {
  var rng = random.new(seed), lanes = start
  rows = any_sea(edit rng, days)
  mouths = List.filled_by(days, _ => if rng.chance(0.2) { F32(0) } else { F32(rng.below(200_000)) })
  lanes.grow(appetite, harvest_grams, mouths, rows)
  for lane in 0..years_at_once {
    year = rows.map(row => row[lane])
    expect lanes.fish(lane) == plain.grow(start.fish(lane), appetite, harvest_grams, mouths, year)
  }
}

test "each lane agrees with a plain run from smolt to harvest" {
  expect_plain_results(Lanes.new(80.0), samples.appetite(), 4000.0, 900, 1)
}

test "each lane agrees with a plain run, whatever the weights" (
  grams: [Grams; years_at_once],
  harvest_grams: Grams,
  days: u8,
  seed: Int,
) {
  var start = Lanes.new(1.0)
  for k in 0..years_at_once { start.grams[k] = grams[k] }
  expect_plain_results(start, samples.appetite(), harvest_grams, days % 20, seed)
}

test "lanes that are exactly on a row, or cross several rows in a day, agree too" {
  rows = List.filled_by(60, i => {
    AppetiteRow { grams: F32(100 + i), conversion: 1.0 + F64(i % 3), percents: [F64(i % 5), 25.0] }
  })

  var start = Lanes.new(1.0)
  for k in 0..years_at_once { start.grams[k] = F32(98 + 2 * k) }
  expect_plain_results(start, Appetite.new([5.0, 30.0], rows), 158.0, 10, 2)
}
