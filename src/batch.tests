import sim
import ./appetite as tables
import ./plain
import ./samples

// Grows a batch through the seas, in spans of any length, and compares each lane with a plain run.
fn expect_plain_results(
  start: Row<F32>,
  appetite: Appetite,
  harvest_grams: F32,
  seas: [Row<Warmth>],
) {
  mouths = seas.map(_ => F32(if Sim.below(5) == 0 { 0 } else { Sim.below(200_000) }))
  var grams = start, range = range_of(start, 0, appetite), span = Span.new(), day = 0
  var growing_days = GrowingDays.new(), eaten = rows.filled(F32(0))
  while day < seas.size {
    end = min(day + 1 + Sim.below(rates.max_days), seas.size)
    span.clear()
    for warmth in seas[day..end] { span.add_day(warmth) }
    feeding = Feeding { first_day: u16(day), mouths: mouths[day..end], harvest_grams }
    grow(edit grams, edit range, edit growing_days, 2, edit eaten, edit span, appetite, feeding)
    day = end
  }

  var weights = List<F32>()
  for v in 0..vectors {
    for k in 0..lanes {
      year = seas.map(row => row[v][k])
      fish = plain.grow(plain.Fish { grams: start[v][k] }, appetite, harvest_grams, mouths, year)
      expect (grams[v][k], eaten[v][k]) == (fish.grams, fish.eaten)
      if fish.grams >= harvest_grams { expect growing_days.of(2)[v][k] == fish.growing_days }
      weights.push(fish.grams)
    }
  }

  expect range.lightest == weights.min_by(weight => weight)
  expect range.heaviest == weights.max_by(weight => weight)
  expect range.band == appetite.band_of(range.lightest)
}

fn row_by<T: Plain>(item: fn() -> T) -> Row<T> {
  var row = rows.filled(item())
  for v in 0..vectors {
    for k in 0..lanes { row[v][k] = item() }
  }

  row
}

// Each day's temperatures are as far apart as one of the ways to look them up allows, or just more.
fn any_seas(days: Size) -> List<Row<Warmth>> {
  List.filled_by(days, _ => {
    apart = sim.one_of([0, 31, 32, 47, 48, 63, 64, sea.max_warmth])
    most = sea.max_warmth - apart
    coldest = sim.one_of([0, most, Sim.below(most + 1), min(Sim.below(200), most)])
    row_by(() => Warmth(coldest + sim.one_of([0, apart, Sim.below(apart + 1)])))
  })
}

// Its rows may be close together, its fish may grow very fast, and its rates may fall to nothing.
fn any_appetite() -> Appetite {
  gap = sim.one_of([3, 40, 700])
  (least, most) = sim.one_of([(0, 2), (1, 200), (1, 200), (1, 2500)])
  rows_of_table = List.filled_by(1 + Sim.below(5), at => tables.AppetiteRow {
    grams: F32(100 + gap * at),
    conversion: sim.one_of([0.1, 0.9, 1.3, 1.3]),
    percents: List.filled_by(3, _ => tables.FeedPercent(F64(least + Sim.below(most)) / 100.0)),
  })

  Appetite.new([2.0, 12.0, 38.0], rows_of_table)
}

test "each lane agrees with a plain run from smolt to harvest" (seed: u8) {
  set_time_limit(120s)
  expect_plain_results(rows.filled(F32(430 + Int(seed))), samples.appetite(), 1010.0, any_seas(150))
}

test "each lane agrees with a plain run, whatever the table, weights and seas" (seed: Int) {
  appetite = any_appetite()
  edge = max(sim.one_of(appetite.bands).from, 90.0)
  (below, above) = (sim.one_of([0, 1, 8, 50]), sim.one_of([0, 1, 8, 500]))
  start = row_by(() => edge + F32(Sim.below(below + above + 1) - below))
  harvest_grams = sim.one_of([edge, edge + 1.0, edge + F32(Sim.below(60)), 100_000.0])
  expect_plain_results(start, appetite, harvest_grams, any_seas(1 + Sim.below(8)))
}

test "the fastest fish can't pass a band or their harvest weight unnoticed" (step: u8) {
  appetite = Appetite.new([8.0], [100.0, 1000.0, 1100.0].map(grams => tables.AppetiteRow {
    grams: F32(grams),
    conversion: 1.0,
    percents: [if grams < 1050.0 { 2.0 } else { 1.0 }],
  }))

  harvest_grams = sim.one_of([F32(1000), 1050.0, 5000.0])
  expect_plain_results(rows.filled(900.0 + F32(step) / 2.0), appetite, harvest_grams, any_seas(8))
}
