// The feed that the pens eat between two calls of the boat, from each silo, in each year.
import ./farm { Kg }
import ./rows { Row, lanes, vectors, width, years_per_part }

// The pens would eat more from one silo between two calls than a `Kg` holds.
pub data TooMuchFeed {}

const too_many_kg = 1_000_000_000

pub type Demand {
  pub readonly years: Size,
  // The kg that each silo gives in its hungriest year.
  pub readonly most: List<Kg> = [],
  // The silos that some pen eats from.
  in_use: List<Size> = [],
  // A column for each part, and within that for each silo in use. It has the kg for each of the
  // part's lanes, and then a vector with the most in each lane.
  kg: List<u32> = [],
}

const no_feed = [u32(0); years_per_part]

pub fn Demand.new(years: Size) -> Demand { Demand { years } }

fn Demand.column_size(self) -> Size { min(@years.round_up(width), years_per_part) + lanes }

// Replaces the demand, and reuses its memory. `eaters` has each silo's pens. `fill` is given room
// for each part's columns, with the size of one part's, and has to call `add_batch` for every
// batch.
pub inline fn Demand.refill(edit self, eaters: [List<Size>], fill: fn(edit [u32], Size)) {
  @in_use.clear()
  for silo, pens in eaters {
    if not pens.is_empty() { @in_use.push(silo) }
  }

  column_size = @column_size()
  part_size = @in_use.size * column_size
  size = rows.parts_in(@years) * part_size
  if @kg.size < size { @kg = List.filled(size, u32(0)) }
  fill(edit @kg[..size], part_size)

  @most = List.filled(eaters.size, Kg(0))
  for at, silo in @in_use {
    most = most_in(@kg[..size], (at + 1) * column_size - lanes, part_size)
    if most >= too_many_kg { fail TooMuchFeed {} }
    @most[silo] = Kg(most)
  }
}

simd fn most_in(kg: [u32], first: Size, step: Size) -> u32 {
  var most = [u32(0); lanes]
  for at in first..kg.size by step {
    part = kg[at..at + lanes]
    for k in 0..lanes { most[k] = max(most[k], part[k]) }
  }

  most.max() else 0
}

// Fills in one batch of a part's columns. `eaten` has each pen's grams.
pub simd fn add_batch(edit columns: [u32], number: Size, eaten: [Row<F32>], eaters: [List<Size>]) {
  in_use = eaters.count(pens => not pens.is_empty())
  var at = 0
  for pens in eaters {
    if pens.is_empty() { continue }

    kg = whole_kg(eaten, pens)
    edit column = columns.chunk(at, columns.size / in_use)
    edit batch = column.chunk(number, width)
    for v in 0..vectors {
      for k in 0..lanes { batch[v * lanes + k] = kg[v][k] }
    }

    edit last = column[column.size - lanes..]
    var most = [u32(0); lanes]
    if number > 0 {
      for k in 0..lanes { most[k] = last[k] }
    }

    for v in 0..vectors {
      for k in 0..lanes { most[k] = max(most[k], kg[v][k]) }
    }

    for k in 0..lanes { last[k] = most[k] }
    at += 1
  }
}

// Returns what these pens ate together. A sum of floats depends on its order, which is the pens'.
pub inline fn whole_kg(eaten: [Row<F32>], pens: [Size]) -> Row<u32> {
  var grams = rows.filled(F32(0)), kg = rows.filled(u32(0))
  for pen in pens {
    row = eaten[pen]
    for v in 0..vectors {
      for k in 0..lanes { grams[v][k] += row[v][k] }
    }
  }

  // Rounding up never hides an empty silo. `refill` refuses an amount that was clamped.
  for v in 0..vectors {
    for k in 0..lanes {
      kg[v][k] = u32((grams[v][k] / 1000.0).ceil().to_int_clamped(0, too_many_kg))
    }
  }

  kg
}

// Returns a silo's kg in each of one part's years.
pub fn Demand.part(self, part: Size, silo: Size) -> [u32] {
  years = rows.years_in_part(part, @years)
  at = @in_use.find(silo) else return no_feed[..years]
  @kg.chunk(part * @in_use.size + at, @column_size())[..years]
}
