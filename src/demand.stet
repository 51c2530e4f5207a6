// The feed that the pens eat between two calls of the boat, from each silo, in each year.
import parallel
import cpu/simd512
import ./farm { Kg }
import ./rows { Row, lanes, vectors, width, years_per_part }

// The pens would eat more from one silo between two calls than a `Kg` holds.
pub data TooMuchFeed {}

const too_many_kg = 1_000_000_000

pub type Demand {
  pub readonly years: Size,
  // The kg that each silo gives in its hungriest year.
  pub readonly most: List<Kg> = [],
  // The silos that some pen eats from.
  in_use: List<Size> = [],
  // A column for each part, and within that for each silo in use. It has the kg for each of the
  // part's lanes, and then a vector with the most in each lane.
  kg: List<u32> = [],
}

const no_feed = [u32(0); years_per_part]

pub fn Demand.new(years: Size) -> Demand { Demand { years } }

fn Demand.column_size(self) -> Size { min(@years.round_up(width), years_per_part) + lanes }

// Replaces the demand, and reuses its memory. `eaters` has each silo's pens. `fill` is given room
// for each part's columns, with the size of one part's, and has to call `add_batch` for every
// batch.
pub inline fn Demand.refill(edit self, eaters: [List<Size>], fill: fn(edit [u32], Size)) {
  @in_use.clear()
  for silo, pens in eaters {
    if not pens.is_empty() { @in_use.push(silo) }
  }

  column_size = @column_size()
  part_size = @in_use.size * column_size
  size = rows.parts_in(@years) * part_size
  @make_room(size)
  fill(edit @kg[..size], part_size)

  @most = List.filled(eaters.size, Kg(0))
  for at, silo in @in_use {
    most = most_in(@kg[..size], (at + 1) * column_size - lanes, part_size)
    if most >= too_many_kg { fail TooMuchFeed {} }
    @most[silo] = Kg(most)
  }
}

fn Demand.make_room(edit self, size: Size) {
  if @kg.size < size { @kg = List.filled(size, u32(0)) }
}

simd fn most_in(kg: [u32], first: Size, step: Size) -> u32 {
  var most = [u32(0); lanes]
  for at in first..kg.size by step {
    part = kg[at..at + lanes]
    for k in 0..lanes { most[k] = max(most[k], part[k]) }
  }

  most.max() else 0
}

// Fills in one batch of a part's columns. `eaten` has each pen's grams.
pub simd fn add_batch(edit columns: [u32], number: Size, eaten: [Row<F32>], eaters: [List<Size>]) {
  in_use = eaters.count(pens => not pens.is_empty())
  var at = 0
  for pens in eaters {
    if pens.is_empty() { continue }

    kg = whole_kg(eaten, pens)
    edit column = columns.chunk(at, columns.size / in_use)
    edit batch = column.chunk(number, width)
    for v in 0..vectors {
      for k in 0..lanes { batch[v * lanes + k] = kg[v][k] }
    }

    edit last = column[column.size - lanes..]
    var most = [u32(0); lanes]
    if number > 0 {
      for k in 0..lanes { most[k] = last[k] }
    }

    for v in 0..vectors {
      for k in 0..lanes { most[k] = max(most[k], kg[v][k]) }
    }

    for k in 0..lanes { last[k] = most[k] }
    at += 1
  }
}

// Returns what these pens ate together. A sum of floats depends on its order, which is the pens'.
pub inline fn whole_kg(eaten: [Row<F32>], pens: [Size]) -> Row<u32> {
  var grams = rows.filled(F32(0)), kg = rows.filled(u32(0))
  for pen in pens {
    row = eaten[pen]
    for v in 0..vectors {
      for k in 0..lanes { grams[v][k] += row[v][k] }
    }
  }

  // Rounding up never hides an empty silo. `refill` refuses an amount that was clamped.
  for v in 0..vectors {
    for k in 0..lanes {
      kg[v][k] = u32((grams[v][k] / 1000.0).ceil().to_int_clamped(0, too_many_kg))
    }
  }

  kg
}

// Returns a silo's kg in each of one part's years.
pub fn Demand.part(self, part: Size, silo: Size) -> [u32] {
  years = rows.years_in_part(part, @years)
  at = @in_use.find(silo) else return no_feed[..years]
  @kg.chunk(part * @in_use.size + at, @column_size())[..years]
}

// A demand that's kept for later, usually in half the memory. It has a column for each of `kg`'s.
pub type Packed { most: List<Kg>, in_use: List<Size>, columns: List<PackedColumn> }

// The halves of each lane's kg above the least. `high` is empty if it would be all zeros.
data PackedColumn { least: u32, low: List<u16>, high: List<u16> }

pub fn Demand.pack(self) -> Packed {
  columns = parallel.filled_by(rows.parts_in(@years) * @in_use.size, at => {
    pack_column(@part(at / @in_use.size, @in_use[at % @in_use.size]))
  })

  Packed { most: @most, in_use: @in_use, columns }
}

simd fn pack_column(kg: [u32]) -> PackedColumn {
  simd512.enable()
  var least = u32.max_value(), most: u32 = 0
  for amount in kg { (least, most) = (min(least, amount), max(most, amount)) }

  low = kg.map(amount => u16((amount - least) & 0xffff))
  high = if most - least > 0xffff { kg.map(amount => u16((amount - least) >> 16)) } else { [] }
  PackedColumn { least, low, high }
}

// Replaces the demand with one that was packed from as many years.
pub fn Demand.unpack(edit self, take packed: Packed) {
  Packed { most, in_use, columns } = take packed
  (@most, @in_use) = (most, in_use)
  size = @column_size()
  @make_room(columns.size * size)
  @kg[..columns.size * size].parallel_chunks(size, (start, edit kg) => {
    unpack_column(columns[start / size], edit kg)
  })
}

simd fn unpack_column(column: PackedColumn, edit kg: [u32]) {
  require kg.size >= column.low.size, kg.size >= column.high.size

  simd512.enable()
  for year, low in column.low { kg[year] = column.least + u32(low) }
  for year, high in column.high { kg[year] += u32(high) << 16 }
}
