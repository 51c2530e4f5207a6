// The feed that the pens eat between two calls of the boat, from each silo, in each year.
import cpu/simd512
import ./farm { Kg }
import ./lists
import ./rows { Row, lanes, vectors, width, years_per_part }

// The pens would eat more from one silo between two calls than a `Kg` holds.
pub data TooMuchFeed {}

const too_many_kg = 1_000_000_000

pub type Demand {
  pub readonly years: Size,
  // The kg that each silo gives in its hungriest year.
  pub readonly most: List<Kg> = [],
  // The silos that some pen eats from.
  in_use: List<Size> = [],
  parts: List<Part>,
}

// One part's years, with a column for each silo in use.
pub type Part { years: Size, columns: List<Column> = [] }

// Spare lanes fill the last batch.
data Column { kg: List<u32>, most: u32 = 0 }

const no_feed = [u32(0); years_per_part]

pub fn Demand.new(years: Size) -> Demand {
  parts =
    List.filled_by(rows.parts_in(years), part => Part { years: rows.years_in_part(part, years) })
  Demand { years, parts }
}

// Replaces the demand, and reuses its memory. `eaters` has each silo's pens, and unless there are
// none, `fill` has to call `add_batch` for every batch of every part.
pub inline fn Demand.refill(edit self, eaters: [List<Size>], fill: fn(edit [Part])) {
  @in_use = lists.positions_where(eaters.size, silo => not eaters[silo].is_empty())
  fill(edit @parts)

  @most = List.filled(eaters.size, Kg(0))
  for part in @parts {
    for at, silo in @in_use {
      most = part.columns[at].most
      if most >= too_many_kg { fail TooMuchFeed {} }
      @most[silo] = max(@most[silo], Int(most))
    }
  }
}

fn Part.make_columns(edit self, count: Size) {
  @columns.truncate(count)
  while @columns.size < count {
    @columns.push(Column { kg: List.filled(@years.round_up(width), u32(0)) })
  }
}

// Fills in the part's batches, from number 0 on. `eaten` has each pen's grams.
pub simd fn Part.add_batch(edit self, number: Size, eaten: [Row<F32>], eaters: [List<Size>]) {
  if number == 0 { @make_columns(eaters.count(pens => not pens.is_empty())) }

  var at = 0
  for pens in eaters {
    if pens.is_empty() { continue }

    kg = whole_kg(eaten, pens)
    edit column = @columns[at]
    edit batch = column.kg.chunk(number, width)
    for v in 0..vectors {
      for k in 0..lanes { batch[v * lanes + k] = kg[v][k] }
    }

    most = rows.fold(kg, (a, b) => max(a, b))
    column.most = if number == 0 { most } else { max(column.most, most) }
    at += 1
  }
}

// Returns what these pens ate together. A sum of floats depends on its order, which is the pens'.
pub inline fn whole_kg(eaten: [Row<F32>], pens: [Size]) -> Row<u32> {
  var grams = rows.filled(F32(0)), kg = rows.filled(u32(0))
  for pen in pens {
    row = eaten[pen]
    for v in 0..vectors {
      for k in 0..lanes { grams[v][k] += row[v][k] }
    }
  }

  // Rounding up never hides an empty silo. `refill` refuses an amount that was clamped.
  for v in 0..vectors {
    for k in 0..lanes {
      kg[v][k] = u32((grams[v][k] / 1000.0).ceil().to_int_clamped(0, too_many_kg))
    }
  }

  kg
}

// Returns a silo's kg in each of one part's years.
pub fn Demand.part(self, part: Size, silo: Size) -> [u32] {
  own = @parts[part]
  at = @in_use.find(silo) else return no_feed[..own.years]
  own.columns[at].kg[..own.years]
}

// A demand that's kept for later, usually in half the memory.
pub type Packed { most: List<Kg>, in_use: List<Size>, parts: List<List<PackedColumn>> }

// The halves of each lane's kg above the least. `high` is empty if it would be all zeros.
data PackedColumn { least: u32, most: u32, low: List<u16>, high: List<u16> }

pub fn Demand.pack(self) -> Packed {
  var parts = List.filled(@parts.size, List<PackedColumn>())
  parts.parallel_each((at, edit columns) => {
    columns = @parts[at].columns[..@in_use.size].map(column => column.pack())
  })

  Packed { most: @most, in_use: @in_use, parts }
}

simd fn Column.pack(self) -> PackedColumn {
  simd512.enable()
  var least = @most
  for kg in @kg { least = min(least, kg) }

  low = @kg.map(kg => u16((kg - least) & 0xffff))
  high = if @most - least > 0xffff { @kg.map(kg => u16((kg - least) >> 16)) } else { [] }
  PackedColumn { least, most: @most, low, high }
}

// Replaces the demand with one that was packed from as many years.
pub fn Demand.unpack(edit self, packed: Packed) {
  (@most, @in_use) = (packed.most, packed.in_use)
  @parts.parallel_each((at, edit part) => {
    part.make_columns(packed.in_use.size)
    for place, column in packed.parts[at] { part.columns[place].unpack(column) }
  })
}

simd fn Column.unpack(edit self, packed: PackedColumn) {
  require @kg.size == packed.low.size, @kg.size >= packed.high.size

  simd512.enable()
  @most = packed.most
  for year, low in packed.low { @kg[year] = packed.least + u32(low) }
  for year, high in packed.high { @kg[year] += u32(high) << 16 }
}
