// The feed that the pens eat between two calls of the boat, from each silo, in each year.
import parallel
import cpu/simd512
import ./farm { Kg }
import ./lists
import ./rows { Row, lanes, vectors, years_per_batch, years_per_part }

// The pens would eat more from one silo between two calls than a `Kg` holds.
pub data TooMuchFeed {}

const too_many_kg = 1_000_000_000

pub type Demand {
  pub readonly years: Size,
  // The kg that each silo gives in its hungriest year.
  pub readonly most: List<Kg> = [],
  // The silos that some pen eats from.
  in_use: List<Size> = [],
  parts: List<Part>,
} where parts.size * years_per_part >= years

// One part's years, with a column for each silo in use.
pub type Part { years: Size where it <= years_per_part, columns: List<Column> = [] }

// Spare lanes fill the last batch.
data Column { kg: List<u32>, most: u32 = 0 }

const no_feed = [u32(0); years_per_part]

// The kg that a silo gives in one year.
pub spec fn Demand.kg(self, silo: Size, year: Int) -> u32 {
  at = @in_use.find(silo) else return 0
  part = @parts.get(year / years_per_part) else return 0
  column = part.columns.get(at) else return 0
  column.kg.get(year % years_per_part) else 0
}

pub fn Demand.uses(self, silo: Size) -> Bool {
  claim result or every year: Size { @kg(silo, year) == 0 }

  @in_use.has(silo)
}

pub fn Demand.new(years: Size) -> Demand {
  parts =
    List.filled_by(rows.parts_in(years), part => Part { years: rows.years_in_part(part, years) })
  Demand { years, parts }
}

// Replaces the demand, and reuses its memory. `eaters` has each silo's pens, and unless there are
// none, `fill` has to call `add_batch` for every batch of every part.
pub inline fn Demand.refill(edit self, eaters: [List<Size>], fill: fn(edit [Part])) {
  @in_use = lists.positions_where(eaters.size, silo => not eaters[silo].is_empty())
  fill(edit @parts)

  @most = List.filled(eaters.size, Kg(0))
  for part in @parts {
    for at, silo in @in_use {
      most = part.columns[at].most
      if most >= too_many_kg { fail TooMuchFeed {} }
      @most[silo] = max(@most[silo], Int(most))
    }
  }
}

fn Part.make_columns(edit self, count: Size) {
  claim @columns.size == count

  @columns.truncate(count)
  while @columns.size < count {
    @columns.push(Column { kg: List.filled(@years.round_up(years_per_batch), u32(0)) })
  }
}

// Fills in the part's batches, from number 0 on. `eaten` has each pen's grams.
pub simd fn Part.add_batch(edit self, number: Size, eaten: [Row<F32>], eaters: [List<Size>]) {
  if number == 0 { @make_columns(eaters.count(pens => not pens.is_empty())) }

  var at = 0
  for pens in eaters {
    if pens.is_empty() { continue }

    kg = whole_kg(eaten, pens)
    edit column = @columns[at]
    edit batch = column.kg.chunk(number, years_per_batch)
    for v in 0..vectors {
      for k in 0..lanes { batch[v * lanes + k] = kg[v][k] }
    }

    most = rows.fold(kg, (a, b) => max(a, b))
    column.most = if number == 0 { most } else { max(column.most, most) }
    at += 1
  }
}

// Returns what these pens ate together. A sum of floats depends on its order, which is the pens'.
pub inline fn whole_kg(eaten: [Row<F32>], pens: [Size]) -> Row<u32> {
  var grams = rows.filled(F32(0)), kg = rows.filled(u32(0))
  for pen in pens {
    row = eaten[pen]
    for v in 0..vectors {
      for k in 0..lanes { grams[v][k] += row[v][k] }
    }
  }

  // Rounding up never hides an empty silo. `refill` refuses an amount that was clamped.
  for v in 0..vectors {
    for k in 0..lanes {
      kg[v][k] = u32((grams[v][k] / 1000.0).ceil().to_int_clamped(0, too_many_kg))
    }
  }

  kg
}

// Returns a silo's kg in each of one part's years.
pub fn Demand.part(self, part: Size, silo: Size) -> [u32] {
  claim every at, kg in result { kg == @kg(silo, part * years_per_part + at) }

  own = @parts[part]
  at = @in_use.find(silo) else return no_feed[..own.years]
  own.columns[at].kg[..own.years]
}

// A demand that's kept for later, usually in half the memory.
pub type Packed { most: List<Kg>, in_use: List<Size>, parts: List<List<PackedColumn>> }
  claim every columns in @parts { columns.size == @in_use.size }

// The halves of each lane's kg above the least. `high` is empty if it would be all zeros.
data PackedColumn { least: u32, most: u32, low: List<u16>, high: List<u16> }

pub spec fn Packed.kg(self, silo: Size, year: Int) -> Int {
  at = @in_use.find(silo) else return 0
  columns = @parts.get(year / years_per_part) else return 0
  column = columns.get(at) else return 0
  column.kg(year % years_per_part)
}

pub spec fn Packed.holds(self, demand: Demand) -> Bool {
  opaque

  every silo: Size {
    every year: Size { @kg(silo, year) == demand.kg(silo, year) }
  }
}

spec fn PackedColumn.kg(self, year: Int) -> Int {
  low = @low.get(year) else return 0
  @least + low + (@high.get(year) else 0) * 0x1_0000
}

spec fn PackedColumn.holds(self, column: Column) -> Bool {
  @low.size == column.kg.size and every year, kg in column.kg { @kg(year) == kg }
}

spec fn are_packed(packed: [PackedColumn], part: Part) -> Bool {
  packed.size <= part.columns.size and every at, column in packed { column.holds(part.columns[at]) }
}

pub fn Demand.pack(self) -> Packed {
  claim result.holds(self)

  parts = parallel.map(@parts, part => part.pack(@in_use.size))
  Packed { most: @most, in_use: @in_use, parts }
}

fn Part.pack(self, count: Size) -> List<PackedColumn> {
  claim result.size == count and are_packed(result, self)

  @columns[..count].map(column => column.pack())
}

simd fn Column.pack(self) -> PackedColumn {
  claim result.holds(self)

  simd512.enable()
  var least = u32.max_value(), most: u32 = 0
  for year, kg in @kg {
    invariant every done in 0..year { least <= @kg[done] <= most }

    (least, most) = (min(least, kg), max(most, kg))
  }

  low = @kg.map(kg => u16((kg - least) & 0xffff))
  high = if Int(most) - least > 0xffff { @kg.map(kg => u16((kg - least) >> 16)) } else { [] }
  PackedColumn { least, most, low, high }
}

// Replaces the demand with one that was packed from as many years.
pub fn Demand.unpack(edit self, packed: Packed) {
  require packed.parts.size == @parts.size
  claim packed.holds(self)

  (@most, @in_use) = (packed.most, packed.in_use)
  @parts.parallel_each((at, edit part) => part.unpack(packed.parts[at]))
}

fn Part.unpack(edit self, packed: [PackedColumn]) {
  claim are_packed(packed, self)

  @make_columns(packed.size)
  for at, column in packed { @columns[at].unpack(column) }
}

simd fn Column.unpack(edit self, packed: PackedColumn) {
  require @kg.size == packed.low.size, @kg.size >= packed.high.size
  claim packed.holds(self)

  simd512.enable()
  @most = packed.most
  for year, low in packed.low { @kg[year] = packed.least + u32(low) }
  for year, high in packed.high { @kg[year] += u32(high) << 16 }
}
