// The feed that the pens eat between two calls of the boat, from each silo, in each year.
import ./farm { Kg }
import ./rows { Row, lanes, vectors, width, years_per_part }

// The pens would eat more from one silo between two calls than a `Kg` holds.
pub data TooMuchFeed {}

const too_many_kg = 1_000_000_000

// One part's years, with a column for each silo that's eaten from. Spare lanes fill its last batch.
pub type Part { columns: List<List<u32>>, most: List<u32> }

pub type Demand {
  pub readonly years: Size,
  // The kg that each silo gives in its hungriest year.
  pub readonly most: List<Kg>,
  parts: List<Part>,
}

const no_feed = [u32(0); years_per_part]

pub fn Part.new(silos: Size) -> Part {
  Part { columns: List.filled(silos, List<u32>()), most: List.filled(silos, u32(0)) }
}

// Adds the next batch. `eaten` has each pen's grams, and `eaters` has each silo's pens.
pub simd fn Part.add_batch(edit self, eaten: [Row<F32>], eaters: [List<Size>]) {
  for silo, pens in eaters {
    if pens.is_empty() { continue }

    kg = whole_kg(eaten, pens)
    edit column = @columns[silo]
    if column.is_empty() { column.reserve(years_per_part) }
    for v in 0..vectors { column.extend(kg[v]) }
    @most[silo] = max(@most[silo], rows.fold(kg, (a, b) => max(a, b)))
  }
}

// Returns what these pens ate together. A sum of floats depends on its order, which is the pens'.
pub inline fn whole_kg(eaten: [Row<F32>], pens: [Size]) -> Row<u32> {
  var grams = rows.filled(F32(0)), kg = rows.filled(u32(0))
  for pen in pens {
    row = eaten[pen]
    for v in 0..vectors {
      for k in 0..lanes { grams[v][k] += row[v][k] }
    }
  }

  // Rounding up never hides an empty silo. `Demand.new` refuses an amount that was clamped.
  for v in 0..vectors {
    for k in 0..lanes {
      kg[v][k] = u32((grams[v][k] / 1000.0).ceil().to_int_clamped(0, too_many_kg))
    }
  }

  kg
}

pub fn Demand.new(years: Size, take parts: List<Part>) -> Demand {
  require years > 0, parts.size == years.ceil_div(years_per_part)

  var most = List.filled(parts[0].most.size, Kg(0))
  for part in parts {
    for silo, kg in part.most {
      if kg >= too_many_kg { fail TooMuchFeed {} }
      most[silo] = max(most[silo], Int(kg))
    }
  }

  Demand { years, most, parts }
}

// Returns a silo's kg in each of one part's years.
pub fn Demand.part(self, at: Size, silo: Size) -> [u32] {
  years = rows.years_in_part(at, @years)
  if @most[silo] == 0 { no_feed[..years] } else { @parts[at].columns[silo][..years] }
}

// Returns a silo's kg in each year.
pub fn Demand.of(self, silo: Size) -> List<u32> {
  var kg = List<u32>()
  for at in 0..@parts.size { kg.extend(@part(at, silo)) }
  kg
}
