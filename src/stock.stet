// Follows the feed in every silo through every possible year.
import parallel
import cpu/simd512
import ./demand { Demand }
import ./farm { Kg, Silo }
import ./quantile { enough_for_each }
import ./rows { Row, batches_per_part, lanes, vectors, width, years_per_part }

pub type Stocks {
  pub readonly years: Size,
  capacities: List<Kg>,
  // A column for each part, and within that for each silo, with the kg in each of the part's years.
  // A `Kg` leaves the top bit free, so that says whether the silo has run empty.
  columns: List<List<u32>>,
  // For each silo, added up over all the years.
  short_kg: List<Int>,
  sent_back_kg: List<Int>,
}

const has_run_empty: u32 = 1 << 31

inline fn kg_in(cell: u32) -> u32 { cell & ~has_run_empty }

// The years in which, during one period, the silo ran empty or had no room for its whole load.
pub data Trouble { empty_years: Int = 0, full_years: Int = 0 }

// A silo's whole forecast, added up over all the years.
pub data Totals { empty_years: Int = 0, short_kg: Int = 0, sent_back_kg: Int = 0, left_kg: Int = 0 }

// A silo, and the kg that it should still hold at the end of a period.
pub data Aim { silo: Size, reserve: Kg }

pub fn Stocks.new(silos: [Silo], years: Size) -> Stocks {
  var columns = List.filled(rows.parts_in(years) * silos.size, List<u32>())
  columns.parallel_each((at, edit column) => {
    column =
      List.filled(rows.years_in_part(at / silos.size, years), u32(silos[at % silos.size].stock))
  })

  zeros = List.filled(silos.size, 0)
  Stocks {
    years,
    capacities: silos.map(silo => silo.capacity),
    columns,
    short_kg: zeros,
    sent_back_kg: zeros,
  }
}

fn Stocks.column(self, part: Size, silo: Size) -> [u32] { @columns[part * @capacities.size + silo] }

// Returns the kg that a silo holds in one year, and whether it has run empty.
pub fn Stocks.in_year(self, silo: Size, year: Size) -> (Int, Bool) {
  cell = @column(year / years_per_part, silo)[year % years_per_part]
  (kg_in(cell), cell >= has_run_empty)
}

// Returns the number of a batch's years in which a silo holds less than `kg`.
pub inline fn Stocks.years_short_of(self, kg: Row<u32>, batch: Size, silo: Size) -> Int {
  var wanted = [u32(0); width], years: u32 = 0
  for v in 0..vectors {
    for k in 0..lanes { wanted[v * lanes + k] = kg[v][k] }
  }

  column = @column(batch / batches_per_part, silo)
  for lane, cell in column.chunk_up_to(batch % batches_per_part, width) {
    years += u32(wanted[lane] > kg_in(cell))
  }

  years
}

// Returns for each aim the least load after which its silo can meet the demand and keep the
// reserve, or else is full, in all but `spared` years.
pub fn Stocks.loads_needed(self, demand: Demand, aims: [Aim], spared: Size) -> List<Kg> {
  enough_for_each(aims.size, @years, spared, (at, part, edit missing) => {
    Aim { silo, reserve } = aims[at]
    find_missing(
      edit missing,
      @column(part, silo),
      demand.part(part, silo),
      @capacities[silo],
      reserve,
    )
  }).map(kg => Kg(kg))
}

simd fn find_missing(edit missing: [u32], held: [u32], eaten: [u32], capacity: Kg, reserve: Kg) {
  require held.size == missing.size, eaten.size == missing.size

  simd512.enable()
  kept = u32(min(reserve, capacity))
  most_eaten = u32(capacity) - kept
  for year, cell in held {
    wanted = min(eaten[year], most_eaten) + kept
    missing[year] = wanted - min(kg_in(cell), wanted)
  }
}

// Takes in a load, and then feeds the fish until the next call. What doesn't fit goes back with the
// boat, and what a silo lacks comes from elsewhere. Returns each silo's trouble.
pub fn Stocks.run_period(edit self, load: [Kg], demand: Demand) -> List<Trouble> {
  silos = @capacities.size
  capacities = @capacities
  parts = rows.parts_in(@years)
  var outcomes = List.filled(parts * silos, Outcome {})
  edit columns = @columns[..]
  parallel.each_index(parts, part => {
    edit own = columns.chunk(part, silos)
    for silo, edit outcome in outcomes.chunk(part, silos) {
      if load[silo] == 0 and demand.most[silo] == 0 { continue }

      outcome = run_column(edit own[silo], demand.part(part, silo), capacities[silo], load[silo])
    }
  })

  var troubles = List.filled(silos, Trouble {})
  for part in outcomes.chunks(silos) {
    for silo, outcome in part {
      troubles[silo].empty_years += outcome.empty_years
      troubles[silo].full_years += outcome.full_years
      @short_kg[silo] += outcome.short_kg
      @sent_back_kg[silo] += outcome.sent_back_kg
    }
  }

  troubles
}

// One period in one column.
data Outcome { empty_years: u32 = 0, full_years: u32 = 0, short_kg: Int = 0, sent_back_kg: Int = 0 }

simd fn run_column(edit cells: [u32], eaten: [u32], capacity: Kg, load: Kg) -> Outcome {
  require eaten.size == cells.size, eaten.size <= years_per_part

  simd512.enable()

  // The kg are added up in halves of 16 bits, so that every sum fits in a lane of 32.
  var empty_years: u32 = 0, full_years: u32 = 0
  var short_low: u32 = 0, short_high: u32 = 0, back_low: u32 = 0, back_high: u32 = 0
  for year, wanted in eaten {
    offered = kg_in(cells[year]) + u32(load)
    filled = min(offered, u32(capacity))
    fed = min(wanted, filled)
    (short, back) = (wanted - fed, offered - filled)
    mark = if short > 0 { has_run_empty } else { cells[year] & has_run_empty }
    cells[year] = (filled - fed) | mark
    empty_years += min(short, 1)
    full_years += min(back, 1)
    short_low += short & 0xffff
    short_high += short >> 16
    back_low += back & 0xffff
    back_high += back >> 16
  }

  Outcome {
    empty_years,
    full_years,
    short_kg: (Int(short_high) << 16) + short_low,
    sent_back_kg: (Int(back_high) << 16) + back_low,
  }
}

pub simd fn Stocks.totals(self, silo: Size) -> Totals {
  var totals = Totals { short_kg: @short_kg[silo], sent_back_kg: @sent_back_kg[silo] }
  for part in 0..rows.parts_in(@years) {
    column = @column(part, silo)
    totals.empty_years += column.count(cell => cell >= has_run_empty)
    totals.left_kg += column.sum(cell => Int(kg_in(cell)))
  }

  totals
}

// Returns the number of years in which some silo has run empty.
pub simd fn Stocks.troubled_years(self) -> Int {
  var troubled = 0
  for part in 0..rows.parts_in(@years) {
    var marks = List.filled(rows.years_in_part(part, @years), u32(0))
    for silo in 0..@capacities.size {
      for year, cell in @column(part, silo) { marks[year] |= cell }
    }

    troubled += marks.count(cell => cell >= has_run_empty)
  }

  troubled
}
