// Follows the feed in every silo through every possible year.
import parallel
import cpu/simd512
import ./demand { Demand }
import ./farm { Kg, Silo }
import ./quantile { Questions, enough_for_each }
import ./replay { Replay, Step, Turn }
import ./rows { Row, batches_per_part, lanes, vectors, years_per_batch, years_per_part }

part proofs/stock

pub type Stocks {
  pub readonly years: Size,
  pub readonly silos: List<Silo>,
  // A column for each part, and within that for each silo, with the kg in each of the part's years.
  // A `Kg` leaves the top bit free, so that says whether the silo has run empty.
  columns: List<List<u32>>,
  // For each silo, added up over all the years.
  short_kg: List<Int>,
  sent_back_kg: List<Int>,
  // The periods so far.
  pub readonly steps: ProofOnly<List<Step>> = proof_only([]),
}
  claim are_columns(@columns, @silos, @steps, @years)
  claim @short_kg.size == @silos.size and @sent_back_kg.size == @silos.size
  claim every silo in 0..@silos.size {
    @short_kg[silo] == replay_of(@silos, silo, @steps).short_kg(@years)
      and @sent_back_kg[silo] == replay_of(@silos, silo, @steps).sent_back_kg(@years)
  }

pub spec fn Stocks.replay(self, silo: Size) -> Replay {
  require silo < @silos.size

  replay_of(@silos, silo, @steps)
}

const has_run_empty: u32 = 1 << 31

inline fn kg_in(cell: u32) -> u32 { cell & ~has_run_empty }

// The years in which, during one period, the silo ran empty or had no room for its whole load.
pub data Trouble { empty_years: Int = 0, full_years: Int = 0 }

// Whether these are each silo's troubles in the last of the steps.
pub spec fn are_troubles(troubles: [Trouble], silos: [Silo], steps: [Step], years: Size) -> Bool {
  opaque

  troubles.size == silos.size and not steps.is_empty() and every silo, trouble in troubles {
    trouble.is_of(replay_of(silos, silo, steps).turns(years))
  }
}

spec fn Trouble.is_of(self, turns: [Turn]) -> Bool {
  @empty_years == turns.count(turn => turn.short() > 0)
    and @full_years == turns.count(turn => turn.sent_back() > 0)
}

// A silo's whole forecast, added up over all the years.
pub data Totals { empty_years: Int = 0, short_kg: Int = 0, sent_back_kg: Int = 0, left_kg: Int = 0 }

// A silo, and the kg that it should still hold at the end of a period.
pub data Aim { silo: Size, reserve: Kg }

pub fn Stocks.new(silos: [Silo], years: Size) -> Stocks {
  claim identical(result.silos, silos) and result.years == years and result.steps.is_empty()

  columns = parallel.filled_by(rows.parts_in(years) * silos.size, at => {
    List.filled(rows.years_in_part(at / silos.size, years), u32(silos[at % silos.size].stock))
  })

  zeros = List.filled(silos.size, 0)
  Stocks { years, silos, columns, short_kg: zeros, sent_back_kg: zeros }
}

fn Stocks.column(self, part: Size, silo: Size) -> [u32] {
  require part < rows.parts_in(@years), silo < @silos.size
  claim is_column(result, @replay(silo), part, @years)

  @columns[part * @silos.size + silo]
}

// Returns the kg that a silo holds in one year, and whether it has run empty.
pub fn Stocks.in_year(self, silo: Size, year: Size) -> (Int, Bool) {
  require silo < @silos.size
  claim result.0 == @replay(silo).held(year) and result.1 == @replay(silo).has_run_empty(year)

  cell = @column(year / years_per_part, silo)[year % years_per_part]
  (kg_in(cell), cell >= has_run_empty)
}

// Returns the number of a batch's years in which a silo would hold less than `kg` after a load.
pub inline fn Stocks.years_short_of(self, kg: Row<u32>, batch: Size, silo: Size, load: Kg) -> Int {
  var wanted = [u32(0); years_per_batch], years: u32 = 0
  for v in 0..vectors {
    for k in 0..lanes { wanted[v * lanes + k] = kg[v][k] }
  }

  column = @column(batch / batches_per_part, silo)
  capacity = u32(@silos[silo].capacity)
  for lane, cell in column.chunk_up_to(batch % batches_per_part, years_per_batch) {
    years += u32(wanted[lane] > min(kg_in(cell) + u32(load), capacity))
  }

  years
}

// More than any `Kg`.
const beyond_any_load: u32 = 1 << 30

// Returns for each aim the least load after which its silo meets the demand, and keeps the reserve
// or else is full, in all but `spared` years. A year that eats more than the silo holds is
// hopeless, and has to be one of those. But if there are too many to spare, a full silo does for
// them.
pub fn Stocks.loads_needed(self, demand: Demand, aims: [Aim], spared: Size) -> List<Kg> {
  claim result.size == aims.size
  claim every at, kg in result {
    spares_hopeless = @hopeless_years(demand, aims[at].silo) <= spared
    quantile.is_enough(
      kg,
      range_list(0, @years).map(year => @missing(demand, aims[at], spares_hopeless, year)),
      spared,
    )
  }

  // If a full silo would last in all but the spared years, then so does this load.
  claim every at, kg in result {
    if @hopeless_years(demand, aims[at].silo) <= spared {
      range_list(0, @years).count(year => @runs_empty(demand, aims[at].silo, kg, year)) <= spared
    }
  }

  needs = Needs { stocks: self, demand, aims, spares_hopeless: true }
  lasting = enough_for_each(needs, aims.size, @years, spared)
  prove every at, kg in lasting {
    (kg < beyond_any_load) == (@hopeless_years(demand, aims[at].silo) <= spared)
      and if kg < beyond_any_load {
        range_list(0, @years).count(year => @runs_empty(demand, aims[at].silo, kg, year)) <= spared
      }
  } by {
    amounts_show_empty_years(self, demand, aims[at], quantile.amounts_of(needs, at, @years), kg)
  }

  if lasting.all(kg => kg < beyond_any_load) { return lasting.map(kg => Kg(kg)) }

  filling = enough_for_each(Needs { ..needs, spares_hopeless: false }, aims.size, @years, spared)
  List.filled_by(
    aims.size,
    at => Kg(if lasting[at] < beyond_any_load { lasting[at] } else { filling[at] }),
  )
}

// The number of years that eat more in one period than a silo can hold.
pub spec fn Stocks.hopeless_years(self, demand: Demand, silo: Size) -> Int {
  range_list(0, @years).count(year => @is_hopeless(demand, silo, year))
}

spec fn Stocks.is_hopeless(self, demand: Demand, silo: Size, year: Int) -> Bool {
  silo < @silos.size and demand.kg(silo, year) > @silos[silo].capacity
}

// Whether a silo would run empty in one year's next period, after this load.
pub spec fn Stocks.runs_empty(self, demand: Demand, silo: Size, load: Int, year: Int) -> Bool {
  own = @silos.get(silo) else return false
  held = @replay(silo).held(year)
  Turn { held, capacity: own.capacity, load, eaten: demand.kg(silo, year) }.short() > 0
}

// The kg that a silo lacks in one year, to meet the demand and keep the reserve or else be full.
pub spec fn Stocks.missing(
  self,
  demand: Demand,
  aim: Aim,
  spares_hopeless: Bool,
  year: Int,
) -> u32 {
  silo = @silos.get(aim.silo) else return 0
  if spares_hopeless and @is_hopeless(demand, aim.silo, year) { return beyond_any_load }
  wanted = min(demand.kg(aim.silo, year) + aim.reserve, silo.capacity)
  u32(max(wanted - @replay(aim.silo).held(year), 0))
}

// What's missing for each aim.
data Needs { stocks: read Stocks, demand: read Demand, aims: [Aim], spares_hopeless: Bool }

Needs is Questions {
  spec fn amount(self, question: Size, year: Int) -> u32 {
    aim = @aims.get(question) else return 0
    @stocks.missing(@demand, aim, @spares_hopeless, year)
  }

  fn fill(self, question: Size, part: Size, edit missing: [u32]) {
    Aim { silo, reserve } = @aims[question]
    held = @stocks.column(part, silo)
    find_missing(
      edit missing,
      held,
      @demand.part(part, silo),
      @stocks.silos[silo].capacity,
      reserve,
      @spares_hopeless,
    )
  }
}

simd fn find_missing(
  edit missing: [u32],
  held: [u32],
  eaten: [u32],
  capacity: Kg,
  reserve: Kg,
  spares_hopeless: Bool,
) {
  require held.size == missing.size, eaten.size == missing.size
  claim every year, kg in missing {
    if spares_hopeless and eaten[year] > capacity {
      kg == beyond_any_load
    } else {
      kg == max(min(eaten[year] + reserve, capacity) - kg_in(held[year]), 0)
    }
  }

  simd512.enable()
  kept = u32(min(reserve, capacity))
  most_eaten = u32(capacity) - kept
  hopeless_above = if spares_hopeless { u32(capacity) } else { u32.max_value() }
  for year, cell in held {
    wanted = min(eaten[year], most_eaten) + kept
    lacking = wanted - min(kg_in(cell), wanted)
    missing[year] = if eaten[year] > hopeless_above { beyond_any_load } else { lacking }
  }
}

// Takes in a load, and then feeds the fish until the next call. What doesn't fit goes back with the
// boat, and what a silo lacks comes from elsewhere. Returns each silo's trouble.
pub fn Stocks.run_period(edit self, load: [Kg], demand: Demand) -> List<Trouble> {
  require load.size == @silos.size
  claim identical(@steps, old @steps + [Step { load, demand }])
  claim identical(@silos, old @silos) and @years == old @years

  // A silo's trouble is the number of years in which a replay of its loads falls short.
  claim are_troubles(result, @silos, @steps, @years)

  spec steps = @steps + [Step { load, demand }]
  by_column = run_parts(edit @columns, @silos, @years, load, demand, @steps)
  var troubles = List<Trouble>()
  for silo in 0..@silos.size {
    invariant troubles.size == silo
      and @short_kg.size == @silos.size
      and @sent_back_kg.size == @silos.size
    invariant every done in 0..silo {
      troubles[done].is_of(replay_of(@silos, done, steps).turns(@years))
        and @short_kg[done] == replay_of(@silos, done, steps).short_kg(@years)
        and @sent_back_kg[done] == replay_of(@silos, done, steps).sent_back_kg(@years)
    }

    total =
      sum_of_parts(by_column, silo, @silos.size, @years, proof_only(replay_of(@silos, silo, steps)))
    prove identical(replay_of(@silos, silo, steps).earlier(), replay_of(@silos, silo, @steps))
    troubles.push(Trouble { empty_years: total.empty_years, full_years: total.full_years })
    @short_kg[silo] += total.short_kg
    @sent_back_kg[silo] += total.sent_back_kg
  }

  @steps = proof_only(steps)
  troubles
}

// Returns the period's totals for each column. `earlier` has the periods before this one.
fn run_parts(
  edit columns: [List<u32>],
  silos: [Silo],
  years: Size,
  load: [Kg],
  demand: Demand,
  earlier: ProofOnly<List<Step>>,
) -> List<PeriodTotals> {
  require load.size == silos.size
  proved require are_columns(columns, silos, earlier, years)
  spec steps = earlier + [Step { load, demand }]
  claim are_columns(columns, silos, steps, years) and result.size == columns.size
  claim every part in 0..parts_of(years) {
    every silo in 0..silos.size {
      part * silos.size + silo < result.size
        and result[part * silos.size + silo].is_of_part(replay_of(silos, silo, steps), part, years)
    }
  }

  count = silos.size
  var by_column = List.filled(columns.size, PeriodTotals {})
  parallel.each_index(rows.parts_in(years), part => {
    invariant every at in part * count..columns.size { columns[at] == (old columns)[at] }
    invariant every done in 0..part {
      every silo in 0..count {
        done * count + silo < part * count
          and is_column(columns[done * count + silo], replay_of(silos, silo, steps), done, years)
          and by_column[done * count + silo].is_of_part(replay_of(silos, silo, steps), done, years)
      }
    }

    run_part(
      edit columns.chunk(part, count),
      edit by_column.chunk(part, count),
      part,
      silos,
      years,
      load,
      demand,
      earlier,
    )
  })

  by_column
}

fn run_part(
  edit columns: [List<u32>],
  edit by_column: [PeriodTotals],
  part: Size,
  silos: [Silo],
  years: Size,
  load: [Kg],
  demand: Demand,
  earlier: ProofOnly<List<Step>>,
) {
  require columns.size == silos.size, by_column.size == silos.size, load.size == silos.size
  proved require part < parts_of(years)
  proved require every silo, column in columns {
    is_column(column, replay_of(silos, silo, earlier), part, years)
  }

  spec steps = earlier + [Step { load, demand }]
  claim every silo, column in columns {
    is_column(column, replay_of(silos, silo, steps), part, years)
      and by_column[silo].is_of_part(replay_of(silos, silo, steps), part, years)
  }

  for silo in 0..silos.size {
    invariant every left in silo..silos.size { columns[left] == (old columns)[left] }

    spec replay = replay_of(silos, silo, steps)
    spec before = columns[silo]
    if load[silo] == 0 and not demand.uses(silo) {
      by_column[silo] = PeriodTotals {}
      proof idle_column_stays(before, replay, part, years)
    } else {
      eaten = demand.part(part, silo)
      by_column[silo] = run_column(edit columns[silo], eaten, silos[silo].capacity, load[silo])
      proof column_takes_step(
        before,
        columns[silo],
        eaten,
        load[silo],
        by_column[silo],
        replay,
        part,
        years,
      )
    }
  }
}

// Adds up one silo's totals, which are `silos` apart.
fn sum_of_parts(
  by_column: [PeriodTotals],
  silo: Size,
  silos: Size,
  years: Size,
  replay: ProofOnly<Replay>,
) -> PeriodTotals {
  proved require not replay.steps.is_empty()
  proved require every part in 0..parts_of(years) {
    part * silos + silo < by_column.size
      and by_column[part * silos + silo].is_of_part(replay, part, years)
  }

  claim result.is_of(replay.turns(years))

  var total = PeriodTotals {}
  for part in 0..rows.parts_in(years) {
    invariant total.is_of(replay.turns(years)[..years_before(part, years)])

    part_totals = by_column[part * silos + silo]
    prove part_totals.is_of_part(replay, part, years)
    total.empty_years += part_totals.empty_years
    total.full_years += part_totals.full_years
    total.short_kg += part_totals.short_kg
    total.sent_back_kg += part_totals.sent_back_kg
  }

  total
}

// One period in one silo, for some of the years.
data PeriodTotals {
  empty_years: u32 = 0,
  full_years: u32 = 0,
  short_kg: Int = 0,
  sent_back_kg: Int = 0,
}

simd fn run_column(edit cells: [u32], eaten: [u32], capacity: Kg, load: Kg) -> PeriodTotals {
  require eaten.size == cells.size, eaten.size <= years_per_part
  spec turns = turns_of(old cells, eaten, capacity, load)
  claim every year, cell in cells { follows(cell, (old cells)[year], turns[year]) }
  claim result.is_of(turns)

  simd512.enable()

  // The kg are added up in halves of 16 bits, so that every sum fits in a lane of 32.
  var empty_years: u32 = 0, full_years: u32 = 0
  var short_low: u32 = 0, short_high: u32 = 0, back_low: u32 = 0, back_high: u32 = 0
  for year, wanted in eaten {
    invariant every done in 0..year { follows(cells[done], (old cells)[done], turns[done]) }

    // The halves add up to the kg that were short,
    invariant short_high * 0x1_0000 + short_low == turns[..year].sum(turn => turn.short())

    // and to the kg that were sent back.
    invariant back_high * 0x1_0000 + back_low == turns[..year].sum(turn => turn.sent_back())

    // Each year that was short counts once.
    invariant empty_years == turns[..year].count(turn => turn.short() > 0)

    offered = kg_in(cells[year]) + u32(load)
    filled = min(offered, u32(capacity))
    fed = min(wanted, filled)
    (short, back) = (wanted - fed, offered - filled)

    // The lane's amounts are those of the replay's turn.
    prove short == turns[year].short() and back == turns[year].sent_back()
    mark = if short > 0 { has_run_empty } else { cells[year] & has_run_empty }
    cells[year] = (filled - fed) | mark
    empty_years += min(short, 1)
    full_years += min(back, 1)
    short_low += short & 0xffff
    short_high += short >> 16
    back_low += back & 0xffff
    back_high += back >> 16
  }

  PeriodTotals {
    empty_years,
    full_years,
    short_kg: (Int(short_high) << 16) + short_low,
    sent_back_kg: (Int(back_high) << 16) + back_low,
  }
}

pub simd fn Stocks.totals(self, silo: Size) -> Totals {
  require silo < @silos.size
  spec replay = @replay(silo)
  claim result.empty_years == range_list(0, @years).count(year => replay.has_run_empty(year))
  claim result.left_kg == range_list(0, @years).sum(year => replay.held(year))
  claim result.short_kg == replay.short_kg(@years)
    and result.sent_back_kg == replay.sent_back_kg(@years)

  var totals = Totals { short_kg: @short_kg[silo], sent_back_kg: @sent_back_kg[silo] }
  for part in 0..rows.parts_in(@years) {
    invariant totals.empty_years
      == range_list(0, years_before(part, @years)).count(year => replay.has_run_empty(year))
    invariant totals.left_kg
      == range_list(0, years_before(part, @years)).sum(year => replay.held(year))

    column = @column(part, silo)
    proof cells_add_up(column, replay, part * years_per_part)
    totals.empty_years += column.count(cell => cell >= has_run_empty)
    totals.left_kg += column.sum(cell => Int(kg_in(cell)))
  }

  totals
}

pub spec fn Stocks.is_troubled(self, year: Int, silos: Int) -> Bool {
  require silos <= @silos.size

  any silo in 0..silos { @replay(silo).has_run_empty(year) }
}

// Returns the number of years in which some silo has run empty.
pub simd fn Stocks.troubled_years(self) -> Int {
  claim result == range_list(0, @years).count(year => @is_troubled(year, @silos.size))

  var troubled = 0
  for part in 0..rows.parts_in(@years) {
    invariant troubled
      == range_list(0, years_before(part, @years)).count(year => @is_troubled(year, @silos.size))

    marks = @marks_in(part)
    proof marks_add_up(marks, self, part * years_per_part)
    troubled += marks.count(cell => cell >= has_run_empty)
  }

  troubled
}

// Returns a cell for each of a part's years, which has run empty if any silo has.
inline fn Stocks.marks_in(self, part: Size) -> List<u32> {
  require part < rows.parts_in(@years)
  spec first = part * years_per_part
  claim result.size == years_before(part + 1, @years) - first
  claim every at, mark in result {
    (mark >= has_run_empty) == @is_troubled(first + at, @silos.size)
  }

  var marks = List.filled(rows.years_in_part(part, @years), u32(0))
  for silo in 0..@silos.size {
    column = @column(part, silo)
    for year, cell in column { marks[year] = max(marks[year], cell) }
  }

  marks
}
