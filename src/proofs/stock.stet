// How the columns of cells stand for a replay of each year.
part of stock

spec fn is_cell(cell: u32, replay: Replay, year: Int) -> Bool {
  kg_in(cell) == replay.held(year) and (cell >= has_run_empty) == replay.has_run_empty(year)
}

spec fn is_column(cells: [u32], replay: Replay, part: Size, years: Size) -> Bool {
  opaque

  cells.size == min(years - part * years_per_part, years_per_part)
    and every at, cell in cells { is_cell(cell, replay, part * years_per_part + at) }
}

spec fn are_columns(columns: [List<u32>], silos: [Silo], steps: [Step], years: Size) -> Bool {
  opaque

  columns.size == parts_of(years) * silos.size and every part in 0..parts_of(years) {
    every silo in 0..silos.size {
      part * silos.size + silo < columns.size
        and is_column(columns[part * silos.size + silo], replay_of(silos, silo, steps), part, years)
    }
  }
}

spec fn parts_of(years: Size) -> Size { years.ceil_div(years_per_part) }

spec fn replay_of(silos: [Silo], silo: Size, steps: [Step]) -> Replay {
  require silo < silos.size

  Replay { silo: silos[silo], at: silo, steps }
}

spec fn turn_of(cell: u32, eaten: u32, capacity: Kg, load: Kg) -> Turn {
  Turn { held: kg_in(cell), capacity, load, eaten }
}

spec fn turns_of(cells: [u32], eaten: [u32], capacity: Kg, load: Kg) -> [Turn] {
  opaque

  require cells.size == eaten.size
  claim result.size == cells.size
  claim every at in 0..cells.size { result[at] == turn_of(cells[at], eaten[at], capacity, load) }

  range_list(0, cells.size).map(at => turn_of(cells[at], eaten[at], capacity, load))
}

spec fn follows(cell: u32, earlier: u32, turn: Turn) -> Bool {
  kg_in(cell) == turn.left()
    and (cell >= has_run_empty) == (earlier >= has_run_empty or turn.short() > 0)
}

spec fn PeriodTotals.is_of(self, turns: [Turn]) -> Bool {
  @empty_years == turns.count(turn => turn.short() > 0)
    and @full_years == turns.count(turn => turn.sent_back() > 0)
    and @short_kg == turns.sum(turn => turn.short())
    and @sent_back_kg == turns.sum(turn => turn.sent_back())
}

// Whether the totals are those of the replay's last period, in one part's years.
spec fn PeriodTotals.is_of_part(self, replay: Replay, part: Size, years: Size) -> Bool {
  opaque

  not replay.steps.is_empty()
    and part < parts_of(years)
    and @is_of(replay.turns(years)[part * years_per_part..years_before(part + 1, years)])
}

spec fn years_before(part: Int, years: Size) -> Int { min(part * years_per_part, years) }

proof fn column_takes_step(
  before: [u32],
  after: [u32],
  eaten: [u32],
  load: Kg,
  part_totals: PeriodTotals,
  replay: Replay,
  part: Size,
  years: Size,
) {
  require not replay.steps.is_empty(),
    part < parts_of(years),
    is_column(before, replay.earlier(), part, years)
  require eaten.size == before.size, after.size == before.size

  spec step = replay.steps[replay.steps.size - 1]
  spec first = part * years_per_part

  require step.load.get(replay.at) == load,
    every at, kg in eaten { kg == step.demand.kg(replay.at, first + at) }

  spec turns = turns_of(before, eaten, replay.silo.capacity, load)

  require part_totals.is_of(turns), every at, cell in after { follows(cell, before[at], turns[at]) }

  claim is_column(after, replay, part, years) and part_totals.is_of_part(replay, part, years)

  prove every at in 0..turns.size { turns[at] == replay.turn(first + at) }
}

proof fn idle_column_stays(cells: [u32], replay: Replay, part: Size, years: Size) {
  require not replay.steps.is_empty(),
    part < parts_of(years),
    is_column(cells, replay.earlier(), part, years)

  spec step = replay.steps[replay.steps.size - 1]

  require step.load.get(replay.at) == 0, every year: Size { step.demand.kg(replay.at, year) == 0 }

  claim is_column(cells, replay, part, years) and PeriodTotals {}.is_of_part(replay, part, years)

  prove every turn in replay.turns(years)[part * years_per_part..years_before(part + 1, years)] {
    turn.short() == 0 and turn.sent_back() == 0
  }
}

proof fn cells_add_up(cells: [u32], replay: Replay, first: Size) {
  require every at, cell in cells { is_cell(cell, replay, first + at) }
  claim range_list(0, first + cells.size).count(year => replay.has_run_empty(year))
    == range_list(0, first).count(year => replay.has_run_empty(year))
      + cells.count(cell => cell >= has_run_empty)
  claim range_list(0, first + cells.size).sum(year => replay.held(year))
    == range_list(0, first).sum(year => replay.held(year)) + cells.sum(cell => Int(kg_in(cell)))

  if not cells.is_empty() { cells_add_up(cells[..cells.size - 1], replay, first) }
}

proof fn marks_add_up(marks: [u32], stocks: Stocks, first: Size) {
  spec silos = stocks.silos.size

  require every at, mark in marks {
    (mark >= has_run_empty) == stocks.is_troubled(first + at, silos)
  }

  claim range_list(0, first + marks.size).count(year => stocks.is_troubled(year, silos))
    == range_list(0, first).count(year => stocks.is_troubled(year, silos))
      + marks.count(cell => cell >= has_run_empty)

  if not marks.is_empty() { marks_add_up(marks[..marks.size - 1], stocks, first) }
}

// The hopeless years are those that lack the most, and a year that lacks no more than the load
// doesn't run empty.
proof fn amounts_show_empty_years(
  stocks: Stocks,
  demand: Demand,
  aim: Aim,
  amounts: [u32],
  load: Int,
) {
  require load >= 0, every year, kg in amounts { kg == stocks.missing(demand, aim, true, year) }

  spec years = range_list(0, amounts.size)
  spec hopeless = years.count(year => stocks.is_hopeless(demand, aim.silo, year))
  claim if load < beyond_any_load {
    hopeless <= amounts.count(kg => kg > load)
      and years.count(year => stocks.runs_empty(demand, aim.silo, load, year))
        <= amounts.count(kg => kg > load)
  } else {
    amounts.count(kg => kg > load - 1) <= hopeless
  }

  if not amounts.is_empty() {
    amounts_show_empty_years(stocks, demand, aim, amounts[..amounts.size - 1], load)
  }
}
