// What happens in one silo in one year, if some loads are delivered and eaten. Nothing here is
// built: it's the plain account that the stocks and the risks are proved to agree with.
import ./demand { Demand }
import ./farm { Kg, Silo }

// One period's load for each silo, and what the fish eat before the next.
pub spec data Step { load: List<Kg>, demand: Demand }

// One period, in one silo and year.
pub spec data Turn { held: Int, capacity: Int, load: Int, eaten: Int }

pub spec fn Turn.filled(self) -> Int { min(@held + @load, @capacity) }
pub spec fn Turn.sent_back(self) -> Int { @held + @load - @filled() }
pub spec fn Turn.short(self) -> Int { max(@eaten - @filled(), 0) }
pub spec fn Turn.left(self) -> Int { max(@filled() - @eaten, 0) }

// A silo and its position, and the periods so far.
pub spec data Replay { silo: Silo, at: Size, steps: List<Step> }

pub spec fn Replay.earlier(self) -> Replay {
  require not @steps.is_empty()

  Replay { ..self, steps: @steps[..@steps.size - 1] }
}

// The last of the periods.
pub spec fn Replay.turn(self, year: Int) -> Turn {
  require not @steps.is_empty()

  turn_in(@steps[@steps.size - 1], @silo, @at, year, @earlier().held(year))
}

spec fn turn_in(step: Step, silo: Silo, at: Size, year: Int, held: Int) -> Turn {
  Turn {
    held,
    capacity: silo.capacity,
    load: step.load.get(at) else 0,
    eaten: step.demand.kg(at, year),
  }
}

// The last of the periods, in each year.
pub spec fn Replay.turns(self, years: Size) -> [Turn] {
  opaque

  require not @steps.is_empty()
  claim result.size == years and every year in 0..years { result[year] == @turn(year) }

  range_list(0, years).map(year => @turn(year))
}

pub spec fn Replay.held(self, year: Int) -> Int {
  decreases @steps.size
  claim 0 <= result <= @silo.capacity

  step = @steps.last() else return @silo.stock
  turn_in(step, @silo, @at, year, @earlier().held(year)).left()
}

pub spec fn Replay.has_run_empty(self, year: Int) -> Bool {
  decreases @steps.size

  not @steps.is_empty() and (@turn(year).short() > 0 or @earlier().has_run_empty(year))
}

// Added up over all the periods and years.
pub spec fn Replay.short_kg(self, years: Size) -> Int {
  decreases @steps.size

  if @steps.is_empty() { return 0 }
  @earlier().short_kg(years) + @turns(years).sum(turn => turn.short())
}

pub spec fn Replay.sent_back_kg(self, years: Size) -> Int {
  decreases @steps.size

  if @steps.is_empty() { return 0 }
  @earlier().sent_back_kg(years) + @turns(years).sum(turn => turn.sent_back())
}
