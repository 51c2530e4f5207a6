// Decides when each pen moves up to a larger pellet.
import ./demand { Demand, whole_kg }
import ./farm { Farm, Kg, Period, Silo }
import ./growth as growing { Ahead, Growth }
import ./lists
import ./pen { Pen }
import ./rows { years_per_batch }
import ./setting { Setting }
import ./stock { Stocks }

pub data PelletChange { day: Size, pellet: Size, lightest: F32 }

pub type Pellets {
  // These have an item for each pen.
  current: List<Size>,
  pub readonly changes: List<List<PelletChange>>,
  // The pens that had to be grown through the latest period to settle its pellets.
  pub readonly ahead: Ahead = Ahead.new(),
  // The silos as they'd be with only the loads on order. They're needed up to the last of those.
  ordered_stocks: Stocks?,
  last_order_day: Size,
}

// Whether every pen has come to its present pellet by changes that were allowed, before `day`.
pub spec fn Pellets.suit(self, setting: Setting, day: Int) -> Bool {
  @current.size == setting.farm.pens.size
    and @changes.size == @current.size
    and every pen, changes in @changes { lead_to(@current[pen], changes, setting, pen, day) }
}

// Whether a pen's changes before `day` all suit its fish, go up in size, and end with `pellet`.
spec fn lead_to(
  pellet: Size,
  changes: [PelletChange],
  setting: Setting,
  pen: Int,
  day: Int,
) -> Bool {
  setting.has(pen, day)
    and pellet == pellet_after(changes, setting.farm.pens[pen])
    and every at, change in changes {
      change.day < day
        and (at == 0 or changes[at - 1].day < change.day)
        and (if at == 0 { setting.farm.pens[pen].pellet } else { changes[at - 1].pellet })
          < change.pellet
        and change.suits(setting, pen)
    }
}

spec fn pellet_after(changes: [PelletChange], pen: Pen) -> Size {
  if changes.is_empty() { pen.pellet } else { changes[changes.size - 1].pellet }
}

spec fn PelletChange.suits(self, setting: Setting, pen: Int) -> Bool {
  @pellet < setting.farm.silos.size
    and setting.farm.silos[@pellet].smallest_fish <= @lightest
    and setting.weighs_at_least(pen, @day, @lightest)
    and may_change_on(@day, setting, pen)
}

// Whether a pen has arrived by a day, and hasn't begun to fast for a booking of all its fish.
spec fn may_change_on(day: Int, setting: Setting, pen: Int) -> Bool {
  opaque

  setting.has(pen, day)
    and setting.farm.pens[pen].arrival <= day
    and every booked, booking in setting.farm.pens[pen].bookings {
      booking is not :all_fish or day < booked - setting.farm.pens[pen].harvest_fast_days
    }
}

// Whether no pen that may change on this morning is large enough for a larger pellet than it has.
pub spec fn Pellets.are_largest(self, growth: Growth) -> Bool {
  growth.is_plain() and @current.size == growth.lightest.size and every pen, pellet in @current {
    every larger in pellet + 1..growth.setting.farm.silos.size {
      not (changing_weight(growth, pen) is some(lightest)
        and growth.setting.farm.silos[larger].smallest_fish <= lightest)
    }
  }
}

pub fn Pellets.new(farm: Farm, periods: [Period], years: Size) -> Pellets {
  last_order = periods.last_where(period => period.call is :ordered(_))
  Pellets {
    current: farm.pens.map(pen => pen.pellet),
    changes: List.filled(farm.pens.size, List<PelletChange>()),
    ordered_stocks: last_order.map(_ => Stocks.new(farm.silos, years)),
    last_order_day: last_order?.first_day else 0,
  }
}

// Settles the pellets for the period that begins this morning, and returns the pens that eat from
// each silo. That may take growing some pens through the period, which are then in `ahead`.
// `spared` is the number of years in which a silo may run empty at the accepted risk.
pub fn Pellets.settle(
  edit self,
  edit growth: Growth,
  period: Period,
  spared: Size,
) -> List<List<Size>> {
  proved require period.first_day == growth.day and period.end_day <= growth.setting.days
  proved require growth.is_plain() and @suit(growth.setting, growth.day)
  claim growth.day == old growth.day and identical(growth.setting, old growth.setting)
  claim growth.is_plain_with(@ahead.pens, period.end_day) and @suit(growth.setting, period.end_day)
  claim if period.call is :open { @are_largest(old growth) }

  silos = copy growth.setting.farm.silos
  weights = List.filled_by(@current.size, pen => changing_weight(growth, pen))
  eats = List.filled_by(@current.size, pen => eats_before(growth, pen, period.end_day))
  var pellets = copy @current
  @ahead.clear()
  match period.call {
    :no_call => {}
    :open => pellets = largest_pellets(silos, @current, weights)
    :ordered(load) => {
      moves = possible_moves(silos, @current, weights, load)

      // Fish eat the same whatever their pellet, so they can grow before it's settled.
      contested = contested_pens(moves, silos.size, @current, eats)
      growth.grow_ahead(edit @ahead, contested, period.end_day)
      stocks = @ordered_stocks else panic("the stocks are followed up to the last order")
      move_up_on_order(edit pellets, moves, spared, (silo, proposed, limit) => {
        count_empty_years(stocks, silo, load[silo], @ahead, proposed, limit)
      })
    }
  }

  note_changes(edit @changes, @current, pellets, weights, period, growth.setting)
  @current = pellets
  List.filled_by(silos.size, silo => eaters_of(silo, @current, eats))
}

// Takes the stocks on order through a period that's been grown. After the last order, it frees
// them.
pub fn Pellets.follow_orders(edit self, period: Period, demand: Demand) {
  claim @current == old @current and identical(@changes, old @changes)

  if period.first_day >= @last_order_day { (@ordered_stocks, @ahead) = (none, Ahead.new()) }
  if edit @ordered_stocks is some(stocks) {
    _ = stocks.run_period(period.call.ordered_kg(stocks.silos.size), demand)
  }
}

// Whether a pen may eat on some day from this one until the morning of `end_day`.
fn eats_before(growth: Growth, pen: Size, end_day: Size) -> Bool {
  require pen < growth.lightest.size

  growth.is_growing(pen)
    and growth.setting.farm.pens[pen].arrival < end_day
    and growth.day < growth.setting.end_days[pen]
}

// The least that a pen's fish may weigh, if it may change its pellet this morning.
fn changing_weight(growth: Growth, pen: Size) -> F32? {
  require pen < growth.lightest.size
  proved require growth.is_plain()
  claim if result is some(lightest) {
    growth.is_growing(pen)
      and growth.setting.weighs_at_least(pen, growth.day, lightest)
      and may_change_on(growth.day, growth.setting, pen)
  }

  proof growing.lightest_is_least(growth, pen)
  is_leaving = growth.setting.farm.pens[pen].has_begun_last_fast(growth.day)
  if eats_before(growth, pen, growth.day + 1) and not is_leaving {
    growth.lightest[pen]
  } else {
    none
  }
}

// Adds a change for each pen whose pellet in this period isn't the one that it had.
fn note_changes(
  edit changes: [List<PelletChange>],
  had: [Size],
  pellets: [Size],
  weights: [F32?],
  period: Period,
  setting: Setting,
) {
  require had.size == changes.size, pellets.size == changes.size, weights.size == changes.size
  proved require period.end_day <= setting.days
  proved require every pen, own in changes {
    lead_to(had[pen], own, setting, pen, period.first_day)
      and may_move(setting.farm.silos, had[pen], pellets[pen], weights[pen])
      and if weights[pen] is some(grams) {
        setting.weighs_at_least(pen, period.first_day, grams)
          and may_change_on(period.first_day, setting, pen)
      }
  }

  claim every pen, own in changes { lead_to(pellets[pen], own, setting, pen, period.end_day) }

  for pen, pellet in pellets {
    if pellet != had[pen] and weights[pen] is some(lightest) {
      changes[pen].push(PelletChange { day: period.first_day, pellet, lightest })
    }
  }
}

spec fn may_move(silos: [Silo], from: Size, to: Size, weight: F32?) -> Bool {
  to == from
    or (from < to < silos.size and weight is some(grams) and silos[to].smallest_fish <= grams)
}

// Returns each pen's pellet at a call that can bring any size.
fn largest_pellets(silos: [Silo], pellets: [Size], weights: [F32?]) -> List<Size> {
  require weights.size == pellets.size
  claim result.size == pellets.size
  claim every at, pellet in result {
    may_move(silos, pellets[at], pellet, weights[at]) and every larger in pellet + 1..silos.size {
      not (weights[at] is some(grams) and silos[larger].smallest_fish <= grams)
    }
  }

  List.filled_by(pellets.size, at => {
    if weights[at] is some(lightest) {
      largest_pellet(silos, pellets[at], lightest)
    } else {
      pellets[at]
    }
  })
}

// Returns the largest pellet that suits a pen, given the least that its fish may weigh.
fn largest_pellet(silos: [Silo], current: Size, lightest: F32) -> Size {
  require current < silos.size, silos[current].smallest_fish <= lightest
  claim current <= result < silos.size and silos[result].smallest_fish <= lightest
  claim every larger in result + 1..silos.size { not (silos[larger].smallest_fish <= lightest) }

  for larger in reverse current + 1..silos.size {
    if silos[larger].smallest_fish <= lightest { return larger }
  }

  current
}

// A move that a pen is large enough for, at a call that's on order. It names every silo whose risk
// may decide it: the new one, and the pen's present one if the load brings the new size.
data Move { pen: Size, to: Size, compared_with: Size? }

// Returns the moves in the order that they're judged. The largest size comes first, so that a pen
// which leaves a silo doesn't count against it.
fn possible_moves(silos: [Silo], pellets: [Size], weights: [F32?], load: [Kg]) -> List<Move> {
  require weights.size == pellets.size
  claim every move in result {
    move.pen < pellets.size and may_move(silos, pellets[move.pen], move.to, weights[move.pen])
  }

  var moves = List<Move>()
  for to, silo in reverse silos {
    for pen, from in pellets {
      if from < to and weights[pen] is some(grams) and silo.smallest_fish <= grams {
        moves.push(Move { pen, to, compared_with: if load[to] > 0 { from } else { none } })
      }
    }
  }

  moves
}

// Returns the pens whose feed may decide a move: those that could move, and those that eat from a
// silo that a move names.
fn contested_pens(moves: [Move], silos: Size, pellets: [Size], eats: [Bool]) -> List<Size> {
  require eats.size == pellets.size
  claim growing.are_distinct(result) and every pen in result { pen < eats.size and eats[pen] }

  var is_named = List.filled(silos, false), can_move = List.filled(pellets.size, false)
  for move in moves {
    (is_named[move.to], can_move[move.pen]) = (true, true)
    if move.compared_with is some(present) { is_named[present] = true }
  }

  lists.positions_where(
    pellets.size,
    pen => eats[pen] and (can_move[pen] or is_named[pellets[pen]]),
  )
}

// Makes each move whose silo would last, or would be as safe as the one that it's compared with.
//
// `empty_years` is given a silo, each pen's pellet and a limit. It counts the years in which that
// silo would run empty before the next call, and may stop once it's past the limit.
fn move_up_on_order(
  edit pellets: [Size],
  moves: [Move],
  spared: Size,
  empty_years: fn(Size, [Size], Int) -> Int,
) {
  claim every pen, pellet in pellets {
    pellet == (old pellets)[pen] or moves.any(move => move.pen == pen and move.to == pellet)
  }

  // Each silo's count with the pens as they are, which is good until one moves.
  var present_empty_years = Map<Size, Int>()
  for Move { pen, to, compared_with } in moves {
    // The pen may have moved to a larger size already.
    if pellets[pen] >= to { continue }

    var moved = copy pellets
    moved[pen] = to
    if empty_years(to, moved, spared) > spared {
      present = compared_with else continue
      if_held_back = present_empty_years.get_or_insert_by(present, () => {
        empty_years(present, pellets, Int.max_value())
      })

      if empty_years(to, moved, if_held_back) > if_held_back { continue }
    }

    pellets[pen] = to
    present_empty_years.clear()
  }
}

// Returns the pens that eat from a silo.
fn eaters_of(silo: Size, pellets: [Size], eats: [Bool]) -> List<Size> {
  lists.positions_where(pellets.size, at => pellets[at] == silo and eats[at])
}

// Counts the years in which a silo that gets this load can't feed its pens for the period. It stops
// once it's past the limit.
simd fn count_empty_years(
  stocks: Stocks,
  silo: Size,
  load: Kg,
  ahead: Ahead,
  pellets: [Size],
  limit: Int,
) -> Int {
  eaters = lists.positions_where(ahead.pens.size, at => pellets[ahead.pens[at]] == silo)
  var empty_years = 0
  for batch in 0..stocks.years.ceil_div(years_per_batch) {
    kg = whole_kg(ahead.eaten_in(batch), eaters)
    empty_years += stocks.years_short_of(kg, batch, silo, load)
    if empty_years > limit { break }
  }

  empty_years
}
