// Chooses the boat's loads. They're ordered before anyone knows the year, so one plan has to serve
// them all.
import ./boat { Boat }
import ./demand { Demand, Packed }
import ./farm { Kg, Period, Silo }
import ./lists
import ./quantile { Questions, enough_for_each }
import ./stock { Aim, Stocks, Trouble }

pub data Plan {
  // These have an item for each period and silo.
  loads: List<List<Kg>>,
  troubles: List<List<Trouble>>,
  // The periods whose call is open, and fills the boat.
  full_calls: List<Size>,
  // The silos at the end.
  stocks: Stocks,
  // Each period's demand, as the plan was given it.
  given: ProofOnly<List<Demand>>,
}

// Whether every load is within the boat's capacity, those on order are as they were ordered, the
// others are whole bags, and nothing comes without a call.
pub spec fn Plan.fits(self, periods: [Period], boat: Boat) -> Bool {
  @loads.size == periods.size and every at, load in @loads { is_allowed(load, periods[at], boat) }
}

spec fn is_allowed(load: [Kg], period: Period, boat: Boat) -> Bool {
  load.sum() <= boat.capacity and match period.call {
    :no_call => load.sum() == 0
    :ordered(kg) => load == kg
    :open => boat.is_whole_bags(load)
  }
}

// Whether the troubles and the stocks are what comes of delivering these loads, in every year,
// while the fish eat the demand that was given.
pub spec fn Plan.is_replayed(self, silos: [Silo], years: Size) -> Bool {
  identical(@stocks.silos, silos)
    and @stocks.years == years
    and @given.size == @loads.size
    and are_replayed(@loads, @troubles, @stocks, @given)
}

spec fn are_replayed(
  loads: [List<Kg>],
  troubles: [List<Trouble>],
  stocks: Stocks,
  given: [Demand],
) -> Bool {
  stocks.steps.size == loads.size
    and troubles.size == loads.size
    and loads.size <= given.size
    and every at, step in stocks.steps {
      step.load == loads[at]
        and is_same(step.demand, given[at])
        and stock.are_troubles(troubles[at], stocks.silos, stocks.steps[..at + 1], stocks.years)
    }
}

spec fn is_same(demand: Demand, other: Demand) -> Bool {
  opaque

  every silo: Size {
    every year: Size { demand.kg(silo, year) == other.kg(silo, year) }
  }
}

// Feed should have come early, for a period after the stretch that was being planned.
pub data NeededEarlier {}

// Each load aims to keep its silo from running empty before the next call, in all but `spared`
// years. `next_demand` is given each period's number in turn, and fills in its demand.
//
// A load depends on the later periods only through its reserves. So the periods are planned a
// stretch at a time, and only that stretch's demand is kept. `is_break` says which periods end one.
// The plan is the same whatever they are, unless it fails with `NeededEarlier`.
pub fn plan<E>(
  silos: [Silo],
  periods: [Period],
  years: Size,
  boat: Boat,
  spared: Size,
  is_break: [Bool],
  next_demand: fn(Size, edit Demand) fails E,
) -> Plan {
  require is_break.size == periods.size
  require every period in periods {
    if period.call is :ordered(load) { load.size == silos.size and load.sum() <= boat.capacity }
  }

  claim if succeeds {
    result.fits(periods, boat) and result.is_replayed(silos, years)
  }

  // A plan without breaks is never refused.
  claim if not is_break.has(true) { never fails NeededEarlier }

  var stocks = Stocks.new(silos, years), has_chosen = false
  var loads = List<List<Kg>>(), troubles = List<List<Trouble>>(), full_calls = List<Size>()
  var demand = Demand.new(years), stretch = Stretch { first: 0, reserves: [] }
  var given: ProofOnly<List<Demand>> = proof_only([])
  for at, period in periods {
    invariant loads.size == at
      and every done, load in loads { is_allowed(load, periods[done], boat) }
    invariant are_replayed(loads, troubles, stocks, given)
    invariant given.size == stretch.first + stretch.reserves.size
      and at <= given.size <= periods.size
    invariant are_kept(stretch.demands.items(), given, at)
    invariant at > 0 or (not has_chosen and stretch.first + stretch.reserves.size == 0)
    invariant at == 0 or is_break.has(true) or stretch.first + stretch.reserves.size == periods.size

    if at == stretch.first + stretch.reserves.size {
      end = if is_break[at..].find(true) is some(ahead) { at + ahead + 1 } else { periods.size }
      stretch = start_stretch(
        silos,
        periods,
        at,
        end,
        boat,
        spared,
        has_chosen,
        edit demand,
        edit given,
        next_demand,
      )
    }

    if stretch.demands.pop_front() is some(packed) { demand.unpack(packed) }
    prove is_same(demand, given[at])
    load = match period.call {
      :no_call => List.filled(silos.size, Kg(0))
      :ordered(kg) => kg
      :open => {
        (chosen, is_full) =
          choose_load(stocks, demand, stretch.reserves[at - stretch.first], boat, spared)
        if is_full { full_calls.push(at) }
        chosen
      }
    }

    if period.call is :open { has_chosen = true }
    troubles.push(stocks.run_period(load, demand))
    loads.push(load)
  }

  Plan { loads, troubles, full_calls, stocks, given }
}

// Some periods in a row, from `first` on. `demands` has those that haven't been planned yet.
data Stretch { first: Size, reserves: List<List<Kg>>, demands: Deque<Packed> = Deque() }

// Whether these are the demands that were given, from period `first` on.
spec fn are_kept(kept: [Packed], given: [Demand], first: Int) -> Bool {
  first >= 0
    and first + kept.size == given.size
    and every at, packed in kept { packed.holds(given[first + at]) }
}

// Asks for a period's demand, and notes it for the proofs. The periods are asked for once, in turn.
inline fn ask_for<E>(
  at: Size,
  edit demand: Demand,
  edit given: ProofOnly<List<Demand>>,
  next_demand: fn(Size, edit Demand) fails E,
) {
  proved require at == given.size

  next_demand(at, edit demand)
  given = proof_only(given + [demand])
}

// Finds the stretch's demand. If it has just one period, that's left in `demand`, and not packed.
// With `has_chosen`, it fails if the loads before the stretch should have left it a reserve.
fn start_stretch<E>(
  silos: [Silo],
  periods: [Period],
  first: Size,
  end: Size,
  boat: Boat,
  spared: Size,
  has_chosen: Bool,
  edit demand: Demand,
  edit given: ProofOnly<List<Demand>>,
  next_demand: fn(Size, edit Demand) fails E,
) -> Stretch {
  require first < end <= periods.size
  proved require given.size == first
  claim if succeeds {
    result.first == first and result.reserves.size == end - first
  }

  claim if succeeds { given.size == end and identical(given[..first], old given) }
  claim if succeeds {
    if end == first + 1 {
      result.demands.is_empty() and identical(demand, given[first])
    } else {
      are_kept(result.demands.items(), given, first)
    }
  }

  claim if not has_chosen { never fails NeededEarlier }

  var hungry = List<List<Kg>>(), demands = Deque<Packed>()
  if end == first + 1 {
    ask_for(first, edit demand, edit given, next_demand)

    // Usually the call can bring even the hungriest year's feed, which saves a pass over the years.
    no_reserves = List.filled(silos.size, Kg(0))
    if not has_chosen or can_bring(periods[first], demand.most, no_reserves, boat) {
      return Stretch { first, reserves: [no_reserves] }
    }

    hungry.push(hungry_kg(silos, demand, spared))
  } else {
    for at in first..end {
      invariant given.size == at and identical(given[..first], old given)

      ask_for(at, edit demand, edit given, next_demand)
      hungry.push(hungry_kg(silos, demand, spared))
      demands.push_back(demand.pack())
    }
  }

  reserves = reserves_for(silos, periods[first..end], hungry, boat)
  if has_chosen and not can_bring(periods[first], hungry[0], reserves[0], boat) {
    fail NeededEarlier {}
  }

  Stretch { first, reserves, demands }
}

// Whether a period's call can bring all that's wanted for the period and for its own reserves.
fn can_bring(period: Period, eaten: [Kg], reserves: [Kg], boat: Boat) -> Bool {
  wanted = List.filled_by(reserves.size, silo => eaten[silo] + reserves[silo])
  :ordered(load) = period.call else return boat.excess(wanted) == 0
  for silo, kg in load {
    if wanted[silo] > kg { return false }
  }

  true
}

// The feed for this period comes first, and reserves get the room that's left. Returns the load,
// and whether it fills the boat.
fn choose_load(
  stocks: Stocks,
  demand: Demand,
  reserves: [Kg],
  boat: Boat,
  spared: Size,
) -> (List<Kg>, Bool) {
  claim result.0.sum() <= boat.capacity and boat.is_whole_bags(result.0)

  var aims = List<Aim>()
  for silo, reserve in reserves {
    if demand.most[silo] > 0 { aims.push(Aim { silo, reserve: 0 }) }
    if reserve > 0 { aims.push(Aim { silo, reserve }) }
  }

  var needed = List.filled(reserves.size, Kg(0)), extra = List.filled(reserves.size, Kg(0))
  for at, kg in stocks.loads_needed(demand, aims, spared) {
    Aim { silo, reserve } = aims[at]
    if reserve == 0 { needed[silo] = kg } else { extra[silo] = kg - needed[silo] }
  }

  first = share_out(needed, boat.capacity)
  second = share_out(extra, boat.capacity - first.sum())
  amounts = List.filled_by(reserves.size, silo => Kg(first[silo] + second[silo]))
  (boat.load_for(amounts, first), boat.is_filled_by(amounts))
}

// Returns the kg that each silo should still hold at the end of each period, because later calls
// won't bring all that a hungry year eats. It works back from the last period.
fn reserves_for(
  silos: [Silo],
  periods: [Period],
  hungry: [List<Kg>],
  boat: Boat,
) -> List<List<Kg>> {
  var reserves = List.filled(periods.size, List.filled(silos.size, Kg(0)))
  for period in reverse 1..periods.size {
    wanted = List.filled_by(silos.size, silo => hungry[period][silo] + reserves[period][silo])
    room = List.filled_by(silos.size, silo => silos[silo].capacity - hungry[period - 1][silo])
    reserves[period - 1] = if periods[period].call is :ordered(load) {
      List.filled_by(silos.size, silo => Kg((wanted[silo] - load[silo]).clamp(0, room[silo])))
    } else {
      storable = List.filled_by(silos.size, silo => Kg(min(wanted[silo], room[silo])))
      share_out(storable, boat.excess(wanted))
    }
  }

  reserves
}

// Returns what each silo gives in a hungry year, up to its capacity.
fn hungry_kg(silos: [Silo], demand: Demand, spared: Size) -> List<Kg> {
  in_use = lists.positions_where(silos.size, silo => demand.most[silo] > 0)
  amounts = enough_for_each(Eaten { demand, silos: in_use }, in_use.size, demand.years, spared)
  var hungry = List.filled(silos.size, Kg(0))
  for at, silo in in_use { hungry[silo] = min(Int(amounts[at]), silos[silo].capacity) }
  hungry
}

// What some of the silos give.
data Eaten { demand: read Demand, silos: [Size] }

Eaten is Questions {
  spec fn amount(self, question: Size, year: Int) -> u32 {
    silo = @silos.get(question) else return 0
    @demand.kg(silo, year)
  }

  fn fill(self, question: Size, part: Size, edit kg: [u32]) {
    kg.copy_from(@demand.part(part, @silos[question]))
  }
}

// Gives everyone what they want if there's room, and otherwise the same share of it, in whole kg.
fn share_out(wanted: [Kg], room: Size) -> List<Kg> {
  claim result.size == wanted.size and result.sum() == min(wanted.sum(), room)
  claim every i in 0..wanted.size { result[i] <= wanted[i] }

  total = wanted.sum()
  if total <= room { return copy wanted }

  var shares = List<Kg>(), carried: i128 = 0
  for at, kg in wanted {
    invariant 0 <= carried < total and shares.sum() * total + carried == room * wanted[..at].sum()
    invariant shares.size == at and every i in 0..at { shares[i] <= wanted[i] }

    due = i128(kg) * room + carried
    shares.push(Kg(due / total))
    carried = due % total
  }

  shares
}
