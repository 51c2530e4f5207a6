// Chooses the boat's loads. They're ordered before anyone knows the year, so one plan has to serve
// them all.
import ./demand { Demand }
import ./farm { Kg, Period, Silo }
import ./stock { Stock, Trouble, enough_for }

pub data Plan {
  // These have an item for each period and silo.
  loads: List<List<Kg>>,
  troubles: List<List<Trouble>>,
  // Each silo at the end.
  stocks: List<Stock>,
}

// Each load aims to keep its silo from running empty before the next call, in all but `spared`
// years.
pub fn plan(silos: [Silo], periods: [Period], demands: [Demand], boat: Kg, spared: Size) -> Plan {
  require every period in periods {
    if period.call is :ordered(load) { load.size == silos.size and load.sum() <= boat }
  }

  claim result.loads.size == periods.size
  claim every load in result.loads { load.sum() <= boat }
  claim every at, period in periods {
    if period.call is :ordered(load) { result.loads[at] == load }
  }

  reserves = reserves_for(silos, periods, demands, boat, spared)
  var stocks = silos.map(silo => Stock.new(silo, demands[0].years))
  var loads = List<List<Kg>>(), troubles = List<List<Trouble>>()
  for at, period in periods {
    load = match period.call {
      :no_call => List.filled(silos.size, Kg(0))
      :ordered(kg) => kg
      :open => choose_load(stocks, demands[at], reserves[at], boat, spared)
    }

    var by_silo = List<Trouble>()
    for silo, kg in load {
      by_silo.push(stocks[silo].run_period(kg, demands[at].of(silo)))
    }

    loads.push(load)
    troubles.push(by_silo)
  }

  Plan { loads, troubles, stocks }
}

// The feed for this period comes first, and reserves get the room that's left.
fn choose_load(
  stocks: [Stock],
  demand: Demand,
  reserves: [Kg],
  boat: Kg,
  spared: Size,
) -> List<Kg> {
  claim result.sum() <= boat

  var needed = List<Kg>(), extra = List<Kg>()
  for silo, stock in stocks {
    eaten = demand.of(silo)
    least = stock.load_needed(eaten, 0, spared)
    most = if reserves[silo] == 0 {
      least
    } else {
      stock.load_needed(eaten, reserves[silo], spared)
    }

    needed.push(least)
    extra.push(most - least)
  }

  first = share_out(needed, boat)
  second = share_out(extra, boat - first.sum())
  List.filled_by(stocks.size, silo => Kg(first[silo] + second[silo]))
}

// Returns the kg that each silo should still hold at the end of each period, because later calls
// won't bring all that a hungry year eats. It works back from the last period.
fn reserves_for(
  silos: [Silo],
  periods: [Period],
  demands: [Demand],
  boat: Kg,
  spared: Size,
) -> List<List<Kg>> {
  hungry = List.filled_by(periods.size, period => {
    List.filled_by(silos.size, silo => {
      min(Int(enough_for(demands[period].of(silo), spared)), silos[silo].capacity)
    })
  })

  var reserves = List.filled(periods.size, List.filled(silos.size, Kg(0)))
  for period in reverse 1..periods.size {
    wanted = List.filled_by(silos.size, silo => hungry[period][silo] + reserves[period][silo])
    room = List.filled_by(silos.size, silo => silos[silo].capacity - hungry[period - 1][silo])
    reserves[period - 1] = if periods[period].call is :ordered(load) {
      List.filled_by(silos.size, silo => Kg((wanted[silo] - load[silo]).clamp(0, room[silo])))
    } else {
      storable = List.filled_by(silos.size, silo => Kg(min(wanted[silo], room[silo])))
      share_out(storable, max(wanted.sum() - boat, 0))
    }
  }

  reserves
}

// Gives everyone what they want if there's room, and otherwise the same share of it, in whole kg.
fn share_out(wanted: [Kg], room: Size) -> List<Kg> {
  claim result.size == wanted.size and result.sum() == min(wanted.sum(), room)
  claim every i in 0..wanted.size { result[i] <= wanted[i] }

  total = wanted.sum()
  if total <= room { return copy wanted }

  var shares = List<Kg>(), carried: i128 = 0
  for at, kg in wanted {
    invariant 0 <= carried < total and shares.sum() * total + carried == room * wanted[..at].sum()
    invariant shares.size == at and every i in 0..at { shares[i] <= wanted[i] }

    due = i128(kg) * room + carried
    shares.push(Kg(due / total))
    carried = due % total
  }

  shares
}
