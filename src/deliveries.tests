import sim
import ./samples

fn silo(capacity: Kg, stock: Kg = 0) -> Silo {
  Silo { pellet: 9.0, smallest_fish: 1500.0, capacity, stock }
}

fn demand_of(kg: [List<List<u32>>]) -> List<Demand> { kg.map(by_silo => samples.demand(by_silo)) }

fn loads_for(silos: [Silo], kg: [List<List<u32>>], boat: Kg, spared: Size = 0) -> List<List<Kg>> {
  plan(silos, farm.periods(kg.size, 0, 1), demand_of(kg), boat, spared).loads
}

test "a load counts what each year has left over" {
  expect loads_for([silo(100, 5)], [[[10, 30]], [[40, 10]]], 100) == [[25], [20]]
}

test "the hungriest years can be spared" {
  expect loads_for([silo(100)], [[[10, 90, 30]]], 100, spared: 1) == [[30]]
}

test "a boat that's too small is shared in proportion" {
  expect loads_for([silo(100), silo(100)], [[[90], [30]]], 40) == [[30, 10]]
}

test "feed comes early for weeks that the boat can't keep up with" {
  expect loads_for([silo(500)], [[[10]], [[10]], [[130]]], 60) == [[30], [60], [60]]
}

test "feed that comes early goes to a silo with room" {
  expect loads_for([silo(20), silo(500)], [[[20], [0]], [[20], [70]]], 60) == [[20, 30], [20, 40]]
}

test "an ordered load is kept, and the calls around it make up for it" {
  var periods = farm.periods(3, 0, 1)
  periods[1].call = :ordered([5, 50])
  demand = demand_of(List.filled(3, [[20], [20]]))
  expect plan([silo(100), silo(100)], periods, demand, 100, 0).loads == [[35, 20], [5, 50], [20, 0]]
}

test "the risks are those of replaying the loads in each year" (boat: u8, spared: u8) {
  years = 1 + Sim.below(40)
  var periods = farm.periods(1 + Sim.below(8), Sim.below(3), 1)
  silos = List.filled_by(1 + Sim.below(3), _ => silo(50 + Sim.below(150), Sim.below(51)))
  for edit period in periods {
    if period.call is :open and Sim.below(4) == 0 {
      period.call = :ordered(silos.map(_ => Kg(Sim.below(boat / 3 + 1))))
    }
  }

  kg = periods.map(_ => silos.map(_ => List.filled_by(years, _ => u32(Sim.below(90)))))
  result = plan(silos, periods, demand_of(kg), boat, spared % 4)
  for at, period in periods {
    expect result.loads[at].sum() <= if period.call is :no_call { 0 } else { Int(boat) }
  }

  for number, silo in silos {
    var troubles = periods.map(_ => Trouble { empty_years: 0, full_years: 0 })
    var short_kg = 0, sent_back_kg = 0
    for year in 0..years {
      var left: Int = silo.stock, has_run_empty = false
      for at, load in result.loads {
        left += load[number]
        if left > silo.capacity {
          troubles[at].full_years += 1
          sent_back_kg += left - silo.capacity
          left = silo.capacity
        }

        left -= kg[at][number][year]
        if left < 0 {
          troubles[at].empty_years += 1
          has_run_empty = true
          short_kg -= left
          left = 0
        }
      }

      expect (Int(result.stocks.kg(0, number)[year]), result.stocks.has_run_empty(number, year))
        == (left, has_run_empty)
    }

    expect result.troubles.map(by_silo => by_silo[number]) == troubles
    totals = result.stocks.totals(number)
    expect (totals.short_kg, totals.sent_back_kg) == (short_kg, sent_back_kg)

    // Only a full boat or a silo that's too small can put more years at risk than were spared.
    for at, period in periods {
      is_hopeless = kg[at][number].any(eaten => eaten > silo.capacity)
      if period.call is :open and result.loads[at].sum() < boat and not is_hopeless {
        expect troubles[at].empty_years <= spared % 4
      }
    }
  }
}
