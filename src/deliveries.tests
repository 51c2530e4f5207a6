import random
import sim
import ./samples

fn silo(capacity: Kg, stock: Kg = 0) -> Silo {
  Silo { pellet: 9.0, smallest_fish: 1500.0, capacity, stock }
}

// `kg` has the feed for each period, silo and year.
fn plan_with_breaks(
  silos: [Silo],
  periods: [Period],
  kg: [List<List<u32>>],
  boat: Boat,
  spared: Size,
  is_break: [Bool],
) -> Plan {
  plan(silos, periods, kg[0][0].size, boat, spared, is_break, (at, edit demand) => {
    demand = samples.demand(kg[at])
  })
}

fn plan_for(
  silos: [Silo],
  periods: [Period],
  kg: [List<List<u32>>],
  boat: Boat,
  spared: Size,
) -> Plan {
  plan_with_breaks(silos, periods, kg, boat, spared, periods.map(_ => false))
}

fn loads_for(silos: [Silo], kg: [List<List<u32>>], boat: Boat, spared: Size = 0) -> List<List<Kg>> {
  plan_for(silos, farm.periods(kg.size, 0, 1), kg, boat, spared).loads
}

test "a load counts what each year has left over" {
  expect loads_for([silo(100, 5)], [[[10, 30]], [[40, 10]]], Boat { capacity: 100 }) == [[25], [20]]
}

test "the hungriest years can be spared" {
  expect loads_for([silo(100)], [[[10, 90, 30]]], Boat { capacity: 100 }, spared: 1) == [[30]]
}

// The first year starts the second period with 50 kg, but eats more than the silo holds.
test "a year that no load can save is one of those that are spared" {
  planned = plan_for(
    [silo(100)],
    farm.periods(2, 0, 1),
    [[[0, 50, 60]], [[120, 80, 60]]],
    Boat { capacity: 100 },
    spared: 1,
  )
  expect planned.loads == [[50], [80]]
  expect planned.troubles[1][0].empty_years == 1
}

test "a boat that's too small is shared in proportion" {
  expect loads_for([silo(100), silo(100)], [[[90], [30]]], Boat { capacity: 40 }) == [[30, 10]]
}

test "feed comes early for weeks that the boat can't keep up with" {
  expect loads_for([silo(500)], [[[10]], [[10]], [[130]]], Boat { capacity: 60 })
    == [[30], [60], [60]]
}

test "feed comes early for what a later call's whole bags can't hold" {
  expect loads_for([silo(500)], [[[10]], [[65]]], Boat { capacity: 69, bag: 10 }) == [[20], [60]]
}

test "with room in the silos, none runs empty after a call that wasn't full" (_seed: Int) {
  (years, bag) = (sim.one_of([1, 5]), 1 + Sim.below(40))
  boat = Boat { capacity: bag + Sim.below(250), bag }
  periods = farm.periods(2 + Sim.below(5), 0, 1)
  silos = List.filled_by(1 + Sim.below(4), _ => silo(10_000, Sim.below(100)))
  kg = periods.map(_ => silos.map(_ => {
    kinds = sim.one_of([1, 30, 90])
    List.filled_by(years, _ => u32(Sim.below(kinds)))
  }))

  planned = plan_for(silos, periods, kg, boat, 0)
  var has_had_room = false
  for at in 0..periods.size {
    if not planned.full_calls.has(at) { has_had_room = true }
    if has_had_room {
      expect planned.troubles[at].all(trouble => trouble.empty_years == 0)
    }
  }
}

// Two sizes that add up to 91 kg always fit in ten bags, but 41 and 51 kg don't.
test "room for rounding is kept only for the sizes that are eaten" {
  (second, early) = each((46, 0), (47, 10))
  kg: List<List<List<u32>>> = [[[0], [0], [0]], [[45], [u32(second)], [0]]]
  expect loads_for(List.filled(3, silo(500)), kg, Boat { capacity: 100, bag: 10 })[0].sum() == early
}

test "feed that comes early goes to a silo with room" {
  expect loads_for([silo(20), silo(500)], [[[20], [0]], [[20], [70]]], Boat { capacity: 60 })
    == [[20, 30], [20, 40]]
}

test "an ordered load is kept, and the calls around it make up for it" {
  var periods = farm.periods(3, 0, 1)
  periods[1].call = :ordered([5, 50])
  kg: List<List<List<u32>>> = List.filled(3, [[20], [20]])
  expect plan_for([silo(100), silo(100)], periods, kg, Boat { capacity: 100 }, 0).loads
    == [[35, 20], [5, 50], [20, 0]]
}

test "the risks are those of replaying the loads in each year" (capacity: u8, spared: u8) {
  boat = Boat { capacity }
  years = 1 + Sim.below(40)
  var periods = farm.periods(1 + Sim.below(8), Sim.below(3), 1)
  silos = List.filled_by(1 + Sim.below(3), _ => silo(50 + Sim.below(150), Sim.below(51)))
  for edit period in periods {
    if period.call is :open and Sim.below(4) == 0 {
      period.call = :ordered(silos.map(_ => Kg(Sim.below(boat.capacity / 3 + 1))))
    }
  }

  kg = periods.map(_ => silos.map(_ => List.filled_by(years, _ => u32(Sim.below(90)))))
  result = plan_for(silos, periods, kg, boat, spared % 4)
  for at, period in periods {
    expect result.loads[at].sum() <= if period.call is :no_call { 0 } else { Int(capacity) }
  }

  for number, silo in silos {
    var troubles = periods.map(_ => Trouble { empty_years: 0, full_years: 0 })
    var short_kg = 0, sent_back_kg = 0
    for year in 0..years {
      var left: Int = silo.stock, has_run_empty = false
      for at, load in result.loads {
        left += load[number]
        if left > silo.capacity {
          troubles[at].full_years += 1
          sent_back_kg += left - silo.capacity
          left = silo.capacity
        }

        left -= kg[at][number][year]
        if left < 0 {
          troubles[at].empty_years += 1
          has_run_empty = true
          short_kg -= left
          left = 0
        }
      }

      expect result.stocks.in_year(number, year) == (left, has_run_empty)
    }

    expect result.troubles.map(by_silo => by_silo[number]) == troubles
    totals = result.stocks.totals(number)
    expect (totals.short_kg, totals.sent_back_kg) == (short_kg, sent_back_kg)

    // Only a full boat or a silo that's too small can put more years at risk than were spared.
    for at, period in periods {
      is_hopeless = kg[at][number].count(eaten => eaten > silo.capacity) > spared % 4
      if period.call is :open and result.loads[at].sum() < capacity and not is_hopeless {
        expect troubles[at].empty_years <= spared % 4
      }
    }
  }
}

test "a break is refused if feed should have come before it" {
  periods = farm.periods(3, 0, 1)
  kg: List<List<List<u32>>> = [[[10]], [[10]], [[100]]]
  expect plan_with_breaks([silo(500)], periods, kg, Boat { capacity: 60 }, 0, [
    true,
    false,
    false,
  ]).loads == [[10], [50], [60]]
  expect plan_with_breaks([silo(500)], periods, kg, Boat { capacity: 60 }, 0, [
    false,
    true,
    false,
  ]) fails NeededEarlier {}
  expect plan_with_breaks([silo(500)], periods, kg, Boat { capacity: 54 }, 0, [
    true,
    false,
    false,
  ]) fails NeededEarlier {}
}

fn plain_enough(amounts: [Int], spared: Size) -> Int {
  amounts.sorted().reversed().get(spared) else 0
}

// Lists every bag that has any of the amounts in it, and keeps those that would be missed most.
fn plain_bags(first: [Kg], second: [Kg], boat: Boat) -> List<Kg> {
  Boat { capacity, bag } = boat
  var bags = List<(Int, Int, Size)>(), load = first.map(_ => Kg(0))
  for size, now in first {
    for below in 0..now + second[size] by bag {
      bags.push((max(now - below, 0), now + second[size] - below, size))
    }
  }

  for kept in bags.sorted().last_items(capacity / bag) { load[kept.2] += bag }
  load
}

// The loads as README.md tells it, from the whole forecast at once.
fn plain_loads(
  silos: [Silo],
  periods: [Period],
  kg: [List<List<u32>>],
  boat: Boat,
  spared: Size,
) -> List<List<Kg>> {
  Boat { capacity, bag } = boat
  sizes = List.filled_by(silos.size, size => size)
  hungry = kg.map(by_silo => {
    sizes.map(
      size => min(
        plain_enough(by_silo[size].map(eaten => Int(eaten)), spared),
        silos[size].capacity,
      )
    )
  })

  var reserves = periods.map(_ => silos.map(_ => Kg(0)))
  for at in reverse 1..periods.size {
    wanted = sizes.map(size => hungry[at][size] + reserves[at][size])
    room = sizes.map(size => silos[size].capacity - hungry[at - 1][size])
    reserves[at - 1] = if periods[at].call is :ordered(load) {
      sizes.map(size => Kg((wanted[size] - load[size]).clamp(0, room[size])))
    } else {
      // At worst, every size but one has just 1 kg in its last bag.
      unused = max(wanted.count(amount => amount > 0) - 1, 0) * (bag - 1)
      too_much = max(wanted.sum() + unused - capacity / bag * bag, 0)
      share_out(sizes.map(size => Kg(min(wanted[size], room[size]))), too_much)
    }
  }

  years = kg[0][0].size
  var held = silos.map(silo => List.filled(years, Int(silo.stock))), loads = List<List<Kg>>()
  for at, period in periods {
    [least, most] = [0, 1].map(times => sizes.map(size => {
      var missing = List<Int>(), savable = List<Int>()
      for year, eaten in kg[at][size] {
        wanted = min(eaten + times * reserves[at][size], silos[size].capacity)
        lacking = max(wanted - held[size][year], 0)
        missing.push(lacking)
        if eaten <= silos[size].capacity { savable.push(lacking) }
      }

      // The years that no load can save are spared first, unless there are too many.
      Kg(
        if Size.of(spared - (years - savable.size)) is some(still_spared) {
          plain_enough(savable, still_spared)
        } else {
          plain_enough(missing, spared)
        }
      )
    })) else panic("there are two")

    first = share_out(least, capacity)
    second = share_out(sizes.map(size => Kg(most[size] - least[size])), capacity - first.sum())
    load = match period.call {
      :no_call => silos.map(_ => Kg(0))
      :ordered(ordered) => ordered
      :open => if bag == 1 {
        sizes.map(size => Kg(first[size] + second[size]))
      } else {
        plain_bags(first, second, boat)
      }
    }

    for size, silo in silos {
      for year, edit left in held[size] {
        left = max(min(left + load[size], silo.capacity) - kg[at][size][year], 0)
      }
    }

    loads.push(load)
  }

  loads
}

fn expect_plain_loads(boat: Boat) {
  years = sim.one_of([1, 7, 7, 7, 2100])
  spared = sim.one_of([0, years / 100, Sim.below(years + 1)])
  var periods = farm.periods(1 + Sim.below(6), Sim.below(2), 1)
  silos = List.filled_by(1 + Sim.below(3), _ => silo(50 + Sim.below(150), Sim.below(51)))
  for edit period in periods {
    if period.call is :open and Sim.below(4) == 0 {
      period.call = :ordered(silos.map(_ => Kg(Sim.below(boat.capacity / 3 + 1))))
    }
  }

  kg = periods.map(_ => silos.map(_ => {
    var rng = random.new(Sim.below(1000))
    kinds = sim.one_of([1, 30, 90, 220])
    List.filled_by(years, _ => u32(rng.below(kinds)))
  }))

  expected = plain_loads(silos, periods, kg, boat, spared)
  expect plan_for(silos, periods, kg, boat, spared).loads == expected

  is_break = periods.map(_ => Sim.below(2) == 0)
  broken = plan_with_breaks(silos, periods, kg, boat, spared, is_break) catch NeededEarlier(_) {
    return
  }

  expect broken.loads == expected
}

test "the loads agree with a plain plan, with any breaks that aren't refused" (capacity: u8) {
  expect_plain_loads(Boat { capacity })
}

test "loads of whole bags agree with a plain plan too" (capacity: u8) {
  expect_plain_loads(Boat { capacity, bag: 2 + Sim.below(40) })
}
