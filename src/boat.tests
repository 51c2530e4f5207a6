import sim

fn load_of(capacity: Kg, amounts: [Kg], urgent: [Kg]) -> List<Kg> {
  Boat { capacity, bag: 10 }.load_for(amounts, urgent)
}

test "amounts are rounded up, and whole bags and 0 stay as they are" {
  expect load_of(70, [1, 0, 20, 31], [1, 0, 5, 31]) == [10, 0, 20, 40]
}

test "the bag that's least used is left ashore" {
  expect load_of(100, [8, 91], [8, 91]) == [10, 90]
  expect load_of(109, [2, 97], [2, 97]) == [0, 100]
  expect load_of(10, [5, 5], [5, 5]) == [0, 10]
}

test "early feed is left ashore before feed that's needed now" {
  expect load_of(100, [11, 11, 78], [11, 11, 0]) == [20, 20, 60]
  expect load_of(100, [11, 11, 39, 39], [11, 11, 0, 0]) == [20, 20, 30, 30]
}

test "a boat is filled if its load is its whole capacity, or lacks some of the amounts" {
  boat = Boat { capacity: each(8..=12), bag: each(1..=4) }
  amounts: List<Kg> = [each(0..8), each(0..8)]
  load = boat.load_for(amounts, amounts)
  expect boat.is_filled_by(amounts)
    == (load.sum() == boat.capacity or load[0] < amounts[0] or load[1] < amounts[1])
}

test "a boat that's smaller than a bag carries nothing" {
  expect load_of(9, [4, 5], [4, 5]) == [0, 0]
}

test "the largest boat's load can be rounded" {
  amounts: List<Kg> = [1_000_000_000]
  expect Boat { capacity: 1_000_000_000, bag: 99_999 }.load_for(amounts, amounts) == [999_990_000]
}

test "what's sure to fit does, however three sizes share it, and a kg more may not" {
  boat = Boat { capacity: each(8..=20), bag: each(1..=4) }
  extra = each(0, 1)
  total = boat.sure_kg(3) + extra
  var always_fits = true
  for first in 0..=total {
    for second in 0..=total - first {
      if not boat.can_round_up([first, second, total - first - second]) { always_fits = false }
    }
  }

  expect always_fits == (extra == 0)
}

test "no other load of whole bags leaves the fish less short" {
  amounts = List.filled_by(3, _ => Kg(Sim.below(40)))
  urgent = amounts.map(kg => Kg(sim.one_of([0, Sim.below(kg + 1), kg])))
  capacity = amounts.sum() + Sim.below(10)
  load = load_of(capacity, amounts, urgent)
  expect load.sum() <= capacity and load.all(kg => kg % 10 == 0)

  short = [0, 1, 2].sum(silo => max(urgent[silo] - load[silo], 0))
  for bags in 0..125 {
    other = [bags % 5 * 10, bags / 5 % 5 * 10, bags / 25 * 10]
    if other.sum() <= capacity {
      expect short <= [0, 1, 2].sum(silo => max(urgent[silo] - other[silo], 0))
    }
  }
}
