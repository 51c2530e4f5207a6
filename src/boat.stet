// The feed boat, which carries whole bags.
import ./farm { Kg }
import ./lists

pub type Bag = Int where 1 <= it <= 100_000

// Feed that's sold by the kg counts as bags of 1 kg.
pub data Boat { capacity: Kg, bag: Bag = 1 }

// The most kg that a load of whole bags can have.
pub fn Boat.most_in_bags(self) -> Kg { @capacity - @capacity % @bag }

pub fn Boat.can_round_up(self, amounts: [Kg]) -> Bool {
  amounts.sum(kg => kg.round_up(@bag)) <= @capacity
}

// Rounds each silo's amount up to whole bags, and then leaves bags ashore until the load fits.
// `urgent` is the part of each amount that's for the days until the next call.
pub fn Boat.load_for(self, amounts: [Kg], urgent: [Kg]) -> List<Kg> {
  require urgent.size == amounts.size

  var load = amounts.map(kg => kg.round_up(@bag))
  while load.sum() > @capacity {
    least_missed = lists.positions_where(load.size, silo => load[silo] > 0).min_by(silo => {
      left = load[silo] - @bag
      (max(urgent[silo] - left, 0), amounts[silo] - left)
    }) else panic("a load that's too heavy has a bag")

    load[least_missed] -= @bag
  }

  load.map(kg => Kg(kg))
}
