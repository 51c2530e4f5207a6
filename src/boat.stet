// The feed boat, which carries whole bags.
import ./farm { Kg, Period }
import ./lists

pub type Bag = Int where 1 <= it <= 100_000

// Feed that's sold by the kg counts as bags of 1 kg.
pub data Boat { capacity: Kg, bag: Bag = 1 }

pub spec fn Boat.is_whole_bags(self, load: [Kg]) -> Bool {
  every kg in load { kg % @bag == 0 }
}

pub spec fn Boat.carries_orders(self, periods: [Period], silos: Int) -> Bool {
  every period in periods {
    if period.call is :ordered(load) { load.size == silos and load.sum() <= @capacity }
  }
}

// The most kg that are sure to fit once they're rounded up, however so many sizes share them. At
// worst, every size but one has just 1 kg in its last bag.
pub fn Boat.sure_kg(self, sizes: Int) -> Kg {
  max(@capacity - @capacity % @bag - max(sizes - 1, 0) * (@bag - 1), 0)
}

// The kg of these amounts that have to come earlier, for the rest to be sure to fit.
pub fn Boat.excess(self, amounts: [Int]) -> Size {
  max(amounts.sum() - @sure_kg(amounts.count(kg => kg > 0)), 0)
}

fn Boat.rounded_up(self, amounts: [Kg]) -> List<Int> {
  claim result.size == amounts.size
  claim every silo, kg in result {
    kg % @bag == 0 and amounts[silo] <= kg < amounts[silo] + @bag
  }

  amounts.map(kg => kg.round_up(@bag))
}

pub fn Boat.can_round_up(self, amounts: [Kg]) -> Bool { @rounded_up(amounts).sum() <= @capacity }

// Whether a call that's asked for these amounts carries its whole capacity, or leaves bags ashore.
pub fn Boat.is_filled_by(self, amounts: [Kg]) -> Bool { @rounded_up(amounts).sum() >= @capacity }

// Rounds each silo's amount up to whole bags, and then leaves bags ashore until the load fits.
// `urgent` is the part of each amount that's for the days until the next call.
pub fn Boat.load_for(self, amounts: [Kg], urgent: [Kg]) -> List<Kg> {
  require urgent.size == amounts.size
  claim result.size == amounts.size and result.sum() <= @capacity and @is_whole_bags(result)

  // No silo gets a whole bag too many, and none gets too little unless the boat is full.
  claim every silo, kg in result { kg < amounts[silo] + @bag }
  claim if @can_round_up(amounts) {
    every silo, kg in result { amounts[silo] <= kg }
  } else {
    result.sum() + @bag > @capacity
  }

  var load = @rounded_up(amounts)
  while load.sum() > @capacity {
    invariant if @can_round_up(amounts) {
      load == @rounded_up(amounts)
    } else {
      load.sum() + @bag > @capacity
    }

    least_missed = lists.positions_where(load.size, silo => load[silo] > 0).min_by(silo => {
      left = load[silo] - @bag
      (max(urgent[silo] - left, 0), amounts[silo] - left)
    }) else panic("a load that's too heavy has a bag")

    load[least_missed] -= @bag
  }

  load.map(kg => Kg(kg))
}
