// Follows the feed in one silo through every possible year. Lists have an item of kg for each year.
import ./farm { Kg, Silo }

pub type Stock {
  pub readonly capacity: Kg,
  pub readonly kg: List<u32>,
  pub readonly has_run_empty: List<Bool>,
  // These are added up over all the years.
  pub readonly short_kg: Int = 0,
  pub readonly sent_back_kg: Int = 0,
} where has_run_empty.size == kg.size

// The years in which, during one period, the silo ran empty or had no room for its whole load.
pub data Trouble { empty_years: Int, full_years: Int }

pub fn Stock.new(silo: Silo, years: Size) -> Stock {
  Stock {
    capacity: silo.capacity,
    kg: List.filled(years, u32(silo.stock)),
    has_run_empty: List.filled(years, false),
  }
}

// Returns the least load after which the silo can give `eaten` and keep `reserve`, or else is full,
// in all but `spared` years.
pub simd fn Stock.load_needed(self, eaten: [u32], reserve: Kg, spared: Size) -> Kg {
  require eaten.size == @kg.size

  capacity = u32(@capacity)
  most_eaten = capacity - min(u32(reserve), capacity)
  var missing = List.filled(eaten.size, u32(0))
  for year, kg in @kg {
    wanted = capacity - (most_eaten - min(eaten[year], most_eaten))
    missing[year] = wanted - min(kg, wanted)
  }

  Kg(enough_for(missing, spared))
}

// Takes in a load, and then feeds the fish until the next call. What doesn't fit goes back with the
// boat, and what the silo lacks comes from elsewhere.
pub simd fn Stock.run_period(edit self, load: Kg, eaten: [u32]) -> Trouble {
  require eaten.size == @kg.size

  capacity = u32(@capacity)
  var empty_years = 0, full_years = 0, short_kg = 0, sent_back_kg = 0
  for year, wanted in eaten {
    offered = @kg[year] + u32(load)
    filled = min(offered, capacity)
    fed = min(wanted, filled)
    @kg[year] = filled - fed
    @has_run_empty[year] = @has_run_empty[year] | (wanted > filled)
    empty_years += Int(wanted > filled)
    full_years += Int(offered > capacity)
    short_kg += wanted - fed
    sent_back_kg += offered - filled
  }

  @short_kg += short_kg
  @sent_back_kg += sent_back_kg
  Trouble { empty_years, full_years }
}

// Returns the least amount that at most `spared` of the amounts are above. Halving the range takes
// about 17 passes, but they're all in vectors, which sorting or partitioning wouldn't be.
pub simd fn enough_for(amounts: [u32], spared: Size) -> u32 {
  claim amounts.count(amount => amount > result) <= spared
  claim result == 0 or amounts.count(amount => amount > result - 1) > spared

  var low: u32 = 0, high: u32 = 0
  for amount in amounts { high = max(high, amount) }
  while low < high {
    middle = low + (high - low) / 2
    var above = 0
    for amount in amounts { above += Int(amount > middle) }
    if above <= spared { high = middle } else { low = middle + 1 }
  }

  high
}
