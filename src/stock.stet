// Follows the feed in every silo through every possible year.
import parallel
import cpu/simd512
import ./demand { Demand }
import ./farm { Kg, Silo }
import ./quantile { enough_for_each }
import ./rows { years_per_part }

// One silo in one part's years.
type Stock { kg: List<u32>, has_run_empty: List<Bool>, short_kg: Int = 0, sent_back_kg: Int = 0 }
  where has_run_empty.size == kg.size

pub type Stocks {
  pub readonly years: Size,
  capacities: List<Kg>,
  // An item for each part, and within that for each silo.
  stocks: List<Stock>,
}

// The years in which, during one period, the silo ran empty or had no room for its whole load.
pub data Trouble { empty_years: Int = 0, full_years: Int = 0 }

// A silo's whole forecast, added up over all the years.
pub data Totals { empty_years: Int = 0, short_kg: Int = 0, sent_back_kg: Int = 0, left_kg: Int = 0 }

// A silo, and the kg that it should still hold at the end of a period.
pub data Aim { silo: Size, reserve: Kg }

pub fn Stocks.new(silos: [Silo], years: Size) -> Stocks {
  stocks = parallel.filled_by(years.ceil_div(years_per_part) * silos.size, at => {
    size = rows.years_in_part(at / silos.size, years)
    Stock {
      kg: List.filled(size, u32(silos[at % silos.size].stock)),
      has_run_empty: List.filled(size, false),
    }
  })

  Stocks { years, capacities: silos.map(silo => silo.capacity), stocks }
}

// Returns the kg that a silo holds in each of one part's years.
pub fn Stocks.kg(self, part: Size, silo: Size) -> [u32] {
  @stocks[part * @capacities.size + silo].kg
}

pub fn Stocks.has_run_empty(self, silo: Size, year: Size) -> Bool {
  @stocks[year / years_per_part * @capacities.size + silo].has_run_empty[year % years_per_part]
}

// Returns for each aim the least load after which its silo can meet the demand and keep the
// reserve, or else is full, in all but `spared` years.
pub fn Stocks.loads_needed(self, demand: Demand, aims: [Aim], spared: Size) -> List<Kg> {
  enough_for_each(aims.size, @years, spared, (at, part, edit missing) => {
    Aim { silo, reserve } = aims[at]
    find_missing(edit missing, @kg(part, silo), demand.part(part, silo), @capacities[silo], reserve)
  }).map(kg => Kg(kg))
}

simd fn find_missing(edit missing: [u32], held: [u32], eaten: [u32], capacity: Kg, reserve: Kg) {
  require held.size == missing.size, eaten.size == missing.size

  simd512.enable()
  kept = u32(min(reserve, capacity))
  most_eaten = u32(capacity) - kept
  for year, kg in held {
    wanted = min(eaten[year], most_eaten) + kept
    missing[year] = wanted - min(kg, wanted)
  }
}

// Takes in a load, and then feeds the fish until the next call. What doesn't fit goes back with the
// boat, and what a silo lacks comes from elsewhere. Returns each silo's trouble.
pub fn Stocks.run_period(edit self, load: [Kg], demand: Demand) -> List<Trouble> {
  silos = @capacities.size
  capacities = @capacities
  parts = @years.ceil_div(years_per_part)
  var troubles = List.filled(parts * silos, Trouble {})
  edit stocks = @stocks[..]
  parallel.each_index(parts, part => {
    edit found = troubles.chunk(part, silos)
    for silo, edit stock in stocks.chunk(part, silos) {
      if load[silo] == 0 and demand.most[silo] == 0 { continue }
      found[silo] = stock.run_period(capacities[silo], load[silo], demand.part(part, silo))
    }
  })

  List.filled_by(silos, silo => {
    var total = Trouble {}
    for part in 0..parts {
      total.empty_years += troubles[part * silos + silo].empty_years
      total.full_years += troubles[part * silos + silo].full_years
    }

    total
  })
}

simd fn Stock.run_period(edit self, capacity: Kg, load: Kg, eaten: [u32]) -> Trouble {
  require eaten.size == @kg.size, eaten.size <= years_per_part

  simd512.enable()
  var empty_years = 0, full_years = 0, short_kg = 0, sent_back_kg = 0
  for year, wanted in eaten {
    offered = @kg[year] + u32(load)
    filled = min(offered, u32(capacity))
    fed = min(wanted, filled)
    @kg[year] = filled - fed
    @has_run_empty[year] = @has_run_empty[year] | (wanted > filled)
    empty_years += Int(wanted > filled)
    full_years += Int(offered > u32(capacity))
    short_kg += wanted - fed
    sent_back_kg += offered - filled
  }

  @short_kg += short_kg
  @sent_back_kg += sent_back_kg
  Trouble { empty_years, full_years }
}

pub fn Stocks.totals(self, silo: Size) -> Totals {
  var totals = Totals {}
  for at in silo..@stocks.size by @capacities.size {
    stock = @stocks[at]
    totals.empty_years += stock.has_run_empty.count(has => has)
    totals.short_kg += stock.short_kg
    totals.sent_back_kg += stock.sent_back_kg
    totals.left_kg += stock.kg.sum(kg => Int(kg))
  }

  totals
}

// Returns the number of years in which some silo has run empty.
pub fn Stocks.troubled_years(self) -> Int {
  var troubled = 0
  for part in @stocks.chunks(@capacities.size) {
    for year in 0..part[0].kg.size {
      troubled += Int(part.any(stock => stock.has_run_empty[year]))
    }
  }

  troubled
}
