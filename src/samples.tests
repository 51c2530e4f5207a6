// Inputs that several modules' tests share.
import math { tau }
import time { Date }
import ./appetite { Appetite, AppetiteRow }
import ./climate { Climate, Season }
import ./demand { Demand }
import ./farm { Farm, Period, Silo }
import ./forecast { Forecast }
import ./rows
import ./sea { Outlook }

pub const start = Date { year: 2027, month: 1, day: 1 }

pub const pens_header = "pen,fish,weight_g,pellet_mm,harvest_g,harvest_fast_days,monthly_loss_pct\n"
pub const arrivals_header = "{pens_header.trim()},arrives\n"
pub const silos_header = "pellet_mm,smallest_fish_g,capacity_kg,stock_kg\n"
pub const temperatures_header = "date,celsius\n"
pub const handling_header = "pen,date,fast_days,loss_pct\n"
pub const orders_header = "date,pellet_mm,kg\n"
pub const booked_header = "pen,date,fish\n"

// Returns a temperatures.csv with a reading on the first of each month in these years, and on the
// next New Year's Day. `celsius_in` is given each reading's year.
pub fn monthly_readings(years: [Int], celsius_in: fn(Int) -> Int) -> Text {
  var text = "{temperatures_header}"
  for year in years {
    for month in 1..=12 {
      text.add("{year}-{month.zero_pad(2)}-01,{celsius_in(year)}\n")
    }
  }

  next_year = years[years.size - 1] + 1
  text + "{next_year}-01-01,{celsius_in(next_year)}\n"
}

pub fn dates(days: Size) -> List<Date> {
  List.filled_by(days, day => Date.from_day_number(start.day_number() + day))
}

// A sea that swings between 5 and 15 °C, and is at its normal on the first day.
pub fn fjord(spread: F64) -> Climate {
  seasons = List.filled_by(365, day => {
    Season { normal: 10.0 - 5.0 * (tau * F64(day) / 365.0).sin(), spread }
  })

  Climate {
    seasons,
    persistence: 0.97,
    latest_date: start,
    latest_anomaly: 0.0,
    years_of_readings: 30,
  }
}

pub fn outlook(days: Size, spread: F64, seed: Int = 1) -> Outlook {
  Outlook.new(fjord(spread), dates(days), seed)
}

// Small fish and warm water have the largest appetite, and it falls again above 14 °C.
pub fn appetite() -> Appetite {
  Appetite.new(
    [2.0, 8.0, 14.0, 20.0],
    [
      AppetiteRow { grams: 100.0, conversion: 0.85, percents: [0.4, 1.5, 2.4, 1.2] },
      AppetiteRow { grams: 500.0, conversion: 0.95, percents: [0.3, 1.0, 1.6, 0.8] },
      AppetiteRow { grams: 1000.0, conversion: 1.05, percents: [0.2, 0.8, 1.2, 0.6] },
      AppetiteRow { grams: 3000.0, conversion: 1.2, percents: [0.1, 0.5, 0.8, 0.4] },
      AppetiteRow { grams: 6000.0, conversion: 1.3, percents: [0.0, 0.3, 0.5, 0.0] },
    ],
  )
}

pub fn silos() -> List<Silo> {
  [
    Silo { pellet: 4.5, smallest_fish: 80.0, capacity: 60_000, stock: 20_000 },
    Silo { pellet: 7.0, smallest_fish: 500.0, capacity: 100_000, stock: 20_000 },
    Silo { pellet: 9.0, smallest_fish: 1500.0, capacity: 200_000, stock: 20_000 },
  ]
}

// `kg` has each silo's feed in each year, in amounts that a float holds exactly as grams.
pub fn demand(kg: [List<u32>]) -> Demand {
  years = kg[0].size
  eaters = List.filled_by(kg.size, silo => List.filled(1, Size(silo)))
  var made = Demand.new(years)
  made.refill(eaters, (edit parts) => {
    for batch in 0..years.ceil_div(rows.years_per_batch) {
      eaten = kg.map(by_year => {
        var grams = rows.filled(F32(0))
        for lane, amount in by_year.chunk_up_to(batch, rows.years_per_batch) {
          grams[lane / rows.lanes][lane % rows.lanes] = F32(amount) * 1000.0
        }

        grams
      })

      parts[batch / rows.batches_per_part].add_batch(batch % rows.batches_per_part, eaten, eaters)
    }
  })

  made
}

pub fn kg_by_year(of: Demand, silo: Size) -> List<u32> {
  List.filled_by(rows.parts_in(of.years), part => copy of.part(part, silo)).flatten()
}

// Returns a whole forecast, and each period's demand.
pub fn whole_forecast(
  farm: Farm,
  sea: Outlook,
  periods: [Period],
  years: Size,
  spared: Size,
) -> (Forecast, List<Demand>) {
  var grown = Forecast.new(farm, sea, periods, years)
  var demands = List<Demand>()
  var latest = Demand.new(years)
  for period in periods {
    grown.run_period(period, spared, edit latest)
    demands.push(copy latest)
  }

  (grown, demands)
}
