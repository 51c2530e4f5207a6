// Learns from past readings what the sea is like in each season, and how long a warm or a cold
// spell lasts.
import time { Date }
import ./sea { Celsius }

pub data Reading { date: Date, celsius: Celsius }

// The usual temperature on one day of the year, and its standard deviation between years.
pub data Season { normal: F64, spread: F64 }

// An anomaly is how far the sea is from normal, in standard deviations.
pub data Climate {
  seasons: List<Season>,
  // The correlation between one day's anomaly and the next day's.
  persistence: F64 where 0.0 <= it <= 1.0,
  latest_date: Date,
  latest_anomaly: F64,
  // The days that have a reading or lie in a gap that's filled, to the nearest year.
  years_of_readings: Size,
} where seasons.size == days_in_year

// The readings don't show how this day of the year varies.
pub data TooFewReadings { month: time.Month, day: time.Day }

const days_in_year = 365

// Readings that are this close are joined by a line, which lets monthly ones do.
const longest_gap = 31

// Each day's normal and spread come from the days within this reach of it.
const smoothing_reach = 7

// The forecast's temperatures come in these steps.
const resolution = 0.1

// Growth depends on spells that last for weeks, so persistence is measured over as many of these
// days as the readings allow.
const longest_lag = 30

// A few years of readings can't tell a weaker correlation from chance.
const clear_correlation = 0.25

// The readings may come in any order, and several on one date are averaged.
pub fn Climate.of(readings: [Reading]) -> Climate {
  days = daily_temperatures(readings)
  samples = samples_of(days)
  means = samples.map(years => years.sum() / F64(years.size))
  seasons = seasons_of(samples, means)
  var anomalies = Map<Int, F64>()
  for number, (date, celsius) in days {
    at = sampled_season(date, number == days.size - 1) else season_of(date)
    anomalies[date.day_number()] = anomaly_of(celsius, seasons[at], means[at])
  }

  (latest_date, _) = days.last() else panic("every season has a reading")
  latest_anomaly = anomalies[latest_date.day_number()]
  years_of_readings = (days.size + days_in_year / 2) / days_in_year
  Climate {
    seasons,
    persistence: persistence_of(anomalies),
    latest_date,
    latest_anomaly,
    years_of_readings,
  }
}

pub fn Climate.season(self, date: Date) -> Season { @seasons[season_of(date)] }

// A year with no leap day, whose days number the seasons.
const common_year = 2001

// A leap day shares the season of the day before it.
fn season_of(date: Date) -> Size {
  day = min(date.day, time.days_in_month(common_year, date.month))
  Date { year: common_year, month: date.month, day }.day_of_year() - 1
}

// Returns the day of the year whose mean and spread a date counts toward. A leap day has none,
// since it would pass for a second year's reading. But the forecast starts from the latest reading,
// which could look extreme beside a spread that left it out. So that one stands in for its year's 1
// March.
fn sampled_season(date: Date, is_latest: Bool) -> Size? {
  if (date.month, date.day) != (2, 29) { return season_of(date) }
  if is_latest { season_of(date) + 1 } else { none }
}

// Returns a temperature for each day that has readings or lies in a short gap, in order.
fn daily_temperatures(readings: [Reading]) -> List<(Date, F64)> {
  in_order = readings.sorted_by(reading => reading.date)
  var days = List<(Date, F64)>()
  for group in in_order.chunks_by(reading => reading.date) {
    date = group[0].date
    celsius = group.sum(reading => F64(reading.celsius)) / F64(group.size)
    if days.last() is some((earlier, before)) and time.days_between(earlier, date) <= longest_gap {
      gap = time.days_between(earlier, date)
      for step in 1..gap {
        between = before + (celsius - before) * F64(step) / F64(gap)
        days.push((Date.from_day_number(earlier.day_number() + step), between))
      }
    }

    days.push((date, celsius))
  }

  days
}

// Returns each day of the year's temperatures, with one for each year that has it.
fn samples_of(days: [(Date, F64)]) -> List<List<F64>> {
  var samples = List.filled(days_in_year, List<F64>())
  for number, (date, celsius) in days {
    if sampled_season(date, number == days.size - 1) is some(at) { samples[at].push(celsius) }
  }

  if samples.find_where(years => years.is_empty()) is some(season) { fail too_few(season) }
  samples
}

fn seasons_of(samples: [List<F64>], means: [F64]) -> List<Season> {
  List.filled_by(days_in_year, season => {
    var total = 0.0, squares = 0.0, freedom = 0
    for offset in -smoothing_reach..=smoothing_reach {
      near = (season + offset).floor_mod(days_in_year)
      total += means[near]
      squares += samples[near].sum(celsius => (celsius - means[near]).powi(2))
      freedom += samples[near].size - 1
    }

    // With one year to go by, every possible year would be the same, and no risk would show.
    if freedom == 0 { fail too_few(season) }
    Season { normal: total / F64(2 * smoothing_reach + 1), spread: (squares / F64(freedom)).sqrt() }
  })
}

// Smoothing moves a day's normal away from its mean in every year alike. So where the years agree
// more closely than that, dividing by their spread would make an ordinary day look extreme.
fn anomaly_of(celsius: F64, season: Season, mean: F64) -> F64 {
  (celsius - season.normal) / max(season.spread, max((mean - season.normal).abs(), resolution))
}

fn too_few(season: Size) -> TooFewReadings {
  date = Date.from_day_number(Date { year: common_year, month: 1, day: 1 }.day_number() + season)
  TooFewReadings { month: date.month, day: date.day }
}

fn persistence_of(anomalies: Map<Int, F64>) -> F64 {
  for lag in reverse 1..=longest_lag {
    correlation = correlation_at(lag, anomalies)
    if correlation >= clear_correlation { return correlation.pow(1.0 / F64(lag)) }
  }

  0.0
}

// Returns the correlation between anomalies that are `lag` days apart, or 0 if it's negative.
fn correlation_at(lag: Int, anomalies: Map<Int, F64>) -> F64 {
  var products = 0.0, squares = 0.0
  for day, anomaly in anomalies {
    later = anomalies.get(day + lag) else continue
    products += anomaly * later
    squares += (anomaly * anomaly + later * later) / 2.0
  }

  if products <= 0.0 { return 0.0 }

  // The ratio can pass 1 only by rounding.
  min(products / squares, 1.0)
}
