import sim
import ./climate { Reading }
import ./samples

// Returns the mean and the standard deviation of one day's temperature over many years.
fn statistics(outlook: Outlook, day: Size) -> (F64, F64) {
  values = List.filled_by(2000, year => celsius(outlook.temperatures(year)[day]))
  mean = values.sum() / 2000.0
  (mean, (values.sum(value => (value - mean).powi(2)) / 2000.0).sqrt())
}

test "the years start at the latest reading, and fan out to the climate's normal and spread" {
  warm = Climate { ..samples.fjord(1.5), latest_anomaly: 2.0 }
  outlook = Outlook.new(warm, samples.dates(200), 1)
  expect statistics(outlook, 0) == (13.0, 0.0)

  (mean, spread) = statistics(outlook, 199)
  expect mean.is_near(warm.seasons[199].normal, 0.1)
  expect spread.is_near(1.5, 0.1)
}

test "an old reading says nothing about the first day" {
  latest_date = Date { year: 2020, month: 1, day: 1 }
  stale = Climate { ..samples.fjord(1.5), latest_date, latest_anomaly: 2.0 }
  (mean, spread) = statistics(Outlook.new(stale, samples.dates(1), 1), 0)
  expect mean.is_near(10.0, 0.1) and spread.is_near(1.5, 0.1)
}

test "the climate that's learned from a long simulated record is the one that made it" {
  dates = samples.dates(60 * 365)
  temperatures = samples.outlook(dates.size, 1.0).temperatures(0)
  learned = Climate.of(List.filled_by(dates.size, day => {
    Reading { date: dates[day], celsius: celsius(temperatures[day]) }
  }))

  expect learned.persistence.is_near(0.97, 0.005)
  expect (learned.seasons.sum(season => season.spread) / 365.0).is_near(1.0, 0.1)
}

// A few years can't give the length exactly, but they do give its order.
test "a short record shows about how long its sea's spells last" (seed: Int) {
  set_time_limit(120s)
  spell_days = F64(10 + Sim.below(31))
  dates = samples.dates((4 + Sim.below(3)) * 365)
  real = Climate { ..samples.fjord(1.0), persistence: 1.0 - 1.0 / spell_days }
  temperatures = Outlook.new(real, dates, seed).temperatures(0)
  var readings = List<Reading>()
  for day in 0..dates.size by sim.one_of([1, 7]) {
    readings.push(Reading { date: dates[day], celsius: celsius(temperatures[day]) })
  }

  learned_days = 1.0 / (1.0 - Climate.of(readings).persistence)
  expect spell_days / 5.0 < learned_days < spell_days * 5.0
}

// The years differ only from February to November, if at all, as if the rest had been copied.
test "a latest reading that's like the other years' foretells no odd year" (seed: Int) {
  years = 2 + Sim.below(4)
  usual = List.filled_by(12, _ => 6.0 + F64(Sim.below(90)) / 10.0)
  nudges = [0.0, 0.001, 0.1, 1.0]
  january_nudge = sim.one_of(nudges[..2])
  other_nudge = sim.one_of(nudges)
  readings = List.filled_by(years * 12 + 1, number => {
    (year, month) = (number / 12, number % 12)
    nudge = if 0 < month < 11 { other_nudge } else { january_nudge }
    date = samples.start.plus_months(number - years * 12) else panic("that's a recent date")
    Reading { date, celsius: usual[month] + nudge * F64(year % 2) }
  })

  learned = Climate.of(readings)
  dates = samples.dates(90)
  outlook = Outlook.new(learned, dates, seed)
  possible = List.filled_by(50, year => outlook.temperatures(year))
  for day, date in dates {
    season = learned.season(date)
    mean = possible.sum(year => celsius(year[day])) / 50.0
    expect mean.is_near(season.normal, 3.0 * season.spread + 0.1)
  }
}

// The years differ little around the last reading and more in the weeks after it, which magnifies
// any mistake in how odd that reading is taken to be.
test "a last reading that jumps foretells about the same sea as it would a day earlier" (
  seed: Int,
) {
  (month, day) =
    sim.one_of([(2, 28), (2, 29), (3, 1), (1, 1), (1 + Sim.below(12), 1 + Sim.below(28))])
  last = Date.of(2028, month, day) else panic("2028 is a leap year")
  (years, jump, gap) = (2 + Sim.below(4), F64(Sim.below(81) - 40) / 10.0, sim.one_of([1, 1, 2, 7]))
  near = F64(Sim.below(4)) / 10.0
  dates = List.filled_by(28, ahead => Date.from_day_number(last.day_number() + ahead))
  [on_time, early] = [0, 1].map(days_early => {
    var readings = List<Reading>()

    // The added days give the last date as many years with a leap day before it as without.
    for ago in 0..=years * 365 + 20 {
      if 0 < ago < gap { continue }
      apart = if 10 < ago % 365 < 355 { 0.7 } else { near }
      change = if ago == 0 { jump } else if ago / 365 % 2 == 0 { apart } else { -apart }
      date = Date.from_day_number(last.day_number() - days_early - ago)
      readings.push(Reading { date, celsius: 12.0 + change })
    }

    outlook = Outlook.new(Climate.of(readings), dates, seed)
    List.filled_by(200, year => outlook.temperatures(year).sum(celsius)).sum() / (200.0 * 28.0)
  }) else panic("there are two means")

  // A leap day inside the last gap isn't part of the spread, which then shrinks by up to a sixth.
  may_span_leap_day = gap > 1 and month == 3 and day <= gap
  slack = if may_span_leap_day { (early - 12.0).abs() / 6.0 } else { 0.0 }
  expect on_time.is_near(early, 0.2 + 0.1 * jump.abs() + slack)
}

test "a year depends on its number and the seed, and not on how far the forecast goes" {
  year = samples.outlook(60, 1.0).temperatures(3)
  expect samples.outlook(90, 1.0).temperatures(3)[..60] == year
  expect samples.outlook(60, 1.0).temperatures(4) != year
  expect samples.outlook(60, 1.0, seed: 2).temperatures(3) != year
}

test "the sea never goes below freezing" {
  expect samples.outlook(365, 30.0).temperatures(0).map(celsius).min() == -2.0
}

test "each lane has its own year's temperatures" (seed: Int) {
  outlook = samples.outlook(300, 2.0, seed)
  var numbers = [Size(0); years_per_batch]
  for edit number in numbers { number = Sim.below(100_000) }
  var years = outlook.years(numbers), days = List<Row<Warmth>>()
  for day in 0..300 { days.push(years.next(outlook, day)) }
  for at, number in numbers {
    expect days.map(row => row[at / lanes][at % lanes]) == outlook.temperatures(number)
  }
}

fn plain_noise(key: u32) -> F32 {
  var hash = (key ^ (key >> 16)) *% 0x85eb_ca6b
  hash = (hash ^ (hash >> 13)) *% 0xc2b2_ae35
  hash ^= hash >> 16
  (F32(hash.le_bytes().sum(byte => Int(byte))) - 510.0) * (1.0 / 147.8)
}

test "noise is the sum of a hash's bytes, with the hash's first step in the keys" (
  year: u32,
  day: u32,
) {
  expect noise(key_of(year) ^ key_of(day)) == plain_noise(year ^ day)
}
