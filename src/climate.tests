import math { tau }

fn date(text: Str) -> Date { Date.read(text) else panic("that's a date") }

fn wave(day: Date) -> F64 { 10.0 + 4.0 * (tau * F64(season_of(day)) / 365.0).sin() }

// 2023 is a degree colder than the wave, and 2024 is a degree warmer.
fn two_years(step: Int) -> List<Reading> {
  date("2023-01-01")
    .through(date("2024-12-31"))
    .filter(day => (day.day_of_year() - 1) % step == 0 or (day.month, day.day) == (12, 31))
    .map(day => Reading {
      date: day,
      celsius: wave(day) + if day.year == 2023 { -1.0 } else { 1.0 },
    })
}

test "daily or weekly readings give the normal, the spread and the latest anomaly" {
  climate = Climate.of(two_years(each(1, 7)))
  day = date(each("2027-01-01", "2028-02-29", "2027-04-01", "2027-10-15"))
  expect climate.season(day).normal.is_near(wave(day), 0.03)
  expect climate.season(day).spread.is_near(2.0.sqrt(), 0.03)
  expect climate.latest_anomaly.is_near(0.5.sqrt(), 0.03)
  expect climate.persistence > 0.99
}

test "readings may come in any order, and one date's are averaged" {
  readings = two_years(7)
  shifted = readings.flat_map(reading => [
    Reading { ..reading, celsius: reading.celsius - 2.0 },
    Reading { ..reading, celsius: reading.celsius + 2.0 },
  ])
  day = date("2027-06-01")
  expect Climate.of(shifted.reversed())
    .season(day).spread
    .is_near(Climate.of(readings).season(day).spread, 1e-9)
}

// Readings on the days that are these numbers of days after 1 January 2010.
fn readings_on(days: [Int]) -> List<Reading> {
  first = date("2010-01-01").day_number()
  days.map(day => Reading { date: Date.from_day_number(first + day), celsius: 8.0 })
}

// 3,467 days are just under nine and a half years, and 3,468 are just over.
test "the days that have readings are counted once each, to the nearest year" {
  (count, years) = each((730, 2), (3467, 9), (3468, 10))
  readings = readings_on(List.filled_by(count, day => Int(day)))
  expect Climate.of(readings.repeat(each(1, 2))).years_of_readings == years
}

test "one year, and a lone reading from another in each fortnight, count as one year" {
  days = List.filled_by(365, day => Int(day)) + List.filled_by(28, n => 379 * (n + 1))
  expect Climate.of(readings_on(days)).years_of_readings == 1
}

// Without the gap, the record is 30 days short of rounding up.
test "a gap counts toward the years of readings only if it's filled" {
  (gap, years) = each((31, 10), (32, 9), (4000, 9))
  days = List.filled_by(3438, day => if day < 1000 { Int(day) } else { day + gap - 1 })
  expect Climate.of(readings_on(days)).years_of_readings == years
}

test "a sea that never changes has no spread" {
  climate = Climate.of(two_years(7).map(reading => Reading { ..reading, celsius: 8.0 }))
  expect climate.season(date("2027-06-01")) == Season { normal: 8.0, spread: 0.0 }
  expect (climate.persistence, climate.latest_anomaly) == (0.0, 0.0)
}

test "no readings, one year of them or a missing season are refused" {
  readings = two_years(1)
  expect Climate.of([]) fails TooFewReadings { month: 1, day: 1 }
  expect Climate.of(readings[365..]) fails TooFewReadings { month: 1, day: 1 }
  expect Climate.of(readings.filter(reading => reading.date.month != 7)) fails TooFewReadings {
    month: 7,
    day: 1,
  }
}

// Each warm or cold spell lasts 45 days, so a month later the sea has more often turned than not.
test "spells of six weeks aren't taken for no spells at all" {
  readings = two_years(7).map(reading => {
    anomaly = (tau * F64(season_of(reading.date)) / 90.0).sin()
    celsius = wave(reading.date) + if reading.date.year == 2023 { -anomaly } else { anomaly }
    Reading { ..reading, celsius }
  })

  expect Climate.of(readings).persistence > 0.9
}

// The mean of three equal floats may be a rounding error away from them, which isn't a spread.
test "a sea that's the same every year isn't far from normal" {
  normals = [6.3, 5.2, 5.1, 6.1, 8.3, 11.2, 13.9, 14.7, 13.6, 11.4, 9.3, 7.6]
  readings = List.filled_by(37, month => {
    first = Date.of(2024 + month / 12, 1 + month % 12, 1) else panic("that's a date")
    Reading { date: first, celsius: normals[month % 12] }
  })

  expect Climate.of(readings).latest_anomaly.abs() <= 1.0
}
