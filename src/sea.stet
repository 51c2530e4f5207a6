// Sea temperatures, and the possible years that a climate allows.
//
// A possible year is the normal for each day, plus an anomaly that starts from the latest reading
// and drifts at random. It depends only on the seed and its own number.
import random
import time { Date }
import ./climate { Climate }
import ./rows { Row, lanes, vectors, years_per_batch }

// Sea water freezes at about -2 °C, and a reading above 40 is a sensor's fault or the wrong unit.
pub type Celsius = F64 where -2.0 <= it <= 40.0

// A temperature in tenths of a degree above -2 °C, which makes it an index.
pub type Warmth = u32 where it <= max_warmth
pub const max_warmth = 420

pub fn celsius(warmth: Warmth) -> F64 { F64(Int(warmth) - 20) / 10.0 }

// What all the possible years have in common. Each day's normal and spread are in Warmth's units.
pub type Outlook {
  seed: Int,
  days: List<Day>,
  first_anomaly: F64,
  first_spread: F64,
  persistence: F32,
  drift: F32,
}

data Day { normal: F32, spread: F32, key: u32 }

// One possible year, on some morning.
pub data Year { key: u32, anomaly: F32 }

pub fn Outlook.new(climate: Climate, dates: [Date], seed: Int) -> Outlook {
  require dates.size > 0, climate.latest_date <= dates[0]

  var keys = random.new(seed), days = List<Day>()
  for date in dates {
    season = climate.season(date)
    days.push(Day {
      normal: F32((season.normal + 2.0) * 10.0),
      spread: F32(season.spread * 10.0),
      key: key_of(u32.wrap(keys.next())),
    })
  }

  // The older the latest reading is, the less it says about the first day.
  remembered = climate.persistence.powi(time.days_between(climate.latest_date, dates[0]))
  Outlook {
    seed,
    days,
    first_anomaly: climate.latest_anomaly * remembered,
    first_spread: (1.0 - remembered * remembered).sqrt(),
    persistence: F32(climate.persistence),
    drift: F32((1.0 - climate.persistence * climate.persistence).sqrt()),
  }
}

// Returns the possible year with this number, on the first morning.
pub fn Outlook.year(self, number: Size) -> Year {
  claim never panics
  claim terminates

  var rng = random.stream(@seed, number + 1)
  Year {
    key: key_of(u32.wrap(rng.next())),
    anomaly: F32(@first_anomaly + @first_spread * rng.normal()),
  }
}

// What a year that starts as `first` has become by the morning of `day`.
pub spec fn Outlook.year_on(self, first: Year, day: Int) -> Year {
  if day <= 0 { return first }
  year = @year_on(first, day - 1)
  today = @days.get(day - 1) else return year
  Year { ..year, anomaly: @persistence * year.anomaly + @drift * noise(year.key ^ today.key) }
}

// That year's temperature on a day. It's 0 beyond the outlook, where the code would panic.
pub spec fn Outlook.warmth_on(self, first: Year, day: Int) -> Warmth {
  opaque

  if @days.get(day) is some(today) { today.warmth(@year_on(first, day).anomaly) } else { 0 }
}

// Returns the temperature of each day of one possible year. This is the plain version of `Years`.
pub fn Outlook.temperatures(self, number: Size) -> List<Warmth> {
  claim every day, warmth in result { warmth == @warmth_on(@year(number), day) }

  var year = @year(number), temperatures = List<Warmth>()
  spec first = year
  for at, day in @days {
    invariant identical(year, @year_on(first, at)) and temperatures.size == at

    temperatures.push(day.warmth(year.anomaly))
    year.anomaly = @persistence * year.anomaly + @drift * noise(year.key ^ day.key)
  }

  temperatures
}

// A possible year for each SIMD lane, on some morning.
pub type Years { keys: Row<u32>, anomalies: Row<F32> }

pub spec fn Years.lane(self, v: Int, k: Int) -> Year {
  require 0 <= v < vectors, 0 <= k < lanes

  Year { key: @keys[v][k], anomaly: @anomalies[v][k] }
}

pub fn Outlook.years(self, numbers: [Size; years_per_batch]) -> Years {
  claim every at, number in numbers {
    identical(result.lane(at / lanes, at % lanes), @year(number))
  }

  var years = Years { keys: rows.filled(u32(0)), anomalies: rows.filled(F32(0)) }
  for at, number in numbers {
    year = @year(number)
    years.keys[at / lanes][at % lanes] = year.key
    years.anomalies[at / lanes][at % lanes] = year.anomaly
  }

  years
}

// Returns each lane's temperature on the day, and moves on to the next morning.
pub inline fn Years.next(edit self, outlook: Outlook, day_number: Size) -> Row<Warmth> {
  // Each lane has the temperatures of its plain year.
  claim every v in 0..vectors {
    every k in 0..lanes {
      every first: Year {
        if identical((old self).lane(v, k), outlook.year_on(first, day_number)) {
          identical(@lane(v, k), outlook.year_on(first, day_number + 1))
            and result[v][k] == outlook.warmth_on(first, day_number)
        }
      }
    }
  }

  day = copy outlook.days[day_number]
  (persistence, drift) = (outlook.persistence, outlook.drift)
  var row = rows.filled(Warmth(0))
  for v in 0..vectors {
    invariant every done in 0..v {
      every k in 0..lanes {
        row[done][k] == day.warmth((old @anomalies)[done][k])
          and identical(
            @anomalies[done][k],
            persistence * (old @anomalies)[done][k] + drift * noise(@keys[done][k] ^ day.key),
          )
      }
    }

    keys = copy @keys[v]
    var anomalies = @anomalies[v], warmth = [Warmth(0); lanes]
    for k in 0..lanes { warmth[k] = day.warmth(anomalies[k]) }
    for k in 0..lanes {
      anomalies[k] = persistence * anomalies[k] + drift * noise(keys[k] ^ day.key)
    }

    @anomalies[v] = anomalies
    row[v] = warmth
  }

  row
}

// An anomaly can't take the sea past freezing, so the clamp is meant.
inline fn Day.warmth(self, anomaly: F32) -> Warmth {
  Warmth((@normal + @spread * anomaly + 0.5).to_int_clamped(0, max_warmth))
}

// Returns a number with mean 0 and standard deviation 1, which is the sum of a hash's four bytes.
// That's close enough to a normal one, and unlike a generator it needs only 32-bit lanes.
inline fn noise(key: u32) -> F32 {
  var hash = key *% 0x85eb_ca6b
  hash = (hash ^ (hash >> 13)) *% 0xc2b2_ae35
  hash ^= hash >> 16
  pairs = (hash & 0x00ff_00ff) + ((hash >> 8) & 0x00ff_00ff)

  // The low bits of the float 2^23 count in ones, which saves converting the sum.
  sum = F32.from_bits(((pairs & 0xffff) | 0x4b00_0000) + (pairs >> 16))
  (sum - (8_388_608.0 + 510.0)) * (1.0 / 147.8)
}

// This is the hash's first step. It's the same to take it before two keys are joined by `^` as
// after.
fn key_of(bits: u32) -> u32 { bits ^ (bits >> 16) }
