// Sea temperatures.

// Sea water freezes at about -2 °C, and a reading above 40 is a sensor's fault or the wrong unit.
pub type Celsius = F64 where -2.0 <= it <= 40.0

// A temperature in tenths of a degree above -2 °C, which makes it an index.
pub type Warmth = u32 where it <= max_warmth
pub const max_warmth = 420

pub fn celsius(warmth: Warmth) -> F64 { F64(Int(warmth) - 20) / 10.0 }
