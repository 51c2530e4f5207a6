// Inputs that several modules' tests share.
import math { tau }
import time { Date }
import ./climate { Climate, Season }
import ./sea { Outlook }

pub const start = Date { year: 2027, month: 1, day: 1 }

pub fn dates(days: Size) -> List<Date> {
  List.filled_by(days, day => Date.from_day_number(start.day_number() + day))
}

// A sea that swings between 5 and 15 °C, and is at its normal on the first day.
pub fn fjord(spread: F64) -> Climate {
  seasons = List.filled_by(365, day => {
    Season { normal: 10.0 - 5.0 * (tau * F64(day) / 365.0).sin(), spread }
  })

  Climate { seasons, persistence: 0.97, latest_date: start, latest_anomaly: 0.0 }
}

pub fn outlook(days: Size, spread: F64, seed: Int = 1) -> Outlook {
  Outlook.new(fjord(spread), dates(days), seed)
}
