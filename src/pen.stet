// A pen, and what happens to it whatever the sea does. Days are counted from the forecast's start.
import ./plain
import ./tally { Count, Share, Tally }

// The mean weight of a pen's fish.
pub type Grams = F32 where 1.0 <= it <= 100_000.0

pub type FastDays = Int where 0 <= it <= 365

// A delousing, a grading or the like.
pub data Handling { day: Int, fast_days: FastDays, loss: Share }

pub data Pen {
  name: Text,
  fish: Count,
  grams: Grams,
  harvest_grams: Grams,
  harvest_fast_days: FastDays,
  // The position of the silo that the pen is fed from at the start.
  pellet: Size = 0,
  daily_loss: Share = 0,
  handlings: List<Handling> = [],
}

// The fish go without feed on the day of a handling, and for its days of fasting before that.
pub fn Pen.is_fasting(self, day: Int) -> Bool {
  @handlings.any(handling => handling.day - handling.fast_days <= day <= handling.day)
}

// Returns the tally on each morning up to and including day `days`, if the pen isn't harvested.
pub fn Pen.tallies(self, days: Size) -> List<Tally> {
  claim result.size == days + 1
  claim every morning in result { morning.stocked == @fish and morning.harvested == 0 }

  var today = Tally.new(@fish), mornings: List<Tally> = [today]
  for day in 0..days {
    today.lose(@daily_loss)
    for handling in @handlings {
      if handling.day == day { today.lose(handling.loss) }
    }

    mornings.push(today)
  }

  mornings
}

// Returns the number of fish to feed on each day, if the pen doesn't reach its harvest weight.
pub fn Pen.mouths(self, days: Size) -> List<F32> {
  claim result.size == days and plain.are_counts(result)
  claim every handling in @handlings {
    every day in 0..days {
      if 0 <= handling.day - day <= handling.fast_days { result[day] == 0.0 }
    }
  }

  mornings = @tallies(days)
  List.filled_by(days, day => if @is_fasting(day) { 0.0 } else { F32(mornings[day].alive) })
}

// Returns the daily loss that compounds to `percent` in a month of 30 days.
pub fn daily_share_of(percent: F64) -> Share {
  require 0.0 <= percent <= 100.0

  share_of(100.0 * (1.0 - (1.0 - percent / 100.0).pow(1.0 / 30.0)))
}

pub fn share_of(percent: F64) -> Share {
  require 0.0 <= percent <= 100.0

  (percent / 100.0 * F64(tally.whole)).round().to_int(0, tally.whole)
    else panic("a percentage is at most the whole")
}
