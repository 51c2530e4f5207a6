// A pen, and what happens to it whatever the sea does. Days are counted from the forecast's start.
import ./plain
import ./tally { Count, Share, Tally }

// The mean weight of a pen's fish.
pub type Grams = F32 where 1.0 <= it <= 100_000.0

pub type FastDays = Int where 0 <= it <= 365

// A delousing, a grading or the like.
pub data Handling { day: Int, fast_days: FastDays, loss: Share }

// The fish that the slaughterhouse takes from a pen on one morning.
pub type Booking = all_fish | fish(BookedFish)
pub type BookedFish = Int where it > 0

pub data Pen {
  name: Text,
  fish: Count,
  grams: Grams,
  harvest_grams: Grams,
  harvest_fast_days: FastDays,
  // The position of the silo that the pen is fed from at the start.
  pellet: Size = 0,
  daily_loss: Share = 0,
  handlings: List<Handling> = [],
  // The morning on which the pen gets its fish.
  arrival: Size = 0,
  // These are by their day.
  bookings: Map<Size, Booking> = Map(),
}

// The morning on which the pen is released for harvest by weight, so that its harvest weight
// applies. Booked fish are promised, so that's not before the last booking.
pub fn Pen.release_day(self) -> Size {
  claim result >= @arrival and every day, _ in @bookings { day <= result }
  claim result == @arrival or @bookings.has(result)

  var last = @arrival
  for day, _ in @bookings { last = max(last, day) }
  last
}

// The fish go without feed on the day of a handling, and for its days of fasting before that. They
// fast before a booking too, but not on its day.
pub fn Pen.is_fasting(self, day: Int) -> Bool {
  @handlings.any(handling => handling.day - handling.fast_days <= day <= handling.day)
    or @bookings.any((booked, _) => booked - @harvest_fast_days <= day < booked)
}

// Whether the fast for a booking of all the fish has begun by this day.
pub fn Pen.has_begun_last_fast(self, day: Int) -> Bool {
  @bookings.any((booked, booking) => booking is :all_fish and booked - @harvest_fast_days <= day)
}

// Returns the tally at feeding time on each of the days, and then at the end of the last, if the
// pen doesn't reach its harvest weight.
pub fn Pen.tallies(self, days: Size) -> List<Tally> {
  claim result.size == days + 1
  claim every day, morning in result { morning.stocked == @stocked_by(min(day, days - 1)) }
  claim every day in 0..days { @keeps_booking(day, result) }
  claim result[days].harvested == harvested_before(days, result)

  var today = Tally.new(0), mornings = List<Tally>()
  for day in 0..days {
    invariant mornings.size == day and today.stocked == @stocked_by(day - 1)
    invariant today.harvested == harvested_before(day, mornings)

    // A morning's booking is settled when its tally is pushed, and later days leave that alone.
    invariant every done in 0..day { @keeps_booking(done, mornings) }

    if day == @arrival { today = Tally.new(@fish) }
    if @bookings.get(day) is some(booking) {
      match booking {
        :all_fish => today.harvest()
        :fish(count) => today.harvest_up_to(count)
      }
    }

    mornings.push(today)

    today.lose(@daily_loss)
    for handling in @handlings {
      if handling.day == day { today.lose(handling.loss) }
    }
  }

  mornings.push(today)
  mornings
}

// Whether a morning's harvest is exactly the fish booked, or all that are left if they're fewer.
pub spec fn Pen.keeps_booking(self, day: Size, mornings: [Tally]) -> Bool {
  require day < mornings.size

  taken = mornings[day].harvested - harvested_before(day, mornings)
  booking = @bookings.get(day) else return taken == 0
  match booking {
    :all_fish => mornings[day].alive == 0
    :fish(count) => taken == min(count, mornings[day].alive + taken)
  }
}

spec fn harvested_before(day: Size, mornings: [Tally]) -> Int {
  require day <= mornings.size

  if day == 0 { 0 } else { mornings[day - 1].harvested }
}

// Returns the fish that were harvested on a day, given a pen's tallies.
pub fn harvested_on(day: Size, mornings: [Tally]) -> Int {
  require day < mornings.size
  claim result == mornings[day].harvested - harvested_before(day, mornings)

  mornings[day].harvested - if day == 0 { 0 } else { mornings[day - 1].harvested }
}

// The fish that have arrived by a day's feeding.
pub spec fn Pen.stocked_by(self, day: Int) -> Int {
  if day >= @arrival { @fish } else { 0 }
}

// Returns the first morning on which the pen has no fish left, or else the morning after the days.
pub fn Pen.end_day(self, days: Size) -> Size {
  mornings = @tallies(days)
  for day in @arrival..days {
    if mornings[day].alive == 0 { return day }
  }

  days
}

// Whether a day is before the pen's arrival, or in the fast for a handling or a booking.
pub spec fn Pen.goes_without_feed(self, day: Int) -> Bool {
  day < @arrival
    or (any handling in @handlings { 0 <= handling.day - day <= handling.fast_days })
    or any booked, _ in @bookings { 1 <= booked - day <= @harvest_fast_days }
}

// Returns the number of fish to feed on each day, if the pen doesn't reach its harvest weight.
pub fn Pen.mouths(self, days: Size) -> List<F32> {
  claim result.size == days and plain.are_counts(result)
  claim every day in 0..days {
    if @goes_without_feed(day) { result[day] == 0.0 }
  }

  // Only the fish that are alive are fed, so none that has been harvested is.
  claim every day in 0..days {
    result[day] == 0.0 or result[day] == F32(@tallies(days)[day].alive)
  }

  mornings = @tallies(days)
  List.filled_by(days, day => if @is_fasting(day) { 0.0 } else { F32(mornings[day].alive) })
}

// Returns the daily loss that compounds to `percent` in a month of 30 days.
pub fn daily_share_of(percent: F64) -> Share {
  require 0.0 <= percent <= 100.0

  share_of(100.0 * (1.0 - (1.0 - percent / 100.0).pow(1.0 / 30.0)))
}

pub fn share_of(percent: F64) -> Share {
  require 0.0 <= percent <= 100.0

  (percent / 100.0 * F64(tally.whole)).round().to_int(0, tally.whole)
    else panic("a percentage is at most the whole")
}
