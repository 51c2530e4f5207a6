// What each booking within the forecast takes, and what its fish weigh.
//
// A booking may fall between two calls, where the forecast keeps no weights. So the fish are grown
// again, from one booked morning to the next, which takes no more memory for more bookings.
import parallel
import ./growth { Growth }
import ./pen { Booking, harvested_on }
import ./setting as settings { Setting }

pub data Harvest { day: Size, pen: Size, booking: Booking, fish: Int }

// Returns the harvests by day, and then in the order of the pens.
pub fn harvests(setting: Setting) -> List<Harvest> {
  var found = List<Harvest>()
  for at, pen in setting.farm.pens {
    if pen.bookings.is_empty() { continue }

    mornings = pen.tallies(setting.days)
    for day in 0..setting.days {
      booking = pen.bookings.get(day) else continue
      found.push(Harvest { day, pen: at, booking, fish: harvested_on(day, mornings) })
    }
  }

  found.sorted_by(harvest => harvest.day)
}

// Returns each harvest's weights at these ranks among the years, where the heaviest has rank 0. The
// harvests have to be in order of day.
pub fn weights(setting: Setting, by_day: [Harvest], ranks: [Size]) -> List<List<F32>> {
  var growth = Growth.new(setting), found = List<List<F32>>()
  for due in by_day.chunks_by(harvest => harvest.day) {
    growth.skip_to(due[0].day)
    found.append(parallel.map(due, harvest => growth.weights_at_ranks(harvest.pen, ranks)))
  }

  found
}
