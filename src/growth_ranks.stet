// Ranks the possible years by how fast a pen has grown in each, without sorting them.
part of growth

import masks
import ./quantile
import ./ranks as ranking

// Each year's days of growth in a plain run, counting at most `most_days`.
pub spec fn Growth.plain_days(self, pen: Size, most_days: Size) -> [Int] {
  opaque

  require pen < @lightest.size
  claim result.size == @setting.years
  claim every year, days in result {
    days == min(@setting.fish(pen, year, @day).growing_days, most_days)
  }

  range_list(0, @setting.years)
    .map(year => Int(min(@setting.fish(pen, year, @day).growing_days, most_days)))
}

// Returns what `fish` would for the years at these ranks, from the fastest year at 0 to the
// slowest. Years are ranked by their days of growth, counting at most `most_days`, and then
// heaviest first.
pub fn Growth.fish_at_ranks(self, pen: Size, most_days: Size, ranks: [Size]) -> List<(F32, Size)> {
  require pen < @lightest.size, most_days <= @day, ranks.all(rank => rank < @setting.years)
  proved require @is_plain()
  spec days = @plain_days(pen, most_days)
  claim result.size == ranks.size
  claim every at, fish in result { ranking.is_at_rank(fish.1, days, ranks[at]) }

  counts = @count_days(pen, most_days)
  var places = List<(Size, Size)>()
  for rank in ranks { places.push(ranking.find(counts, rank, proof_only(days))) }
  weights = @weights_by_days(pen, most_days, places)
  places.map(((count, rank)) => (F32.from_bits(quantile.enough_for(weights[count], rank)), count))
}

// Returns a pen's weights at these ranks among the years, where the heaviest has rank 0.
pub fn Growth.weights_at_ranks(self, pen: Size, ranks: [Size]) -> List<F32> {
  proved require @is_plain()

  // With no days of growth counted, all the years tie on those, and only their weight ranks them.
  @fish_at_ranks(pen, most_days: 0, ranks: ranks).map(((grams, _)) => grams)
}

// Returns the number of years that have each number of days of growth.
simd fn Growth.count_days(self, pen: Size, most_days: Size) -> List<Size> {
  require pen < @lightest.size, most_days <= @day
  proved require @is_plain()
  spec all = @plain_days(pen, most_days)
  claim ranking.are_counts_of(result, all)

  var counts = List.filled(most_days + 1, Size(0))
  for batch in 0..@setting.years.ceil_div(years_per_batch) {
    days = @days_in(batch, pen, most_days)
    for lane in 0..min(@setting.years - batch * years_per_batch, years_per_batch) {
      invariant ranking.are_counts_of(counts, all[..batch * years_per_batch + lane])

      counts[days[lane]] += 1
    }
  }

  counts
}

// Returns the weights of the years that have each number of days, for just the days in `places`.
simd fn Growth.weights_by_days(
  self,
  pen: Size,
  most_days: Size,
  places: [(Size, Size)],
) -> List<List<u32>> {
  // Positive floats are in the same order as their bits.
  var weights = List.filled(most_days + 1, List<u32>())
  var wanted = List<u16>()
  for (days, _) in places { wanted.push_unique(u16(days)) }
  for batch in 0..@setting.years.ceil_div(years_per_batch) {
    days = @days_in(batch, pen, most_days)
    part = @parts[batch / batches_per_part]
    at = batch % batches_per_part * @lightest.size + pen
    part.grams.prefetch(at + @lightest.size)
    grams = part.grams[at]
    for count in wanted {
      for first in 0..years_per_batch by 64 {
        var found = masks.bitmask_x64(k => days[first + k] == count)
        while found != 0 {
          lane = first + masks.first_set_bit(found)
          if batch * years_per_batch + lane < @setting.years {
            weights[count].push(grams[lane / lanes][lane % lanes].bits())
          }

          found = masks.clear_first_set_bit(found)
        }
      }
    }
  }

  weights
}

inline fn Growth.days_in(self, batch: Size, pen: Size, most_days: Size) -> [u16; years_per_batch] {
  require pen < @lightest.size, most_days <= @day
  claim every lane in 0..min(@setting.years - batch * years_per_batch, years_per_batch) {
    if @is_plain() {
      result[lane] == @plain_days(pen, most_days)[batch * years_per_batch + lane]
    }
  } by {
    year_is_stored(self, pen, batch * years_per_batch + lane)
    prove (batch * years_per_batch + lane) / years_per_part == batch / batches_per_part
    prove (batch * years_per_batch + lane) % years_per_part / years_per_batch
      == batch % batches_per_part
    prove (batch * years_per_batch + lane) % years_per_batch == lane
      and (batch * years_per_batch + lane) % lanes == lane % lanes
  }

  harvest_grams = @setting.harvest_grams(pen, @day)
  part = @parts[batch / batches_per_part]
  at = batch % batches_per_part * @lightest.size + pen
  growing_days = part.growing_days[pen].of(batch % batches_per_part)
  most = u16(most_days)
  var days = [u16(0); years_per_batch]
  for v in 0..vectors {
    invariant every lane in 0..v * lanes {
      days[lane] == min(growing_days[lane / lanes][lane % lanes], most)
    }

    for k in 0..lanes { days[v * lanes + k] = min(growing_days[v][k], most) }
  }

  if part.ranges[at].lightest >= harvest_grams { return days }

  grams = part.grams[at]
  spec counted = days
  for v in 0..vectors {
    invariant every lane in 0..years_per_batch {
      days[lane]
        == if lane < v * lanes and grams[lane / lanes][lane % lanes] < harvest_grams {
          most
        } else {
          counted[lane]
        }
    }

    for k in 0..lanes {
      days[v * lanes + k] = if grams[v][k] < harvest_grams { most } else { days[v * lanes + k] }
    }
  }

  days
}
