// Finds the amount that's enough for all but a few of the years.
import masks
import cpu/simd512
import ./rows { years_per_part }

// The years are drawn independently, so the first ones are a fair sample.
const sampled_parts = 2

// Fewer shares of the work would leave fewer lists to be joined, but keep the cores less even.
const shares = 32

// The amounts from `low` to `high`, with a count of those that are higher still. Where many are at
// either end, they're only counted too. Zeros are left out.
data Sieve {
  low: u32,
  high: u32,
  kept: List<u32> = [],
  at_low: Int = 0,
  at_high: Int = 0,
  above: Int = 0,
}

// Gives `enough_for` the years' amounts, for each of several questions. `amounts_of` is passed a
// question and a part of the years, and fills in that part's amounts.
pub inline fn enough_for_each(
  questions: Size,
  years: Size,
  spared: Size,
  amounts_of: pure fn(Size, Size, edit [u32]),
) -> List<u32> {
  if years <= sampled_parts * years_per_part {
    return List.filled_by(
      questions,
      question => enough_for(first_amounts(question, years, amounts_of), spared),
    )
  }

  sieves = List.filled_by(questions, question => {
    sieve_for(first_amounts(question, sampled_parts * years_per_part, amounts_of), years, spared)
  })

  parts = rows.parts_in(years)
  var sifted = List.filled(if questions > 0 { min(parts, shares) } else { 0 }, List<Sieve>())
  sifted.parallel_each((share, edit own) => {
    own = copy sieves
    var amounts = [u32(0); years_per_part]
    for part in parts * share / min(parts, shares)..parts * (share + 1) / min(parts, shares) {
      size = rows.years_in_part(part, years)
      for question, edit sieve in own {
        amounts_of(question, part, edit amounts[..size])
        amounts[size..].fill(0)
        sieve.sift(amounts)
      }
    }
  })

  List.filled_by(questions, question => {
    var sieve = copy sieves[question]
    for share in sifted { sieve.add(share[question]) }
    sieve.answer(spared) else enough_for(first_amounts(question, years, amounts_of), spared)
  })
}

inline fn first_amounts(
  question: Size,
  years: Size,
  amounts_of: fn(Size, Size, edit [u32]),
) -> List<u32> {
  var amounts = List.filled(years, u32(0))
  for part in 0..rows.parts_in(years) {
    amounts_of(question, part, edit amounts.chunk_up_to(part, years_per_part))
  }

  amounts
}

// Returns a sieve that misses the answer about once in a thousand times.
fn sieve_for(sample: [u32], years: Size, spared: Size) -> Sieve {
  expected = min(spared, years) * sample.size / years
  margin = 3 * min(expected, sample.size - expected).isqrt() + 6
  low = enough_for(sample, expected + margin)

  // Near the top, a second search would cost more than keeping the few amounts above it.
  high = if expected >= 2 * margin {
    enough_for(sample, expected - margin)
  } else {
    u32.max_value()
  }

  Sieve { low, high }
}

simd fn Sieve.sift(edit self, amounts: [u32; years_per_part]) {
  simd512.enable()
  (low, high) = (max(@low, 1), @high)
  var above = 0
  for first in 0..years_per_part by 64 {
    higher = masks.bitmask_x64(k => amounts[first + k] > high)
    var between = masks.bitmask_x64(k => amounts[first + k] >= low) & ~higher
    above += higher.count_ones()
    if between.count_ones() > 8 {
      at_high = between & masks.bitmask_x64(k => amounts[first + k] == high)
      at_low = between & ~at_high & masks.bitmask_x64(k => amounts[first + k] == @low)
      @at_high += at_high.count_ones()
      @at_low += at_low.count_ones()
      between &= ~(at_high | at_low)
    }

    while between != 0 {
      @kept.push(amounts[first + masks.first_set_bit(between)])
      between = masks.clear_first_set_bit(between)
    }
  }

  @above += above
}

fn Sieve.add(edit self, other: Sieve) {
  @kept.extend(other.kept)
  @at_low += other.at_low
  @at_high += other.at_high
  @above += other.above
}

// Returns none if the answer is outside the sieve.
fn Sieve.answer(self, spared: Size) -> u32? {
  if spared < @above { return none }

  rank = spared - @above - @at_high
  if rank < 0 { return @high }
  if rank < @kept.size { return enough_for(@kept, rank) }
  if rank < @kept.size + @at_low or @low == 0 { @low } else { none }
}

// Returns the least amount that at most `spared` of the amounts are above. Halving the range takes
// about 17 passes, but they're all in vectors, which sorting or partitioning wouldn't be.
pub simd fn enough_for(amounts: [u32], spared: Size) -> u32 {
  claim amounts.count(amount => amount > result) <= spared
  claim result == 0 or amounts.count(amount => amount > result - 1) > spared

  simd512.enable()
  var low: u32 = 0, high: u32 = 0
  for amount in amounts { high = max(high, amount) }
  while low < high {
    middle = low + (high - low) / 2
    var above = 0
    for amount in amounts { above += Int(amount > middle) }
    if above <= spared { high = middle } else { low = middle + 1 }
  }

  high
}
