// Finds the amount that's enough for all but a few of the years.
import masks
import parallel
import cpu/simd512
import ./rows { years_per_part }

part proofs/quantile

// Several questions, each of which has an amount for every year.
pub trait Questions {
  spec amount(self, question: Size, year: Int) -> u32

  // Fills in the amounts of one part's years.
  pure fill(self, question: Size, part: Size, edit amounts: [u32])
    claim every at, amount in amounts { amount == @amount(question, part * years_per_part + at) }
}

pub spec fn amounts_of<Q: Questions>(questions: Q, question: Size, years: Size) -> [u32] {
  opaque

  claim result.size == years
  claim every year in 0..years { result[year] == questions.amount(question, year) }

  range_list(0, years).map(year => questions.amount(question, year))
}

// Whether this is the least amount that at most `spared` of the amounts are above.
pub spec fn is_enough(answer: Int, amounts: [u32], spared: Size) -> Bool {
  count_above(amounts, answer) <= spared
    and (answer == 0 or count_above(amounts, answer - 1) > spared)
}

spec fn count_above(amounts: [u32], limit: Int) -> Int { amounts.count(amount => amount > limit) }

// The years are drawn independently, so the first ones are a fair sample.
const sampled_parts = 2

// Fewer shares of the work would leave fewer lists to be joined, but keep the cores less even.
const shares = 32

// The amounts from `low` to `high`, with a count of those that are higher still. Where many are at
// either end, they're only counted too. Zeros are left out.
type Sieve {
  low: u32,
  high: u32,
  kept: List<u32> = [],
  at_low: Size = 0,
  at_high: Size = 0,
  above: Size = 0,
} where low <= high
  claim every amount in @kept { @low <= amount <= @high }

// Gives `enough_for` the years' amounts, for each of the first `count` questions.
pub inline fn enough_for_each<Q: Questions>(
  questions: Q,
  count: Size,
  years: Size,
  spared: Size,
) -> List<u32> {
  claim result.size == count
  claim every question, answer in result {
    is_enough(answer, amounts_of(questions, question, years), spared)
  }

  if years <= sampled_parts * years_per_part {
    return List.filled_by(
      count,
      question => enough_for(first_amounts(questions, question, years), spared),
    )
  }

  sieves = List.filled_by(count, question => {
    sieve_for(first_amounts(questions, question, sampled_parts * years_per_part), years, spared)
  })

  if count == 0 { return [] }

  sifted =
    parallel.filled_by(share_count(years), share => sift_share(questions, sieves, share, years))
  var answers = List<u32>()
  for question, empty in sieves {
    spec amounts = amounts_of(questions, question, years)
    sieve = joined(empty, sifted, question, years, proof_only(amounts))
    answers.push(answer_from(sieve, questions, question, years, spared))
  }

  answers
}

// Where the sieve has missed the answer, all the amounts are searched.
inline fn answer_from<Q: Questions>(
  sieve: Sieve,
  questions: Q,
  question: Size,
  years: Size,
  spared: Size,
) -> u32 {
  proved require sieve.stands_for(amounts_of(questions, question, years))
  claim is_enough(result, amounts_of(questions, question, years), spared)

  answer =
    sieve.answer(spared) else return enough_for(first_amounts(questions, question, years), spared)
  answer
}

fn share_count(years: Size) -> Size { min(rows.parts_in(years), shares) }

// Returns the first of a share's parts.
fn first_part(share: Size, years: Size) -> Size {
  require years > 0, share <= share_count(years)

  rows.parts_in(years) * share / share_count(years)
}

spec fn year_at(part: Int, years: Size) -> Int { min(part * years_per_part, years) }

// Whether a sieve has been given just one share of the amounts.
spec fn Sieve.has_share(self, amounts: [u32], share: Size, years: Size) -> Bool {
  amounts.size == years
    and share < share_count(years)
    and first_part(share, years) <= first_part(share + 1, years)
    and @stands_for(
      amounts[
        year_at(first_part(share, years), years)..year_at(first_part(share + 1, years), years)
      ]
    )
}

// Returns a copy of each question's empty sieve, with one share of its amounts.
inline fn sift_share<Q: Questions>(
  questions: Q,
  sieves: [Sieve],
  share: Size,
  years: Size,
) -> List<Sieve> {
  require years > 0, share < share_count(years)
  proved require every sieve in sieves { sieve.stands_for([]) }
  claim result.size == sieves.size
  claim every question, sieve in result {
    sieve.has_ends_of(sieves[question])
      and sieve.has_share(amounts_of(questions, question, years), share, years)
  }

  (first, end) = (first_part(share, years), first_part(share + 1, years))
  spec from = year_at(first, years)
  var own = copy sieves, amounts = [u32(0); years_per_part]
  for part in first..end {
    size = rows.years_in_part(part, years)
    for question in 0..own.size {
      invariant every other, sieve in own {
        sieve.has_ends_of(sieves[other])
          and sieve.stands_for(
            amounts_of(questions, other, years)[from..year_at(part + Int(other < question), years)]
          )
      }

      spec all = amounts_of(questions, question, years)
      spec middle = year_at(part, years)
      spec before = own[question]
      questions.fill(question, part, edit amounts[..size])
      amounts[size..].fill(0)
      own[question].sift(amounts)
      proof part_is_sifted(before, own[question], amounts, all, from, middle, middle + size)
    }
  }

  own
}

// Adds up what the shares found for one question.
fn joined(
  empty: Sieve,
  sifted: [List<Sieve>],
  question: Size,
  years: Size,
  amounts: ProofOnly<List<u32>>,
) -> Sieve {
  proved require years > 0
    and amounts.size == years
    and empty.stands_for([])
    and sifted.size == share_count(years)
  proved require every share, own in sifted {
    question < own.size
      and own[question].has_ends_of(empty)
      and own[question].has_share(amounts, share, years)
  }

  claim result.stands_for(amounts)

  var sieve = copy empty
  for share, own in sifted {
    spec before = sieve
    sieve.add(own[question])
    proof shares_join(
      before,
      own[question],
      sieve,
      amounts,
      year_at(first_part(share, years), years),
      year_at(first_part(share + 1, years), years),
    )
  }

  prove first_part(sifted.size, years) == rows.parts_in(years)
  sieve
}

inline fn first_amounts<Q: Questions>(questions: Q, question: Size, years: Size) -> List<u32> {
  claim result == amounts_of(questions, question, years)

  var amounts = List.filled(years, u32(0))
  for part in 0..rows.parts_in(years) {
    invariant every year in 0..year_at(part, years) {
      amounts[year] == questions.amount(question, year)
    }

    questions.fill(question, part, edit amounts.chunk_up_to(part, years_per_part))
  }

  amounts
}

// Returns a sieve that misses the answer about once in a thousand times.
fn sieve_for(sample: [u32], years: Size, spared: Size) -> Sieve {
  claim result.stands_for([])

  expected = min(spared, years) * sample.size / years
  margin = 3 * min(expected, sample.size - expected).isqrt() + 6
  low = enough_for(sample, expected + margin)

  // Near the top, a second search would cost more than keeping the few amounts above it.
  high = if expected >= 2 * margin {
    enough_for(sample, expected - margin)
  } else {
    u32.max_value()
  }

  Sieve { low, high }
}

simd fn Sieve.sift(edit self, amounts: [u32; years_per_part]) {
  claim @has_ends_of(old self)
  claim every amount: u32 {
    if @covers(amount) {
      @count_above(amount) == (old self).count_above(amount) + count_above(amounts, amount)
    }
  }

  simd512.enable()
  for block in 0..years_per_part / 64 {
    invariant every amount: u32 {
      if @covers(amount) {
        @count_above(amount)
          == (old self).count_above(amount) + count_above(amounts[..block * 64], amount)
      }
    }

    @sift_block(amounts[block * 64..block * 64 + 64])
  }
}

inline fn Sieve.sift_block(edit self, block: [u32]) {
  require block.size == 64
  claim @has_ends_of(old self)
  claim every amount: u32 {
    if @covers(amount) {
      @count_above(amount) == (old self).count_above(amount) + count_above(block, amount)
    }
  } by {
    marks_add_up_in_block(marks_of(block, @low, @high), block, @low, @high, amount)
  }

  marks = marks_of(block, @low, @high)
  @above += marks.above.count_ones()
  @at_high += marks.at_high.count_ones()
  @at_low += marks.at_low.count_ones()
  keep(edit @kept, block, marks.between)
}

// A bit for each of a block's amounts, in the mask for what's to be done with it.
data Marks { above: u64, at_high: u64 = 0, at_low: u64 = 0, between: u64 }

inline fn marks_of(block: [u32], low: u32, high: u32) -> Marks {
  require block.size == 64
  claim result.sort(block, low, high)

  least = max(low, 1)
  above = masks.bitmask_x64(k => block[k] > high)
  between = masks.bitmask_x64(k => block[k] >= least) & ~above
  if between.count_ones() <= 8 { return Marks { above, between } }

  at_high = between & masks.bitmask_x64(k => block[k] == high)
  at_low = between & ~at_high & masks.bitmask_x64(k => block[k] == low)
  Marks { above, at_high, at_low, between: between & ~(at_high | at_low) }
}

// Adds the block's amounts that are in the mask.
inline fn keep(edit kept: List<u32>, block: [u32], mask: u64) {
  require block.size == 64
  claim every amount: u32 {
    count_above(kept, amount)
      == count_above(old kept, amount) + marked_above(mask, block, amount, 64)
  }

  claim every amount in kept {
    (old kept).has(amount) or any k in 0..64 { has_bit(mask, k) and block[k] == amount }
  }

  var left = mask
  while left != 0 {
    invariant every k in 0..64 { not has_bit(left, k) or has_bit(mask, k) }

    invariant every amount: u32 {
      count_above(kept, amount) + marked_above(left, block, amount, 64)
        == count_above(old kept, amount) + marked_above(mask, block, amount, 64)
    }

    bit = masks.first_set_bit(left)
    rest = masks.clear_first_set_bit(left)
    prove every amount: u32 {
      marked_above(left, block, amount, 64)
        == marked_above(rest, block, amount, 64) + Int(block[bit] > amount)
    } by {
      one_mark_less(left, rest, bit, block, amount, 64)
    }

    kept.push(block[bit])
    left = rest
  }
}

fn Sieve.add(edit self, other: Sieve) {
  proved require other.has_ends_of(self)
  claim @has_ends_of(old self)
  claim every amount: u32 {
    @count_above(amount) == (old self).count_above(amount) + other.count_above(amount)
  }

  @kept.extend(other.kept)
  @at_low += other.at_low
  @at_high += other.at_high
  @above += other.above
}

// Returns none if the answer is outside the sieve.
fn Sieve.answer(self, spared: Size) -> u32? {
  claim if result is some(answer) {
    @low <= answer <= @high
      and @count_above(answer) <= spared
      and (answer == 0 or @count_above(answer - 1) > spared)
  }

  if spared < @above { return none }

  rank = spared - @above - @at_high
  if rank < 0 { return @high }
  if rank < @kept.size {
    answer = enough_for(@kept, rank)
    return answer
  }

  if rank < @kept.size + @at_low or @low == 0 { @low } else { none }
}

// Returns the least amount that at most `spared` of the amounts are above. Halving the range takes
// about 17 passes, but they're all in vectors, which sorting or partitioning wouldn't be.
pub simd fn enough_for(amounts: [u32], spared: Size) -> u32 {
  claim amounts.count(amount => amount > result) <= spared
  claim result == 0 or amounts.count(amount => amount > result - 1) > spared

  simd512.enable()
  var low: u32 = 0, high: u32 = 0
  for amount in amounts { high = max(high, amount) }
  while low < high {
    middle = low + (high - low) / 2
    var above = 0
    for amount in amounts { above += Int(amount > middle) }
    if above <= spared { high = middle } else { low = middle + 1 }
  }

  high
}
