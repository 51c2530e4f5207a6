// A sieve keeps few of the amounts, but knows how many are above any amount between its ends.
part of quantile

spec fn Sieve.count_above(self, amount: Int) -> Int {
  @above
    + (if @high > amount { @at_high } else { 0 })
    + count_above(@kept, amount)
    + (if @low > amount { @at_low } else { 0 })
}

spec fn Sieve.covers(self, amount: Int) -> Bool { max(@low - 1, 0) <= amount <= @high }

spec fn Sieve.has_ends_of(self, other: Sieve) -> Bool { @low == other.low and @high == other.high }

spec fn Sieve.stands_for(self, amounts: [u32]) -> Bool {
  opaque

  every amount: u32 {
    if @covers(amount) { @count_above(amount) == count_above(amounts, amount) }
  }
}

spec fn ones(mask: u64, bits: Int) -> Int {
  if bits <= 0 { 0 } else { ones(mask, bits - 1) + Int(has_bit(mask, bits - 1)) }
}

proof fn ones_are_counted(mask: u64) { claim mask.count_ones() == ones(mask, 64) }

// How many of a block's first amounts are in the mask, and above `amount`.
spec fn marked_above(mask: u64, block: [u32], amount: Int, bits: Int) -> Int {
  require bits <= block.size

  if bits <= 0 { return 0 }
  marked_above(mask, block, amount, bits - 1)
    + Int(has_bit(mask, bits - 1) and block[bits - 1] > amount)
}

proof fn one_mark_less(mask: u64, rest: u64, bit: Int, block: [u32], amount: Int, bits: Int) {
  require bits <= block.size, bits <= 64, has_bit(mask, bit)
  require every k in 0..64 { has_bit(rest, k) == (has_bit(mask, k) and k != bit) }
  claim marked_above(mask, block, amount, bits)
    == marked_above(rest, block, amount, bits) + Int(bit < bits and block[bit] > amount)

  if bits > 0 { one_mark_less(mask, rest, bit, block, amount, bits - 1) }
}

// Whether each amount that the sieve cares about is in just one of the masks, and in one that it
// belongs in.
spec fn Marks.sort(self, block: [u32], low: u32, high: u32) -> Bool {
  block.size == 64 and every k in 0..64 {
    has_bit(@above, k) == (block[k] > high)
      and Int(has_bit(@at_high, k)) + Int(has_bit(@at_low, k)) + Int(has_bit(@between, k))
        == Int(max(low, 1) <= block[k] <= high)
      and (not has_bit(@at_high, k) or block[k] == high)
      and (not has_bit(@at_low, k) or block[k] == low)
  }
}

proof fn marks_add_up(marks: Marks, block: [u32], low: u32, high: u32, amount: Int, bits: Int) {
  require marks.sort(block, low, high), 0 <= bits <= 64, max(low - 1, 0) <= amount <= high
  claim count_above(block[..bits], amount)
    == ones(marks.above, bits)
      + (if high > amount { ones(marks.at_high, bits) } else { 0 })
      + marked_above(marks.between, block, amount, bits)
      + (if low > amount { ones(marks.at_low, bits) } else { 0 })

  if bits > 0 { marks_add_up(marks, block, low, high, amount, bits - 1) }
}

proof fn marks_add_up_in_block(marks: Marks, block: [u32], low: u32, high: u32, amount: Int) {
  require marks.sort(block, low, high)
  claim if max(low - 1, 0) <= amount <= high {
    count_above(block, amount)
      == marks.above.count_ones()
        + (if high > amount { marks.at_high.count_ones() } else { 0 })
        + marked_above(marks.between, block, amount, 64)
        + (if low > amount { marks.at_low.count_ones() } else { 0 })
  }

  ones_are_counted(marks.above)
  if max(low - 1, 0) <= amount <= high { marks_add_up(marks, block, low, high, amount, 64) }
}

proof fn part_is_sifted(
  before: Sieve,
  after: Sieve,
  padded: [u32],
  all: [u32],
  from: Int,
  middle: Int,
  to: Int,
) {
  require 0 <= from <= middle <= to <= all.size, to - middle <= padded.size
  require padded[..to - middle] == all[middle..to],
    every at in to - middle..padded.size { padded[at] == 0 }
  require before.stands_for(all[from..middle]), after.has_ends_of(before)
  require every amount: u32 {
    if after.covers(amount) {
      after.count_above(amount) == before.count_above(amount) + count_above(padded, amount)
    }
  }

  claim after.stands_for(all[from..to])

  prove every amount: u32 {
    count_above(all[from..to], amount)
      == count_above(all[from..middle], amount) + count_above(padded, amount)
  }
}

proof fn shares_join(first: Sieve, second: Sieve, both: Sieve, all: [u32], middle: Int, to: Int) {
  require 0 <= middle <= to <= all.size, first.has_ends_of(both), second.has_ends_of(both)
  require first.stands_for(all[..middle]), second.stands_for(all[middle..to])
  require every amount: u32 {
    both.count_above(amount) == first.count_above(amount) + second.count_above(amount)
  }

  claim both.stands_for(all[..to])
}
