// Finds the number at a rank among many small numbers, by counting each one instead of sorting.

// Whether a sort from least to greatest would put `number` at this position.
pub spec fn is_at_rank(number: Int, numbers: [Int], rank: Int) -> Bool {
  numbers.count(each => each < number) <= rank < numbers.count(each => each <= number)
}

// Whether `counts` says how often each number comes up.
pub spec fn are_counts_of(counts: [Size], numbers: [Int]) -> Bool {
  (every number in numbers { 0 <= number < counts.size })
    and every number, count in counts { count == numbers.count(each => each == number) }
}

// Returns the number at a rank, and that rank among the numbers that are equal to it.
pub fn find(counts: [Size], rank: Size, numbers: ProofOnly<List<Int>>) -> (Size, Size) {
  proved require are_counts_of(counts, numbers)
  claim is_at_rank(result.0, numbers, rank)

  var number: Size = 0, left = rank
  while left >= counts[number] {
    invariant rank - left == numbers.count(each => each < number)

    left -= counts[number]
    number += 1
  }

  (number, left)
}

// Raising every number to `least`, and then adding to it up to a limit, keeps them in order.
pub proof fn shifting_keeps_ranks(
  number: Int,
  numbers: [Int],
  shifted: [Int],
  least: Int,
  shift: Int,
  limit: Int,
) {
  require shifted.size == numbers.size,
    every at, each in shifted { each == min(max(numbers[at], least) + shift, limit) }

  spec moved = min(max(number, least) + shift, limit)
  claim shifted.count(each => each < moved) <= numbers.count(each => each < number)
  claim shifted.count(each => each <= moved) >= numbers.count(each => each <= number)

  if not numbers.is_empty() {
    shifting_keeps_ranks(
      number,
      numbers[..numbers.size - 1],
      shifted[..numbers.size - 1],
      least,
      shift,
      limit,
    )
  }
}
