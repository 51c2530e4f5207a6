// Helpers for lists that have an item for each pen or silo.

// Returns the positions below `size` that pass a test, in order.
pub inline fn positions_where(size: Size, passes: fn(Size) -> Bool) -> List<Size> {
  claim every at in result { at < size and passes(at) }
  claim every at in 0..size {
    if passes(at) { result.has(at) }
  }

  claim every later in 0..result.size {
    every earlier in 0..later { result[earlier] < result[later] }
  }

  var positions = List<Size>()
  for at in 0..size {
    if passes(at) { positions.push(at) }
  }

  positions
}
