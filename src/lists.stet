// Helpers for lists that have an item for each pen or silo.

// Returns the positions below `size` that pass a test, in order.
pub inline fn positions_where(size: Size, passes: fn(Size) -> Bool) -> List<Size> {
  var positions = List<Size>()
  for at in 0..size {
    if passes(at) { positions.push(at) }
  }

  positions
}
