// How the possible years are laid out. A vector has a year in each SIMD lane, a row has the vectors
// of a batch of years, and a core takes a part of several batches at a time.

pub const lanes = 16

// Each day waits on the last one's weight, so it takes several vectors to keep a core busy.
pub const vectors = 8

// The years in a batch.
pub const width = vectors * lanes

pub const batches_per_part = 8
pub const years_per_part = batches_per_part * width

pub type Row<T> = [[T; lanes]; vectors]

pub inline fn filled<T: Plain>(item: T) -> Row<T> { [[item; lanes]; vectors] }

// This is quicker than storing `filled(0.0)`, which is built first and then copied.
pub inline fn clear(edit row: Row<F32>) {
  for v in 0..vectors {
    for k in 0..lanes { row[v][k] = 0.0 }
  }
}

// Joins a row's items by halves, which keeps the work in vectors.
pub inline fn fold<T: Plain>(row: Row<T>, join: fn(T, T) -> T) -> T {
  var even = row[0], odd = row[1]
  for v in 1..vectors / 2 {
    for k in 0..lanes { even[k] = join(even[k], row[2 * v][k]) }
    for k in 0..lanes { odd[k] = join(odd[k], row[2 * v + 1][k]) }
  }

  for k in 0..lanes { even[k] = join(even[k], odd[k]) }
  for k in 0..lanes { odd[k] = join(even[k], even[k ^ 8]) }
  for k in 0..lanes { even[k] = join(odd[k], odd[k ^ 4]) }
  for k in 0..lanes { odd[k] = join(even[k], even[k ^ 2]) }
  for k in 0..lanes { even[k] = join(odd[k], odd[k ^ 1]) }
  even[0]
}

pub fn years_in_part(part: Size, years: Size) -> Size {
  min(years - part * years_per_part, years_per_part)
}

pub fn parts_in(years: Size) -> Size { years.ceil_div(years_per_part) }
