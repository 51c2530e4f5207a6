// How the possible years are laid out. A vector has a year in each SIMD lane, a row has the vectors
// of a batch of years, and a core takes a part of several batches at a time.

pub const lanes = 16

// Each day waits on the last one's weight, so it takes several vectors to keep a core busy.
pub const vectors = 8

pub const years_per_batch = vectors * lanes

pub const batches_per_part = 8
pub const years_per_part = batches_per_part * years_per_batch

pub type Row<T> = [[T; lanes]; vectors]

pub inline fn filled<T: Plain>(item: T) -> Row<T> { [[item; lanes]; vectors] }

pub spec fn is_clear(row: Row<F32>) -> Bool {
  every v in 0..vectors {
    every k in 0..lanes { identical(row[v][k], 0.0) }
  }
}

// This is quicker than storing `filled(0.0)`, which is built first and then copied.
pub inline fn clear(edit row: Row<F32>) {
  claim is_clear(row)

  for v in 0..vectors {
    for k in 0..lanes { row[v][k] = 0.0 }
  }
}

// Picks one of a row's items, given a `pick` that returns the lesser or the greater of two. It goes
// by halves, which keeps the work in vectors.
pub inline fn fold<T: Plain + Equal>(row: Row<T>, pick: fn(T, T) -> T) -> T {
  spec has_no_nan = every v in 0..vectors {
    every k in 0..lanes { row[v][k] == row[v][k] }
  }

  // No item would be picked over the result.
  claim if has_no_nan {
    every v in 0..vectors {
      every k in 0..lanes { pick(result, row[v][k]) == result }
    }
  }

  var even = row[0], odd = row[1]
  for v in 1..vectors / 2 {
    invariant if has_no_nan {
      every done in 0..2 * v {
        every k in 0..lanes {
          if done % 2 == 0 {
            pick(even[k], row[done][k]) == even[k]
          } else {
            pick(odd[k], row[done][k]) == odd[k]
          }
        }
      }
    }

    for k in 0..lanes { even[k] = pick(even[k], row[2 * v][k]) }
    for k in 0..lanes { odd[k] = pick(odd[k], row[2 * v + 1][k]) }
  }

  for k in 0..lanes { even[k] = pick(even[k], odd[k]) }
  fold_vector(even, pick)
}

inline fn fold_vector<T: Plain + Equal>(vector: [T; lanes], pick: fn(T, T) -> T) -> T {
  claim if every k in 0..lanes { vector[k] == vector[k] } {
    every k in 0..lanes { pick(result, vector[k]) == result }
  }

  halved(halved(halved(halved(vector, 8, pick), 4, pick), 2, pick), 1, pick)[0]
}

inline fn halved<T: Plain + Equal>(
  vector: [T; lanes],
  gap: Size,
  pick: fn(T, T) -> T,
) -> [T; lanes] {
  require gap < lanes
  claim every k in 0..lanes { identical(result[k], pick(vector[k], vector[k ^ gap])) }

  var picked = vector
  for k in 0..lanes { picked[k] = pick(vector[k], vector[k ^ gap]) }
  picked
}

pub fn years_in_part(part: Size, years: Size) -> Size {
  min(years - part * years_per_part, years_per_part)
}

pub fn parts_in(years: Size) -> Size { years.ceil_div(years_per_part) }
