// Splits a vector into pieces, each of which is one thread's job. The split depends only on the
// vector's length, and never affects an answer.

import ./section

// Up to this length, a pass over the vector is done before another thread could wake up.
const max_unsplit_length = 1 << 17

// More pieces would share the work more evenly, but each needs its own lists.
const max_count = 32

// No list can be longer than this.
pub const max_dimension = 1 << 48

// Returns the length of every piece but the last, which is a whole number of sections.
pub fn length_for(dimension: Size) -> Size {
  claim result > 0 and result % section.full_length == 0

  if dimension <= max_unsplit_length { return max_unsplit_length }
  max(dimension.ceil_div(max_count * section.full_length), 2) * section.full_length
}

pub fn count_for(dimension: Size) -> Size {
  claim every k in 0..result { 0 <= k * length_for(dimension) < dimension }
  claim dimension <= result * length_for(dimension) and result <= max_count

  dimension.ceil_div(length_for(dimension))
}

// Where a piece begins. One that's past the last begins at the vector's end.
pub spec fn start_of(dimension: Size, k: Int) -> Int {
  claim 0 <= result <= dimension

  min(max(k, 0) * length_for(dimension), dimension)
}

pub spec fn size_of(dimension: Size, k: Int) -> Int {
  claim 0 <= result <= dimension - start_of(dimension, k)

  min(length_for(dimension), dimension - start_of(dimension, k))
}

pub spec fn piece_of(values: [Int], k: Int) -> [Int] {
  require values.size <= 1 << 56

  values[start_of(values.size, k)..][..size_of(values.size, k)]
}

// Which piece has a position.
pub spec fn index_of(dimension: Size, position: Int) -> Int {
  opaque

  claim if 0 <= position < dimension {
    0 <= result < count_for(dimension)
      and 0 <= position - start_of(dimension, result) < size_of(dimension, result)
  }

  position / length_for(dimension)
}

// The pieces follow one another, and each starts a section.
pub proof fn are_in_order(dimension: Size, k: Int) {
  require 0 <= k < count_for(dimension)

  spec start = start_of(dimension, k)

  claim start == k * length_for(dimension) and start % section.full_length == 0
  claim size_of(dimension, k) > 0 and start_of(dimension, k + 1) == start + size_of(dimension, k)
  claim every position in 0..dimension {
    (index_of(dimension, position) == k) == (start <= position < start + size_of(dimension, k))
      and (index_of(dimension, position) < k) == (position < start)
  }
}
