// Splits a vector into pieces, each of which is one thread's job. The split depends only on the
// vector's length, and never affects an answer.

import ./section

// Up to this length, a pass over the vector is done before another thread could wake up.
const max_unsplit_length = 1 << 17

// More pieces would share the work more evenly, but each needs its own lists.
const max_count = 32

// Returns the length of every piece but the last, which is a whole number of sections.
pub fn length_for(dimension: Size) -> Size {
  claim result > 0 and result % section.full_length == 0

  if dimension <= max_unsplit_length { return max_unsplit_length }
  max(dimension.ceil_div(max_count * section.full_length), 2) * section.full_length
}

pub fn count_for(dimension: Size) -> Size { dimension.ceil_div(length_for(dimension)) }
