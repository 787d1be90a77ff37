// Exact sums on a long vector. Each is done in full, or fails and leaves the vector as it was.

// One coordinate of a sparse vector.
pub data Entry { position: Size, value: Int }

// The sum at this position wouldn't fit in an Int.
pub data Overflow { position: Size }

Overflow is Shown {
  fn text(self) -> Text { "the sum at position {@position} doesn't fit in 64 bits" }
}

// What the entries add to one coordinate.
pub spec fn amount_at(entries: [Entry], position: Int) -> Int {
  entries.sum(entry => if entry.position == position { entry.value } else { 0 })
}

pub spec fn are_below(entries: [Entry], end: Int) -> Bool {
  every entry in entries { entry.position < end }
}

spec fn fits_in_int(n: Int) -> Bool { Int.min_value() <= n <= Int.max_value() }

// Adds a dense update. Overflow is rare, so this makes one pass, and undoes it if it has to.
pub simd fn add_dense(edit values: [Int], update: [Int]) fails Overflow {
  require update.size == values.size

  claim succeeds == every i in 0..values.size { fits_in_int((old values)[i] + update[i]) }
  claim if succeeds {
    every i in 0..values.size { values[i] == (old values)[i] + update[i] }
  }

  claim if fails { values == old values }

  var flags = 0
  for i in 0..values.size {
    invariant (flags >= 0) == every j in 0..i { fits_in_int((old values)[j] + update[j]) }

    flags |= overflow_flag(values[i], update[i])
    values[i] = values[i] +% update[i]
  }

  if flags >= 0 { return }

  var position: Size = 0
  for i in reverse 0..values.size {
    values[i] = values[i] -% update[i]
    if overflow_flag(values[i], update[i]) < 0 { position = i }
  }

  fail Overflow { position }
}

// Returns a number that's negative if a + b overflows. Unlike checked_add, it can be vectorized.
pub inline fn overflow_flag(a: Int, b: Int) -> Int {
  claim (result >= 0) == fits_in_int(a + b)

  sum = a +% b
  (a ^ sum) & (b ^ sum)
}
