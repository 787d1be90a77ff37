// Exact arithmetic on a long vector. It's done in full, or fails and leaves the vector as it was.

import masks
import parallel
import ./divisor { Divisor }
import ./pieces

// How many values are added at once.
pub const block_length = 64

// How many values ahead of a sum to ask for memory. The processor doesn't look past a page itself.
const lookahead = 1024

// How many values fill a page of memory.
pub const page_length = 512

// One coordinate of a sparse vector.
pub data Entry { position: Size, value: Int }

// The sum at this position wouldn't fit in an Int.
pub data Overflow { position: Size }

Overflow is Shown {
  fn text(self) -> Text { "the sum at position {@position} doesn't fit in 64 bits" }
}

// An update, a message or a save is for a vector of another length.
pub data WrongDimension { expected: Size, found: Size }

WrongDimension is Shown {
  fn text(self) -> Text {
    "expected a vector of length {@expected}, but found one of {@found}"
  }
}

pub spec fn fits_in_int(n: Int) -> Bool { Int.min_value() <= n <= Int.max_value() }

pub spec fn all_fit(values: [Int], update: [Int]) -> Bool {
  every i in 0..values.size { fits_in_int(values[i] + update[i]) }
}

// What `+%` makes of an exact sum of two Ints.
pub spec fn wrapped(sum: Int) -> Int {
  if sum > Int.max_value() {
    sum - (1 << 64)
  } else if sum < Int.min_value() {
    sum + (1 << 64)
  } else {
    sum
  }
}

pub spec fn wrapped_sums(values: [Int], update: [Int]) -> List<Int> {
  opaque

  require update.size == values.size
  require every i, value in values { fits_in_int(value) and fits_in_int(update[i]) }

  claim result.size == values.size and every i, sum in result { sum == values[i] +% update[i] }

  range_list(0, values.size).map(i => wrapped(values[i] + update[i]))
}

pub spec fn are_clear(flags: [Int]) -> Bool {
  every flag in flags { flag >= 0 }
}

// Writes to each page of a vector that's all zeros. A new page that's read first faults twice, and
// the second fault interrupts every thread.
pub fn touch_pages(edit zeros: [Int]) {
  claim every i in 0..zeros.size { zeros[i] == 0 or zeros[i] == (old zeros)[i] }

  zeros.parallel_chunks(1 << 20, (_, edit stretch) => {
    for i in 0..stretch.size by page_length { stretch[i] = 0 }
  })
}

// Returns whether every sum fitted.
pub simd fn add_wrapping(edit values: [Int], update: [Int]) -> Bool {
  require update.size == values.size

  claim result == all_fit(old values, update)
  claim every i in 0..values.size { values[i] == (old values)[i] +% update[i] }

  var flags = 0
  for i in 0..values.size {
    flags |= overflow_flag(values[i], update[i])
    values[i] = values[i] +% update[i]
  }

  flags >= 0
}

// Adds the block that begins at `start`. If a sum wraps, one of the flags becomes negative. It does
// the work of `add_wrapping` for a caller's own loop, which only has to test the flags at its end.
pub inline fn add_block(edit values: [Int], update: [Int], start: Size, edit flags: [Int; 8]) {
  require update.size == values.size, start + block_length <= values.size

  claim every i in 0..values.size {
    values[i]
      == if start <= i < start + block_length {
        (old values)[i] +% update[i]
      } else {
        (old values)[i]
      }
  }

  claim are_clear(flags)
    == (are_clear(old flags)
      and every i in start..start + block_length { fits_in_int((old values)[i] + update[i]) })

  for row in 0..block_length by 8 { values.prefetch(start + row + lookahead) }
  edit block = values[start..][..block_length]
  changes = update[start..][..block_length]
  spec before = block
  for row in 0..8 {
    invariant every i in 0..block_length {
      block[i] == if i < 8 * row { before[i] +% changes[i] } else { before[i] }
    }

    invariant are_clear(flags)
      == (are_clear(old flags) and every i in 0..8 * row { fits_in_int(before[i] + changes[i]) })

    var sums = [0; 8]
    for k in 0..8 { sums[k] = block[8 * row + k] +% changes[8 * row + k] }
    spec flags_before = flags
    for k in 0..8 {
      invariant every j in k..8 { flags[j] == flags_before[j] }
      invariant are_clear(flags)
        == (are_clear(old flags)
          and every i in 0..8 * row + k { fits_in_int(before[i] + changes[i]) })

      flags[k] |= overflow_flag(block[8 * row + k], changes[8 * row + k])
    }

    for k in 0..8 { block[8 * row + k] = sums[k] }
  }
}

// Takes back an update whose sums wrapped, and returns the first place where one did.
pub fn undo(edit values: [Int], update: [Int]) -> Overflow {
  require update.size == values.size

  claim every i in 0..values.size { values[i] == (old values)[i] -% update[i] }

  var position: Size = 0
  for i in reverse 0..values.size {
    values[i] = values[i] -% update[i]
    if overflow_flag(values[i], update[i]) < 0 { position = i }
  }

  Overflow { position }
}

// Returns a number that's negative if a + b overflows. Unlike checked_add, it can be vectorized.
pub inline fn overflow_flag(a: Int, b: Int) -> Int {
  claim (result >= 0) == fits_in_int(a + b)

  sum = a +% b
  (a ^ sum) & (b ^ sum)
}

// Returns the quotients, and leaves what's left over in place of the values.
pub fn divide(edit values: [Int], divisor: Divisor) -> List<Int> {
  claim result.size == values.size and every i, value in old values {
    result[i] == value / divisor.value and values[i] == value % divisor.value
  }

  length = pieces.length_for(values.size)
  var quotients = List.filled(values.size, 0)
  parallel.each_index(pieces.count_for(values.size), k => {
    divide_piece(edit values.chunk_up_to(k, length), divisor, edit quotients.chunk_up_to(k, length))
  })

  quotients
}

simd fn divide_piece(edit values: [Int], divisor: Divisor, edit quotients: [Int]) {
  require quotients.size == values.size
  proved require every quotient in quotients { quotient == 0 }

  claim is_divided(values, quotients, old values, divisor.value, values.size)

  blocks = values.size / block_length
  for k in 0..blocks {
    start = k * block_length
    divide_block(
      edit values[start..][..block_length],
      divisor,
      edit quotients[start..][..block_length],
    )
  }

  for i in blocks * block_length..values.size {
    invariant is_divided(values, quotients, old values, divisor.value, i)

    (quotients[i], values[i]) = divisor.divide(values[i])
  }
}

// Most values are usually too small to have a quotient, so this only visits the others.
inline fn divide_block(edit values: [Int], divisor: Divisor, edit quotients: [Int]) {
  require values.size == block_length, quotients.size == block_length
  proved require every quotient in quotients { quotient == 0 }

  claim is_divided(values, quotients, old values, divisor.value, block_length)

  var large = masks.bitmask_x64(k => (values[k] >= divisor.value) | (values[k] <= -divisor.value))
  while large != 0 {
    invariant every k in 0..block_length {
      if has_bit(large, k) {
        values[k] == (old values)[k]
      } else {
        quotients[k] == (old values)[k] / divisor.value
          and values[k] == (old values)[k] % divisor.value
      }
    }

    decreases large

    k = masks.first_set_bit(large)
    (quotients[k], values[k]) = divisor.divide(values[k])
    large = masks.clear_first_set_bit(large)
  }
}

// Whether the first `count` values have been divided, and the rest haven't been touched.
spec fn is_divided(
  values: [Int],
  quotients: [Int],
  before: [Int],
  divisor: Int,
  count: Int,
) -> Bool {
  divisor > 0
    and values.size == before.size
    and quotients.size == before.size
    and every i, value in before {
      if i < count {
        quotients[i] == value / divisor and values[i] == value % divisor
      } else {
        quotients[i] == 0 and values[i] == value
      }
    }
}
