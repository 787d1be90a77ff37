// What a message's bytes mean, written as plainly as possible. None of this is built. The code that
// reads and writes messages is proved against it, and wire.stet describes the layout in words.

import leb128
import cursor/low_bits { bit_at, number_at }

part proofs/format

// Whether the bytes start with a LEB128 number.
pub spec fn has_number(bytes: [u8]) -> Bool { leb128.end(bytes, 0) > 0 }

pub spec fn has_size(bytes: [u8]) -> Bool { has_number(bytes) and leb128.first(bytes) <= 1 << 56 }

pub spec fn after_number(bytes: [u8]) -> [u8] { bytes[leb128.end(bytes, 0)..] }

// How many zeros there are from the bit `at` up to the next one, or up to the end.
pub spec fn zeros_at(body: [u8], at: Int) -> Int {
  decreases 8 * body.size - at

  claim result >= 0 and every i in at..at + result { bit_at(body, i) == 0 }
  claim at + result >= 8 * body.size or bit_at(body, at + result) == 1
  claim at + result <= max(at, 8 * body.size)

  if at >= 8 * body.size or bit_at(body, at) == 1 { 0 } else { 1 + zeros_at(body, at + 1) }
}

// The gap whose Rice code starts at the bit `at`.
pub spec fn gap_at(body: [u8], at: Int, r: Int) -> Int {
  opaque

  claim result >= 0

  zeros = zeros_at(body, at)
  zeros * pow2(r) + number_at(body, at + zeros + 1, r)
}

// The bit after `count` gap codes.
pub spec fn gaps_end(body: [u8], at: Int, r: Int, count: Int) -> Int {
  claim result >= at

  if count <= 0 { return at }
  last = gaps_end(body, at, r, count - 1)
  last + zeros_at(body, last) + 1 + max(r, 0)
}

// How many coordinates `count` gap codes cover, up to and including the last one's entry.
pub spec fn gaps_span(body: [u8], at: Int, r: Int, count: Int) -> Int {
  claim result >= 0

  if count <= 0 { return 0 }
  gaps_span(body, at, r, count - 1) + gap_at(body, gaps_end(body, at, r, count - 1), r) + 1
}

// The offsets of the ones in a bitmap.
pub spec fn ones_at(body: [u8], at: Int, length: Int) -> List<Int> {
  claim are_rising(result, 0, length)

  if length <= 0 { return [] }
  ones_at(body, at, length - 1) + if bit_at(body, at + length - 1) == 1 { [length - 1] } else { [] }
}

// Whether each number is in the range, and is larger than those before it.
pub spec fn are_rising(numbers: [Int], low: Int, end: Int) -> Bool {
  every i, number in numbers {
    low <= number < end and every earlier in 0..i { numbers[earlier] < number }
  }
}

// Some positions that have been read, and the bit that comes after them.
pub spec data Listing { positions: List<Int>, end: Int }

// The positions of `count` entries in a section, counted from its start, or none if they're
// damaged.
pub spec fn offsets_at(body: [u8], at: Int, coding: Int, count: Int, length: Int) -> Listing? {
  opaque

  require count > 0, length >= 0

  claim if result is some(found) {
    found.positions.size == count
      and are_rising(found.positions, 0, length)
      and at <= found.end <= 8 * body.size
  } by {
    gaps_rise(body, at, coding, count)
  }

  if coding == 0 {
    positions = ones_at(body, at, length)
    if positions.size != count or at + length > 8 * body.size { return none }
    return Listing { positions, end: at + length }
  }

  end = gaps_end(body, at, coding, count)
  if gaps_span(body, at, coding, count) > length or end > 8 * body.size { return none }
  Listing { positions: range_list(0, count).map(i => gaps_span(body, at, coding, i + 1) - 1), end }
}

// The same, for a section whose count and coding start at the bit `at`.
pub spec fn section_at(body: [u8], at: Int, length: Int) -> Listing? {
  opaque

  require length >= 0

  claim if result is some(found) {
    found.positions.size > 0
      and are_rising(found.positions, 0, length)
      and at < found.end <= 8 * body.size
  }

  low_width = zeros_at(body, at)
  if low_width > 14 { return none }
  count = pow2(low_width) + number_at(body, at + low_width + 1, low_width)
  coding = number_at(body, at + 2 * low_width + 1, 4)
  offsets_at(body, at + 2 * low_width + 5, coding, count, length)
}
