// What a message's bytes mean, written as plainly as possible. None of this is built. The code that
// reads and writes messages is proved against it, and wire.stet describes the layout in words.

import leb128
import cursor/low_bits { bit_at, number_at }
import ./frame
import ./scale { Scale }

part proofs/format

const section_length = 16_384

// The bits of the precision, the base and the width, which come before the sections.
const scale_width = 30

// A sparse vector. Each position has the value at the same index.
pub spec data Entries { positions: List<Int>, values: List<Int> }
  where values.size == positions.size

// What the entries add to one coordinate.
pub spec fn Entries.amount_at(self, position: Int) -> Int {
  @amount_of_first(@positions.size, position)
}

pub spec fn Entries.amount_of_first(self, count: Int, position: Int) -> Int {
  if count <= 0 or count > @positions.size { return 0 }
  last = if @positions[count - 1] == position { @values[count - 1] } else { 0 }
  @amount_of_first(count - 1, position) + last
}

// What a message holds for one coordinate, or 0 if it's damaged.
pub spec fn amount_in(bytes: [u8], position: Int) -> Int {
  if entries_in(bytes) is some(found) { found.amount_at(position) } else { 0 }
}

// A message's entries, or none if it's damaged.
pub spec fn entries_in(bytes: [u8]) -> Entries? {
  if not has_header(bytes) { return none }
  entries_of(after_numbers(bytes, 4), count_in(bytes), dimension_in(bytes))
}

// Whether a message's checksum is right, and it has the four numbers that follow.
pub spec fn has_header(bytes: [u8]) -> Bool {
  frame.is_sealed(bytes, :message)
    and has_number(after_numbers(bytes, 0))
    and has_size(after_numbers(bytes, 1))
    and has_size(after_numbers(bytes, 2))
    and has_size(after_numbers(bytes, 3))
}

pub spec fn sender_in(bytes: [u8]) -> Int { Int(leb128.first(after_numbers(bytes, 0))) }

pub spec fn sequence_in(bytes: [u8]) -> Int { Int(leb128.first(after_numbers(bytes, 1))) }

pub spec fn dimension_in(bytes: [u8]) -> Int { Int(leb128.first(after_numbers(bytes, 2))) }

pub spec fn count_in(bytes: [u8]) -> Int { Int(leb128.first(after_numbers(bytes, 3))) }

pub spec fn after_numbers(bytes: [u8], count: Int) -> [u8] {
  if count <= 0 { frame.inside(bytes) } else { after_number(after_numbers(bytes, count - 1)) }
}

// Whether the bytes start with a LEB128 number.
pub spec fn has_number(bytes: [u8]) -> Bool { leb128.end(bytes, 0) > 0 }

pub spec fn has_size(bytes: [u8]) -> Bool { has_number(bytes) and leb128.first(bytes) <= 1 << 56 }

pub spec fn after_number(bytes: [u8]) -> [u8] { bytes[leb128.end(bytes, 0)..] }

// The entries in what follows a header, or none if they're damaged.
pub spec fn entries_of(body: [u8], count: Int, dimension: Int) -> Entries? {
  opaque

  claim if result is some(found) {
    found.positions.size == count and are_rising(found.positions, 0, dimension)
  }

  listed = try sections_at(body, scale_width, count, 0, dimension)
  end = listed.end + count * (scale_of(body).width + 1)
  padding = 8 * body.size - end
  if not 0 <= padding < 8 or number_at(body, end, padding) != 0 { return none }
  if any i in 0..count { not scale_of(body).has_value(code_at(body, listed.end, i)) } {
    return none
  }

  values = range_list(0, count).map(i => scale_of(body).value_of(code_at(body, listed.end, i)))
  Entries { positions: listed.positions, values }
}

pub spec fn scale_of(body: [u8]) -> Scale {
  Scale {
    precision: number_at(body, 0, 4) + 1,
    base: number_at(body, 4, 21),
    width: number_at(body, 25, 5),
  }
}

// The code of one entry's value, if the first entry's is at the bit `at`.
pub spec fn code_at(body: [u8], at: Int, index: Int) -> u64 {
  opaque

  claim result < 2 << scale_of(body).width and result < 1 << 32

  width = scale_of(body).width + 1
  u64(number_at(body, at + index * width, width))
}

// The positions in the sections from the bit `at` on, or none if they're damaged. There have to be
// `count` of them, and no section may start before `least`.
pub spec fn sections_at(body: [u8], at: Int, count: Int, least: Int, dimension: Int) -> Listing? {
  decreases count

  claim if result is some(found) {
    found.positions.size == count
      and are_rising(found.positions, least, dimension)
      and at + count <= found.end
  }

  if count < 0 or dimension > 1 << 56 { return none }
  if count == 0 { return Listing { positions: [], end: at } }
  width = index_width(dimension)
  start = number_at(body, at, width) * section_length
  if not least <= start < dimension { return none }
  first = try section_at(body, at + width, min(dimension - start, section_length))
  if first.positions.size > count { return none }
  rest = try sections_at(
    body,
    first.end,
    count - first.positions.size,
    start + section_length,
    dimension,
  )
  Listing { positions: shifted(first.positions, start) + rest.positions, end: rest.end }
}

// How many bits the last section's index takes.
pub spec fn index_width(dimension: Int) -> Int {
  require dimension <= 1 << 56

  claim 0 <= result <= 42

  (max(dimension - 1, 0) / section_length).bit_width()
}

pub spec fn shifted(offsets: [Int], start: Int) -> List<Int> {
  opaque

  claim result.size == offsets.size
    and every i, position in result { position == start + offsets[i] }

  offsets.map(offset => start + offset)
}

// How many zeros there are from the bit `at` up to the next one, or up to the end.
pub spec fn zeros_at(body: [u8], at: Int) -> Int {
  decreases 8 * body.size - at

  claim result >= 0 and every i in at..at + result { bit_at(body, i) == 0 }
  claim at + result >= 8 * body.size or bit_at(body, at + result) == 1
  claim at + result <= max(at, 8 * body.size)

  if at >= 8 * body.size or bit_at(body, at) == 1 { 0 } else { 1 + zeros_at(body, at + 1) }
}

// The gap whose Rice code starts at the bit `at`.
pub spec fn gap_at(body: [u8], at: Int, r: Int) -> Int {
  opaque

  claim result >= 0

  zeros = zeros_at(body, at)
  zeros * pow2(r) + number_at(body, at + zeros + 1, r)
}

// The bit after `count` gap codes.
pub spec fn gaps_end(body: [u8], at: Int, r: Int, count: Int) -> Int {
  claim result >= at + max(count, 0)

  if count <= 0 { return at }
  last = gaps_end(body, at, r, count - 1)
  last + zeros_at(body, last) + 1 + max(r, 0)
}

// How many coordinates `count` gap codes cover, up to and including the last one's entry.
pub spec fn gaps_span(body: [u8], at: Int, r: Int, count: Int) -> Int {
  claim result >= 0

  if count <= 0 { return 0 }
  gaps_span(body, at, r, count - 1) + gap_at(body, gaps_end(body, at, r, count - 1), r) + 1
}

// The offsets of the ones in a bitmap.
pub spec fn ones_at(body: [u8], at: Int, length: Int) -> List<Int> {
  claim are_rising(result, 0, length) and result.size <= max(length, 0)

  if length <= 0 { return [] }
  ones_at(body, at, length - 1) + if bit_at(body, at + length - 1) == 1 { [length - 1] } else { [] }
}

// Whether each number is in the range, and is larger than those before it.
pub spec fn are_rising(numbers: [Int], low: Int, end: Int) -> Bool {
  every i, number in numbers {
    low <= number < end and every earlier in 0..i { numbers[earlier] < number }
  }
}

// Some positions that have been read, and the bit that comes after them.
pub spec data Listing { positions: List<Int>, end: Int }

// The positions of `count` entries in a section, counted from its start, or none if they're
// damaged.
pub spec fn offsets_at(body: [u8], at: Int, coding: Int, count: Int, length: Int) -> Listing? {
  opaque

  require count > 0, length >= 0

  claim if result is some(found) {
    found.positions.size == count
      and are_rising(found.positions, 0, length)
      and at + count <= found.end <= 8 * body.size
  } by {
    gaps_rise(body, at, coding, count)
  }

  if coding == 0 {
    positions = ones_at(body, at, length)
    if positions.size != count or at + length > 8 * body.size { return none }
    return Listing { positions, end: at + length }
  }

  end = gaps_end(body, at, coding, count)
  if gaps_span(body, at, coding, count) > length or end > 8 * body.size { return none }
  Listing { positions: range_list(0, count).map(i => gaps_span(body, at, coding, i + 1) - 1), end }
}

// The same, for a section whose count and coding start at the bit `at`.
pub spec fn section_at(body: [u8], at: Int, length: Int) -> Listing? {
  opaque

  require length >= 0

  claim if result is some(found) {
    found.positions.size > 0
      and are_rising(found.positions, 0, length)
      and at + found.positions.size <= found.end <= 8 * body.size
  }

  low_width = zeros_at(body, at)
  if low_width > 14 { return none }
  count = pow2(low_width) + number_at(body, at + low_width + 1, low_width)
  coding = number_at(body, at + 2 * low_width + 1, 4)
  offsets_at(body, at + 2 * low_width + 5, coding, count, length)
}
