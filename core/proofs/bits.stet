part of bits

// A word's low bits, as a list of zeros and ones.
pub spec fn field(word: u64, width: Int) -> List<Int> {
  opaque

  claim result.size == max(width, 0) and every i, bit in result { bit == Int(has_bit(word, i)) }

  range_list(0, width).map(i => Int(has_bit(word, i)))
}

// The first `count` bits of some bytes.
pub spec fn bits_in(bytes: [u8], count: Int) -> List<Int> {
  opaque

  claim result.size == max(count, 0) and every i, bit in result { bit == bit_at(bytes, i) }

  range_list(0, count).map(i => bit_at(bytes, i))
}

pub spec fn bitmap_of(offsets: [u16], count: Int) -> List<Int> {
  opaque

  claim result.size == max(count, 0) and every i, bit in result {
    bit == Int(any offset in offsets { offset == i })
  }

  range_list(0, count).map(i => Int(any offset in offsets { offset == i }))
}

// Whether the bytes have these bits, from the bit `at` on.
pub spec fn has_at(bytes: [u8], at: Int, all: [Int]) -> Bool {
  0 <= at <= 8 * bytes.size - all.size
    and every i in at..at + all.size { bit_at(bytes, i) == all[i - at] }
}

// Whether the bytes have `size` bits, and then only zeros.
spec fn is_clear_from(bytes: [u8], size: Int) -> Bool {
  size <= 8 * bytes.size and every i in size..8 * bytes.size { bit_at(bytes, i) == 0 }
}

pub proof fn has_both(bytes: [u8], at: Int, first: [Int], second: [Int]) {
  require has_at(bytes, at, first + second)

  claim has_at(bytes, at, first) and has_at(bytes, at + first.size, second)
}

pub proof fn field_reads_back(bytes: [u8], at: Int, word: u64, width: Int) {
  require 0 <= width < 64, has_at(bytes, at, field(word, width))

  claim low_bits.number_at(bytes, at, width) == word % (1 << width)
  claim if word < 1 << width { low_bits.number_at(bytes, at, width) == word }

  low_bits.field_is_number(word, bytes, at, 0, width)
}

pub proof fn masked_field(word: u64, width: Int) {
  require 0 <= width < 64

  spec masked = word & ((u64(1) << width) - 1)

  claim field(masked, width) == field(word, width) and masked >> width == 0
}

// A field can be put above those that a word has already.
pub proof fn fields_join(word: u64, used: Int, more: u64, width: Int) {
  require 0 <= used, 0 <= width, used + width < 64, word >> used == 0, more >> width == 0

  spec joined = word | (more <<% used)

  claim field(joined, used + width) == field(word, used) + field(more, width)
  claim joined >> (used + width) == 0
}

// Whether a word has been stored at the byte `at`, and nothing else has changed.
spec fn has_stored(bytes: [u8], before: [u8], at: Int, word: u64) -> Bool {
  bytes.size == before.size and 0 <= at <= bytes.size - 8 and every i, byte in bytes {
    byte == if at <= i < at + 8 { byte_of(word, i - at) } else { before[i] }
  }
}

proof fn word_is_stored(bytes: [u8], before: [u8], at: Int, word: u64) {
  require has_stored(bytes, before, at, word)

  claim every i in 0..8 * bytes.size {
    bit_at(bytes, i)
      == if 8 * at <= i < 8 * at + 64 { Int(has_bit(word, i - 8 * at)) } else { bit_at(before, i) }
  }

  low_bits.same_bytes_match(word, bytes, at)
}

proof fn field_is_stored(bytes: [u8], before: [u8], size: Int, word: u64, width: Int) {
  require 0 <= size, size / 8 < before.size, 0 <= width <= max_put_width, word >> width == 0

  spec last = u64(before[size / 8])
  spec joined = last | (word <<% (size % 8))

  require is_clear_from(before, size), has_stored(bytes, before, size / 8, joined)

  claim is_clear_from(bytes, size + width)
  claim bits_in(bytes, size + width) == bits_in(before, size) + field(word, width)
  claim bytes[(size + width) / 8] == joined >> ((size % 8 + width) & 56)

  waiting = size % 8
  word_is_stored(bytes, before, size / 8, joined)
  prove every k in 0..8 { Int(has_bit(last, k)) == bit_at(before, size - waiting + k) }
}

// Two loads, a byte apart, give the 64 bits from any position in the first byte.
proof fn word_is_shifted(from: [u8], at: Int, shift: Int) {
  require 0 <= at <= from.size - 9, 0 <= shift < 8

  spec low = from.load_le64(at)
  spec high = from.load_le64(at + 1)
  spec word = (low >> shift) | (high <<% (8 - shift))

  claim every k in 0..64 { Int(has_bit(word, k)) == bit_at(from, 8 * at + shift + k) }

  low_bits.load_matches(from, at)
  low_bits.load_matches(from, at + 1)
}

// Bytes whose bits start with those of some others start with those bytes.
pub proof fn bytes_split(bytes: [u8], start: [u8], rest: [Int]) {
  require bits_in(bytes, 8 * bytes.size) == bits_in(start, 8 * start.size) + rest

  claim 8 * bytes.size == 8 * start.size + rest.size and bytes[..start.size] == start
  claim has_at(bytes[start.size..], 0, rest)

  prove every i, byte in start { bytes[i] == byte } by {
    low_bits.same_bits_give_same_number(bytes, 8 * i, start, 8 * i, 8)
  }
}
