part of section

// Whether the word has just the ones that a bitmap has from `at + seen` up to `at + width`.
spec fn has_ones_left(word: u64, body: [u8], at: Int, seen: Int, width: Int) -> Bool {
  every k in 0..64 {
    has_bit(word, k) == (seen <= k < width and bit_at(body, at + k) == 1)
  }
}

proof fn field_has_bits(body: [u8], at: Int, width: Int) {
  require at >= 0, 0 <= width <= max_width

  claim has_ones_left(reader.field_at(body, at, width), body, at, 0, width)

  word = low_bits.peek_at(body, at)
  reader.peeked_word_matches(body, at)
  prove every k in 0..64 {
    has_bit(word & ((u64(1) << width) - 1), k) == (k < width and has_bit(word, k))
  } by bits
}

proof fn next_one(word: u64, body: [u8], at: Int, base: Int, seen: Int, width: Int, bit: Int) {
  require base >= 0, 0 <= seen <= width <= 64, has_ones_left(word, body, at + base, seen, width)
  require has_bit(word, bit), every k in 0..bit { not has_bit(word, k) }

  claim seen <= bit < width
  claim ones_at(body, at, base + bit + 1) == ones_at(body, at, base + seen) + [base + bit]

  prove every i in at + base + seen..at + base + bit { bit_at(body, i) == 0 } by {
    prove not has_bit(word, i - at - base)
  }

  format.zeros_add_no_ones(body, at, base + seen, base + bit)
}

proof fn no_more_ones(body: [u8], at: Int, base: Int, seen: Int, width: Int) {
  require base >= 0, 0 <= seen <= width <= 64, has_ones_left(0, body, at + base, seen, width)

  claim ones_at(body, at, base + width) == ones_at(body, at, base + seen)

  prove every i in at + base + seen..at + base + width { bit_at(body, i) == 0 } by {
    prove not has_bit(0, i - at - base)
  }

  format.zeros_add_no_ones(body, at, base + seen, base + width)
}

// One step of `read_groups`, on a word that has `known` of the bits from `at` on.
proof fn code_is_in_word(word: u64, body: [u8], at: Int, known: Int, r: Int) {
  require 0 <= r < codings, word_matches(word, body, at, 0, known)
  require word.trailing_zeros() + r + 1 <= known <= 57

  spec zeros = word.trailing_zeros()

  claim zeros_at(body, at) == zeros
  claim (zeros << (r + 1)) + ((word >> zeros) & ((u64(2) << r) - 1)) == 2 * gap_at(body, at, r) + 1
  claim word_matches(word >> (r + 1) >> zeros, body, at + zeros + 1 + r, 0, known - zeros - 1 - r)

  trailing_zeros_match(word, body, at, known)
  format.zeros_end_at(body, at, zeros)
  low_bits.field_is_number(word, body, at, zeros, r + 1)
  prove low_bits.low_mask(r + 1) == (u64(2) << r) - 1
  prove low_bits.number_at(body, at + zeros, r + 1)
    == 1 + 2 * low_bits.number_at(body, at + zeros + 1, r)
  unfold gap_at(body, at, r)
  low_bits.right_shift_matches(word, body, at, known, r + 1)
  low_bits.right_shift_matches(word >> (r + 1), body, at + r + 1, known - r - 1, zeros)
}

pub proof fn run_is_added(
  before: Positions,
  after: Positions,
  done: [Int],
  offsets: [Int],
  start: Size,
) {
  require before.are_just(done), start % full_length == 0
  require every position in done { position < start }
  require every run in before.runs { run.start + full_length <= start }
  require offsets.size > 0, format.are_rising(offsets, 0, full_length)
  require widened(after.offsets) == widened(before.offsets) + offsets
  require after.runs
    == before.runs + [Run { start, first: before.offsets.size, end: after.offsets.size }]

  claim after.are_just(done + format.shifted(offsets, start))

  prove every i, offset in after.offsets {
    if i < done.size { offset == before.offsets[i] } else { offset == offsets[i - done.size] }
  } by {
    prove widened(after.offsets)[i] == offset
  }
}
