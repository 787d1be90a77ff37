part of section

// Whether the word has just the ones that a bitmap has from `at + seen` up to `at + width`.
spec fn has_ones_left(word: u64, body: [u8], at: Int, seen: Int, width: Int) -> Bool {
  every k in 0..64 {
    has_bit(word, k) == (seen <= k < width and bit_at(body, at + k) == 1)
  }
}

proof fn field_has_bits(body: [u8], at: Int, width: Int) {
  require body.size <= Size.max_items(), 0 <= at <= Int.max_value(), 0 <= width <= max_peek_width

  claim has_ones_left(reader.field_at(body, at, width), body, at, 0, width)

  reader.peeked_word_matches(body, at)
}

proof fn next_one(word: u64, body: [u8], at: Int, base: Int, seen: Int, width: Int, bit: Int) {
  require base >= 0, 0 <= seen <= width <= 64, has_ones_left(word, body, at + base, seen, width)
  require has_bit(word, bit), every k in 0..bit { not has_bit(word, k) }

  claim seen <= bit < width
  claim ones_at(body, at, base + bit + 1) == ones_at(body, at, base + seen) + [base + bit]

  format.zeros_add_no_ones(body, at, base + seen, base + bit)
}

proof fn no_more_ones(body: [u8], at: Int, base: Int, seen: Int, width: Int) {
  require base >= 0, 0 <= seen <= width <= 64, has_ones_left(0, body, at + base, seen, width)

  claim ones_at(body, at, base + width) == ones_at(body, at, base + seen)
}

// One step of `read_groups`, on a word that has `known` of the bits from `at` on.
proof fn code_is_in_word(word: u64, body: [u8], at: Int, known: Int, r: Int) {
  require 0 <= r < codings, word_matches(word, body, at, 0, known)
  require word.trailing_zeros() + r + 1 <= known <= max_peek_width

  spec zeros = word.trailing_zeros()

  claim zeros_at(body, at) == zeros
  claim (zeros << (r + 1)) + ((word >> zeros) & ((u64(2) << r) - 1)) == 2 * gap_at(body, at, r) + 1
  claim word_matches(word >> (r + 1) >> zeros, body, at + zeros + 1 + r, 0, known - zeros - 1 - r)

  low_bits.field_is_number(word, body, at, zeros, r + 1)
  prove low_bits.low_mask(r + 1) == (u64(2) << r) - 1
  prove low_bits.number_at(body, at + zeros, r + 1)
    == 1 + 2 * low_bits.number_at(body, at + zeros + 1, r)
}

pub proof fn run_is_added(
  before: Positions,
  after: Positions,
  done: [Int],
  offsets: [Int],
  start: Size,
) {
  require before.are_just(done), start % full_length == 0
  require every position in done { position < start }
  require every run in before.runs { run.start + full_length <= start }
  require offsets.size > 0, format.are_rising(offsets, 0, full_length)
  require widened(after.offsets) == widened(before.offsets) + offsets
  require after.runs
    == before.runs + [SectionRun { start, first: before.offsets.size, end: after.offsets.size }]

  claim after.are_just(done + format.shifted(offsets, start))
}

// The number of coordinates that are skipped before each offset.
pub spec fn gaps_of(offsets: [u16]) -> List<Int> {
  opaque

  claim result.size == offsets.size and every i, gap in result {
    gap == offsets[i] - if i == 0 { 0 } else { offsets[i - 1] + 1 }
  }

  range_list(0, offsets.size).map(i => offsets[i] - if i == 0 { 0 } else { offsets[i - 1] + 1 })
}

// How many zeros a gap's code starts with.
pub spec fn quotient(gap: Int, r: Int) -> u16 {
  claim result <= max(gap, 0)

  if 0 <= gap < 1 << 16 and 0 <= r < codings { u16(gap) >> r } else { 0 }
}

pub spec fn quotient_sum(gaps: [Int], r: Int) -> Int {
  claim result >= 0

  gaps.sum(gap => Int(quotient(gap, r)))
}

proof fn first_gap_is_apart(gaps: [Int], r: Int) {
  require gaps.size > 0

  claim quotient_sum(gaps, r) == quotient(gaps[0], r) + quotient_sum(gaps[1..], r)
}

spec fn lane_sum(row: [u16], count: Int) -> Int {
  if 0 < count <= row.size { lane_sum(row, count - 1) + row[count - 1] } else { 0 }
}

// Whether the lanes for each r add up to the gaps' quotients, apart from wrapping.
spec fn have_lanes(sums: [[u16; lanes]; length_bits], gaps: [Int]) -> Bool {
  every r in 1..length_bits {
    (lane_sum(sums[r], lanes) - quotient_sum(gaps, r)) % (1 << 16) == 0
  }
}

// Whether the first `count` lanes have had their gaps' quotients added.
spec fn has_row(
  row: [u16; lanes],
  before: [u16; lanes],
  gaps: [u16; lanes],
  r: Int,
  count: Int,
) -> Bool {
  every k in 0..lanes {
    row[k] == if k < count { before[k] +% quotient(gaps[k], r) } else { before[k] }
  }
}

proof fn lanes_add_up(
  row: [u16; lanes],
  before: [u16; lanes],
  gaps: [u16; lanes],
  all: [Int],
  at: Int,
  done: Int,
  r: Int,
  count: Int,
) {
  require 1 <= at <= done, at + lanes <= all.size, done <= all.size, 0 <= count <= lanes
  require has_row(row, before, gaps, r, lanes)
  require every k in 0..lanes {
    gaps[k] == if at + k < done { 0 } else { all[at + k] }
  }

  spec added = quotient_sum(all[1..max(at + count, done)], r) - quotient_sum(all[1..done], r)

  claim (lane_sum(row, count) - lane_sum(before, count) - added) % (1 << 16) == 0

  if count > 0 { lanes_add_up(row, before, gaps, all, at, done, r, count - 1) }
}

proof fn row_is_tallied(
  before: [[u16; lanes]; length_bits],
  sums: [[u16; lanes]; length_bits],
  all: [Int],
  gaps: [u16; lanes],
  at: Int,
  done: Int,
) {
  require 1 <= at <= done <= at + lanes <= all.size, have_lanes(before, all[1..done])
  require every r in 1..length_bits { has_row(sums[r], before[r], gaps, r, lanes) }
  require every k in 0..lanes {
    gaps[k] == if at + k < done { 0 } else { all[at + k] }
  }

  claim have_lanes(sums, all[1..at + lanes])

  prove every r in 1..length_bits {
    (lane_sum(sums[r], lanes) - quotient_sum(all[1..at + lanes], r)) % (1 << 16) == 0
  } by {
    lanes_add_up(sums[r], before[r], gaps, all, at, done, r, lanes)
  }
}

// No gap is as long as a section.
proof fn long_codes_have_no_zeros(offsets: [u16]) {
  require are_rising(offsets, full_length)

  claim every r in length_bits..codings { quotient_sum(gaps_of(offsets), r) == 0 }
}

// The gaps and the entries all fit in the section, so no tally wraps.
pub proof fn gaps_fit(offsets: [u16], count: Int, r: Int) {
  require are_rising(offsets, full_length), 0 < count <= offsets.size

  claim quotient_sum(gaps_of(offsets)[..count], r) + count <= offsets[count - 1] + 1

  if count > 1 { gaps_fit(offsets, count - 1, r) }
}

proof fn gaps_are_joined(offsets: [u16], at: Int, r: Int) {
  require 0 <= at < offsets.size

  spec all = gaps_of(offsets)
  spec change = if at + 1 == offsets.size {
    0
  } else {
    Int(quotient(all[at] + 1 + all[at + 1], r)) - quotient(all[at + 1], r)
  }

  claim quotient_sum(gaps_of(offsets.without(at)), r)
    == quotient_sum(all, r) - quotient(all[at], r) + change

  if at + 1 == offsets.size {} else {
    prove gaps_of(offsets.without(at))
      == all.with_item_at(at + 1, all[at] + 1 + all[at + 1]).without(at)
  }
}

// What's left of a run is in order, and lacks just that one offset.
pub proof fn one_offset_is_lost(offsets: [u16], at: Int, end: Int) {
  require 0 <= at < offsets.size, are_rising(offsets, end)

  claim are_rising(offsets.without(at), end)
  claim every offset: u16 {
    offsets.without(at).has(offset) == (offsets.has(offset) and offset != offsets[at])
  }
}

pub proof fn offsets_fit(offsets: [u16], end: Int) {
  require are_rising(offsets, end), 0 <= end <= full_length

  claim offsets.size <= end

  if offsets.size > 0 { gaps_fit(offsets, offsets.size, 0) }
}

// The longest code would take 15 bits for each entry, and a count takes less than 2.
pub proof fn bits_are_bounded(tally: Tally, offsets: [u16], length: Int) {
  require tally.is_for(offsets), are_rising(offsets, full_length), offsets.size > 0, length >= 0

  claim tally.count <= full_length and 0 < tally.bits(length) <= 20 * tally.count

  offsets_fit(offsets, full_length)
  long_codes_have_no_zeros(offsets)
}
