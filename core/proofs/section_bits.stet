// The bits that `write` gives a section, and the proof that the format reads them back.

part of section

pub spec fn Tally.coding(self, length: Int) -> Int { @best_coding(codings - 1, length) }

pub spec fn bits_of(offsets: [u16], coding: Int, length: Int) -> List<Int> {
  opaque
  if not 0 < offsets.size <= full_length or not 0 <= coding < codings { return [] }
  positions = if coding == bitmap {
    bits.bitmap_of(offsets, length)
  } else {
    gap_codes(offsets, coding, offsets.size)
  }

  count_code(offsets.size) + field(u64(coding), coding_width) + positions
}

spec fn count_code(count: Int) -> List<Int> {
  require 0 < count <= full_length

  low_width = count.bit_width() - 1
  field(u64((2 * count + 1) << low_width), 2 * low_width + 1)
}

// The codes of the first `count` gaps.
spec fn gap_codes(offsets: [u16], r: Int, count: Int) -> List<Int> {
  if not 0 < count <= offsets.size { return [] }
  gap_codes(offsets, r, count - 1) + gap_code(gaps_of(offsets)[count - 1], r)
}

spec fn gap_code(gap: Int, r: Int) -> List<Int> {
  opaque

  claim result.size == quotient(gap, r) + max(r + 1, 0)

  field(0, Int(quotient(gap, r))) + field(u64.wrap(2 * gap + 1), r + 1)
}

proof fn codes_only_grow(offsets: [u16], r: Int, from: Int, to: Int) {
  require 0 <= from <= to <= offsets.size
  decreases to - from

  claim gap_codes(offsets, r, from).size <= gap_codes(offsets, r, to).size

  if from < to { codes_only_grow(offsets, r, from, to - 1) }
}

proof fn codes_have_size(offsets: [u16], r: Int, count: Int) {
  require 0 <= count <= offsets.size, r >= 0

  claim gap_codes(offsets, r, count).size
    == quotient_sum(gaps_of(offsets)[..count], r) + count * (r + 1)

  if count > 0 { codes_have_size(offsets, r, count - 1) }
}

// A tally's cost for each coding is what that coding would take, so `write` uses the shortest.
pub proof fn size_is_tallied(tally: Tally, offsets: [u16], length: Length) {
  require tally.is_for(offsets), are_rising(offsets, length), offsets.size > 0

  claim bits_of(offsets, tally.coding(length), length).size == tally.bits(length)
  claim every coding in 0..codings { bits_of(offsets, coding, length).size >= tally.bits(length) }

  prove every coding in 0..codings {
    bits_of(offsets, coding, length).size
      == 2 * offsets.size.bit_width() - 1 + coding_width + tally.cost(coding, length)
  } by {
    codes_have_size(offsets, coding, offsets.size)
    gaps_fit(offsets, offsets.size, coding)
  }
}

// One step of `write_groups`.
proof fn code_is_joined(word: u64, used: Int, gap: Int, r: Int) {
  require 0 <= gap < full_length,
    0 <= r < codings,
    0 <= used,
    used + quotient(gap, r) + r + 1 <= max_put_width
  require word >> used == 0

  spec at = used + quotient(gap, r)
  spec code = u64(2 * gap + 1) & ((u64(2) << r) - 1)

  claim field(word | (code <<% at), at + r + 1) == field(word, used) + gap_code(gap, r)
  claim (word | (code <<% at)) >> (at + r + 1) == 0

  unfold gap_code(gap, r)
  bits.masked_field(u64(2 * gap + 1), r + 1)
  prove (u64(2) << r) - 1 == (u64(1) << (r + 1)) - 1
  bits.fields_join(word, at, code, r + 1)
}

// Both kinds of code are some zeros, a one, and a number's low bits.
proof fn code_reads_back(body: [u8], at: Int, zeros: Int, number: Int, width: Int) {
  require zeros >= 0, 0 <= number < 1 << 32, 0 <= width < 32
  require has_at(body, at, field(0, zeros) + field(u64(2 * number + 1), width + 1))

  claim zeros_at(body, at) == zeros
  claim low_bits.number_at(body, at + zeros + 1, width) == number % (1 << width)

  marked = u64(2 * number + 1)
  prove every k in 0..63 { has_bit(marked, k + 1) == has_bit(u64(number), k) } by bits
  format.zeros_end_at(body, at, zeros)
  bits.field_reads_back(body, at + zeros + 1, u64(number), width)
}

proof fn gaps_read_back(body: [u8], at: Int, offsets: [u16], r: Int, count: Int) {
  require are_rising(offsets, full_length), 0 <= r < codings, 0 <= count <= offsets.size
  require has_at(body, at, gap_codes(offsets, r, count))

  claim gaps_end(body, at, r, count) == at + gap_codes(offsets, r, count).size
  claim every i in 0..count { gaps_span(body, at, r, i + 1) == offsets[i] + 1 }

  if count > 0 {
    gap = gaps_of(offsets)[count - 1]
    last = at + gap_codes(offsets, r, count - 1).size
    gaps_read_back(body, at, offsets, r, count - 1)
    code_reads_back(body, last, Int(quotient(gap, r)), gap, r)
    unfold gap_at(body, last, r)
    prove quotient(gap, r) * pow2(r) + gap % (1 << r) == gap by { cases r }
  }
}

proof fn bitmap_reads_back(body: [u8], at: Int, offsets: [u16], length: Int) {
  require length >= 0, are_rising(offsets, length)
  require every i in 0..length {
    (bit_at(body, at + i) == 1) == any offset in offsets { offset == i }
  }

  decreases length

  claim ones_at(body, at, length) == widened(offsets)

  if length > 0 {
    if offsets.size > 0 and offsets[offsets.size - 1] == length - 1 {
      bitmap_reads_back(body, at, offsets[..offsets.size - 1], length - 1)
    } else {
      bitmap_reads_back(body, at, offsets, length - 1)
    }
  }
}

proof fn count_reads_back(body: [u8], at: Int, count: Int) {
  require 0 < count <= full_length, has_at(body, at, count_code(count))

  spec low_width = count.bit_width() - 1

  claim zeros_at(body, at) == low_width and 0 <= low_width <= length_bits
  claim pow2(low_width) + low_bits.number_at(body, at + low_width + 1, low_width) == count

  marked = u64(2 * count + 1)

  prove count_code(count) == field(0, low_width) + field(marked, low_width + 1)
  code_reads_back(body, at, low_width, count, low_width)
  prove pow2(low_width) + count % (1 << low_width) == count
}

pub proof fn reads_back(body: [u8], at: Int, offsets: [u16], coding: Int, length: Length) {
  require offsets.size > 0, are_rising(offsets, length), 0 <= coding < codings

  spec all = bits_of(offsets, coding, length)

  require has_at(body, at, all)

  claim format.section_at(body, at, length) is some(found)
    and found.positions == widened(offsets)
    and found.end == at + all.size

  offsets_fit(offsets, length)
  unfold bits_of(offsets, coding, length)
  count = count_code(offsets.size)

  start = at + count.size + coding_width
  count_reads_back(body, at, offsets.size)
  bits.field_reads_back(body, at + count.size, u64(coding), coding_width)
  if coding == bitmap {
    bitmap_reads_back(body, start, offsets, length)
  } else {
    gaps_read_back(body, start, offsets, coding, offsets.size)
    prove gaps_span(body, start, coding, offsets.size) == offsets[offsets.size - 1] + 1
  }

  unfold format.offsets_at(body, start, coding, offsets.size, length)
  unfold format.section_at(body, at, length)
}
