part of select

spec fn is_over(value: Int, bound: u64) -> Bool { max(value, -value) > bound }

// Whether the word has a bit for each of the first `count` values that's over the bound.
spec fn marks_hits(hits: u64, block: [Int], bound: u64, count: Int) -> Bool {
  count <= block.size
    and every k in 0..64 { has_bit(hits, k) == (k < count and is_over(block[k], bound)) }
}

proof fn row_is_marked(hits: u64, row_hits: u64, block: [Int], bound: u64, at: Int) {
  require 0 <= at <= 56,
    marks_hits(hits, block, bound, at),
    marks_hits(row_hits, block[at..], bound, 8)

  claim marks_hits(hits | (row_hits <<% at), block, bound, at + 8)

  prove every k in 0..64 {
    has_bit(hits | (row_hits <<% at), k) == (has_bit(hits, k) or has_bit(row_hits, k - at))
  } by bits
}

// The places of a word's ones, lowest first.
spec fn ones_of(word: u64) -> List<Int> {
  opaque

  decreases Int(word)

  if word == 0 { [] } else { [word.trailing_zeros()] + ones_of(word & (word -% 1)) }
}

proof fn lowest_one_is_first(word: u64) {
  spec rest = word & (word -% 1)

  claim if word == 0 {
    ones_of(word) == [] and rest == 0
  } else {
    ones_of(word) == [word.trailing_zeros()] + ones_of(rest) and word.trailing_zeros() < 64
  }

  unfold ones_of(word)
}

proof fn ones_are_counted(word: u64) {
  decreases Int(word)

  claim ones_of(word).size == word.count_ones() and ones_of(0) == []

  lowest_one_is_first(0)
  lowest_one_is_first(word)
  if word != 0 {
    prove (word & (word -% 1)).count_ones() == word.count_ones() - 1
    ones_are_counted(word & (word -% 1))
  }
}

proof fn ones_are_bits(word: u64) {
  decreases Int(word)

  claim format.are_rising(ones_of(word), 0, 64)
  claim every k in 0..64 { has_bit(word, k) == ones_of(word).has(k) }

  lowest_one_is_first(word)
  if word != 0 {
    rest = word & (word -% 1)
    lowest = word.trailing_zeros()
    ones_are_bits(rest)
    prove every k in 0..64 { has_bit(word, k) == (k == lowest or has_bit(rest, k)) } by bits
    prove every k in 0..64 { not has_bit(rest, k) or k > lowest } by bits
    prove every k in ones_of(rest) { k > lowest } by { prove has_bit(rest, k) }
  }
}

// Whether the first `count` of a word's ones have been written from `at` on.
spec fn has_listed(
  offsets: [u16],
  before: [u16],
  at: Int,
  hits: u64,
  start: Int,
  count: Int,
) -> Bool {
  offsets.size == before.size
    and 0 <= at <= offsets.size - count
    and count <= ones_of(hits).size
    and (every i in 0..at { offsets[i] == before[i] })
    and every i in at..at + count { offsets[i] == start + ones_of(hits)[i - at] }
}

// Whether the first `count` offsets are, in order, those below `end` of the values over the bound.
spec fn are_hits(offsets: [u16], count: Int, values: [Int], bound: u64, end: Int) -> Bool {
  0 <= count <= min(end, offsets.size)
    and end <= values.size
    and section.are_rising(offsets[..count], end)
    and (every i in 0..count { is_over(values[offsets[i]], bound) })
    and every at in 0..end {
      if is_over(values[at], bound) {
        any i in 0..count { offsets[i] == at }
      }
    }
}

proof fn block_is_listed(
  before: [u16],
  count_before: Int,
  offsets: [u16],
  count: Int,
  values: [Int],
  bound: u64,
  start: Int,
  hits: u64,
) {
  require are_hits(before, count_before, values, bound, start), start + block_length <= values.size
  require marks_hits(hits, values[start..][..block_length], bound, block_length)
  require count == count_before + ones_of(hits).size
  require has_listed(offsets, before, count_before, hits, start, ones_of(hits).size)

  claim are_hits(offsets, count, values, bound, start + block_length)

  ones_are_counted(hits)
  ones_are_bits(hits)
  prove every i in count_before..count { is_over(values[offsets[i]], bound) } by {
    prove has_bit(hits, ones_of(hits)[i - count_before])
  }

  prove every at in start..start + block_length {
    if is_over(values[at], bound) {
      any i in 0..count { offsets[i] == at }
    }
  } by {
    prove has_bit(hits, at - start)
    if ones_of(hits).find(at - start) is some(j) { prove offsets[count_before + j] == at }
  }
}

proof fn value_is_listed(
  before: [u16],
  count_before: Int,
  offsets: [u16],
  count: Int,
  values: [Int],
  bound: u64,
  at: Int,
) {
  require are_hits(before, count_before, values, bound, at)
  require at < min(values.size, min(before.size, section.full_length))
  require offsets == before.with_item_at(count_before, u16(at))
  require count == count_before + Int(is_over(values[at], bound))

  claim are_hits(offsets, count, values, bound, at + 1)
}

// Whether a magnitude is 0, or is that of the value at one of the offsets.
spec fn is_seen(size: u64, values: [Int], offsets: [u16]) -> Bool {
  size == 0 or any offset in offsets {
    offset < values.size and max(values[offset], -values[offset]) == size
  }
}

spec fn has_new_keys(
  all_keys: [u16],
  before: [u16],
  values: [Int],
  offsets: [u16],
  count: Int,
) -> Bool {
  count <= offsets.size
    and before.size + max(count, 0) <= all_keys.size
    and (every i, key in before { all_keys[i] == key })
    and every i in before.size..before.size + count {
      values.get(offsets[i - before.size]) is some(value) and all_keys[i] == keys.key_of(value)
    }
}

spec fn has_new_run(
  found: Found,
  before: Found,
  start: Size,
  values: [Int],
  offsets: [u16],
) -> Bool {
  first = before.positions.offsets.size
  found.positions.offsets == before.positions.offsets + offsets
    and found.positions.runs
      == before.positions.runs + [Run { start, first, end: found.positions.offsets.size }]
    and found.keys.size == found.positions.offsets.size
    and has_new_keys(found.keys, before.keys, values, offsets, offsets.size)
    and found.most >= before.most
    and (every offset in offsets {
      offset < values.size and not is_over(values[offset], found.most)
    })
    and (found.most == before.most or is_seen(found.most, values, offsets))
}

proof fn nothing_is_found(found: Found, start: Int, cutoff: Floor) {
  require found == Found {}

  claim found.is_for([], start, cutoff)

  unfold found.is_for([], start, cutoff)
}

proof fn section_is_found(
  before: Found,
  found: Found,
  piece: [Int],
  piece_start: Size,
  cutoff: Floor,
  start: Size,
  offsets: [u16],
  count: Int,
) {
  spec end = min(start + section.full_length, piece.size)

  require piece_start % section.full_length == 0, piece_start + piece.size <= 1 << 56
  require start % section.full_length == 0, start < piece.size
  require before.is_for(piece[..start], piece_start, cutoff)
  require are_hits(
    offsets,
    count,
    piece[start..end],
    cutoff.most_left_out(piece_start + start),
    end - start,
  )
  require has_new_run(found, before, piece_start + start, piece[start..end], offsets[..count])

  claim found.is_for(piece[..end], piece_start, cutoff)

  unfold before.is_for(piece[..start], piece_start, cutoff)
  unfold found.is_for(piece[..end], piece_start, cutoff)
  last = start / section.full_length
  prove before.positions.runs.size == last
  prove every r in 0..last { found.positions.run_at(r) == before.positions.run_at(r) }
  prove found.positions.run_at(last) == offsets[..count]
  prove found.positions.cover(piece_start, end)
  prove found.positions.are_packed()
  prove found.has_keys_of(piece[..end])
  prove every at in 0..start { found.positions.has(at) == before.positions.has(at) }
  prove every at in start..end {
    found.positions.has(at) == offsets[..count].has(u16(at - start))
  }

  prove every at in start..end {
    found.positions.has(at) == cutoff.is_reached(piece_start + at, piece[at])
  } by {
    prove piece[start..end][at - start] == piece[at]
  }

  prove every at in start..end {
    not found.positions.has(at) or not is_over(piece[at], found.most)
  }

  if found.most != before.most {
    if offsets[..count].first_where(
      offset => max(piece[start + offset], -piece[start + offset]) == found.most
    ) is some(offset) {
      prove found.positions.has(start + offset)
    }
  }
}
