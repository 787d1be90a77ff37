part of select

spec fn is_over(value: Int, bound: u64) -> Bool { max(value, -value) > bound }

// Whether the word has a bit for each of the first `count` values that's over the bound.
spec fn marks_hits(hits: u64, block: [Int], bound: u64, count: Int) -> Bool {
  count <= block.size
    and every k in 0..64 { has_bit(hits, k) == (k < count and is_over(block[k], bound)) }
}

// The places of a word's ones, lowest first.
spec fn ones_of(word: u64) -> List<Int> {
  opaque

  decreases Int(word)

  if word == 0 { [] } else { [word.trailing_zeros()] + ones_of(word & (word -% 1)) }
}

proof fn ones_are_counted(word: u64) {
  decreases Int(word)

  claim ones_of(word).size == word.count_ones() and ones_of(0) == []

  if word != 0 { ones_are_counted(word & (word -% 1)) }
}

proof fn ones_are_bits(word: u64) {
  decreases Int(word)

  claim format.are_rising(ones_of(word), 0, 64)
  claim every k in 0..64 { has_bit(word, k) == ones_of(word).has(k) }

  if word != 0 {
    rest = word & (word -% 1)
    lowest = word.trailing_zeros()
    ones_are_bits(rest)
    prove every k in 0..64 { has_bit(word, k) == (k == lowest or has_bit(rest, k)) } by bits
    prove every k in 0..64 { not has_bit(rest, k) or k > lowest } by bits
  }
}

// Whether the first `count` of a word's ones have been written from `at` on.
spec fn has_listed(
  offsets: [u16],
  before: [u16],
  at: Int,
  hits: u64,
  start: Int,
  count: Int,
) -> Bool {
  offsets.size == before.size
    and 0 <= at <= offsets.size - count
    and count <= ones_of(hits).size
    and (every i in 0..at { offsets[i] == before[i] })
    and every i in at..at + count { offsets[i] == start + ones_of(hits)[i - at] }
}

// Whether the first `count` offsets are, in order, those below `end` of the values over the bound.
spec fn are_hits(offsets: [u16], count: Int, values: [Int], bound: u64, end: Int) -> Bool {
  0 <= count <= min(end, offsets.size)
    and end <= values.size
    and section.are_rising(offsets[..count], end)
    and (every i in 0..count { is_over(values[offsets[i]], bound) })
    and every at in 0..end {
      if is_over(values[at], bound) {
        any i in 0..count { offsets[i] == at }
      }
    }
}

proof fn block_is_listed(
  before: [u16],
  count_before: Int,
  offsets: [u16],
  count: Int,
  values: [Int],
  bound: u64,
  start: Int,
  hits: u64,
) {
  require are_hits(before, count_before, values, bound, start), start + block_length <= values.size
  require marks_hits(hits, values[start..][..block_length], bound, block_length)
  require count == count_before + ones_of(hits).size
  require has_listed(offsets, before, count_before, hits, start, ones_of(hits).size)

  claim are_hits(offsets, count, values, bound, start + block_length)

  ones_are_counted(hits)
  ones_are_bits(hits)
  prove every i in count_before..count { is_over(values[offsets[i]], bound) } by {
    prove has_bit(hits, ones_of(hits)[i - count_before])
  }

  prove every at in start..start + block_length {
    if is_over(values[at], bound) {
      any i in 0..count { offsets[i] == at }
    }
  } by {
    prove has_bit(hits, at - start)
    if ones_of(hits).find(at - start) is some(j) { prove offsets[count_before + j] == at }
  }
}

// Whether a magnitude is 0, or is that of the value at one of the offsets.
spec fn is_seen(size: u64, values: [Int], offsets: [u16]) -> Bool {
  size == 0 or any offset in offsets {
    offset < values.size and max(values[offset], -values[offset]) == size
  }
}

spec fn has_new_keys(
  all_keys: [u16],
  before: [u16],
  values: [Int],
  offsets: [u16],
  count: Int,
) -> Bool {
  count <= offsets.size
    and before.size + max(count, 0) <= all_keys.size
    and (every i, key in before { all_keys[i] == key })
    and every i in before.size..before.size + count {
      values.get(offsets[i - before.size]) is some(value) and all_keys[i] == keys.key_of(value)
    }
}

spec fn has_new_run(
  found: Found,
  before: Found,
  start: Size,
  values: [Int],
  offsets: [u16],
) -> Bool {
  first = before.positions.offsets.size
  found.positions.offsets == before.positions.offsets + offsets
    and found.positions.runs
      == before.positions.runs + [SectionRun { start, first, end: found.positions.offsets.size }]
    and found.keys.size == found.positions.offsets.size
    and has_new_keys(found.keys, before.keys, values, offsets, offsets.size)
    and found.most >= before.most
    and (every offset in offsets {
      offset < values.size and not is_over(values[offset], found.most)
    })
    and (found.most == before.most or is_seen(found.most, values, offsets))
}

proof fn section_is_found(
  before: Found,
  found: Found,
  piece: [Int],
  piece_start: Size,
  cutoff: Floor,
  start: Size,
  offsets: [u16],
  count: Int,
) {
  spec end = min(start + section.full_length, piece.size)

  require piece_start % section.full_length == 0, piece_start + piece.size <= 1 << 56
  require start % section.full_length == 0, start < piece.size
  require before.is_for(piece[..start], piece_start, cutoff)
  require are_hits(
    offsets,
    count,
    piece[start..end],
    cutoff.most_left_out(piece_start + start),
    end - start,
  )
  require has_new_run(found, before, piece_start + start, piece[start..end], offsets[..count])

  claim found.is_for(piece[..end], piece_start, cutoff)

  unfold before.is_for(piece[..start], piece_start, cutoff)
  last = start / section.full_length
  prove every r in 0..last { found.positions.run_at(r) == before.positions.run_at(r) }
  prove found.has_keys_of(piece[..end])
}

// Whether its counts are sure to fit in a Size.
pub spec fn Shortlist.has_room(self) -> Bool {
  @pieces.size <= 32 and every found in @pieces { found.keys.size <= pieces.max_dimension }
}

pub proof fn counts_are_bounded(made: Shortlist, least: Int) {
  require made.has_room()

  claim 0 <= made.count_of(least) <= made.count_of(0) <= 32 * pieces.max_dimension
  claim made.count_of(0) == made.pieces.sum(found => found.keys.size)
}

spec fn Found.count_before(self, end: Int, least: Int) -> Int {
  claim 0 <= result <= @count_of(least)

  @keys[..min(max(end, 0), @keys.size)].count(key => key >= least)
}

// Of the first `count` offsets, those that have at least this key.
spec fn kept_offsets(offsets: [u16], run_keys: [u16], least: Int, count: Int) -> List<u16> {
  if not 0 < count <= min(offsets.size, run_keys.size) { return [] }
  earlier = kept_offsets(offsets, run_keys, least, count - 1)
  if run_keys[count - 1] >= least { earlier + [offsets[count - 1]] } else { earlier }
}

// Whether the first `count` runs have what this keeps of its own, one after another.
pub spec fn Found.has_kept(
  self,
  runs: [SectionRun],
  offsets: [u16],
  least: Int,
  count: Int,
) -> Bool {
  0 <= count <= min(runs.size, @positions.runs.size)
    and offsets.size == (if count == 0 { 0 } else { runs[count - 1].end })
    and every r in 0..count {
      run = runs[r]
      from = @positions.runs[r]
      run.start == from.start
        and run.first == (if r == 0 { 0 } else { runs[r - 1].end })
        and run.first <= run.end <= offsets.size
        and from.first <= from.end <= @keys.size
        and (every earlier in 0..r { runs[earlier].end <= run.first })
        and offsets[run.first..run.end] == kept_offsets(
          @positions.run_at(r),
          @keys[from.first..from.end],
          least,
          from.end - from.first,
        )
    }
}

proof fn what_is_kept(offsets: [u16], run_keys: [u16], least: Int, count: Int, end: Int) {
  require 0 <= count <= offsets.size,
    run_keys.size == offsets.size,
    section.are_rising(offsets, end)

  spec kept = kept_offsets(offsets, run_keys, least, count)

  claim section.are_rising(kept, end)
  claim every offset in kept {
    any i in 0..count { offsets[i] == offset and run_keys[i] >= least }
  }

  claim every i in 0..count { run_keys[i] < least or kept.has(offsets[i]) }

  if count > 0 { what_is_kept(offsets, run_keys, least, count - 1, end) }
}

// What's kept of a piece's shortlist is what reaches both the floor and the key.
pub proof fn kept_is_for(
  found: Found,
  kept: Positions,
  piece: [Int],
  start: Int,
  cutoff: Floor,
  least: Int,
) {
  require found.is_for(piece, start, cutoff), kept.runs.size == found.positions.runs.size
  require found.has_kept(kept.runs, kept.offsets, least, kept.runs.size)

  claim kept.cover(start, piece.size) and kept.are_packed()
  claim every at, value in piece {
    kept.has(at) == (cutoff.is_reached(start + at, value) and keys.key_of(value) >= least)
  } by {
    r = at / section.full_length
    run = found.positions.runs[r]
    offsets = found.positions.run_at(r)
    run_keys = found.keys[run.first..run.end]
    what_is_kept(offsets, run_keys, least, offsets.size, section.full_length)
    prove every i, offset in offsets {
      offset != at % section.full_length or run_keys[i] == keys.key_of(value)
    }
  }

  prove every r, _ in kept.runs {
    section.are_rising(
      kept.run_at(r),
      min(piece.size - r * section.full_length, section.full_length),
    )
  } by {
    run = found.positions.runs[r]
    end = min(piece.size - r * section.full_length, section.full_length)
    what_is_kept(
      found.positions.run_at(r),
      found.keys[run.first..run.end],
      least,
      run.end - run.first,
      end,
    )
  }
}

// The position of the entry at an index of the offsets.
spec fn Found.position_of(self, index: Int) -> Int {
  opaque
  run = @positions.runs.first_where(run => index < run.end) else return 0
  run.start + (@positions.offsets.get(index) else 0)
}

// The position that follows the first `count` entries of a piece that begins at `start`.
spec fn Found.position_after(self, count: Int, start: Int) -> Int {
  if count <= 0 { start } else { @position_of(count - 1) + 1 }
}

// Whether the indexes of piece k go through its entries in order, and each has its entry's key.
spec fn Shortlist.is_in_order(self, values: [Int], k: Int) -> Bool {
  require values.size <= pieces.max_dimension, 0 <= k < @pieces.size

  found = @pieces[k]
  start = pieces.start_of(values.size, k)
  end = pieces.start_of(values.size, k + 1)
  (every i, key in found.keys {
    start <= found.position_of(i) < end
      and @has(values, found.position_of(i), 0)
      and key == keys.key_of(values[found.position_of(i)])
      and every earlier in 0..i { found.position_of(earlier) < found.position_of(i) }
  })
    and every position in start..end {
      if @has(values, position, 0) {
        any i in 0..found.keys.size { found.position_of(i) == position }
      }
    }
}

proof fn index_has_run(positions: Positions, index: Int, count: Int) {
  require positions.are_packed(), 0 <= count <= positions.runs.size
  require 0 <= index < positions.end_of_runs(count)

  claim any r in 0..count { positions.runs[r].first <= index < positions.runs[r].end }

  if index < positions.end_of_runs(count - 1) { index_has_run(positions, index, count - 1) }
}

proof fn piece_is_in_order(made: Shortlist, values: [Int], k: Int) {
  require made.is_for(values), 0 <= k < made.pieces.size

  spec found = made.pieces[k]
  spec runs = found.positions.runs
  spec start = pieces.start_of(values.size, k)
  spec piece = pieces.piece_of(values, k)

  claim made.is_in_order(values, k) and start < pieces.start_of(values.size, k + 1)
  claim runs.size > 0
    and found.positions.are_packed()
    and found.keys.size == found.positions.offsets.size
  claim every run in runs {
    every i in run.first..run.end {
      i < found.keys.size and found.position_of(i) == run.start + found.positions.offsets[i]
    }
  }

  unfold found.is_for(piece, start, made.floor)
  prove every run in runs {
    every i in run.first..run.end {
      found.position_of(i) == run.start + found.positions.offsets[i]
    }
  }

  prove every i, key in found.keys {
    start <= found.position_of(i) < start + piece.size
      and made.has(values, found.position_of(i), 0)
      and key == keys.key_of(values[found.position_of(i)])
      and (i == 0 or found.position_of(i - 1) < found.position_of(i))
  } by {
    if runs.find_where(run => run.first <= i < run.end) is some(r) {
      if i > runs[r].first {} else if i > 0 { index_has_run(found.positions, i - 1, r) }
    }
  }

  prove every i in 0..found.keys.size {
    every earlier in 0..i { found.position_of(earlier) < found.position_of(i) }
  }

  prove every position in start..start + piece.size {
    if made.has(values, position, 0) {
      any i in 0..found.keys.size { found.position_of(i) == position }
    }
  } by {
    prove piece[position - start] == values[position] and found.positions.has(position - start)
  }
}

// Whether the candidates are, in order, its entries before `end` with keys from `low` to `high`.
spec fn Shortlist.has_gathered(
  self,
  candidates: [Candidate],
  values: [Int],
  low: Int,
  high: Int,
  end: Int,
) -> Bool {
  (every i, candidate in candidates {
    candidate.position < end
      and @has_between(values, candidate.position, low, high)
      and every earlier in 0..i { candidates[earlier].position < candidate.position }
  })
    and every position in 0..end {
      if @has_between(values, position, low, high) {
        any candidate in candidates { candidate.position == position }
      }
    }
}

proof fn none_are_missed(
  made: Shortlist,
  values: [Int],
  k: Int,
  low: Int,
  high: Int,
  from: Int,
  to: Int,
) {
  require values.size <= pieces.max_dimension,
    0 <= k < made.pieces.size,
    made.is_in_order(values, k)

  spec found = made.pieces[k]
  spec start = pieces.start_of(values.size, k)
  spec end = if to < found.keys.size {
    found.position_of(to)
  } else {
    pieces.start_of(values.size, k + 1)
  }

  require 0 <= from <= to <= found.keys.size,
    every i in from..to { not low <= found.keys[i] <= high }

  claim every position in found.position_after(from, start)..end {
    not made.has_between(values, position, low, high)
  }
}

// What `most` says of the values, and what its counts need.
pub proof fn most_is_largest(made: Shortlist, values: [Int], most: u64) {
  require made.is_for(values), made.has_most(most)

  claim made.has_room()
  claim every position, value in values {
    not made.has(values, position, 0) or not is_over(value, most)
  } by {
    k = pieces.index_of(values.size, position)
    start = pieces.start_of(values.size, k)
    unfold made.pieces[k].is_for(pieces.piece_of(values, k), start, made.floor)
  }

  claim most == 0 or any position, value in values {
    made.has(values, position, 0) and max(value, -value) == most
  }
}

// Every entry has at least the floor's key.
pub proof fn all_reach_first_key(made: Shortlist, values: [Int]) {
  require made.is_for(values), every value in values { fits_in_int(value) }

  spec first_key = keys.of(Int.wrap(made.floor.least))

  claim made.count_of(first_key) == made.count_of(0)

  prove every k, found in made.pieces { found.count_of(first_key) == found.count_of(0) } by {
    piece_is_in_order(made, values, k)
    prove every i, key in found.keys { key >= first_key } by {
      keys.keep_order(Int.wrap(made.floor.least), values[found.position_of(i)])
    }
  }
}
