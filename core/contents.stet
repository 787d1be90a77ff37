// The entries of a message that has been read and checked, and how they're added to a vector. The
// values stay in the message's own bytes until they're added.

import parallel
import cursor/low_bits
import ./format { Entries, are_rising }
import ./pieces
import ./reader
import ./scale { Scale, lanes }
import ./section { Positions, SectionRun }
import ./vector { Entry, Overflow, fits_in_int, overflow_flag, wrapped }

part proofs/contents

// Fewer entries than this are added before another thread could wake up.
const min_shared_count = 8192

// The first value's code is at the bit `codes_at` of `bytes`.
pub data Contents {
  positions: Positions,
  scale: Scale,
  bytes: [u8],
  codes_at: Size,
  meaning: ProofOnly<Entries>,
}

// Whether the other fields hold just the entries in `meaning`, and those fit a vector this long.
pub spec fn Contents.is_for(self, dimension: Int) -> Bool {
  @positions.are_just(@meaning.positions)
    and are_rising(@meaning.positions, 0, dimension)
    and dimension <= 1 << 56
    and @scale == format.scale_of(@bytes)
    and @codes_at <= 8 * @bytes.size
    and every i, value in @meaning.values {
      value == @scale.value_of(format.code_at(@bytes, @codes_at, i))
    }
}

pub inline fn Contents.code(self, index: Size) -> u64 {
  claim if @scale == format.scale_of(@bytes) { result == format.code_at(@bytes, @codes_at, index) }

  width = @scale.width + 1
  reader.field_at(@bytes, @codes_at + index * width, width)
}

// Returns the entries, in order of position.
internal fn Contents.entries(self) -> List<Entry> {
  proved require @is_for(1 << 56)

  claim are_listed(result, @meaning) and result.size == @meaning.positions.size
  claim never panics

  var entries = List<Entry>()
  for r, run in @positions.runs {
    invariant are_listed(entries, @meaning) and entries.size == @positions.end_of_runs(r)

    for i in run.first..run.end {
      invariant are_listed(entries, @meaning) and entries.size == i

      position = run.start + @positions.offsets[i]
      entries.push(Entry { position, value: @scale.value_of(@code(i)) })
    }
  }

  entries
}

// Whether the list has the first few of the entries.
pub spec fn are_listed(list: [Entry], all: Entries) -> Bool {
  list.size <= all.positions.size and every i, entry in list {
    entry.position == all.positions[i] and entry.value == all.values[i]
  }
}

// Overflow is rare, so this makes one pass, and undoes it if it has to.
internal fn Contents.add_to(self, edit values: [Int]) fails Overflow {
  proved require @is_for(values.size)

  claim succeeds == every i, value in old values { fits_in_int(value + @meaning.amount_at(i)) }
  claim if succeeds {
    every i in 0..values.size { values[i] == (old values)[i] + @meaning.amount_at(i) }
  }

  claim if fails { values == old values }
  claim never panics

  if @add_wrapping(edit values) { return }
  var first: Size = 0
  for i, Entry { position, value } in reverse @entries() {
    invariant has_added(values, old values, 0, @meaning, i)

    proof format.entry_is_alone(@meaning, i, i)
    values[position] = values[position] -% value
    if overflow_flag(values[position], value) < 0 { first = position }
  }

  fail Overflow { position: first }
}

// This can't just add the negated values, since the most negative Int has no negation.
internal fn Contents.subtract_from(self, edit values: [Int]) fails Overflow {
  proved require @is_for(values.size)

  claim succeeds == every i, value in old values { fits_in_int(value - @meaning.amount_at(i)) }
  claim if succeeds {
    every i in 0..values.size { values[i] == (old values)[i] - @meaning.amount_at(i) }
  }

  claim if fails { values == old values }
  claim never panics

  entries = @entries()
  for k, Entry { position, value } in entries {
    invariant every i, held in values { fits_in_int(held - @meaning.amount_of_first(k, i)) }

    proof format.entry_is_alone(@meaning, k, k)
    proof format.entry_is_alone(@meaning, k, entries.size)
    if values[position].checked_sub(value) is none { fail Overflow { position } }
  }

  for k, Entry { position, value } in entries {
    invariant every i in 0..values.size {
      values[i] == (old values)[i] - @meaning.amount_of_first(k, i)
    }

    proof format.entry_is_alone(@meaning, k, k)
    proof format.entry_is_alone(@meaning, k, entries.size)
    values[position] -= value
  }
}

// Returns whether every sum fitted.
fn Contents.add_wrapping(self, edit values: [Int]) -> Bool {
  proved require @is_for(values.size)
  spec count = @positions.offsets.size

  claim has_added(values, old values, 0, @meaning, count)
  claim result == sums_fit(old values, 0, @meaning, count)
  claim never panics

  if @positions.offsets.size < min_shared_count { return @add_to_piece(edit values, 0) }
  length = pieces.length_for(values.size)
  var fitted = List.filled(pieces.count_for(values.size), true)
  parallel.each_index(fitted.size, k => {
    invariant (not fitted.has(false)) == every i in 0..min(k * length, values.size) {
      fits_in_int((old values)[i] + @meaning.amount_at(i))
    }

    fitted[k] = @add_to_piece(edit values.chunk_up_to(k, length), k * length)
  })

  not fitted.has(false)
}

fn Contents.add_to_piece(self, edit piece: [Int], start: Size) -> Bool {
  proved require @is_for(1 << 56), start + piece.size <= 1 << 56, start % section.full_length == 0
  proved require (start + piece.size) % section.full_length == 0 or @is_for(start + piece.size)
  spec count = @positions.offsets.size

  claim has_added(piece, old piece, start, @meaning, count)
  claim result == sums_fit(old piece, start, @meaning, count)
  claim never panics

  first = @positions.runs_before(start)
  end = @positions.runs_before(start + piece.size)
  runs = @positions.runs[first..end]
  var changes = List.filled(section.longest(runs) + lanes, 0), fitted = true
  proof others_add_nothing(piece, piece, start, @meaning, 0, @positions.end_of_runs(first))
  for r, run in runs {
    spec done = @positions.end_of_runs(first + r)

    invariant has_added(piece, old piece, start, @meaning, done)
    invariant fitted == sums_fit(old piece, start, @meaning, done)

    prove run == @positions.runs[first + r] and start <= run.start < start + piece.size
    @unpack(run, edit changes)
    next = runs[min(r + 1, runs.size - 1)]
    spec before = piece
    fitted &= add_run(edit piece[run.start - start..], @positions, run, next, changes)
    proof run_is_added(piece, before, old piece, start, self, first + r, changes)
  }

  proof others_add_nothing(piece, old piece, start, @meaning, @positions.end_of_runs(end), count)
  fitted
}

// Writes the values of a run's entries, and up to `lanes` more that mean nothing.
simd fn Contents.unpack(self, run: SectionRun, edit values: [Int]) {
  require run.end - run.first + lanes <= values.size
  proved require @is_for(1 << 56), run.end <= @positions.offsets.size

  claim every i in 0..run.end - run.first { values[i] == @meaning.values[run.first + i] }

  width = @scale.width + 1
  group = min(reader.max_peek_width / width, lanes)
  mask = (u64(1) << width) - 1
  for i in run.first..run.end by group {
    invariant every j in 0..min(i, run.end) - run.first {
      values[j] == @meaning.values[run.first + j]
    }

    word = low_bits.peek_at(@bytes, @codes_at + i * width)
    var row = [0; lanes]
    for k in 0..lanes {
      invariant every j in 0..min(k, min(group, run.end - i)) { row[j] == @meaning.values[i + j] }

      proof if k < group { code_is_in_word(@bytes, @codes_at, i, k, width) }
      row[k] = @scale.value_of((word >> ((k * width) & 63)) & mask)
    }

    values[i - run.first..][..lanes].copy_from(row)
  }
}

// Returns whether every sum fitted.
simd fn add_run(
  edit values: [Int],
  positions: Positions,
  run: SectionRun,
  next: SectionRun,
  changes: [Int],
) -> Bool {
  spec places = positions.offsets_in(run)
  proved require run.first <= run.end <= positions.offsets.size,
    section.are_rising(places, values.size)

  claim has_changed(values, old values, places, changes, places.size)
  claim result == every i, place in places { fits_in_int((old values)[place] + changes[i]) }

  offsets = positions.offsets_in(run)
  coming = positions.offsets_in(next)
  distance = next.start - run.start
  var fitted = true
  for i, change in changes[..offsets.size] {
    if i < coming.size { values.prefetch(distance + coming[i]) }
    edit value = values[offsets[i]]
    value = value.checked_add(change) else {
      fitted = false
      value +% change
    }
  }

  fitted
}
