// The entries of a message that has been read and checked, and how they're added to a vector. The
// values stay in the message's own bytes until they're added.

import parallel
import cursor/low_bits
import ./format { Entries, are_rising }
import ./pieces
import ./reader
import ./scale { Scale, lanes }
import ./section { Positions, Run }
import ./vector { Entry, Overflow, overflow_flag }

// Fewer entries than this are added before another thread could wake up.
const min_shared_count = 8192

// The first value's code is at the bit `codes_at` of `bytes`.
pub data Contents {
  positions: Positions,
  scale: Scale,
  bytes: [u8],
  codes_at: Size,
  meaning: ProofOnly<Entries>,
}

// Whether the other fields hold just the entries in `meaning`, and those fit a vector this long.
pub spec fn Contents.is_for(self, dimension: Int) -> Bool {
  @positions.are_just(@meaning.positions)
    and are_rising(@meaning.positions, 0, dimension)
    and dimension <= 1 << 56
    and @scale == format.scale_of(@bytes)
    and @codes_at <= 8 * @bytes.size
    and every i, value in @meaning.values {
      value == @scale.value_of(format.code_at(@bytes, @codes_at, i))
    }
}

pub inline fn Contents.code(self, index: Size) -> u64 {
  claim if @scale == format.scale_of(@bytes) { result == format.code_at(@bytes, @codes_at, index) }

  proof unfold format.code_at(@bytes, @codes_at, index)
  width = @scale.width + 1
  reader.field_at(@bytes, @codes_at + index * width, width)
}

// Returns the entries, in order of position.
pub fn Contents.entries(self) -> List<Entry> {
  proved require @is_for(1 << 56)

  claim are_listed(result, @meaning) and result.size == @meaning.positions.size
  claim never panics

  var entries = List<Entry>()
  for r, run in @positions.runs {
    invariant are_listed(entries, @meaning) and entries.size == @positions.end_of_runs(r)

    for i in run.first..run.end {
      invariant are_listed(entries, @meaning) and entries.size == i

      position = run.start + @positions.offsets[i]
      entries.push(Entry { position, value: @scale.value_of(@code(i)) })
    }
  }

  entries
}

// Whether the list has the first few of the entries.
pub spec fn are_listed(list: [Entry], all: Entries) -> Bool {
  list.size <= all.positions.size and every i, entry in list {
    entry.position == all.positions[i] and entry.value == all.values[i]
  }
}

// Overflow is rare, so this makes one pass, and undoes it if it has to.
pub fn Contents.add_to(self, edit values: [Int]) fails Overflow {
  proved require @is_for(values.size)

  claim never panics
  tested claim if succeeds {
    every i in 0..values.size { values[i] == (old values)[i] + @meaning.amount_at(i) }
  }

  tested claim if fails { values == old values }

  if @add_wrapping(edit values) { return }
  var first: Size = 0
  for Entry { position, value } in reverse @entries() {
    values[position] = values[position] -% value
    if overflow_flag(values[position], value) < 0 { first = position }
  }

  fail Overflow { position: first }
}

// Returns whether every sum fitted.
fn Contents.add_wrapping(self, edit values: [Int]) -> Bool {
  proved require @is_for(values.size)

  claim never panics

  if @positions.offsets.size < min_shared_count { return @add_to_piece(edit values, 0) }
  length = pieces.length_for(values.size)
  var fitted = List.filled(pieces.count_for(values.size), true)
  parallel.each_index(fitted.size, k => {
    fitted[k] = @add_to_piece(edit values.chunk_up_to(k, length), k * length)
  })

  not fitted.has(false)
}

fn Contents.add_to_piece(self, edit piece: [Int], start: Size) -> Bool {
  proved require @is_for(1 << 56), start + piece.size <= 1 << 56
  proved require (start + piece.size) % section.full_length == 0 or @is_for(start + piece.size)

  claim never panics

  runs = @positions.runs[@positions.runs_before(start)..@positions.runs_before(start + piece.size)]
  var changes = List.filled(section.longest(runs) + lanes, 0), fitted = true
  for r, run in runs {
    @unpack(run, edit changes)
    next = runs[min(r + 1, runs.size - 1)]
    fitted &= add_run(edit piece[run.start - start..], @positions, run, next, changes)
  }

  fitted
}

// Writes the values of a run's entries, and up to `lanes` more that mean nothing.
simd fn Contents.unpack(self, run: Run, edit values: [Int]) {
  require run.end - run.first + lanes <= values.size

  width = @scale.width + 1
  group = min(57 / width, lanes)
  mask = (u64(1) << width) - 1
  for i in run.first..run.end by group {
    word = low_bits.peek_at(@bytes, @codes_at + i * width)
    var row = [0; lanes]
    for k in 0..lanes {
      row[k] = @scale.value_of((word >> ((k * width) & 63)) & mask)
    }

    values[i - run.first..][..lanes].copy_from(row)
  }
}

// Returns whether every sum fitted.
simd fn add_run(
  edit values: [Int],
  positions: Positions,
  run: Run,
  next: Run,
  changes: [Int],
) -> Bool {
  offsets = positions.offsets_in(run)
  coming = positions.offsets_in(next)
  distance = next.start - run.start
  var fitted = true
  for i, change in changes[..offsets.size] {
    if i < coming.size { values.prefetch(distance + coming[i]) }
    edit value = values[offsets[i]]
    value = value.checked_add(change) else {
      fitted = false
      value +% change
    }
  }

  fitted
}
