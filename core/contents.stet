// The entries of a message that has been read and checked, and how they're added to a vector. The
// values stay in the message's own bytes until they're added.

import parallel
import cursor/low_bits
import ./pieces
import ./scale { Scale }
import ./section { Positions }
import ./vector { Entry, Overflow, amount_at, overflow_flag }

// Fewer entries than this are added before another thread could wake up.
const min_shared_count = 8192

// The first value's code is at the bit `codes_at` of `bytes`.
pub data Contents { positions: Positions, scale: Scale, bytes: [u8], codes_at: Size }

pub inline fn Contents.code(self, index: Size) -> u32 {
  width = @scale.width + 1
  u32.wrap(low_bits.peek_at(@bytes, @codes_at + index * width) & ((u64(1) << width) - 1))
}

// Returns the entries, in order of position.
pub fn Contents.entries(self) -> List<Entry> {
  var entries = List<Entry>()
  for run in @positions.runs {
    for i in run.first..run.end {
      position = run.start + @positions.offsets[i]
      entries.push(Entry { position, value: @scale.value_of(@code(i)) })
    }
  }

  entries
}

// Overflow is rare, so this makes one pass, and undoes it if it has to.
pub fn Contents.add_to(self, edit values: [Int]) fails Overflow {
  require @positions.are_in_order(values.size)

  tested claim if succeeds {
    every i in 0..values.size { values[i] == (old values)[i] + amount_at(@entries(), i) }
  }

  tested claim if fails { values == old values }

  if @add_wrapping(edit values) { return }
  var first: Size = 0
  for Entry { position, value } in reverse @entries() {
    values[position] = values[position] -% value
    if overflow_flag(values[position], value) < 0 { first = position }
  }

  fail Overflow { position: first }
}

// Returns whether every sum fitted.
fn Contents.add_wrapping(self, edit values: [Int]) -> Bool {
  if @positions.offsets.size < min_shared_count { return @add_to_piece(edit values, 0) }
  length = pieces.length_for(values.size)
  var fitted = List.filled(pieces.count_for(values.size), true)
  parallel.each_index(fitted.size, k => {
    fitted[k] = @add_to_piece(edit values.chunk_up_to(k, length), k * length)
  })

  not fitted.has(false)
}

simd fn Contents.add_to_piece(self, edit piece: [Int], start: Size) -> Bool {
  runs = @positions.runs_between(start, start + piece.size)
  var flags = 0
  for r, run in runs {
    edit values = piece[run.start - start..]
    next = runs[min(r + 1, runs.size - 1)]
    coming = @positions.offsets_in(next)
    distance = next.start - run.start
    for i, offset in @positions.offsets_in(run) {
      if i < coming.size { values.prefetch(distance + coming[i]) }
      value = @scale.value_of(@code(run.first + i))
      flags |= overflow_flag(values[offset], value)
      values[offset] = values[offset] +% value
    }
  }

  flags >= 0
}
