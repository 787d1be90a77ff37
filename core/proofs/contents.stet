part of contents

// Whether the first `count` entries have been added to a piece that begins at `start`.
spec fn has_added(piece: [Int], before: [Int], start: Int, entries: Entries, count: Int) -> Bool {
  piece.size == before.size and every i in 0..piece.size {
    piece[i] == wrapped(before[i] + entries.amount_of_first(count, start + i))
  }
}

spec fn sums_fit(before: [Int], start: Int, entries: Entries, count: Int) -> Bool {
  every i in 0..before.size {
    fits_in_int(before[i] + entries.amount_of_first(count, start + i))
  }
}

// Whether the first `count` changes have been made at their offsets, and nothing else has changed.
spec fn has_changed(
  values: [Int],
  before: [Int],
  offsets: [u16],
  changes: [Int],
  count: Int,
) -> Bool {
  values.size == before.size
    and 0 <= count <= min(offsets.size, changes.size)
    and (every i in 0..count {
      offsets[i] < values.size and values[offsets[i]] == wrapped(before[offsets[i]] + changes[i])
    })
    and every at in 0..values.size {
      values[at] == before[at] or any i in 0..count { offsets[i] == at }
    }
}

// Entries that are outside a piece don't change it.
proof fn others_add_nothing(
  piece: [Int],
  before: [Int],
  start: Int,
  entries: Entries,
  from: Int,
  to: Int,
) {
  require 0 <= from <= to <= entries.positions.size
  require every i in from..to { not start <= entries.positions[i] < start + before.size }

  claim has_added(piece, before, start, entries, from)
    == has_added(piece, before, start, entries, to)
  claim sums_fit(before, start, entries, from) == sums_fit(before, start, entries, to)

  prove every i in 0..before.size {
    entries.amount_of_first(to, start + i) == entries.amount_of_first(from, start + i)
  } by {
    format.others_add_nothing(entries, from, to, start + i)
  }
}

proof fn run_is_added(
  piece: [Int],
  before: [Int],
  first: [Int],
  start: Int,
  found: Contents,
  r: Int,
  changes: [Int],
) {
  require found.is_for(1 << 56), 0 <= r < found.positions.runs.size

  spec run = found.positions.runs[r]
  spec entries = found.meaning
  spec offsets = found.positions.offsets[run.first..run.end]
  spec skipped = run.start - start

  require 0 <= skipped <= piece.size, piece.size == before.size
  require every value in first { fits_in_int(value) }
  require has_added(before, first, start, entries, run.first)
  require has_changed(piece[skipped..], before[skipped..], offsets, changes, offsets.size)
  require piece[..skipped] == before[..skipped]
  require every i in 0..offsets.size { changes[i] == entries.values[run.first + i] }

  claim has_added(piece, first, start, entries, run.end)
  claim sums_fit(first, start, entries, run.end)
    == (sums_fit(first, start, entries, run.first)
      and every i, offset in offsets { fits_in_int(before[skipped + offset] + changes[i]) })

  prove every i, offset in offsets {
    entries.amount_of_first(run.first, start + skipped + offset) == 0
      and entries.amount_of_first(run.end, start + skipped + offset) == changes[i]
  } by {
    format.entry_is_alone(entries, run.first + i, run.first)
    format.entry_is_alone(entries, run.first + i, run.end)
  }

  prove every at in 0..piece.size {
    (any offset in offsets { skipped + offset == at })
      or (piece[at] == before[at]
        and entries.amount_of_first(run.end, start + at)
          == entries.amount_of_first(run.first, start + at))
  } by {
    if every offset in offsets { skipped + offset != at } {
      format.others_add_nothing(entries, run.first, run.end, start + at)
    }
  }
}

// The word that's loaded for one code has the next few too.
proof fn code_is_in_word(body: [u8], codes_at: Int, index: Int, k: Int, width: Int) {
  require codes_at >= 0,
    index >= 0,
    width == format.scale_of(body).width + 1,
    0 <= k < reader.max_peek_width / width
  require body.size <= Size.max_items(), codes_at + index * width < 1 << 62

  spec word = low_bits.peek_at(body, codes_at + index * width)

  claim (word >> ((k * width) & 63)) & ((u64(1) << width) - 1)
    == format.code_at(body, codes_at, index + k)

  reader.peeked_word_matches(body, codes_at + index * width)
  low_bits.field_is_number(word, body, codes_at + index * width, k * width, width)
}
