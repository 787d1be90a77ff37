// The proof that `move_out` takes from the vector just what its message holds.

part of choice

// What stays in the vector of one value.
spec fn left_of(value: Int, is_chosen: Bool, scale: Scale) -> Int {
  if is_chosen and vector.fits_in_int(value) {
    value - rounded(value, scale.precision)
  } else {
    value
  }
}

spec fn joined(codes: [u64], count: Int) -> u64 {
  if 0 < count <= codes.size { joined(codes, count - 1) | codes[count - 1] } else { 0 }
}

// The first `count` codes, of which `taken` are wanted. The others only have higher bits.
proof fn first_codes_are_joined(codes: [u64], values: [Int], taken: Int, scale: Scale, count: Int) {
  spec width = scale.width + 1

  require codes.size == lanes, values.size == lanes, 0 <= count <= lanes
  require 0 < taken <= lanes, taken * width <= bits.max_put_width
  require every k in 0..taken { scale.fits(values[k]) }
  require every k, value in values {
    vector.fits_in_int(value) and codes[k] == scale.code_of(value) <<% min(k * width, 63)
  }

  claim field(joined(codes, count), min(count, taken) * width)
    == codes_of(values[..min(count, taken)], scale)
  claim if count <= taken { joined(codes, count) >> (count * width) == 0 }

  if count > 0 {
    first_codes_are_joined(codes, values, taken, scale, count - 1)
    word = joined(codes, count - 1)
    code = scale.code_of(values[count - 1])
    shift = min((count - 1) * width, 63)
    if count <= taken {
      unfold wire.code_bits(values[count - 1], scale)
      bits.fields_join(word, shift, code, width)
    } else {
      prove taken * width <= shift
    }
  }
}

proof fn codes_are_joined(codes: [u64], held: [Int], first: Int, taken: Int, scale: Scale) {
  spec width = scale.width + 1

  require codes.size == lanes, 0 <= first <= held.size - lanes
  require 0 < taken <= lanes, taken * width <= bits.max_put_width
  require every i in first..first + taken { scale.fits(held[i]) }
  require every k in 0..lanes {
    vector.fits_in_int(held[first + k])
      and codes[k] == scale.code_of(held[first + k]) <<% min(k * width, 63)
  }

  spec word = joined(codes, lanes) & ((u64(1) << (taken * width)) - 1)

  claim codes_of(held[..first + taken], scale)
    == codes_of(held[..first], scale) + field(word, taken * width)

  row = held[first..first + lanes]
  first_codes_are_joined(codes, row, taken, scale, lanes)
}

// Whether the first `count` offsets have been given their new values, and nothing else has changed.
spec fn has_scattered(
  values: [Int],
  before: [Int],
  offsets: [u16],
  left: [Int],
  count: Int,
) -> Bool {
  values.size == before.size
    and 0 <= count <= min(offsets.size, left.size)
    and (every i in 0..count { offsets[i] < values.size and values[offsets[i]] == left[i] })
    and every at in 0..values.size {
      values[at] == before[at] or any i in 0..count { offsets[i] == at }
    }
}

spec fn Share.fits(self, piece: [Int], scale: Scale) -> Bool {
  every at, value in piece { not @positions.has(at) or scale.fits(value) }
}

// What a message lists for one run.
spec fn Share.section_at(self, r: Int, piece: [Int], dimension: Int) -> Section {
  require 0 <= r < min(@tallies.size, @positions.runs.size)

  start = @positions.runs[r].start
  offsets = @positions.run_at(r)
  Section {
    start,
    offsets,
    coding: @tallies[r].coding(min(dimension - start, section.full_length)),
    held: offsets.map(offset => piece.get(r * section.full_length + offset) else 0),
  }
}

// Whether the sections list just the share's entries that are less than `end` into the piece.
spec fn Share.is_listed(self, sections: [Section], piece: [Int], start: Int, end: Int) -> Bool {
  positions = wire.positions_of(sections)
  held = wire.held_in(sections)
  held.size == positions.size
    and (every i, position in positions {
      @positions.has(position - start) and piece.get(position - start) == held[i]
    })
    and every at in 0..min(end, piece.size) { not @positions.has(at) or positions.has(start + at) }
}

// Whether the part has the share's first few runs. Its sizes are right even if the values don't fit
// the scale, since a parallel pass has to be safe whatever the other passes do.
spec fn Share.has_part(
  self,
  part: Part,
  piece: [Int],
  start: Int,
  dimension: Size,
  scale: Scale,
  runs: Int,
) -> Bool {
  opaque
  end = runs * section.full_length
  0 <= runs <= @tallies.size
    and (not @fits(piece, scale)
      or (part.is_for(dimension, scale)
        and wire.are_in_order(part.listed, start, start + min(end, piece.size), dimension, scale)
        and @is_listed(part.listed, piece, start, end)))
    and part.codes.size == part.count * (scale.width + 1)
    and part.count == @tallies[..runs].sum(tally => tally.count)
    and part.count <= @positions.end_of_runs(runs)
    and part.sections.size == @bits_of_first(runs, dimension)
}

proof fn nothing_is_moved(
  share: Share,
  part: Part,
  piece: [Int],
  start: Int,
  dimension: Size,
  scale: Scale,
) {
  require part.count == 0, part.listed.size == 0, part.sections.size == 0, part.codes.size == 0

  claim share.has_part(part, piece, start, dimension, scale, 0)
}

// What `Share.move_out` needs to know of its next run.
proof fn run_is_ready(
  share: Share,
  part: Part,
  piece: [Int],
  start: Int,
  dimension: Size,
  scale: Scale,
  r: Int,
) {
  require share.is_for(start, piece.size), 0 <= r < share.positions.runs.size
  require 0 <= start, start + piece.size <= dimension, start % section.full_length == 0
  require share.has_part(part, piece, start, dimension, scale, r)

  spec offsets = share.positions.run_at(r)

  claim share.positions.cover(start, piece.size) and share.is_tallied()
  claim part.count + offsets.size <= share.positions.runs[r].end
  claim part.codes.size == part.count * (scale.width + 1)
  claim every offset in offsets { share.positions.has(r * section.full_length + offset) }
  claim if offsets.size > 0 and share.fits(piece, scale) {
    share.section_at(r, piece, dimension).is_for(dimension, scale)
  }
}

proof fn run_is_skipped(
  share: Share,
  part: Part,
  piece: [Int],
  start: Int,
  dimension: Size,
  scale: Scale,
  r: Int,
) {
  require share.is_for(start, piece.size),
    0 <= r < share.positions.runs.size,
    share.positions.run_at(r).size == 0
  require share.has_part(part, piece, start, dimension, scale, r)

  claim share.has_part(part, piece, start, dimension, scale, r + 1)
}

proof fn run_is_moved(
  share: Share,
  part: Part,
  before: Part,
  piece: [Int],
  start: Int,
  dimension: Size,
  scale: Scale,
  r: Int,
) {
  require share.is_for(start, piece.size), 0 <= r < share.positions.runs.size
  require 0 <= start, start + piece.size <= dimension, start % section.full_length == 0
  require share.has_part(before, piece, start, dimension, scale, r), r < share.tallies.size

  spec last = share.section_at(r, piece, dimension)

  require last.offsets.size > 0,
    part.listed == before.listed + [last],
    part.count == before.count + last.offsets.size
  require part.sections.size
    == before.sections.size + wire.section_cost(share.tallies[r], last.start, dimension)
  require part.sections.bits()
    == before.sections.bits() + wire.section_bits(last.start, last.offsets, last.coding, dimension)
  require part.codes.size == before.codes.size + last.offsets.size * (scale.width + 1)
  require if share.fits(piece, scale) {
    part.codes.bits() == before.codes.bits() + codes_of(last.held, scale)
  }

  claim share.has_part(part, piece, start, dimension, scale, r + 1)

  run_is_ready(share, before, piece, start, dimension, scale, r)
  unfold share.has_part(before, piece, start, dimension, scale, r)
  unfold share.has_part(part, piece, start, dimension, scale, r + 1)
  if not share.fits(piece, scale) { return }
  wire.sections_join(before.listed, [last], dimension, scale)
  prove wire.positions_of([last]) == last.positions() and wire.held_in([last]) == last.held
  prove part.is_for(dimension, scale)
  first = r * section.full_length
  prove every at in first..min(first + section.full_length, piece.size) {
    not share.positions.has(at) or wire.positions_of(part.listed).has(start + at)
  } by {
    if last.offsets.find(u16(at - first)) is some(i) {
      prove wire.positions_of(part.listed)[before.count + i] == start + at
    }
  }

  prove share.is_listed(part.listed, piece, start, first + section.full_length)
}

proof fn run_is_subtracted(
  share: Share,
  piece: [Int],
  before: [Int],
  first: [Int],
  left: [Int],
  scale: Scale,
  r: Int,
) {
  spec skipped = r * section.full_length
  spec offsets = share.positions.run_at(r)

  require 0 <= skipped <= piece.size, piece.size == before.size, piece.size == first.size
  require section.are_rising(offsets, min(piece.size - skipped, section.full_length))
  require every at, value in first {
    before[at] == left_of(value, at < skipped and share.positions.has(at), scale)
  }

  require piece[..skipped] == before[..skipped]
  require has_scattered(piece[skipped..], before[skipped..], offsets, left, offsets.size)
  require every i, offset in offsets { left[i] == left_of(first[skipped + offset], true, scale) }

  claim every at, value in first {
    piece[at]
      == left_of(value, at < skipped + section.full_length and share.positions.has(at), scale)
  }
}

spec fn Choice.has_part(self, part: Part, k: Int, values: [Int]) -> Bool {
  require values.size <= pieces.max_dimension

  start = pieces.start_of(values.size, k)
  @shares.get(k) is some(share)
    and share.has_part(
      part,
      pieces.piece_of(values, k),
      start,
      values.size,
      @scale,
      share.tallies.size,
    )
}

// Whether the sections list just the chosen entries that come before `end`.
spec fn Choice.is_listed(self, sections: [Section], values: [Int], end: Int) -> Bool {
  require values.size <= pieces.max_dimension

  positions = wire.positions_of(sections)
  held = wire.held_in(sections)
  held.size == positions.size
    and (every i, position in positions {
      have(@shares, values.size, position) and values[position] == held[i]
    })
    and every position in 0..end {
      not have(@shares, values.size, position) or positions.has(position)
    }
}

proof fn piece_fits(chosen: Choice, values: [Int], k: Int) {
  require chosen.is_for(values), 0 <= k < chosen.shares.size

  claim chosen.shares[k].fits(pieces.piece_of(values, k), chosen.scale)
}

proof fn parts_have_all(chosen: Choice, parts: [Part], values: [Int], count: Int) {
  require chosen.is_for(values), parts.size == chosen.shares.size, 0 <= count <= parts.size
  require every k, part in parts { chosen.has_part(part, k, values) }

  spec all = wire.listed_in(parts[..count])
  spec end = pieces.start_of(values.size, count)

  claim every part in parts[..count] { part.is_for(values.size, chosen.scale) }
  claim wire.are_in_order(all, 0, end, values.size, chosen.scale)
    and chosen.is_listed(all, values, end)
  claim parts[..count].sum(part => part.count) == count_of(chosen.shares[..count])
  claim parts[..count].sum(part => part.sections.size)
    == bits_of(chosen.shares[..count], values.size)

  if count > 0 {
    k = count - 1
    share = chosen.shares[k]
    piece = pieces.piece_of(values, k)
    start = pieces.start_of(values.size, k)
    earlier = wire.listed_in(parts[..k])
    parts_have_all(chosen, parts, values, k)
    pieces.are_in_order(values.size, k)
    piece_fits(chosen, values, k)
    unfold share.is_for(start, piece.size)
    unfold share.has_part(parts[k], piece, start, values.size, chosen.scale, share.tallies.size)
    wire.sections_join(earlier, parts[k].listed, values.size, chosen.scale)
  }
}

proof fn message_has_chosen(chosen: Choice, message: [u8], sections: [Section], values: [Int]) {
  require values.size <= pieces.max_dimension, chosen.is_listed(sections, values, values.size)
  require wire.reads_as(message, sections, chosen.scale.precision)

  claim every position, value in values {
    amount_in(message, position)
      == value - left_of(value, have(chosen.shares, values.size, position), chosen.scale)
  } by {
    if format.entries_in(message) is some(found) {
      if found.positions.find(position) is some(i) {
        format.entry_is_alone(found, i, found.positions.size)
      } else {
        format.others_add_nothing(found, 0, found.positions.size, position)
      }
    }
  }
}
