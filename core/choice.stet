// The entries that have been chosen for a message, and how they're moved out of the vector into it.

import parallel
import ./bits { Writer, field }
import ./format { amount_in }
import ./pieces
import ./rounding { rounded }
import ./scale { Scale, lanes }
import ./section { Positions, Tally }
import ./vector
import ./wire { Header, Part, Section, codes_of }

part proofs/choice, proofs/moving

// There's a share for each of the vector's pieces.
pub data Choice { shares: List<Share>, scale: Scale }

// What's chosen from one piece. Each run has a tally, and may be empty.
pub data Share { positions: Positions, tallies: List<Tally> }

// Whether it has some of these values, and has a code for each of those.
pub spec fn Choice.is_for(self, values: [Int]) -> Bool {
  values.size <= pieces.max_dimension
    and are_for(@shares, values.size)
    and count_of(@shares) > 0
    and every position, value in values {
      not have(@shares, values.size, position) or @scale.fits(value)
    }
}

// Whether no value that's left out is larger than one that's chosen.
pub spec fn Choice.has_largest(self, values: [Int]) -> Bool {
  values.size <= pieces.max_dimension and every chosen, a in values {
    every other, b in values {
      if have(@shares, values.size, chosen) and not have(@shares, values.size, other) {
        max(b, -b) <= max(a, -a)
      }
    }
  }
}

// How many bytes its message takes.
pub spec fn Choice.size(self, header: Header) -> Int {
  wire.size_of(header, count_of(@shares), bits_of(@shares, header.dimension), @scale.width)
}

// Whether there's a share for each piece of a vector this long.
pub spec fn are_for(shares: [Share], dimension: Size) -> Bool {
  dimension <= pieces.max_dimension
    and shares.size == pieces.count_for(dimension)
    and every k, share in shares {
      share.is_for(pieces.start_of(dimension, k), pieces.size_of(dimension, k))
    }
}

pub spec fn Share.is_for(self, start: Int, length: Int) -> Bool {
  opaque
  @positions.cover(start, length) and @is_tallied()
}

pub spec fn Share.is_tallied(self) -> Bool {
  @tallies.size == @positions.runs.size
    and every r, tally in @tallies { tally.is_for(@positions.run_at(r)) }
}

// Whether the shares of a vector this long have a position.
pub spec fn have(shares: [Share], dimension: Size, position: Int) -> Bool {
  k = pieces.index_of(dimension, position)
  0 <= position < dimension
    and shares.get(k) is some(share)
    and share.positions.has(position - pieces.start_of(dimension, k))
}

// How many entries the shares have.
pub spec fn count_of(shares: [Share]) -> Int { shares.sum(share => share.count()) }

pub spec fn Share.count(self) -> Int { @tallies.sum(tally => tally.count) }

// How many bits their sections take.
pub spec fn bits_of(shares: [Share], dimension: Size) -> Int {
  shares.sum(share => share.bits(dimension))
}

pub spec fn Share.bits(self, dimension: Size) -> Int { @bits_of_first(@tallies.size, dimension) }

pub spec fn Share.bits_of_first(self, count: Int, dimension: Size) -> Int {
  if not 0 < count <= min(@tallies.size, @positions.runs.size) { return 0 }
  last = wire.section_cost(@tallies[count - 1], @positions.runs[count - 1].start, dimension)
  @bits_of_first(count - 1, dimension) + last
}

internal simd fn Share.new(take positions: Positions) -> Share {
  proved require every r, run in positions.runs {
    run.first <= run.end <= positions.offsets.size
      and section.are_rising(positions.run_at(r), section.full_length)
  }

  claim result.positions == old positions and result.is_tallied()
  claim never panics

  tallies =
    List.filled_by(positions.runs.size, r => Tally.of(positions.offsets_in(positions.runs[r])))
  Share { tallies, positions }
}

internal simd fn Share.section_bits(self, dimension: Size) -> Size {
  proved require @has_sections_in(dimension)

  claim result == @bits(dimension)
  claim never panics

  var sum = 0
  for r, tally in @tallies {
    sum += wire.bits_of_section(tally, @positions.runs[r].start, dimension)
  }

  sum
}

// Subtracts the chosen entries, rounded, from the values, and returns the message that holds them.
internal fn Choice.move_out(self, edit values: [Int], header: Header) -> List<u8> {
  proved require @is_for(values), header.dimension == values.size

  claim header.is_on(result)
    and format.entries_in(result) is not none
    and result.size == @size(header)
  claim every i, value in old values {
    amount_in(result, i)
        == if have(@shares, values.size, i) { rounded(value, @scale.precision) } else { 0 }
      and values[i] == value - amount_in(result, i)
  }

  claim never panics
  claim terminates

  proof shares_are_bounded(@shares, values.size)
  length = pieces.length_for(values.size)
  var parts = List.filled(@shares.size, Part {})
  parallel.each_index(parts.size, k => {
    invariant every i, value in old values {
      values[i]
        == if i < k * length {
          left_of(value, have(@shares, values.size, i), @scale)
        } else {
          value
        }
    }

    piece_start = k * length
    parts[k] = @shares[k].move_out(edit values.chunk_up_to(k, length), piece_start, header, @scale)
  })

  proof parts_have_all(self, parts, old values, parts.size)
  message = wire.encode(header, @scale, parts)
  proof message_has_chosen(self, message, wire.listed_in(parts), old values)
  message
}

fn Share.move_out(self, edit piece: [Int], start: Size, header: Header, scale: Scale) -> Part {
  proved require @is_for(start, piece.size), start % section.full_length == 0
  proved require start + piece.size <= header.dimension <= pieces.max_dimension

  claim @has_part(result, old piece, start, header.dimension, scale, @tallies.size)
  claim every at, value in old piece { piece[at] == left_of(value, @positions.has(at), scale) }
  claim never panics
  claim terminates

  proof share_is_bounded(self, start, piece.size, header.dimension)
  var part = Part {}
  part.codes.reserve(@positions.offsets.size * (scale.width + 1))
  part.sections.reserve(@section_bits(header.dimension))
  runs = @positions.runs
  var held = List.filled(section.longest(runs) + lanes, 0), left = copy held
  proof nothing_is_moved(self, part, piece, start, header.dimension, scale)
  for r, run in runs {
    invariant @has_part(part, old piece, start, header.dimension, scale, r)
    invariant part.codes.has_room((@positions.offsets.size - part.count) * (scale.width + 1))
    invariant every at, value in old piece {
      piece[at] == left_of(value, at < r * section.full_length and @positions.has(at), scale)
    }

    spec before = part
    proof run_is_ready(self, part, old piece, start, header.dimension, scale, r)
    offsets = @positions.offsets_in(run)
    if offsets.is_empty() {
      proof run_is_skipped(self, part, old piece, start, header.dimension, scale, r)
      continue
    }

    part.add_section(run.start, offsets, @tallies[r], header.dimension)

    spec piece_before = piece
    edit values = piece[run.start - start..]
    next = runs[min(r + 1, runs.size - 1)]
    gather(values, offsets, edit held, next.start - run.start, @positions.offsets_in(next))
    spec listed = @section_at(r, old piece, header.dimension)
    prove held[..offsets.size + lanes][..offsets.size] == listed.held
    prove 0
      <= offsets.size * (scale.width + 1)
      <= (@positions.offsets.size - before.count) * (scale.width + 1)
    write_codes(edit part.codes, held[..offsets.size + lanes], edit left, scale)
    scatter(edit values, offsets, left)
    part.listed = proof_only(part.listed + [listed])
    proof run_is_moved(self, part, before, old piece, start, header.dimension, scale, r)
    proof run_is_subtracted(self, piece, piece_before, old piece, left, scale, r)
  }

  part
}

// Copies the values at the offsets, and prefetches those of the run that's `distance` further on.
simd fn gather(values: [Int], offsets: [u16], edit held: [Int], distance: Size, coming: [u16]) {
  require offsets.size <= held.size
  proved require section.are_rising(offsets, values.size)

  claim every i, offset in offsets { held[i] == values[offset] }

  for i, offset in offsets {
    if i < coming.size { values.prefetch(distance + coming[i]) }
    held[i] = values[offset]
  }
}

simd fn scatter(edit values: [Int], offsets: [u16], left: [Int]) {
  require offsets.size <= left.size
  proved require section.are_rising(offsets, values.size)

  claim has_scattered(values, old values, offsets, left, offsets.size)

  for i, offset in offsets { values[offset] = left[i] }
}

// Writes the code of each held value, and stores what its rounding leaves. The last `lanes` of them
// are only padding.
simd fn write_codes(edit writer: Writer, held: [Int], edit left: [Int], scale: Scale) {
  require lanes <= held.size <= left.size
  spec chosen = held[..held.size - lanes]
  spec all_fit = every value in held[..held.size - lanes] { scale.fits(value) }
  proved require writer.has_room(chosen.size * (scale.width + 1))

  claim if all_fit {
    writer.bits() == (old writer).bits() + codes_of(chosen, scale)
  }

  claim writer.size == old writer.size + chosen.size * (scale.width + 1)
  claim writer.capacity() == (old writer).capacity()
  claim every i, value in chosen { left[i] == left_of(value, true, scale) }
  claim never panics

  width = scale.width + 1
  count = held.size - lanes
  group = min(bits.max_put_width / width, lanes)
  var last = writer.last_byte()
  for first in 0..count by group {
    invariant writer.size == old writer.size + first * width

    var row = [0; lanes], codes = [u64(0); lanes]
    row.copy_from(held[first..first + lanes])
    for k in 0..lanes {
      codes[k] = scale.code_of(row[k]) <<% min(k * width, 63)
      row[k] = row[k] -% rounded(row[k], scale.precision)
    }

    left[first..first + lanes].copy_from(row)
    taken = min(group, count - first)
    word = join_codes(codes, taken * width)
    proof if all_fit { codes_are_joined(codes, held, first, taken, scale) }
    writer.put_reserved(edit last, word, taken * width)
  }
}

// Joins codes that are each in their place, and keeps the first `width` bits.
inline fn join_codes(codes: [u64; lanes], width: bits.Width) -> u64 {
  claim result == joined(codes, lanes) & ((u64(1) << width) - 1) and result >> width == 0

  var word = u64(0)
  for k in 0..lanes { word |= codes[k] }

  word & ((u64(1) << width) - 1)
}
