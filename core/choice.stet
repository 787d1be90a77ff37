// The entries that have been chosen for a message, and how they're moved out of the vector into it.

import parallel
import ./pieces
import ./rounding { rounded }
import ./scale { Scale }
import ./section { Positions, Tally }
import ./wire { Header, Part }

// There's a share for each of the vector's pieces.
pub data Choice { shares: List<Share>, scale: Scale }

// What's chosen from one piece. Each run has a tally, and may be empty.
pub data Share { positions: Positions, tallies: List<Tally> }

pub simd fn Share.new(take positions: Positions) -> Share {
  Share { tallies: positions.runs.map(run => Tally.of(positions.offsets_in(run))), positions }
}

pub fn Choice.positions(self) -> List<Size> { @shares.flat_map(share => share.positions.list()) }

// Subtracts the chosen entries, rounded, from the values, and returns the message that holds them.
pub fn Choice.move_out(self, edit values: [Int], header: Header) -> List<u8> {
  length = pieces.length_for(values.size)
  var parts = List.filled(@shares.size, Part {})
  parallel.each_index(parts.size, k => {
    piece_start = k * length
    parts[k] = @shares[k].move_out(edit values.chunk_up_to(k, length), piece_start, header, @scale)
  })

  wire.encode(header, @scale, parts)
}

simd fn Share.move_out(self, edit piece: [Int], start: Size, header: Header, scale: Scale) -> Part {
  var part = Part {}
  part.codes.reserve(@positions.offsets.size * (scale.width + 1))
  runs = @positions.runs
  for r, run in runs {
    offsets = @positions.offsets_in(run)
    if offsets.is_empty() { continue }
    part.add_section(run.start, offsets, @tallies[r], header.dimension)

    edit values = piece[run.start - start..]
    next = runs[min(r + 1, runs.size - 1)]
    coming = @positions.offsets_in(next)
    distance = next.start - run.start
    part.codes.put_each(offsets.size, scale.width + 1, i => {
      if i < coming.size { values.prefetch(distance + coming[i]) }
      value = values[offsets[i]]
      values[offsets[i]] = value -% rounded(value, scale.precision)
      scale.code_of(value)
    })
  }

  part
}
