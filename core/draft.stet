// A message that's being cut down to size. Its exact size is kept up to date as entries are
// dropped.

import parallel
import ./choice { Share }
import ./pieces
import ./section
import ./select { Shortlist }
import ./wire

pub type Draft {
  dimension: Size,
  piece_length: Size,
  pub readonly shares: List<Share>,
  pub readonly count: Size,
  pub readonly section_bits: Size,
}

// Starts with the shortlist's entries that have at least this key.
pub simd fn Draft.new(shortlist: Shortlist, least: u16, dimension: Size) -> Draft {
  shares = parallel.map(shortlist.pieces, found => Share(found.positions_from(least)))
  count = shares.sum(share => share.positions.offsets.size)
  section_bits = shares.sum(share => share.section_bits(dimension))
  Draft { dimension, piece_length: pieces.length_for(dimension), shares, count, section_bits }
}

// Removes an entry, which joins the gaps on either side of it.
pub simd fn Draft.drop(edit self, position: Size) {
  edit share = @shares[position / @piece_length]
  index = section.index_of(position % @piece_length)
  run = copy share.positions.runs[index]
  edit offsets = share.positions.offsets[run.first..run.end]
  offset = position - run.start
  at = offsets.partition_point(other => other < offset)
  previous = if at == 0 { -1 } else { Int(offsets[at - 1]) }

  edit tally = share.tallies[index]
  @section_bits -= wire.bits_of_section(tally, run.start, @dimension)
  tally.remove_gap(offset - previous - 1)
  if offsets.get(at + 1) is some(next) {
    tally.remove_gap(next - offset - 1)
    tally.add_gap(next - previous - 1)
  }

  @section_bits += wire.bits_of_section(tally, run.start, @dimension)

  offsets.copy_items(at + 1, at, offsets.size - at - 1)
  share.positions.runs[index].end -= 1
  @count -= 1
}

pub fn Draft.into_shares(take self) -> List<Share> { take @shares }
