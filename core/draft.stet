// A message that's being cut down to size. Its exact size is kept up to date as entries are
// dropped.

import parallel
import ./choice { Share }
import ./keys
import ./pieces
import ./section
import ./select { Found, Shortlist }
import ./wire

pub type Draft {
  pub readonly dimension: Size,
  piece_length: Size,
  pub readonly shares: List<Share>,
  pub readonly count: Size,
  pub readonly section_bits: Size,
}
  claim choice.are_for(@shares, @dimension) and @piece_length == pieces.length_for(@dimension)
  claim @count == choice.count_of(@shares) and @section_bits == choice.bits_of(@shares, @dimension)

pub spec fn Draft.has(self, position: Int) -> Bool { choice.have(@shares, @dimension, position) }

// Starts with the entries of the values' shortlist that have at least this key.
internal simd fn Draft.new(shortlist: Shortlist, least: u16, values: [Int]) -> Draft {
  proved require shortlist.is_for(values)

  claim result.dimension == values.size and result.count == shortlist.count_of(least)
  claim every position in 0..values.size {
    result.has(position) == shortlist.has(values, position, least)
  }

  claim never panics

  dimension = values.size
  shares = parallel.filled_by(shortlist.pieces.size, k => share_of(shortlist, k, least, values))
  proof choice.shares_are_bounded(shares, dimension)
  var count = 0, section_bits = 0
  for k, share in shares {
    invariant count == choice.count_of(shares[..k])
      and section_bits == choice.bits_of(shares[..k], dimension)
    invariant count == shortlist.pieces[..k].sum(found => found.count_of(least))

    count += share.positions.offsets.size
    section_bits += share.section_bits(dimension)
  }

  Draft { dimension, piece_length: pieces.length_for(dimension), shares, count, section_bits }
}

// Only the proof needs the values.
inline fn share_of(shortlist: Shortlist, k: Size, least: u16, _values: [Int]) -> Share {
  proved require shortlist.is_for(_values), k < shortlist.pieces.size
  spec found = shortlist.pieces[k]
  spec piece = pieces.piece_of(_values, k)
  spec start = pieces.start_of(_values.size, k)
  spec cutoff = shortlist.floor

  claim result.is_for(start, piece.size)
  claim result.count() == found.count_of(least) and result.count() == result.positions.offsets.size
  claim every at, value in piece {
    result.positions.has(at)
      == (cutoff.is_reached(start + at, value) and keys.key_of(value) >= least)
  }

  kept = shortlist.pieces[k].positions_from(least)
  proof select.kept_is_for(found, kept, piece, start, cutoff, least)
  share = Share(kept)
  prove every n in 0..share.tallies.size + 1 {
    share.tallies[..n].sum(tally => tally.count) == share.positions.end_of_runs(n)
  }

  share
}

// Removes an entry.
internal simd fn Draft.drop(edit self, position: Size) {
  proved require @has(position)

  claim @dimension == old @dimension and @count == old @count - 1
  claim every other in 0..@dimension {
    @has(other) == ((old self).has(other) and other != position)
  }

  claim never panics

  k = position / @piece_length
  proof unfold pieces.index_of(@dimension, position)
  proof pieces.are_in_order(@dimension, k)
  proof choice.shares_are_bounded(@shares, @dimension)
  spec (start, length) = (pieces.start_of(@dimension, k), pieces.size_of(@dimension, k))
  spec before = @shares[k]
  proof unfold before.is_for(start, length)
  prove position % @piece_length == position - start

  edit share = @shares[k]
  r = section.index_of(position % @piece_length)
  run = copy share.positions.runs[r]
  offsets = share.positions.offsets_in(run)
  at = offsets.partition_point(offset => run.start + offset < position)
  prove at < offsets.size and run.start + offsets[at] == position

  bits_before = wire.bits_of_section(share.tallies[r], run.start, @dimension)
  share.tallies[r].leave_out(offsets, at)
  share.positions.remove(r, at)
  bits = wire.bits_of_section(share.tallies[r], run.start, @dimension)
  proof choice.entry_is_dropped(share, before, start, length, @dimension, r, at)
  prove identical(@shares, (old @shares).with_item_at(k, @shares[k]))
  proof choice.shares_are_bounded(@shares, @dimension)
  @section_bits += bits - bits_before
  @count -= 1
}

pub fn Draft.into_shares(take self) -> List<Share> {
  claim identical(result, old @shares)

  take @shares
}
