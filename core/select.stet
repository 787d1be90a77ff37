// Makes a shortlist of a vector's largest entries, in one vectorized pass on all cores.
//
// Reading a long vector takes far longer than testing it, so the pass can add an update as it goes.

import parallel
import ./floor { Floor }
import ./keys { Bound }
import ./pieces
import ./rounding { magnitude }
import ./section { Positions, Run }
import ./vector { Overflow, all_fit, are_clear, block_length, fits_in_int }

// All of a vector's entries that reach a floor, with a Found for each of its pieces.
pub data Shortlist { floor: Floor, pieces: List<Found> }

// Each section has a run, even if it's empty, and each offset has a key.
pub data Found { positions: Positions = Positions {}, keys: List<u16> = [], most: u64 = 0 }

// An entry, with its magnitude less 1, which always fits in an Int.
pub data Candidate { position: Size, order: Int }

pub fn shortlist(values: [Int], cutoff: Floor) -> Shortlist {
  length = pieces.length_for(values.size)
  found = parallel.filled_by(pieces.count_for(values.size), k => {
    scan(values.chunk_up_to(k, length), k * length, cutoff)
  })

  Shortlist { floor: cutoff, pieces: found }
}

pub spec fn is_current(ready: Shortlist?, values: [Int]) -> Bool {
  if ready is some(made) { made == shortlist(values, made.floor) } else { true }
}

// Adds an update as `vector.add_dense` does, and returns the shortlist of the sums.
pub fn add_and_shortlist(edit values: [Int], update: [Int], cutoff: Floor) -> Shortlist
    fails Overflow {
  require update.size == values.size

  claim succeeds == all_fit(old values, update)
  claim if succeeds {
    every i in 0..values.size { values[i] == (old values)[i] + update[i] }
  }

  claim if fails { values == old values }
  tested claim if succeeds { result == shortlist(values, cutoff) }

  length = pieces.length_for(values.size)
  var found = List.filled(pieces.count_for(values.size), Found {})
  var fitted = List.filled(found.size, true)
  parallel.each_index(found.size, k => {
    invariant every i in 0..values.size {
      values[i] == if i < k * length { (old values)[i] +% update[i] } else { (old values)[i] }
    }

    invariant (not fitted.has(false))
      == every i in 0..min(k * length, values.size) { fits_in_int((old values)[i] + update[i]) }

    changes = update.chunk_up_to(k, length)
    (found[k], fitted[k]) =
      add_and_scan(edit values.chunk_up_to(k, length), changes, k * length, cutoff)
  })

  if fitted.has(false) { fail vector.undo(edit values, update) }
  Shortlist { floor: cutoff, pieces: found }
}

simd fn scan(piece: [Int], piece_start: Size, cutoff: Floor) -> Found {
  var found = Found {}, offsets = scratch_for(piece.size)
  sections = piece.size.ceil_div(section.full_length)
  for index in 0..sections {
    start = index * section.full_length
    values = piece[start..].first_items(section.full_length)
    bound = cutoff.most_left_out(piece_start + start)
    var count: Size = 0
    for block in 0..values.size / block_length {
      hits = hits_in(values.chunk(block, block_length), bound)
      list_hits(hits, block * block_length, edit offsets, edit count)
    }

    list_last_hits(values, bound, edit offsets, edit count)
    found.add_run(piece_start + start, values, offsets[..count], sections - index)
  }

  found
}

// Also returns whether every sum fitted.
simd fn add_and_scan(
  edit piece: [Int],
  update: [Int],
  piece_start: Size,
  cutoff: Floor,
) -> (Found, Bool) {
  require update.size == piece.size

  claim result.1 == all_fit(old piece, update)
  claim every i in 0..piece.size { piece[i] == (old piece)[i] +% update[i] }

  var found = Found {}, offsets = scratch_for(piece.size), flags = [0; 8]
  blocks_end = piece.size / block_length * block_length
  rest_fitted = vector.add_wrapping(edit piece[blocks_end..], update[blocks_end..])
  sections = piece.size.ceil_div(section.full_length)
  for index in 0..sections {
    invariant are_clear(flags) == every i in 0..min(index * section.full_length, blocks_end) {
      fits_in_int((old piece)[i] + update[i])
    }

    start = index * section.full_length
    length = section.length_from(start, piece.size)
    bound = cutoff.most_left_out(piece_start + start)
    var count: Size = 0
    for block in 0..length / block_length {
      invariant every i in 0..piece.size {
        piece[i]
          == if start + block * block_length <= i < blocks_end {
            (old piece)[i]
          } else {
            (old piece)[i] +% update[i]
          }
      }

      invariant are_clear(flags) == every i in 0..min(start + block * block_length, blocks_end) {
        fits_in_int((old piece)[i] + update[i])
      }

      offset = block * block_length
      vector.add_block(edit piece, update, start + offset, edit flags)
      hits = hits_in(piece[start + offset..][..block_length], bound)
      list_hits(hits, offset, edit offsets, edit count)
    }

    values = piece[start..][..length]
    list_last_hits(values, bound, edit offsets, edit count)
    found.add_run(piece_start + start, values, offsets[..count], sections - index)
  }

  (found, rest_fitted and flags.all(flag => flag >= 0))
}

// Returns room for one section's offsets, and for what `list_hits` writes past them.
fn scratch_for(piece_length: Size) -> List<u16> {
  List.filled(min(piece_length, section.full_length) + 16, 0)
}

// Returns a bit for each value whose magnitude is over the bound.
inline fn hits_in(block: [Int], bound: u64) -> u64 {
  require block.size == block_length

  // Adding the bound moves the values that are left out to the range from 0 to twice the bound.
  span = bound.saturating_add(bound)
  var hits = u64(0)
  for row in 0..8 {
    var row_hits = u64(0)
    for k in 0..8 {
      row_hits |= if u64.wrap(block[8 * row + k]) +% bound > span { u64(1) << k } else { 0 }
    }

    hits |= row_hits <<% (8 * row)
  }

  hits
}

// Appends the offsets of the bits that are set. Their number can't be predicted, so this writes
// several at a time, whether or not there are that many.
inline fn list_hits(hits: u64, start: Size, edit offsets: [u16], edit count: Size) {
  var rest = hits, at: Int = count
  count += hits.count_ones()
  for edit offset in offsets[at..][..4] {
    offset = u16.wrap(start + rest.trailing_zeros())
    rest &= rest -% 1
  }

  while rest != 0 {
    for edit offset in offsets[at + 4..][..12] {
      offset = u16.wrap(start + rest.trailing_zeros())
      rest &= rest -% 1
    }

    at += 12
  }
}

// Does the same for the values after the last whole block.
inline fn list_last_hits(values: [Int], bound: u64, edit offsets: [u16], edit count: Size) {
  for offset in values.size / block_length * block_length..values.size {
    offsets[count] = u16(offset)
    count += Int(magnitude(values[offset]) > bound)
  }
}

// `sections` counts this section and those after it in the piece.
simd fn Found.add_run(edit self, start: Size, values: [Int], offsets: [u16], sections: Size) {
  first = @keys.size
  if first == 0 {
    // The piece's other sections probably have about as many.
    likely = sections * (offsets.size + offsets.size / 8)
    @positions.offsets.reserve(likely)
    @keys.reserve(likely + block_length)
  }

  @positions.runs.push(Run { start, first, end: first + offsets.size })
  @positions.offsets.extend(offsets)
  var batch = [0; block_length], most = [u64(0); 8]
  for some_offsets in offsets.chunks(block_length) {
    // In a short batch, the other values are zeros or have been seen already.
    for i, offset in some_offsets { batch[i] = values[offset] }
    var new_keys = [u16(0); block_length]
    for k in 0..block_length { new_keys[k] = keys.of(batch[k]) }
    for row in 0..8 {
      for k in 0..8 { most[k] = max(most[k], magnitude(batch[8 * row + k])) }
    }

    @keys.extend(new_keys)
  }

  @keys.truncate(first + offsets.size)
  for size in most { @most = max(@most, size) }
}

// Whether it has every entry that isn't zero.
pub fn Shortlist.is_complete(self) -> Bool { @floor == floor.lowest }

// Returns the largest magnitude, or 0 if the shortlist is empty.
pub fn Shortlist.most(self) -> u64 { @pieces.max_by(found => found.most)?.most else 0 }

pub fn Shortlist.count(self) -> Size { @pieces.sum(found => found.keys.size) }

// Returns how many entries have at least this key.
pub fn Shortlist.count_from(self, least: Bound) -> Size {
  @pieces.sum(found => keys.count_from(found.keys, least))
}

// Returns the positions of the entries that have at least this key.
pub simd fn Found.positions_from(self, least: u16) -> Positions {
  var offsets = List.filled(keys.count_from(@keys, least) + 1, u16(0)), runs = copy @positions.runs
  var kept = 0
  for edit run in runs {
    from = @positions.offsets_in(run)
    run_keys = @keys[run.first..][..from.size]
    run.first = kept
    for i, offset in from {
      offsets[kept] = offset
      kept += Int(run_keys[i] >= least)
    }

    run.end = kept
  }

  offsets.truncate(kept)
  Positions { runs, offsets }
}

// Returns the entries with keys from `low` to `high`, smallest first. Of a tie, the last is first.
pub simd fn Shortlist.smallest_first(self, values: [Int], low: u16, high: u16) -> List<Candidate> {
  var candidates = List<Candidate>()
  for found in @pieces {
    var run = 0
    for i in keys.indexes_between(found.keys, low, high) {
      while found.positions.runs[run].end <= i { run += 1 }
      position = found.positions.runs[run].start + found.positions.offsets[i]
      values.prefetch(position)
      candidates.push(Candidate { position, order: 0 })
    }
  }

  for edit candidate in candidates {
    candidate.order = Int(magnitude(values[candidate.position]) - 1)
  }

  candidates.reverse()
  candidates.sort_by_int(candidate => candidate.order)  // This is a stable radix sort.
  candidates
}
