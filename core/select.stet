// Makes a shortlist of a vector's largest entries, in one vectorized pass on all cores.
//
// Reading a long vector takes far longer than testing it, so the pass can add an update as it goes.

import parallel
import ./floor { Floor }
import ./format
import ./keys { Bound }
import ./pieces
import ./rounding { magnitude }
import ./section { Positions, SectionRun }
import ./vector { Overflow, all_fit, are_clear, block_length, fits_in_int }

part proofs/select

// All of a vector's entries that reach a floor, with a Found for each of its pieces.
pub data Shortlist { floor: Floor, pieces: List<Found> }

// Each section has a run, even if it's empty, and each offset has a key.
pub data Found { positions: Positions = Positions {}, keys: List<u16> = [], most: u64 = 0 }

// An entry, with its magnitude less 1, which always fits in an Int.
pub data Candidate { position: Size, order: Int }

// Whether it's the shortlist of these values, for its floor.
pub spec fn Shortlist.is_for(self, values: [Int]) -> Bool {
  values.size <= pieces.max_dimension
    and @pieces.size == pieces.count_for(values.size)
    and every k, found in @pieces {
      found.is_for(pieces.piece_of(values, k), pieces.start_of(values.size, k), @floor)
    }
}

// Whether a shortlist of these values has a position, with at least this key.
pub spec fn Shortlist.has(self, values: [Int], position: Int, least: Int) -> Bool {
  values.get(position) is some(value)
    and @floor.is_reached(position, value)
    and keys.key_of(value) >= least
}

// Whether it has just the entries that reach the floor, in a piece that begins at `start`.
pub spec fn Found.is_for(self, piece: [Int], start: Int, cutoff: Floor) -> Bool {
  opaque
  @positions.cover(start, piece.size)
    and @positions.are_packed()
    and @has_keys_of(piece)
    and (every at, value in piece { @positions.has(at) == cutoff.is_reached(start + at, value) })
    and (every at, value in piece { not @positions.has(at) or max(value, -value) <= @most })
    and (@most == 0
      or any at, value in piece { @positions.has(at) and max(value, -value) == @most })
}

pub spec fn Found.has_keys_of(self, piece: [Int]) -> Bool {
  @keys.size == @positions.offsets.size
    and @keys.size <= piece.size
    and every r, run in @positions.runs {
      run.end <= @keys.size and every i in run.first..run.end {
        piece.get(r * section.full_length + @positions.offsets[i]) is some(value)
          and @keys[i] == keys.key_of(value)
      }
    }
}

pub fn shortlist(values: [Int], cutoff: Floor) -> Shortlist {
  claim result.floor == cutoff and result.is_for(values)
  claim never panics

  length = pieces.length_for(values.size)
  found = parallel.filled_by(pieces.count_for(values.size), k => {
    scan(values.chunk_up_to(k, length), k * length, cutoff)
  })

  Shortlist { floor: cutoff, pieces: found }
}

pub spec fn is_current(ready: Shortlist?, values: [Int]) -> Bool {
  if ready is some(made) { made.is_for(values) } else { true }
}

// Adds an update. If it's given a floor, the same pass makes the shortlist of the sums. Overflow is
// rare, so this makes one pass, and undoes it if it has to.
pub fn add_and_shortlist(edit values: [Int], update: [Int], wanted: Floor?) -> Shortlist?
    fails Overflow {
  require update.size == values.size

  claim succeeds == all_fit(old values, update)
  claim if succeeds {
    every i in 0..values.size { values[i] == (old values)[i] + update[i] }
  }

  claim if fails { values == old values }
  claim if succeeds { result?.floor == wanted and is_current(result, values) }

  length = pieces.length_for(values.size)
  var fitted = List.filled(pieces.count_for(values.size), true)
  var found = List.filled(if wanted is none { 0 } else { fitted.size }, Found {})
  spec sums = vector.wrapped_sums(values, update)
  parallel.each_index(fitted.size, k => {
    invariant if wanted is some(cutoff) {
      every j in 0..k {
        found[j].is_for(pieces.piece_of(sums, j), pieces.start_of(values.size, j), cutoff)
      }
    }

    invariant every i in 0..values.size {
      values[i] == if i < k * length { (old values)[i] +% update[i] } else { (old values)[i] }
    }

    invariant (not fitted.has(false))
      == every i in 0..min(k * length, values.size) { fits_in_int((old values)[i] + update[i]) }

    changes = update.chunk_up_to(k, length)
    if wanted is some(cutoff) {
      (found[k], fitted[k]) =
        add_and_scan(edit values.chunk_up_to(k, length), changes, k * length, cutoff)
    } else {
      fitted[k] = vector.add_wrapping(edit values.chunk_up_to(k, length), changes)
    }

    prove values.chunk_up_to(k, length) == pieces.piece_of(sums, k)
  })

  if fitted.has(false) { fail vector.undo(edit values, update) }
  Shortlist { floor: try wanted, pieces: found }
}

simd fn scan(piece: [Int], piece_start: Size, cutoff: Floor) -> Found {
  proved require piece_start % section.full_length == 0, piece_start + piece.size <= 1 << 56

  claim result.is_for(piece, piece_start, cutoff)
  claim never panics

  var found = Found {}, offsets = scratch_for(piece.size)
  sections = piece.size.ceil_div(section.full_length)
  for index in 0..sections {
    invariant found.is_for(
      piece[..min(index * section.full_length, piece.size)],
      piece_start,
      cutoff,
    )

    start = index * section.full_length
    values = piece[start..].first_items(section.full_length)
    bound = cutoff.most_left_out(piece_start + start)
    var count: Size = 0
    for block in 0..values.size / block_length {
      // The offsets so far are just those of the hits in the earlier blocks.
      invariant are_hits(offsets, count, values, bound, block * block_length)

      hits = hits_in(values.chunk(block, block_length), bound)
      spec (before, count_before) = (offsets, count)
      list_hits(hits, block * block_length, edit offsets, edit count)
      proof block_is_listed(
        before,
        count_before,
        offsets,
        count,
        values,
        bound,
        block * block_length,
        hits,
      )
    }

    list_last_hits(values, bound, edit offsets, edit count)
    spec before = found
    found.add_run(piece_start + start, values, offsets[..count], sections - index)
    proof section_is_found(before, found, piece, piece_start, cutoff, start, offsets, count)
  }

  found
}

// Adds an update as it scans, and also returns whether every sum fitted.
//
// This repeats the loop of `scan` for speed, so change the two together. It tests each block as
// soon as it has added it. Adding a whole section first, and then sharing the code that scans it,
// made `add` 8% to 28% slower in bench/fits.stet. Nor can `scan` call this, since it may only read.
simd fn add_and_scan(
  edit piece: [Int],
  update: [Int],
  piece_start: Size,
  cutoff: Floor,
) -> (Found, Bool) {
  require update.size == piece.size
  proved require piece_start % section.full_length == 0, piece_start + piece.size <= 1 << 56

  claim result.0.is_for(piece, piece_start, cutoff)
  claim result.1 == all_fit(old piece, update)
  claim every i in 0..piece.size { piece[i] == (old piece)[i] +% update[i] }

  var found = Found {}, offsets = scratch_for(piece.size), flags = [0; 8]
  spec sums = vector.wrapped_sums(piece, update)
  blocks_end = piece.size / block_length * block_length
  rest_fitted = vector.add_wrapping(edit piece[blocks_end..], update[blocks_end..])
  sections = piece.size.ceil_div(section.full_length)
  for index in 0..sections {
    invariant found.is_for(
      sums[..min(index * section.full_length, piece.size)],
      piece_start,
      cutoff,
    )
    invariant are_clear(flags) == every i in 0..min(index * section.full_length, blocks_end) {
      fits_in_int((old piece)[i] + update[i])
    }

    start = index * section.full_length
    length = section.length_from(start, piece.size)
    bound = cutoff.most_left_out(piece_start + start)
    var count: Size = 0
    spec section_sums = sums[start..][..length]
    for block in 0..length / block_length {
      invariant every i in 0..piece.size {
        piece[i]
          == if start + block * block_length <= i < blocks_end {
            (old piece)[i]
          } else {
            (old piece)[i] +% update[i]
          }
      }

      invariant are_clear(flags) == every i in 0..min(start + block * block_length, blocks_end) {
        fits_in_int((old piece)[i] + update[i])
      }

      offset = block * block_length
      vector.add_block(edit piece, update, start + offset, edit flags)
      prove piece[start + offset..][..block_length] == section_sums[offset..][..block_length]
      hits = hits_in(piece[start + offset..][..block_length], bound)
      spec (before, count_before) = (offsets, count)
      list_hits(hits, offset, edit offsets, edit count)
      proof block_is_listed(before, count_before, offsets, count, section_sums, bound, offset, hits)
    }

    values = piece[start..][..length]
    prove values == section_sums
    list_last_hits(values, bound, edit offsets, edit count)
    spec before = found
    found.add_run(piece_start + start, values, offsets[..count], sections - index)
    proof section_is_found(before, found, sums, piece_start, cutoff, start, offsets, count)
  }

  (found, rest_fitted and flags.all(flag => flag >= 0))
}

// Returns room for one section's offsets, and for what `list_hits` writes past them.
fn scratch_for(piece_length: Size) -> List<u16> {
  List.filled(min(piece_length, section.full_length) + 16, 0)
}

// Returns a bit for each value whose magnitude is over the bound.
inline fn hits_in(block: [Int], bound: u64) -> u64 {
  require block.size == block_length
  proved require bound <= 1 << 63

  claim marks_hits(result, block, bound, block_length)

  // Adding the bound moves the values that are left out to the range from 0 to twice the bound.
  span = bound.saturating_add(bound)
  var hits = u64(0)
  for row in 0..8 {
    var row_hits = u64(0)
    for k in 0..8 {
      invariant marks_hits(row_hits, block[8 * row..], bound, k)

      row_hits |= if u64.wrap(block[8 * row + k]) +% bound > span { u64(1) << k } else { 0 }
    }

    hits |= row_hits <<% (8 * row)
  }

  hits
}

// Appends the offsets of the bits that are set. Their number can't be predicted, so this writes
// several at a time, whether or not there are that many.
inline fn list_hits(hits: u64, start: Size, edit offsets: [u16], edit count: Size) {
  proved require start + block_length <= section.full_length
  proved require count + block_length + 16 <= offsets.size

  claim count == old count + ones_of(hits).size
  claim has_listed(offsets, old offsets, old count, hits, start, ones_of(hits).size)

  proof ones_are_counted(hits)
  var rest = hits, at: Int = count
  count += hits.count_ones()
  list_next(edit rest, start, edit offsets[at..][..4])
  while rest != 0 {
    spec done = min(at + 4 - old count, ones_of(hits).size)

    invariant old count <= at and ones_of(rest) == ones_of(hits)[done..]
    invariant has_listed(offsets, old offsets, old count, hits, start, done)
    decreases offsets.size - at

    list_next(edit rest, start, edit offsets[at + 4..][..12])
    at += 12
  }
}

// Moves a word's lowest ones to the slots. If it runs out, the other slots mean nothing.
inline fn list_next(edit rest: u64, start: Size, edit slots: [u16]) {
  proved require start + block_length <= section.full_length
  spec all = ones_of(old rest)

  claim ones_of(rest) == all[min(slots.size, all.size)..]
  claim every k in 0..min(slots.size, all.size) { slots[k] == start + all[k] }

  for k in 0..slots.size {
    invariant ones_of(rest) == all[min(k, all.size)..]

    slots[k] = u16.wrap(start + rest.trailing_zeros())
    rest &= rest -% 1
  }
}

// Does the same for the values after the last whole block.
inline fn list_last_hits(values: [Int], bound: u64, edit offsets: [u16], edit count: Size) {
  proved require values.size <= min(offsets.size, section.full_length)
  proved require are_hits(offsets, count, values, bound, values.size / block_length * block_length)

  claim are_hits(offsets, count, values, bound, values.size)

  for offset in values.size / block_length * block_length..values.size {
    offsets[count] = u16(offset)
    count += Int(magnitude(values[offset]) > bound)
  }
}

// `sections` counts this section and those after it in the piece.
simd fn Found.add_run(edit self, start: Size, values: [Int], offsets: [u16], sections: Size) {
  proved require section.are_rising(offsets, values.size), @keys.size == @positions.offsets.size
  proved require offsets.size <= section.full_length, sections <= 1 << 35

  claim has_new_run(self, old self, start, values, offsets)
  claim never panics

  first = @keys.size
  if first == 0 {
    // The piece's other sections probably have about as many.
    likely = sections * (offsets.size + offsets.size / 8)
    @positions.offsets.reserve(likely)
    @keys.reserve(likely + block_length)
  }

  @positions.runs.push(SectionRun { start, first, end: first + offsets.size })
  @positions.offsets.extend(offsets)
  @most = add_keys(edit @keys, values, offsets, @most)
}

// Appends the key of the value at each offset. Returns the largest of their magnitudes and `least`.
inline fn add_keys(edit all_keys: List<u16>, values: [Int], offsets: [u16], least: u64) -> u64 {
  proved require section.are_rising(offsets, values.size)
  spec first = old all_keys.size

  claim all_keys.size == first + offsets.size
  claim has_new_keys(all_keys, old all_keys, values, offsets, offsets.size)
  claim result >= least and every offset in offsets { magnitude(values[offset]) <= result }
  claim result == least or is_seen(result, values, offsets)

  size = all_keys.size + offsets.size
  var batch = [0; block_length], most = [u64(0); 8]
  for row in 0..offsets.size.ceil_div(block_length) {
    spec done = min(row * block_length, offsets.size)

    invariant all_keys.size == first + row * block_length
    invariant every i in 0..done { magnitude(values[offsets[i]]) <= most[i % 8] }

    // In a short batch, the other values are zeros or have been seen already.
    some_offsets = offsets.chunk_up_to(row, block_length)
    for i, offset in some_offsets {
      invariant every j in 0..i { batch[j] == values[offsets[done + j]] }
      invariant every value in batch { is_seen(magnitude(value), values, offsets) }

      batch[i] = values[offset]
    }

    var new_keys = [u16(0); block_length]
    for k in 0..block_length { new_keys[k] = keys.of(batch[k]) }

    raise_lanes(edit most, batch)

    all_keys.extend(new_keys)
  }

  all_keys.truncate(size)
  var largest = least
  for lane in most { largest = max(largest, lane) }

  largest
}

// Raises each lane to the largest magnitude in its column of the batch.
inline fn raise_lanes(edit most: [u64; 8], batch: [Int; block_length]) {
  claim every i, value in batch { magnitude(value) <= most[i % 8] }
  claim every k, lane in most {
    lane == (old most)[k]
      or (lane > (old most)[k] and any value in batch { magnitude(value) == lane })
  }

  for row in 0..8 {
    for k in 0..8 { most[k] = max(most[k], magnitude(batch[8 * row + k])) }
  }
}

// Whether it has every entry that isn't zero.
pub fn Shortlist.is_complete(self) -> Bool { @floor == floor.lowest }

// Returns the largest magnitude, or 0 if the shortlist is empty.
pub fn Shortlist.most(self) -> u64 {
  claim @has_most(result)
  claim never panics

  @pieces.max_by(found => found.most)?.most else 0
}

pub spec fn Shortlist.has_most(self, most: u64) -> Bool {
  (every found in @pieces { found.most <= most })
    and (most == 0 or any found in @pieces { found.most == most })
}

internal fn Shortlist.count(self) -> Size {
  proved require @has_room()

  claim result == @count_of(0)
  claim never panics

  @pieces.sum(found => found.keys.size)
}

// Returns how many entries have at least this key.
internal fn Shortlist.count_from(self, least: Bound) -> Size {
  proved require @has_room()

  claim result == @count_of(least)
  claim never panics

  var count = 0
  for k, found in @pieces {
    invariant 0 <= count <= k * pieces.max_dimension

    count += keys.count_from(found.keys, least)
  }

  count
}

pub spec fn Shortlist.count_of(self, least: Int) -> Int {
  @pieces.sum(found => found.count_of(least))
}

pub spec fn Found.count_of(self, least: Int) -> Int { @keys.count(key => key >= least) }

// Returns the positions of the entries that have at least this key.
internal simd fn Found.positions_from(self, least: u16) -> Positions {
  proved require @positions.are_packed(), @keys.size == @positions.offsets.size
  proved require every run in @positions.runs { run.first <= run.end <= @keys.size }

  claim result.runs.size == @positions.runs.size
    and @has_kept(result.runs, result.offsets, least, result.runs.size)
  claim result.offsets.size == @count_of(least)
  claim never panics

  var offsets = List.filled(keys.count_from(@keys, least) + 1, u16(0)), runs = copy @positions.runs
  var kept = 0
  for r, edit run in runs {
    invariant kept == @count_before(@positions.end_of_runs(r), least)

    from = @positions.offsets_in(run)
    run_keys = @keys[run.first..][..from.size]
    spec (first, before) = (run.first, offsets[..kept])
    run.first = kept
    for i, offset in from {
      invariant kept == @count_before(first + i, least) and kept < offsets.size
      invariant offsets[..kept] == before + kept_offsets(from, run_keys, least, i)

      offsets[kept] = offset
      kept += Int(run_keys[i] >= least)
    }

    run.end = kept
  }

  offsets.truncate(kept)
  Positions { runs, offsets }
}

// Returns the entries with keys from `low` to `high`, smallest first. Of a tie, the last is first.
internal simd fn Shortlist.smallest_first(
  self,
  values: [Int],
  low: u16,
  high: u16,
) -> List<Candidate> {
  proved require @is_for(values), low <= high

  claim @has_ranked(result, values, low, high)
  claim never panics
  claim terminates

  // A new list of indexes for each piece would keep the candidates from growing in place.
  var candidates = List<Candidate>(), indexes = List<Size>()
  for k, found in @pieces {
    spec start = pieces.start_of(values.size, k)

    invariant @has_gathered(candidates, values, low, high, start)

    proof piece_is_in_order(self, values, k)
    var run = 0
    spec var seen = 0
    keys.find_between(found.keys, low, high, edit indexes)
    for n, i in indexes {
      invariant seen == (if n == 0 { 0 } else { indexes[n - 1] + 1 })
      invariant 0 <= run < found.positions.runs.size and found.positions.runs[run].first <= seen
      invariant @has_gathered(candidates, values, low, high, found.position_after(seen, start))

      while found.positions.runs[run].end <= i {
        invariant 0 <= run < found.positions.runs.size and found.positions.runs[run].first <= i
        decreases found.positions.runs.size - run

        run += 1
      }

      position = found.positions.runs[run].start + found.positions.offsets[i]
      proof none_are_missed(self, values, k, low, high, seen, i)
      values.prefetch(position)
      candidates.push(Candidate { position, order: 0 })
      spec seen = i + 1
    }

    proof none_are_missed(self, values, k, low, high, seen, found.keys.size)
  }

  spec gathered = candidates
  for i, edit candidate in candidates {
    invariant every j, other in candidates {
      other.position == gathered[j].position
        and (j >= i or other.order == magnitude(values[other.position]) - 1)
    }

    candidate.order = Int(magnitude(values[candidate.position]) - 1)
  }

  spec measured = candidates
  prove every position in 0..values.size {
    if @has_between(values, position, low, high) {
      any candidate in measured { candidate.position == position }
    }
  }

  candidates.reverse()
  candidates.sort_by_int(candidate => candidate.order)  // This is a stable radix sort.
  candidates
}

pub spec fn Shortlist.has_between(self, values: [Int], position: Int, low: Int, high: Int) -> Bool {
  @has(values, position, low) and not @has(values, position, high + 1)
}

// Whether the candidates are its entries with keys from `low` to `high`, once each, smallest first.
pub spec fn Shortlist.has_ranked(
  self,
  candidates: [Candidate],
  values: [Int],
  low: Int,
  high: Int,
) -> Bool {
  (every i, candidate in candidates {
    Candidate { position, order } = candidate
    @has_between(values, position, low, high)
      and order == max(values[position], -values[position]) - 1
      and every earlier in 0..i {
        candidates[earlier].position != position and candidates[earlier].order <= order
      }
  })
    and every position in 0..values.size {
      if @has_between(values, position, low, high) {
        any candidate in candidates { candidate.position == position }
      }
    }
}
