// Finds the largest entries of a vector in linear time, usually in one pass.
//
// A sample gives a magnitude that's a little under the one we're looking for, and a vectorized scan
// gathers what reaches it. The sample only affects the speed, and never the answer.

import masks
import ./rounding { magnitude }
import ./vector { Entry }

// A prime, so that a vector with a regular layout is unlikely to be in step with the sample.
const sample_stride = 251

// Gathering allows at least this many extra entries, so that a small count isn't trimmed too often.
const min_slack = 1024

const radix_bits = 8

// Marks off the largest few of a list: all that are over `magnitude`, and the first `ties` that
// equal it.
data Cutoff { magnitude: u64, ties: Int }

// Returns the `count` largest entries by magnitude, in order of position. A tie goes to the lower
// position. Zeros are left out, so there may be fewer.
pub fn largest(values: [Int], count: Size) -> List<Entry> {
  tested claim result.size == min(count, values.count(value => value != 0))
  tested claim are_largest(result, values)

  if count == 0 { return [] }
  floor = estimated_floor(values, count)
  found = gather(values, count, floor)
  if found.size == count or floor == 1 { found } else { gather(values, count, 1) }
}

// Whether the entries are from the vector, in order, and nothing left out is larger than any of
// them.
spec fn are_largest(entries: [Entry], values: [Int]) -> Bool {
  var rest = values
  for i, entry in entries {
    if values.get(entry.position) != entry.value { return false }
    if i > 0 and entries[i - 1].position >= entry.position { return false }
    rest = rest.with_item_at(entry.position, 0)
  }

  smallest = entries.map(entry => magnitude(entry.value)).min() else return true
  every value in rest { magnitude(value) <= smallest }
}

// Returns a magnitude that at least `count` values very likely reach.
fn estimated_floor(values: [Int], count: Size) -> u64 {
  sample = List.filled_by(values.size / sample_stride, i => magnitude(values[i * sample_stride]))
  expected = count / sample_stride + 1
  rank = expected + 3 * expected.isqrt() + 2  // This allows for three standard deviations.
  if rank > sample.size { 1 } else { max(find_cutoff(sample, rank).magnitude, 1) }
}

// Does what `largest` does, among the values whose magnitudes are at least `first_floor`.
//
// Whenever twice as many have been found as are wanted, it drops the smaller half and raises the
// floor. That bounds the memory, and costs a constant amount for each entry in any order of input.
simd fn gather(values: [Int], count: Size, first_floor: u64) -> List<Entry> {
  var found = List<Entry>(), floor = first_floor, start: Size = 0
  while start + 64 <= values.size {
    block = values[start..start + 64]
    var hits = masks.bitmask_x64(k => magnitude(block[k]) >= floor)
    while hits != 0 {
      k = masks.first_set_bit(hits)
      found.push(Entry { position: start + k, value: block[k] })
      hits = masks.clear_first_set_bit(hits)
    }

    // A later value that only equals the cutoff would lose the tie.
    if found.size >= 2 * count + min_slack { floor = keep_largest(edit found, count) + 1 }
    start += 64
  }

  for position in start..values.size {
    value = values[position]
    if magnitude(value) >= floor { found.push(Entry { position, value }) }
  }

  if found.size > count { _ = keep_largest(edit found, count) }
  found
}

// Keeps the largest entries in the order that they're in, and returns the least magnitude it kept.
fn keep_largest(edit entries: List<Entry>, count: Size) -> u64 {
  require 1 <= count <= entries.size

  cutoff = find_cutoff(magnitudes(entries), count)
  var ties = cutoff.ties, kept = 0
  for i in 0..entries.size {
    entry = entries[i]
    size = magnitude(entry.value)
    wins_tie = (size == cutoff.magnitude) & (ties > 0)
    ties -= Int(wins_tie)
    entries[kept] = entry
    kept += Int((size > cutoff.magnitude) | wins_tie)
  }

  entries.truncate(kept)
  cutoff.magnitude
}

// Returns the magnitude that a sort, largest first, would put at this rank. The first rank is 1.
pub fn magnitude_at_rank(entries: [Entry], rank: Size) -> u64 {
  find_cutoff(magnitudes(entries), rank).magnitude
}

simd fn magnitudes(entries: [Entry]) -> List<u64> { entries.map(entry => magnitude(entry.value)) }

// Finds the cutoff for the `count` largest keys, by radix selection. Each round narrows the range
// by eight bits, so no input takes more than eight of them.
simd fn find_cutoff(take keys: List<u64>, count: Size) -> Cutoff {
  require 1 <= count <= keys.size

  var wanted: Int = count
  loop {
    var low = u64.max_value(), high = u64(0)
    for key in keys {
      low = min(low, key)
      high = max(high, key)
    }

    if low == high { return Cutoff { magnitude: low, ties: wanted } }
    shift = max((high - low).bit_width() - radix_bits, 0)
    var counts = [0; 1 << radix_bits]
    for key in keys { counts[Int((key - low) >> shift)] += 1 }

    var bucket = counts.size - 1
    while counts[bucket] < wanted {
      wanted -= counts[bucket]
      bucket -= 1
    }

    var kept = 0
    for i in 0..keys.size {
      key = keys[i]
      keys[kept] = key
      kept += Int((key - low) >> shift == u64(bucket))
    }

    keys.truncate(kept)
  }
}
