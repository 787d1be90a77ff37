// A key is a rough magnitude in 16 bits, so that many can be compared at once. A larger key means a
// larger magnitude, and values with equal keys are within about a thousandth of each other.

import masks
import ./format { are_rising }
import ./rounding { magnitude }
import ./vector

part proofs/keys

// A key is a float with 6 bits of exponent and this many of fraction.
const fraction_bits = 10
const dropped_bits = 52 - fraction_bits

pub const limit = 1 << 16

// One end of a range of keys.
pub type Bound = Int where 0 <= it <= limit

// The doubling makes the low six bits of the exponent 0 for both 0 and 1.
pub inline fn of(value: Int) -> u16 { u16.wrap((2.0 * F64(value)).bits() >> dropped_bits) }

// The same, for a number that needn't fit in an Int.
pub spec fn key_of(value: Int) -> u16 {
  if vector.fits_in_int(value) { of(value) } else { 0 }
}

// Returns about the least magnitude that has this key.
pub fn magnitude_at(key: u16) -> u64 {
  fraction = (u64(key) | (1 << fraction_bits)) <<% (63 - fraction_bits)
  fraction >> (63 - Int(key >> fraction_bits))
}

pub simd fn count_from(keys: [u16], least: Bound) -> Int {
  claim result == keys.count(key => key >= least)
  claim never panics

  floor = u16.of(least) else return 0
  if keys.size < 64 { return keys.count(key => key >= floor) }
  var count = 0
  for row in 0..(keys.size - 1) / 64 {
    invariant count == keys[..64 * row].count(key => key >= least)

    hits = masks.bitmask_x64(k => keys[64 * row + k] >= floor)
    proof ones_are_counted(hits, keys, 64 * row, 64, least)
    count += hits.count_ones()
  }

  // The last row overlaps the one before.
  last = masks.bitmask_x64(k => keys[keys.size - 64 + k] >= floor)
  overlap = -keys.size & 63
  proof ones_are_counted(last >> overlap, keys, keys.size - 64 + overlap, 64 - overlap, least)
  count + (last >> overlap).count_ones()
}

// Replaces what's in `found` with the index of each key from `low` to `high`, in order.
pub inline fn find_between(keys: [u16], low: u16, high: u16, edit found: List<Size>) {
  require low <= high

  claim are_found(found, keys, low, high, keys.size)

  span = high - low
  found.clear()
  for row in 0..keys.size / 32 {
    var hits = u64(masks.bitmask_x32(k => keys[32 * row + k] -% low <= span))
    spec var seen = 0
    while hits != 0 {
      invariant 0 <= seen <= 32 and are_found(found, keys, low, high, 32 * row + seen)
      invariant every k in 0..64 {
        has_bit(hits, k) == (seen <= k < 32 and low <= keys[32 * row + k] <= high)
      }

      bit = masks.first_set_bit(hits)

      found.push(32 * row + bit)
      hits = masks.clear_first_set_bit(hits)
      spec seen = bit + 1
    }
  }

  for i in keys.size / 32 * 32..keys.size {
    invariant are_found(found, keys, low, high, i)

    if keys[i] -% low <= span { found.push(i) }
  }
}

// Whether these are, in order, the indexes below `end` of the keys from `low` to `high`.
pub spec fn are_found(indexes: [Int], keys: [u16], low: Int, high: Int, end: Int) -> Bool {
  end <= keys.size
    and are_rising(indexes, 0, end)
    and (every i in indexes { low <= keys[i] <= high })
    and every i in 0..end {
      if low <= keys[i] <= high { indexes.has(i) }
    }
}

// Returns a key from `low` to `high` that passes the test while the next doesn't, or else `low`.
pub inline fn last_where(low: u16, high: u16, passes: fn(u16) -> Bool) -> u16 {
  var passing: Int = low, failing = Int(high) + 1
  while passing + 1 < failing {
    invariant low <= passing <= max(low, high) and failing <= high + 1

    middle = (passing + failing) / 2
    if passes(u16(middle)) { passing = middle } else { failing = middle }
  }

  u16(passing)
}
