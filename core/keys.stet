// A key is a rough magnitude in 16 bits, so that many can be compared at once. A larger key means a
// larger magnitude, and values with equal keys are within about a thousandth of each other.

import masks

// A key is a float with 6 bits of exponent and this many of fraction.
const fraction_bits = 10
const dropped_bits = 52 - fraction_bits

pub const limit = 1 << 16

// One end of a range of keys.
pub type Bound = Int where 0 <= it <= limit

// The doubling makes the low six bits of the exponent 0 for both 0 and 1.
pub inline fn of(value: Int) -> u16 { u16.wrap((2.0 * F64(value)).bits() >> dropped_bits) }

// Returns about the least magnitude that has this key.
pub fn magnitude_at(key: u16) -> u64 {
  fraction = (u64(key) | (1 << fraction_bits)) <<% (63 - fraction_bits)
  fraction >> (63 - Int(key >> fraction_bits))
}

pub simd fn count_from(keys: [u16], least: Bound) -> Int {
  tested claim result == keys.count(key => key >= least)

  floor = u16.of(least) else return 0
  if keys.size < 64 { return keys.count(key => key >= floor) }
  var count = 0
  for row in 0..(keys.size - 1) / 64 {
    count += masks.bitmask_x64(k => keys[64 * row + k] >= floor).count_ones()
  }

  // The last row overlaps the one before.
  last = masks.bitmask_x64(k => keys[keys.size - 64 + k] >= floor)
  count + (last >> (-keys.size & 63)).count_ones()
}

// Calls `visit` with the index of each key from `low` to `high`, in order.
pub inline fn each_between(keys: [u16], low: u16, high: u16, visit: fn(Size)) {
  span = high - low
  for row in 0..keys.size / 32 {
    var hits = u64(masks.bitmask_x32(k => keys[32 * row + k] -% low <= span))
    while hits != 0 {
      visit(32 * row + masks.first_set_bit(hits))
      hits = masks.clear_first_set_bit(hits)
    }
  }

  for i in keys.size / 32 * 32..keys.size {
    if keys[i] -% low <= span { visit(i) }
  }
}

// Returns a key from `low` to `high` that passes the test while the next doesn't, or else `low`.
pub inline fn last_where(low: u16, high: u16, passes: fn(u16) -> Bool) -> u16 {
  var passing: Int = low, failing = Int(high) + 1
  while passing + 1 < failing {
    middle = (passing + failing) / 2
    if passes(u16(middle)) { passing = middle } else { failing = middle }
  }

  u16(passing)
}
