// Rounds values to a few significant bits, and numbers the magnitudes that can result.
//
// A magnitude's number is its level. Levels are like the bits of a tiny float: they count the
// rounded magnitudes in order, so values of a similar size have levels that are close together.

must not panic

part proofs/rounding

// How many significant bits a value keeps.
pub type Precision = Int where 1 <= it <= 16

// The most bits that a level can take, which it does at the highest precision.
pub const max_level_width = 21

pub type Level = Int where 0 <= it < 1 << max_level_width

// Unlike abs, this has an answer for the most negative Int.
pub inline fn magnitude(value: Int) -> u64 {
  claim Int(result) == if value < 0 { -value } else { value }

  u64.wrap(max(value, 0 -% value))
}

// Keeps the value's highest bits. Rounding toward zero means that no more is sent than was held, so
// what's left behind can't overflow or change its sign.
pub inline fn rounded(value: Int, precision: Precision) -> Int {
  claim if value < 0 { value <= result < 0 } else { 0 <= result <= value }

  // At least half goes, so sending again and again soon leaves nothing.
  claim value == 0 or 2 * magnitude(result) > magnitude(value)

  // What's left behind is at most one part in 2^(precision - 1).
  claim value == 0 or magnitude(value) - magnitude(result) <= magnitude(value) >> (precision - 1)

  size = magnitude(value)
  shift = dropped_bits(size, precision)
  with_sign((size >> shift) <<% shift, value < 0)
}

// Returns the level of a value's rounded magnitude.
pub inline fn level_of(value: Int, precision: Precision) -> Int {
  // As a result type, this would be a guard that some callers need claims for, and a user's
  // `stet add` would prove the whole package to rule it out.
  claim 0 <= result < 1 << max_level_width

  size = magnitude(value)
  shift = dropped_bits(size, precision)
  (shift << (precision - 1)) + Int(size >> shift)
}

// Returns the value with this level and sign, or none if it would be zero or wouldn't fit in an
// Int.
pub inline fn value_at(level: Size, is_negative: Bool, precision: Precision) -> Int? {
  if level == 0 or (level >> (precision - 1)) - 1 + precision > 64 { return none }
  value = with_sign(magnitude_at(level, precision), is_negative)
  if (value < 0) == is_negative { value } else { none }
}

// The answer only means something for a level that `value_at` accepts.
pub inline fn magnitude_at(level: Size, precision: Precision) -> u64 {
  shift = max((level >> (precision - 1)) - 1, 0) & 63
  u64.wrap(level - (shift << (precision - 1))) <<% shift
}

inline fn dropped_bits(size: u64, precision: Precision) -> Int {
  max(size.bit_width() - precision, 0)
}

// A sign can't be predicted, so this has no branch. The sum wraps so that a magnitude of 2^63 gives
// the most negative Int.
pub inline fn with_sign(size: u64, is_negative: Bool) -> Int {
  (Int.wrap(size) ^ -Int(is_negative)) +% Int(is_negative)
}
