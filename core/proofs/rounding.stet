part of rounding

// The most negative Int has the highest level, and each below it has a value of either sign.
pub proof fn level_has_value(level: Size, is_negative: Bool, precision: Precision) {
  require 0 < level < level_of(Int.min_value(), precision)

  claim value_at(level, is_negative, precision) is not none

  prove level < (65 - precision + 1) << (precision - 1) by { cases precision }
  prove 0 < magnitude_at(level, precision) < 1 << 63
}

// A larger magnitude never has a lower level.
pub proof fn levels_keep_order(a: Int, b: Int, precision: Precision) {
  require magnitude(a) <= magnitude(b)

  claim level_of(a, precision) <= level_of(b, precision)

  level_is_in_row(a, precision)
  level_is_in_row(b, precision)
  prove dropped_bits(magnitude(a), precision) <= dropped_bits(magnitude(b), precision)
}

// The bits that are kept say where a level is, among those that drop as many.
proof fn level_is_in_row(value: Int, precision: Precision) {
  require Int.min_value() <= value <= Int.max_value()

  spec shift = dropped_bits(magnitude(value), precision)
  spec kept = magnitude(value) >> shift

  claim kept < 1 << precision and (shift == 0 or kept >= 1 << (precision - 1)) by bits
  claim 0 <= shift <= 64 - precision and (value == 0 or kept > 0) by bits
}

// A level and a sign give back the rounded value.
pub proof fn level_reads_back(value: Int, precision: Precision) {
  require value != 0, Int.min_value() <= value <= Int.max_value()

  spec level = level_of(value, precision)

  claim value_at(level, value < 0, precision) == some(rounded(value, precision))
  claim with_sign(magnitude_at(level, precision), value < 0) == rounded(value, precision)

  level_is_in_row(value, precision)
  shift = dropped_bits(magnitude(value), precision)
  prove max((level >> (precision - 1)) - 1, 0) == shift
  prove magnitude_at(level, precision) == (magnitude(value) >> shift) <<% shift
}
