part of rounding

// The most negative Int has the highest level, and each below it has a value of either sign.
pub proof fn level_has_value(level: Size, is_negative: Bool, precision: Precision) {
  require 0 < level < level_of(Int.min_value(), precision)

  claim value_at(level, is_negative, precision) is not none

  prove level < (65 - precision + 1) << (precision - 1) by { cases precision }
  prove 0 < magnitude_at(level, precision) < 1 << 63 by { cases precision }
}
