// How one message turns its values into codes. A code's lowest bit is 1 if the value is negative,
// and the rest is its level (rounding.stet) less the message's lowest.

import ./rounding { Level, Precision, level_of, magnitude, rounded }
import ./vector { fits_in_int }

// How many bits a code has, apart from its sign.
pub type Width = Int where 0 <= it < 32

type Code = u64 where it < 1 << 32

// How many values are converted side by side.
pub const lanes = 8

pub data Scale { precision: Precision, base: Level, width: Width }

// Whether it has a code for a value. No scale has one for 0.
pub spec fn Scale.fits(self, value: Int) -> Bool {
  opaque
  value != 0 and fits_in_int(value) and 0 <= level_of(value, @precision) - @base < 1 << @width
}

// Returns the scale for values with magnitudes from `least` to `most`.
internal inline fn Scale.new(least: u64, most: u64, precision: Precision) -> Scale {
  require least <= most
  proved require most <= 1 << 63

  claim result.precision == precision and result.width <= rounding.max_level_width
  claim every value: Int {
    if value != 0 and least <= magnitude(value) <= most { result.fits(value) }
  } by {
    rounding.levels_keep_order(Int.wrap(least), value, precision)
    rounding.levels_keep_order(value, Int.wrap(most), precision)
  }

  claim never panics

  base = level_of(Int.wrap(least), precision)
  top = level_of(Int.wrap(most), precision)
  prove base <= top by {
    rounding.levels_keep_order(Int.wrap(least), Int.wrap(most), precision)
  }

  Scale { precision, base, width: (top - base).bit_width() }
}

// The value has to be in the range that the scale was made for.
pub inline fn Scale.code_of(self, value: Int) -> u64 {
  u64.wrap(2 * (level_of(value, @precision) - @base) + Int(value < 0))
}

// A value's code stands for that value, rounded.
pub proof fn Scale.code_has_value(self, value: Int) {
  require @fits(value), fits_in_int(value)

  spec code = @code_of(value)

  claim code < 2 << @width and code < 1 << 32 and value != 0
  claim @has_value(code) and @value_of(code) == rounded(value, @precision)

  rounding.level_reads_back(value, @precision)
}

// Whether every code of this width stands for a value, so that none needs to be checked.
pub fn Scale.is_complete(self) -> Bool {
  claim every code: Code {
    if result and code < 2 << @width { @has_value(code) }
  } by {
    rounding.level_has_value(@base + Int(code >> 1), code & 1 == 1, @precision)
  }

  @base > 0 and @base + (1 << @width) <= level_of(Int.min_value(), @precision)
}

pub fn Scale.has_value(self, code: Code) -> Bool {
  rounding.value_at(@base + Int(code >> 1), code & 1 == 1, @precision) is not none
}

// The answer only means something if the code has a value.
pub inline fn Scale.value_of(self, code: Code) -> Int {
  rounding.with_sign(rounding.magnitude_at(@base + Int(code >> 1), @precision), code & 1 == 1)
}
