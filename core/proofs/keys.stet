part of keys

// A larger magnitude never has a smaller key.
pub proof fn keep_order(a: Int, b: Int) {
  require vector.fits_in_int(a), vector.fits_in_int(b), magnitude(a) <= magnitude(b)

  claim of(a) <= of(b)

  if a != 0 {
    // A key is the top of a positive float's bits, and those are in the same order as the floats.
    sign_is_dropped(a)
    sign_is_dropped(b)
    doubling_keeps_order(-F64(min(a, -a)), -F64(min(b, -b)))
  }
}

// It compares with the negative of a magnitude, since that always fits in an Int.
proof fn sign_is_dropped(value: Int) {
  require vector.fits_in_int(value), value != 0

  spec size = -F64(min(value, -value))

  claim of(value) == ((2.0 * size).bits() >> dropped_bits) - (1 << 20)

  doubling_keeps_order(size, size)
  if value < 0 { prove identical(F64(value), -size) } else { conversion_is_even(value) }
}

proof fn conversion_is_even(value: Int) {
  require 0 < value <= Int.max_value()

  claim identical(F64(value), -F64(-value))

  prove F64(value) >= 1.0
  prove F64(-value) == -F64(value)
}

proof fn doubling_keeps_order(a: F64, b: F64) {
  require 1.0 <= a <= b <= 1e19

  claim (2.0 * a).bits() <= (2.0 * b).bits()
  claim 1024 <= (2.0 * a).bits() >> 52 < 1024 + 64
  claim (2.0 * -a).bits() == (2.0 * a).bits() + (1 << 63)

  prove 2.0 <= 2.0 * a <= 2.0 * b <= 2e19
}

proof fn ones_are_counted(hits: u64, keys: [u16], at: Int, width: Int, least: Int) {
  require 0 <= at, 0 <= width <= 64, at + width <= keys.size
  require every k in 0..64 { has_bit(hits, k) == (k < width and keys[at + k] >= least) }

  claim keys[..at + width].count(key => key >= least)
    == keys[..at].count(key => key >= least) + hits.count_ones()

  prove every n in 0..65 {
    keys[..at + min(n, width)].count(key => key >= least)
      == keys[..at].count(key => key >= least) + count_ones(hits, n)
  }
}
