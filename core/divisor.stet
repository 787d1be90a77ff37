// Divides many numbers by the same one. Multiplying by its reciprocal is several times faster than
// the processor's division, and is exact if the reciprocal has 64 significant bits.

part proofs/divisor

// The reciprocal is the first whole number above 2^(64 + shift) / value.
pub type Divisor { pub readonly value: Int, reciprocal: u64, shift: Int where 0 <= it < 63 }
  claim 2 <= @value <= 2 << @shift
  claim 0 < Int(@reciprocal) * @value - (1 << 64) * (1 << @shift) <= @value

// The reciprocal of 1 wouldn't fit.
pub fn Divisor.new(value: Int) -> Divisor {
  require value >= 2

  claim result.value == value

  shift = (value - 1).bit_width() - 1
  (below, _) = (u64(1) << shift).div_wide(0, u64(value))
  Divisor { value, reciprocal: below + 1, shift }
}

// Returns the quotient, which is rounded toward zero, and what's left over.
pub inline fn Divisor.divide(self, n: Int) -> (Int, Int) {
  claim result == (n / @value, n % @value)

  high = product_high(n, @reciprocal)
  proof reciprocal_is_close(n, @value, Int(@reciprocal), 1 << @shift, high >> @shift)

  // A shift rounds down, which for a negative number is one too far.
  quotient = (high >> @shift) -% (n >> 63)
  proof is_quotient(n, @value, (high >> @shift) + Int(n < 0))
  (quotient, n -% quotient *% @value)
}

// Returns the high half of a 128-bit product.
inline fn product_high(n: Int, factor: u64) -> Int {
  claim 0 <= n * Int(factor) - result * (1 << 64) < 1 << 64

  Int.wrap(u64.wrap(n).mul_high(factor) -% (u64.wrap(n >> 63) & factor))
}
