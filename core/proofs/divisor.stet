part of divisor

// The reciprocal's error is too small to carry any Int past a multiple of the divisor, but it does
// take a negative multiple just below itself.
proof fn reciprocal_is_close(n: Int, value: Int, reciprocal: Int, power: Int, estimate: Int) {
  spec scale = (1 << 64) * power
  spec error = reciprocal * value - scale

  require Int.min_value() <= n <= Int.max_value(), 0 < error <= value <= 2 * power
  require estimate * scale <= n * reciprocal < (estimate + 1) * scale

  spec left = n - estimate * value

  claim if n < 0 { 0 < left <= value } else { 0 <= left < value }

  prove if n < 0 { -scale <= n * error < 0 } else { 0 <= n * error < scale }

  // This is the second `require` times the divisor. The error moves `left` by at most 1.
  prove 0 <= left * scale + n * error < value * scale
}

proof fn is_quotient(n: Int, value: Int, quotient: Int) {
  spec left = n - quotient * value

  require if n < 0 { -value < left <= 0 } else { 0 <= left < value }

  claim quotient == n / value and left == n % value
}
