// A reciprocal that's slightly off goes wrong first beside the largest multiples.
fn expect_exact(value: Int, n: Int) {
  divisor = Divisor(value)
  multiple = Int.max_value() / value * value
  for size in [0, 1, value - 1, value, multiple - 1, multiple, Int.max_value()] {
    for edge in [size, -size, -size - 1, n] {
      expect divisor.divide(edge) == (edge / value, edge % value)
    }
  }
}

test "a quotient is the same as the processor's" (number: Int, n: Int) {
  expect_exact(max(number, 2), n)
}

test "so it is for small divisors, and beside each power of two" {
  for value in 2..1000 { expect_exact(value, 1 << 62) }
  for bits in 2..63 {
    for step in -1..=1 { expect_exact((1 << bits) + step, 1 << 62) }
  }

  expect_exact(Int.max_value(), 1 << 62)
}
