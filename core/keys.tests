test "a larger magnitude never has a smaller key" (a: Int, b: Int) {
  shift = each(0..64)
  for other in [b, b >> shift, (a >> shift) +% 1, 0, Int.min_value()] {
    if magnitude(a >> shift) <= magnitude(other) { expect of(a >> shift) <= of(other) }
    if magnitude(a >> shift) >= magnitude(other) { expect of(a >> shift) >= of(other) }
  }
}

test "a key gives back a magnitude that has few bits" {
  value = each(1, 3, -1000, 2047 << 40, Int.min_value())
  expect magnitude_at(of(value)) == magnitude(value)
}

test "a count can be more than fits in 16 bits" {
  expect count_from(List.filled(70_001, u16(9)), 9) == 70_001
}
