test rounded {
  0, 4               => 0
  15, 4              => 15
  17, 4              => 16
  1000, 4            => 960
  -1000, 4           => -960
  1000, 1            => 512
  1000, 16           => 1000
  Int.max_value(), 1 => 0x4000_0000_0000_0000
  Int.min_value(), 4 => -0x8000_0000_0000_0000
}

test "levels count the rounded magnitudes in order" {
  values = [1, 2, 3, 4, 6, 8, 12, 16, 24]
  expect values.map(value => level_of(value, 2)) == [1, 2, 3, 4, 5, 6, 7, 8, 9]
}

test "a level and a sign give back the rounded value" (bits: Int, precision: Precision) {
  value = bits >> each(0..64)
  expected = if value == 0 { none } else { some(rounded(value, precision)) }
  expect value_at(level_of(value, precision), value < 0, precision) == expected
}

test "a level that no Int has is refused" {
  precision = each(1, 4, 16)
  top = level_of(Int.min_value(), precision)
  expect value_at(top, true, precision) == Int.min_value()
  expect value_at(top, false, precision) is none
  expect value_at(top + 1, true, precision) is none
  expect value_at(2 * top, false, precision) is none
}
