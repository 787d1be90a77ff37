fn expect_divided(before: [Int], number: Int) {
  var values = copy before
  expect divide(edit values, Divisor(number)) == before.map(value => value / number)
  expect values == before.map(value => value % number)
}

test "a division is exact in whole blocks, and after them" (
  some_values: List<Int>,
  n: Int,
  size: u8,
) {
  number = max(n, 2)
  pool =
    some_values + [0, number - 1, number, 1 - number, -number, Int.min_value(), Int.max_value()]
  expect_divided(List.filled_by(size, i => pool[i % pool.size]), number)
}

test "a division is exact on a vector of several pieces" {
  size = each(1 << 17, (1 << 17) + 1, 200_003)
  expect_divided(List.filled_by(size, i => i * 7919 % 41 - 20), 7)
}
