test "a dense sum is exact, or changes nothing" (pairs: List<(Int, Int)>) {
  before = pairs.map(pair => pair.0)
  update = pairs.map(pair => pair.1)
  var values = copy before
  if pairs.find_where(((a, b)) => a.checked_add(b) is none) is some(first) {
    expect add_dense(edit values, update) fails Overflow { position } and position == first
    expect values == before
  } else {
    add_dense(edit values, update)
    expect values == pairs.map(((a, b)) => a + b)
  }
}

fn expect_divided(before: [Int], number: Int) {
  var values = copy before
  expect divide(edit values, Divisor(number)) == before.map(value => value / number)
  expect values == before.map(value => value % number)
}

test "a division is exact in whole blocks, and after them" (
  some_values: List<Int>,
  n: Int,
  size: u8,
) {
  number = max(n, 2)
  pool =
    some_values + [0, number - 1, number, 1 - number, -number, Int.min_value(), Int.max_value()]
  expect_divided(List.filled_by(size, i => pool[i % pool.size]), number)
}

test "a division is exact on a vector of several pieces" {
  size = each(1 << 17, (1 << 17) + 1, 200_003)
  expect_divided(List.filled_by(size, i => i * 7919 % 41 - 20), 7)
}
