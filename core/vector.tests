test "a dense sum is exact, or changes nothing" (pairs: List<(Int, Int)>) {
  before = pairs.map(pair => pair.0)
  update = pairs.map(pair => pair.1)
  var values = copy before
  if pairs.find_where(((a, b)) => a.checked_add(b) is none) is some(first) {
    expect add_dense(edit values, update) fails Overflow { position } and position == first
    expect values == before
  } else {
    add_dense(edit values, update)
    expect values == pairs.map(((a, b)) => a + b)
  }
}

test "a sparse sum changes only its own positions" {
  var values = [10, 20, 30]
  add_entries(edit values, [Entry { position: 0, value: -1 }, Entry { position: 2, value: 5 }])
  expect values == [9, 20, 35]
}

test "a sparse sum that overflows partway is undone" {
  var values = [10, Int.min_value(), 30]
  entries = List.filled_by(3, position => Entry { position, value: -1 })
  expect add_entries(edit values, entries) fails Overflow { position: 1 }
  expect values == [10, Int.min_value(), 30]
}
