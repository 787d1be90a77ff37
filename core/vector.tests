test "a dense sum is exact, or changes nothing" (pairs: List<(Int, Int)>) {
  before = pairs.map(pair => pair.0)
  update = pairs.map(pair => pair.1)
  var values = copy before
  if pairs.find_where(((a, b)) => a.checked_add(b) is none) is some(first) {
    expect add_dense(edit values, update) fails Overflow { position } and position == first
    expect values == before
  } else {
    add_dense(edit values, update)
    expect values == pairs.map(((a, b)) => a + b)
  }
}
