import ./samples { Shape, first_by_position, listed, ranked, sample_vector }

fn positions_in(found: Shortlist) -> List<Size> {
  found.pieces.flat_map(piece => listed(piece.positions))
}

// Returns the shortlist's length.
fn expect_largest(values: [Int], count: Size) -> Size {
  found = shortlist(values, floor.estimate(values, count))
  positions = positions_in(found)
  order = ranked(values)
  expect positions == first_by_position(order, positions.size).map(entry => entry.position)
  expect not found.is_complete() or positions.size == order.size
  expect found.smallest_first(values, 0, u16.max_value()).reversed().map(entry => entry.position)
    == order[..positions.size].map(entry => entry.position)
  positions.size
}

test "it agrees with a sort on short vectors" (values: List<Int>, count: u8) {
  _ = expect_largest(values, count)
}

test "it agrees with a sort on long vectors of every shape" {
  values = sample_vector(each(Shape.all), 10_007, 1)
  for count in [1, 40, 1500, 10_006, 10_008] { _ = expect_largest(values, count) }
}

test "it finds exactly what reaches a floor, up to the ends of an Int's range" {
  least = each(u64(1), 2, 1 << 62, (1 << 63) - 1, 1 << 63)
  edges = [0, 1, -1, 2, -2, 1 << 62, -(1 << 62), Int.max_value(), -Int.max_value(), Int.min_value()]
  values = edges.repeat(1650)
  expected = List<Size>.filled_by(values.size, i => i).filter(i => {
    magnitude(values[i]) > least or (magnitude(values[i]) == least and i < section.full_length)
  })

  expect positions_in(shortlist(values, Floor { least, last_tie: 5 })) == expected
}

test "a vector of ties isn't all shortlisted" {
  expect expect_largest(List.filled(100_000, -7), 1000) == section.full_length
}

test "a dense sum is exact, or changes nothing, with or without a shortlist" (
  pairs: List<(Int, Int)>,
) {
  before = pairs.map(pair => pair.0)
  update = pairs.map(pair => pair.1)
  wanted: Floor? = each(none, some(floor.lowest))
  var values = copy before
  if pairs.find_where(((a, b)) => a.checked_add(b) is none) is some(first) {
    expect add_and_shortlist(edit values, update, wanted) fails Overflow { position }
      and position == first
    expect values == before
  } else {
    expect add_and_shortlist(edit values, update, wanted)?.floor == wanted
    expect values == pairs.map(((a, b)) => a + b)
  }
}
