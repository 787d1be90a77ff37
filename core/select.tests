import ./samples { Shape, first_by_position, ranked, sample_vector }

test "signs don't matter, zeros are left out, and a tie goes to the lower position" {
  values = [3, 0, -9, -3, 5, 3]
  expect largest(values, 3).map(entry => entry.position) == [0, 2, 4]
  expect largest(values, 9).map(entry => entry.position) == [0, 2, 3, 4, 5]
}

test "it agrees with a sort on short vectors" (values: List<Int>, count: u8) {
  expect largest(values, count) == first_by_position(ranked(values), count)
}

test "it agrees with a sort on long vectors of every shape" {
  values = sample_vector(each(Shape.all), 10_007, 1)
  order = ranked(values)
  for count in [1, 40, 1500, 10_006, 10_008] {
    expect largest(values, count) == first_by_position(order, count)
  }
}

test "a misleading sample doesn't change the answer" {
  sampled = each(1_000_000, 0)
  values = List.filled_by(10_000, i => if i % sample_stride == 0 { sampled } else { i })
  expect largest(values, 300) == first_by_position(ranked(values), 300)
}
