test "the runs, worked by hand" {
  runs = [Run { zeros: 0, count: 2 }, Run { zeros: 3, count: 1 }, Run { zeros: 1, count: 0 }]
  expect Packed([3, -4, 0, 0, 0, 7, 0]) == Packed { dimension: 7, runs, values: [3, -4, 7] }
}

test "any vector unpacks as it was" (entries: List<Int?>) {
  dense = entries.map(entry => entry else 0)
  expect Packed(dense).unpack() == dense
}

test "the runs have to cover the vector, and use up the values" {
  run = Run { zeros: each(0, 1, 2, 3, 1 << 56), count: each(0, 1, 2, 3, 1 << 56) }
  given = Packed { dimension: 3, runs: [run], values: [5, 6] }
  if run == (Run { zeros: 1, count: 2 }) {
    expect given.unpack() == [0, 5, 6]
  } else {
    expect given.unpack() fails Damaged {}
  }
}
