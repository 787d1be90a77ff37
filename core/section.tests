import random

fn written(positions: [Size], length: Length) -> List<u8> {
  var writer = Writer.new()
  offsets = positions.map(position => u16(position))
  write(edit writer, offsets, Tally.of(offsets), length)
  writer.finish()
}

fn read_back(bytes: [u8], length: Length) -> List<Size> {
  var input = Reader { bytes }, offsets = List<u16>()
  read(edit input, edit offsets, length)
  offsets.map(offset => Int(offset))
}

// Each byte is filled from its right.
test "gap codes, worked by hand" {
  // In the order written, the count is 0 1 0, an r of 2 is 0100, and the gaps 6 and 3 are 0 1 01
  // and 1 11.
  expect written([6, 10], 100) == [0b0_0010_010, 0b00_111_101]
}

test "a bitmap, worked by hand" { expect written([0, 1, 3], 4) == [0b1_0000_110, 0b00000_101] }

test "the shortest coding is used, and reads back" (seed: Int) {
  length = each(1, 33, 1000, full_length)
  var rng = random.new(seed)
  one_in = 1 + rng.below(1 << rng.below(13))
  cluster_end = rng.between(1, length)
  positions = List<Size>
    .filled_by(length, i => i)
    .filter(i => i == length - 1 or (i < cluster_end and rng.below(one_in) == 0))
  gaps = List.filled_by(positions.size, i => {
    if i == 0 { positions[0] } else { positions[i] - positions[i - 1] - 1 }
  })

  var shortest: Int = length, tally = Tally()
  for r in 1..16 {
    shortest = min(shortest, gaps.sum(gap => gap / (1 << r) + 1 + r))
  }

  for gap in gaps { tally.add_gap(gap) }
  bits = 2 * positions.size.bit_width() - 1 + 4 + shortest
  bytes = written(positions, length)
  expect tally.size_in_bits(length) == bits and bytes.size == bits.ceil_div(8)
  expect read_back(bytes, length) == positions
}

test "a position past the section's end is refused" {
  expect read_back(written([5, 8], 100), 9) == [5, 8]
  expect read_back(written([5, 8], 100), 8) fails Damaged {}
}

test "a bitmap that doesn't match its count is refused" {
  expect read_back([0b1_0000_110, 0b00000_111], 4) fails Damaged {}
}

test "a count that no section could hold is refused" {
  expect read_back([0, 0, 0xff, 0xff, 0xff, 0xff], full_length) fails Damaged {}
}
