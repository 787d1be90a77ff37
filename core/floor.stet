// Guesses from a sample how large an entry has to be to make a shortlist. The guess only affects
// the speed, and never what's sent.

import ./keys
import ./rounding { magnitude }
import ./section

// Marks off a vector's largest entries: all that are over `least`, and those that equal it up to
// the end of the section that has the position `last_tie`.
pub data Floor { least: u64, last_tie: Size } where 1 <= least <= 1 << 63

// Every entry but the zeros reaches this.
pub const lowest = Floor { least: 1, last_tie: 1 << 56 }

// The sample is taken in rows, since a row costs one cache miss, as a single value would.
const row_length = 8

// Returns the largest magnitude that's left out in the section that begins at `start`.
pub fn Floor.most_left_out(self, start: Size) -> u64 {
  if start <= @last_tie { @least - 1 } else { @least }
}

pub spec fn Floor.is_reached(self, position: Int, value: Int) -> Bool {
  size = max(value, -value)
  size > @least or (size == @least and position - position % section.full_length <= @last_tie)
}

// Returns a floor that `count` of the values very likely reach, once any update has been added.
internal simd fn estimate(values: [Int], count: Size, update: [Int]? = none) -> Floor {
  proved require if update is some(changes) { changes.size == values.size }

  claim if count >= values.size { result == lowest }
  claim never panics
  claim terminates

  rows = min(values.size.isqrt(), values.size / (8 * row_length))
  if rows == 0 { return lowest }
  stride = values.size / rows
  expected = count * row_length / stride + 1
  rank = expected + 3 * expected.isqrt() + 2  // This allows for three standard deviations.
  if rank > rows * row_length { return lowest }

  var sample = List.filled(rows * row_length, u16(0))
  for row in 0..rows {
    ahead = row_start(row + 32, stride)
    values.prefetch(ahead)
    start = row_start(row, stride)
    var sums = [0; row_length]
    sums.copy_from(values[start..][..row_length])
    if update is some(changes) {
      changes.prefetch(ahead)
      more = changes[start..][..row_length]
      for k in 0..row_length { sums[k] = sums[k] +% more[k] }
    }

    edit to = sample.chunk(row, row_length)
    for k in 0..row_length { to[k] = keys.of(sums[k]) }
  }

  // The keys nearly settle which value has that rank, and exact magnitudes do the rest.
  key = keys.last_where(0, u16.max_value(), least => keys.count_from(sample, least) >= rank)
  var close = List<Floor>(), indexes = List<Size>()
  keys.find_between(sample, key, key, edit indexes)
  for i in indexes {
    position = row_start(i / row_length, stride) + i % row_length
    size =
      magnitude(values[position] +% if update is some(changes) { changes[position] } else { 0 })
    if size > 0 { close.push(Floor { least: size, last_tie: position }) }
  }

  close.sort_by_int(floor => -Int(floor.least - 1))
  close.get(rank - keys.count_from(sample, Int(key) + 1) - 1) else lowest
}

// Each row is at a scattered place in its stride, so that no regular layout is in step with them.
internal inline fn row_start(row: Size, stride: Size) -> Int {
  proved require stride >= row_length, row * stride <= 1 << 60

  claim 0 <= result <= (row + 1) * stride - row_length

  scatter = (u64(row) *% 0x9e37_79b9_7f4a_7c15).mul_high(u64(stride - row_length))
  (row * stride + Int(scatter)) / row_length * row_length
}
