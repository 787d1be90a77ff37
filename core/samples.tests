// Vectors for tests, and the slow and obvious ways to rank their entries and to list positions.

import random
import ./section { Positions }
import ./vector { Entry }

pub type Shape =
  | noise
  | heavy_tails
  | few_values
  | all_equal
  | rising
  | falling
  | clustered
  | sparse

pub fn sample_vector(shape: Shape, size: Size, seed: Int) -> List<Int> {
  var rng = random.new(seed)
  List.filled_by(size, i => match shape {
    :noise => rng.between(-1_000_000, 1_000_000)
    :heavy_tails => Int.wrap(rng.next()) >> rng.below(64)
    :few_values => rng.between(-2, 2)
    :all_equal => -7
    :rising => i
    :falling => i - size
    :clustered => if i / 500 % 9 == 4 { rng.between(5000, 9000) } else { rng.between(-99, 99) }
    :sparse => if rng.below(300) == 0 { rng.between(-9999, 9999) } else { 0 }
  })
}

// Returns the nonzero entries, with the largest first. The sort is stable, so ties stay in order.
pub fn ranked(values: [Int]) -> List<Entry> {
  List
    .filled_by(values.size, position => Entry { position, value: values[position] })
    .filter(entry => entry.value != 0)
    .sorted_by(entry => min(i128(entry.value), -i128(entry.value)))
}

pub fn first_by_position(entries: [Entry], count: Size) -> List<Entry> {
  entries.first_items(count).sorted_by(entry => entry.position)
}

pub fn listed(positions: Positions) -> List<Size> {
  positions.runs.flat_map(run => positions.offsets_in(run).map(offset => Size(run.start + offset)))
}
