// A vector without its zeros, which is how a save holds it.

import ./frame { Damaged }
import ./vector

// Some zeros, and then `count` values. Saving a run takes fewer bytes than saving its zeros would.
pub data Run { zeros: Size, count: Size }

pub data Packed { dimension: Size, runs: List<Run>, values: List<Int> }

// Whether the runs cover the whole vector, and use up the values.
pub spec fn Packed.is_whole(self) -> Bool {
  length_of(@runs) == @dimension and count_of(@runs) == @values.size
}

pub spec fn Packed.holds(self, dense: [Int]) -> Bool {
  @is_whole() and dense.size == @dimension and dense == expanded(@runs, @values)
}

spec fn length_of(runs: [Run]) -> Int { runs.sum(run => run.zeros + run.count) }

spec fn count_of(runs: [Run]) -> Int { runs.sum(run => run.count) }

spec fn expanded(runs: [Run], values: [Int]) -> List<Int> {
  last = runs.last() else return []
  used = max(values.size - last.count, 0)
  expanded(runs[..runs.size - 1], values[..used]) + zeros_of(last.zeros) + values[used..]
}

spec fn zeros_of(count: Size) -> List<Int> {
  claim result.size == count and every zero in result { zero == 0 }

  range_list(0, count).map(_ => 0)
}

pub fn Packed.new(dense: [Int]) -> Packed {
  claim result.holds(dense)
  claim never panics
  claim terminates

  var runs = List<Run>(), values = List<Int>(), at: Size = 0
  values.reserve(dense.count(value => value != 0))
  while at < dense.size {
    invariant at <= dense.size and length_of(runs) == at and count_of(runs) == values.size
    invariant dense[..at] == expanded(runs, values)
    decreases dense.size - at

    run = first_run(dense[at..])
    values.extend(dense[at + run.zeros..][..run.count])
    runs.push(run)
    at += run.zeros + run.count
  }

  Packed { dimension: dense.size, runs, values }
}

fn first_run(dense: [Int]) -> Run {
  claim min(dense.size, 1) <= result.zeros + result.count <= dense.size
  claim dense[..result.zeros] == zeros_of(result.zeros)

  zeros = dense.find_where(value => value != 0) else dense.size
  rest = dense[zeros..]
  Run { zeros, count: rest.find(0) else rest.size }
}

// A few bytes can give any dimension, so check it before this takes the memory.
pub fn Packed.unpack(self) -> List<Int> fails Damaged {
  claim succeeds == @is_whole()
  claim if succeeds { @holds(result) }
  claim never panics
  claim terminates

  var dense = List.filled(@dimension, 0), at: Size = 0, used: Size = 0
  vector.touch_pages(edit dense)
  for k, run in @runs {
    invariant at == length_of(@runs[..k]) <= @dimension
      and used == count_of(@runs[..k]) <= @values.size
    invariant dense[..at] == expanded(@runs[..k], @values[..used])
    invariant every i in at..dense.size { dense[i] == 0 }

    start = at + run.zeros
    if start + run.count > @dimension or used + run.count > @values.size { fail Damaged {} }
    dense[start..][..run.count].copy_from(@values[used..][..run.count])
    at = start + run.count
    used += run.count
  }

  if at != @dimension or used != @values.size { fail Damaged {} }
  dense
}
