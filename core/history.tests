type Few = Int where 0 <= it < 8

test "it remembers what a Map would" (steps: List<(Few, Verdict)>) {
  var history = History(), model = Map<Int, Verdict>()
  for (sequence, verdict) in steps {
    history.record(sequence, verdict)
    model[sequence] = verdict
    for other in 0..10 { expect history.verdict(other) == model.get(other) }
  }
}

test "merged messages take no memory once the gaps are filled" {
  var history = History()
  history.record(3, :rejected)
  for sequence in reverse 4..1000 { history.record(sequence, :merged) }
  for sequence in 0..3 { history.record(sequence, :merged) }
  expect history.listed.size == 1
}

test "the longest history is searched at once, and can be saved" {
  last = 1 << 56
  var history = History { first_open: last, listed: Map.of_pairs([(0, Verdict.rejected)]) }
  history.record(last, :rejected)
  expect history.has_merged_from(0) and not history.has_merged_from(last)
  expect not history.has_gap_before(last, Set())
  expect bytes.try_decode<History>(bytes.encode(history)) == history
}
