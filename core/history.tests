type Few = Int where 0 <= it < 8

test "it remembers what a Map would" (steps: List<(Few, Verdict)>) {
  var history = History(), model = Map<Int, Verdict>()
  for (sequence, verdict) in steps {
    history.record(sequence, verdict)
    model[sequence] = verdict
    for other in 0..10 { expect history.verdict(other) == model.get(other) }
  }
}

test "merged messages take no memory once the gaps are filled" {
  var history = History()
  history.record(3, :rejected)
  for sequence in reverse 4..1000 { history.record(sequence, :merged) }
  for sequence in 0..3 { history.record(sequence, :merged) }
  expect history.listed.size == 1
}
