part of budget

spec fn top_key(shortlist: Shortlist) -> u16 { keys.of(Int.wrap(shortlist.most())) }

// Whether the draft has just the shortlist's entries that have at least this key.
spec fn is_draft_of(drafted: Draft, shortlist: Shortlist, values: [Int], least: Int) -> Bool {
  has_dropped(drafted, shortlist, values, least, [], 0)
}

// The same, apart from the first `count` of the candidates.
spec fn has_dropped(
  drafted: Draft,
  shortlist: Shortlist,
  values: [Int],
  least: Int,
  candidates: [Candidate],
  count: Int,
) -> Bool {
  drafted.dimension == values.size
    and count <= candidates.size
    and every position in 0..values.size {
      drafted.has(position)
        == (shortlist.has(values, position, least)
          and every i in 0..count { candidates[i].position != position })
    }
}

proof fn draft_has_entry(drafted: Draft, shortlist: Shortlist, values: [Int], least: Int) {
  require shortlist.is_for(values), is_draft_of(drafted, shortlist, values, least)
  require shortlist.most() > 0, least <= top_key(shortlist)
  require every value in values { Int.min_value() <= value <= Int.max_value() }

  claim drafted.count > 0

  most = shortlist.most()

  // Some entry has that magnitude, and so its key is high enough for the draft.
  select.most_is_largest(shortlist, values, most)
  prove every at, value in values {
    if shortlist.has(values, at, 0) and max(value, -value) == most { drafted.count > 0 }
  } by {
    keys.keep_order(Int.wrap(most), value)
    choice.entry_is_counted(drafted.shares, drafted.dimension, at)
  }
}

// The next candidate is the draft's smallest entry, and nothing outside the draft is larger.
proof fn next_is_smallest(
  drafted: Draft,
  shortlist: Shortlist,
  values: [Int],
  low: Int,
  end: Int,
  candidates: [Candidate],
  i: Int,
) {
  require 0 <= i < candidates.size, shortlist.has_ranked(candidates, values, low, end - 1)
  require has_dropped(drafted, shortlist, values, low, candidates, i)
  require every value in values { Int.min_value() <= value <= Int.max_value() }

  spec next = candidates[i]

  claim drafted.has(next.position) and next.order >= 0
  claim every position, value in values {
    if drafted.has(position) {
      magnitude(value) >= next.order + 1
    } else {
      magnitude(value) <= next.order + 1
    }
  } by {
    if magnitude(value) < next.order + 1 {
      keys.keep_order(value, values[next.position])
    } else {
      keys.keep_order(values[next.position], value)
    }
  }
}
