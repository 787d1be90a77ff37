part of choice

// What `Share.section_bits` needs.
pub spec fn Share.has_sections_in(self, dimension: Int) -> Bool {
  @tallies.size == @positions.runs.size
    and @tallies.size <= pieces.max_dimension / section.full_length
    and every r, tally in @tallies {
      0 <= tally.count <= section.full_length and @positions.runs[r].start < dimension
    }
}

// A section's index takes at most 34 bits, and the rest of it at most 20 for each entry.
pub const max_bits_per_entry = 54

pub proof fn share_is_bounded(share: Share, start: Int, length: Int, dimension: Size) {
  require share.is_for(start, length),
    0 <= start <= start + length <= dimension <= pieces.max_dimension

  claim share.has_sections_in(dimension)
  claim 0 <= share.count() <= length
    and 0 <= share.bits(dimension) <= max_bits_per_entry * share.count()

  prove every r, tally in share.tallies {
    0 <= tally.count <= min(length - r * section.full_length, section.full_length)
  } by {
    section.offsets_fit(
      share.positions.run_at(r),
      min(length - r * section.full_length, section.full_length),
    )
  }

  prove every n in 0..share.tallies.size + 1 {
    count = share.tallies[..n].sum(tally => tally.count)
    0 <= count <= min(n * section.full_length, length)
      and 0 <= share.bits_of_first(n, dimension) <= max_bits_per_entry * count
  } by {
    if n > 0 and share.tallies[n - 1].count > 0 {
      rest = min(dimension - share.positions.runs[n - 1].start, section.full_length)
      section.bits_are_bounded(share.tallies[n - 1], share.positions.run_at(n - 1), rest)
    }
  }
}

pub proof fn shares_are_bounded(shares: [Share], dimension: Size) {
  require are_for(shares, dimension)

  claim every share in shares {
    share.has_sections_in(dimension) and share.count() >= 0 and share.bits(dimension) >= 0
  }

  claim 0 <= count_of(shares) <= dimension
  claim 0 <= bits_of(shares, dimension) <= max_bits_per_entry * count_of(shares)

  prove every k, share in shares {
    share.has_sections_in(dimension)
      and 0 <= share.count() <= pieces.size_of(dimension, k)
      and 0 <= share.bits(dimension) <= max_bits_per_entry * share.count()
  } by {
    share_is_bounded(share, pieces.start_of(dimension, k), pieces.size_of(dimension, k), dimension)
  }

  prove every n in 0..shares.size + 1 {
    0 <= count_of(shares[..n]) <= pieces.start_of(dimension, n)
      and 0 <= bits_of(shares[..n], dimension) <= max_bits_per_entry * count_of(shares[..n])
  }
}

// Shares that count no entries have none.
pub proof fn entry_is_counted(shares: [Share], dimension: Size, position: Int) {
  require are_for(shares, dimension), have(shares, dimension, position)

  claim count_of(shares) > 0

  k = pieces.index_of(dimension, position)
  share = shares[k]
  shares_are_bounded(shares, dimension)
  unfold share.is_for(pieces.start_of(dimension, k), pieces.size_of(dimension, k))
}

// Returns one of the positions that the shares count.
pub proof fn count_has_entry(shares: [Share], dimension: Size) {
  require are_for(shares, dimension), count_of(shares) > 0

  claim any position in 0..dimension { have(shares, dimension, position) }

  if shares.find_where(share => share.count() > 0) is some(k) {
    share = shares[k]
    pieces.are_in_order(dimension, k)
    unfold share.is_for(pieces.start_of(dimension, k), pieces.size_of(dimension, k))
    if share.tallies.find_where(tally => tally.count > 0) is some(r) {
      at = r * section.full_length + share.positions.run_at(r)[0]
      prove have(shares, dimension, pieces.start_of(dimension, k) + at)
    }
  }
}

// Whether one run and its tally have lost an offset, and nothing else has changed.
pub spec fn Share.has_lost(self, before: Share, r: Int, at: Int) -> Bool {
  @positions.has_lost(before.positions, r, at)
    and 0 <= r < @tallies.size
    and @tallies.size == before.tallies.size
    and identical(@tallies, before.tallies.with_item_at(r, @tallies[r]))
    and @tallies[r].is_for(@positions.run_at(r))
}

pub proof fn entry_is_dropped(
  share: Share,
  before: Share,
  start: Int,
  length: Int,
  dimension: Size,
  r: Int,
  at: Int,
) {
  require before.is_for(start, length), share.has_lost(before, r, at)

  spec run_start = start + r * section.full_length

  claim share.is_for(start, length) and share.count() == before.count() - 1
  claim share.bits(dimension) - wire.section_cost(share.tallies[r], run_start, dimension)
    == before.bits(dimension) - wire.section_cost(before.tallies[r], run_start, dimension)

  claim every place in 0..length {
    share.positions.has(place)
      == (before.positions.has(place)
        and place != r * section.full_length + before.positions.run_at(r)[at])
  }

  end = min(length - r * section.full_length, section.full_length)
  section.one_offset_is_lost(before.positions.run_at(r), at, end)

  change = wire.section_cost(share.tallies[r], run_start, dimension)
    - wire.section_cost(before.tallies[r], run_start, dimension)
  prove every n in 0..share.tallies.size + 1 {
    share.bits_of_first(n, dimension)
      == before.bits_of_first(n, dimension) + if r < n { change } else { 0 }
  }
}
