// Chooses the entries of a message: as many of the largest as fit within a limit on its bytes.
//
// From a shortlist, it drafts a few more than should fit, and then drops the smallest until the
// rest do. Adding an entry never makes a message shorter, so once one has been dropped, no longer
// run of the largest entries would fit. If many would have to be dropped, as when they're nearly
// tied, it first looks for a shorter shortlist.

import ./choice { Choice }
import ./density { Density }
import ./draft { Draft }
import ./floor { Floor }
import ./keys { Bound }
import ./rounding { Precision, magnitude }
import ./scale { Scale }
import ./section
import ./select { Candidate, Shortlist }
import ./wire { Header }

part proofs/budget

// It takes less time to drop this many entries than to aim a draft.
const few_entries = 16

// Not even the largest entry fits. A limit of `needed` bytes would be enough for it.
pub data LimitTooSmall { needed: Int }

LimitTooSmall is Shown {
  fn text(self) -> Text {
    "the byte limit is too small: one entry needs {@needed} bytes"
  }
}

pub data Budget { header: Header, precision: Precision, limit: Size }

// Returns none if every value is zero. It updates `likely`, and starts from a shortlist of these
// values if one is ready. Those only affect the speed.
internal fn Budget.choose(
  self,
  values: [Int],
  edit likely: Density,
  take ready: Shortlist? = none,
) -> Choice? fails LimitTooSmall {
  require @header.dimension == values.size
  proved require select.is_current(ready, values)

  claim if succeeds {
    match result {
      some(chosen) => @allows(chosen, values)
      none => every value in values { value == 0 }
    }
  }

  claim if fails LimitTooSmall { needed } { @lacks(needed, values) }
  claim never panics
  claim terminates

  var wanted = likely.count_for(@limit, values.size)
  var shortlist = ready else select.shortlist(values, floor.estimate(values, wanted))

  // The growth is squared each time, so no input takes more than eight scans.
  var growth = 2
  loop {
    invariant shortlist.is_for(values)
      and growth >= 2
      and min(values.size, 1) <= wanted <= values.size
    decreases if shortlist.is_complete() { 0 } else { 1 + values.size - wanted }

    proof select.most_is_largest(shortlist, values, shortlist.most())
    if shortlist.most() == 0 {
      if shortlist.is_complete() { return none }
    } else if @choose_from(shortlist, values, edit likely) is some(chosen) {
      return chosen
    }

    more = max(wanted, shortlist.count()).saturating_mul(growth)
    wanted = max(min(more, values.size), likely.count_for(@limit, values.size))
    growth = growth.saturating_mul(growth)
    shortlist = select.shortlist(values, floor.estimate(values, wanted))
  }
}

// Whether the choice is some of the largest values, and its message is within the limit.
pub spec fn Budget.allows(self, chosen: Choice, values: [Int]) -> Bool {
  chosen.is_for(values)
    and chosen.has_largest(values)
    and chosen.scale.precision == @precision
    and chosen.size(@header) <= @limit
}

// Whether there's something to send, and the limit is below what one entry needs.
pub spec fn Budget.lacks(self, needed: Int, values: [Int]) -> Bool {
  @limit < needed <= wire.max_size_of_one and any value in values { value != 0 }
}

// Returns none if the whole shortlist fits, and there may be room for entries that it lacks.
fn Budget.choose_from(self, shortlist: Shortlist, values: [Int], edit likely: Density) -> Choice?
    fails LimitTooSmall {
  proved require @header.dimension == values.size, shortlist.is_for(values), shortlist.most() > 0

  claim if succeeds {
    match result {
      some(chosen) => @allows(chosen, values)
      none => not shortlist.is_complete()
    }
  }

  claim if fails LimitTooSmall { needed } { @lacks(needed, values) }
  claim never panics
  claim terminates

  proof select.all_reach_first_key(shortlist, values)
  var key = @aim(shortlist, likely, 0), drafted = Draft(shortlist, key, values)
  proof draft_has_entry(drafted, shortlist, values, key)

  // Dropping an entry costs far more than drafting one, so a draft that's much too long is redone.
  rough = @rough_scale(key, shortlist.most())
  if @excess(drafted, rough) > drafted.count / 32 + few_entries {
    better = @aim(shortlist, density_of(drafted, rough), 0)
    if better > key { (key, drafted) = (better, Draft(shortlist, better, values)) }
  }

  proof select.counts_are_bounded(shortlist, key)
  var extra = drafted.count / 256 + 1
  loop {
    // Each draft has just the entries from its key up, which include the largest.
    invariant is_draft_of(drafted, shortlist, values, key) and key <= top_key(shortlist)
    invariant drafted.count == shortlist.count_of(key) and drafted.count <= shortlist.count_of(0)
    invariant 0 < extra <= 1 << 58
      and (extra <= 4 * drafted.count + 1 or drafted.count == shortlist.count_of(0))
    decreases shortlist.count_of(0) - drafted.count

    proof draft_has_entry(drafted, shortlist, values, key)
    count = drafted.count
    if @has_many_to_drop(drafted, shortlist, key)
        and @choose_by_floor(values, count, edit likely) is some(chosen) {
      return chosen
    }

    fitted = @cut(edit drafted, shortlist, values, key)
    likely = density_of(drafted, fitted)
    has_all = drafted.count == count and count == shortlist.count()
    if has_all and not shortlist.is_complete() { return none }
    if has_all or drafted.count < count {
      return Choice { shares: drafted.into_shares(), scale: fitted }
    }

    // Nothing had to be dropped, so there may be room for more.
    key = @aim(shortlist, likely, count + extra)
    drafted = Draft(shortlist, key, values)
    proof select.counts_are_bounded(shortlist, key)
    extra *= 4
  }
}

// Dropping an entry moves the rest of its section. Dropping this many takes as long as a few scans.
fn many_entries(dimension: Size) -> Size { dimension / 64 + few_entries }

// Whether a draft that began at this key is so long that it's quicker to start again.
fn Budget.has_many_to_drop(self, drafted: Draft, shortlist: Shortlist, key: u16) -> Bool {
  proved require drafted.count > 0, shortlist.has_room(), shortlist.most() <= 1 << 63

  claim never panics
  claim terminates

  // A floor takes a whole section's ties, so it might be no shorter than this.
  if drafted.count <= section.full_length { return false }

  many = many_entries(drafted.dimension)
  most = shortlist.most()
  if @excess(drafted, @rough_scale(key, most)) <= many { return false }

  // Losing just a few may be enough, if that narrows every code.
  later_key = keys.last_where(key, u16.max_value(), least => {
    shortlist.count_from(least) + many >= drafted.count
  })

  @excess(drafted, @rough_scale(later_key, most)) > many
}

// Starts again from a floor, which can divide entries that have the same key. Returns none unless
// it finds one that fewer than `too_many` entries reach, though still more than fit.
fn Budget.choose_by_floor(self, values: [Int], too_many: Size, edit likely: Density) -> Choice?
    fails LimitTooSmall {
  proved require @header.dimension == values.size

  claim if succeeds and result is some(chosen) { @allows(chosen, values) }
  claim if fails LimitTooSmall { needed } { @lacks(needed, values) }
  claim never panics
  claim terminates

  shortlist = select.shortlist(values, @floor_to_cut_from(values, too_many))
  key = keys.of(Int.wrap(shortlist.floor.least))
  var drafted = Draft(shortlist, key, values)
  count = drafted.count
  if not 0 < count < too_many { return none }
  fitted = @cut(edit drafted, shortlist, values, key)
  if drafted.count == count { return none }  // The sample misled, so more may fit.
  likely = density_of(drafted, fitted)
  Choice { shares: drafted.into_shares(), scale: fitted }
}

// Searches for a floor that's reached by a few more entries than fit. It takes at most six scans.
fn Budget.floor_to_cut_from(self, values: [Int], too_many: Size) -> Floor {
  claim never panics
  claim terminates

  var low: Size = 0, high = too_many
  while high - low > many_entries(values.size) {
    decreases high - low

    middle = (low + high) / 2
    if @fits_all_from(floor.estimate(values, middle), values) {
      low = middle
    } else {
      high = middle
    }
  }

  floor.estimate(values, high)
}

fn Budget.fits_all_from(self, cutoff: Floor, values: [Int]) -> Bool {
  claim never panics
  claim terminates

  shortlist = select.shortlist(values, cutoff)
  most = shortlist.most()
  scaled = Scale(min(cutoff.least, most), most, @precision)
  @size_of(Draft(shortlist, 0, values), scaled) <= @limit
}

// Returns a key that's reached by a few more entries than should fit, and by at least `fewest`, or
// else one that the whole shortlist reaches.
fn Budget.aim(self, shortlist: Shortlist, likely: Density, fewest: Int) -> u16 {
  proved require shortlist.has_room(), shortlist.floor.least <= shortlist.most() <= 1 << 63

  claim result <= top_key(shortlist)
  claim result == keys.of(Int.wrap(shortlist.floor.least)) or shortlist.count_of(result) >= fewest
  claim never panics
  claim terminates

  proof keys.keep_order(Int.wrap(shortlist.floor.least), Int.wrap(shortlist.most()))
  first_key = keys.of(Int.wrap(shortlist.floor.least))
  if shortlist.count() <= few_entries { return first_key }

  most = shortlist.most()
  room = 8.0 * F64(@limit - wire.encoded_size(@header, 0, 0, 0))
  too_many_bits = room + 1.5 * room.abs().sqrt()  // The gaps vary by chance.
  keys.last_where(first_key, keys.of(Int.wrap(most)), key => {
    count = shortlist.count_from(key)
    count >= fewest and likely.bits_for(count, @rough_scale(key, most).width) > too_many_bits
  })
}

// Drops the smallest entries of a draft that began at this key, until the rest fit. Returns their
// scale.
fn Budget.cut(self, edit drafted: Draft, shortlist: Shortlist, values: [Int], key: u16) -> Scale
    fails LimitTooSmall {
  proved require @header.dimension == values.size, shortlist.is_for(values)
  proved require is_draft_of(drafted, shortlist, values, key), drafted.count > 0

  claim if succeeds {
    @allows(Choice { shares: drafted.shares, scale: result }, values)
      and drafted.count <= old drafted.count
  }

  claim if fails LimitTooSmall { needed } { @lacks(needed, values) }
  claim never panics
  claim terminates

  most = shortlist.most()
  proof select.most_is_largest(shortlist, values, most)

  // Sorting is the slow part, so it's done in batches, and the first is usually enough.
  var batch = max(@excess(drafted, @rough_scale(key, most)), 0) * 5 / 4 + 4, low: Bound = key
  loop {
    invariant batch > 0
      and is_draft_of(drafted, shortlist, values, low)
      and 0 < drafted.count <= old drafted.count
    decreases keys.limit - low

    proof choice.count_has_entry(drafted.shares, drafted.dimension)
    var end = low + 1
    while end < keys.limit and drafted.count - shortlist.count_from(end) < batch {
      invariant low < end <= keys.limit
      decreases keys.limit - end

      end = min(2 * end - low, keys.limit)
    }

    candidates = shortlist.smallest_first(values, u16(low), u16(end - 1))
    for i, candidate in candidates {
      invariant has_dropped(drafted, shortlist, values, low, candidates, i)
      invariant 0 < drafted.count <= old drafted.count

      proof next_is_smallest(drafted, shortlist, values, low, end, candidates, i)
      exact = Scale(u64(candidate.order) + 1, most, @precision)
      size = @size_of(drafted, exact)
      if size <= @limit { return exact }
      if drafted.count == 1 {
        proof choice.shares_are_bounded(drafted.shares, drafted.dimension)
        proof wire.one_entry_fits(@header, drafted.section_bits, exact.width)
        fail LimitTooSmall { needed: size }
      }

      drafted.drop(candidate.position)
    }

    (low, batch) = (end, 4 * min(batch, drafted.count))
  }
}

inline fn Budget.size_of(self, drafted: Draft, scaled: Scale) -> Int {
  wire.encoded_size(@header, drafted.count, drafted.section_bits, scaled.width)
}

// Returns about how many entries a draft has to lose.
fn Budget.excess(self, drafted: Draft, scaled: Scale) -> Int {
  proved require drafted.count > 0

  claim result <= drafted.count
  claim never panics

  size = @size_of(drafted, scaled)
  Int(i128(size - @limit) * drafted.count / size)
}

// Returns about the scale of the entries from this key up.
fn Budget.rough_scale(self, key: u16, most: u64) -> Scale {
  proved require most <= 1 << 63

  claim never panics

  Scale(min(keys.magnitude_at(key), most), most, @precision)
}

fn density_of(drafted: Draft, scaled: Scale) -> Density {
  Density { entries: drafted.count, section_bits: drafted.section_bits, width: scaled.width }
}
