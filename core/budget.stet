// Chooses the entries of a message: as many of the largest as fit within a limit on its bytes.
//
// From a shortlist, it drafts a few more than should fit, and then drops the smallest until the
// rest do. Adding an entry never makes a message shorter, so once one has been dropped, no longer
// run of the largest entries would fit.

import ./choice { Choice }
import ./density { Density }
import ./draft { Draft }
import ./floor
import ./keys { Bound }
import ./rounding { Precision, magnitude }
import ./scale { Scale }
import ./select { Shortlist }
import ./wire { Header }

// It takes less time to drop this many entries than to aim a draft.
const few_entries = 16

// Not even the largest entry fits. A limit of `needed` bytes would be enough for it.
pub data LimitTooSmall { needed: Int }

LimitTooSmall is Shown {
  fn text(self) -> Text {
    "the byte limit is too small: one entry needs {@needed} bytes"
  }
}

pub data Budget { header: Header, precision: Precision, limit: Size }

// Returns none if every value is zero. It updates `likely`, and starts from a shortlist of these
// values if one is ready. Those only affect the speed.
pub fn Budget.choose(
  self,
  values: [Int],
  edit likely: Density,
  take ready: Shortlist? = none,
) -> Choice? fails LimitTooSmall {
  require @header.dimension == values.size
  proved require select.is_current(ready, values)

  tested claim if succeeds {
    match result {
      some(chosen) => are_largest(chosen.positions(), values)
      none => values.all(value => value == 0)
    }
  }

  var wanted = likely.count_for(@limit, values.size)
  var shortlist = ready else select.shortlist(values, floor.estimate(values, wanted))

  // The growth is squared each time, so no input takes more than eight scans.
  var growth = 2
  loop {
    if shortlist.most() == 0 {
      if shortlist.is_complete() { return none }
    } else if @choose_from(shortlist, values, edit likely) is some(chosen) {
      return chosen
    }

    more = max(wanted, shortlist.count()).saturating_mul(growth)
    wanted = max(min(more, values.size), likely.count_for(@limit, values.size))
    growth = growth.saturating_mul(growth)
    shortlist = select.shortlist(values, floor.estimate(values, wanted))
  }
}

// Whether the positions are in order, and nothing left out is larger than the value at any of them.
spec fn are_largest(positions: [Size], values: [Int]) -> Bool {
  var rest = values
  for i, position in positions {
    if (values.get(position) else 0) == 0 { return false }
    if i > 0 and positions[i - 1] >= position { return false }
    rest = rest.with_item_at(position, 0)
  }

  smallest = positions.map(position => magnitude(values[position])).min() else return false
  every value in rest { magnitude(value) <= smallest }
}

// Returns none if the whole shortlist fits, and there may be room for entries that it lacks.
fn Budget.choose_from(self, shortlist: Shortlist, values: [Int], edit likely: Density) -> Choice?
    fails LimitTooSmall {
  var key = @aim(shortlist, likely, 0), drafted = Draft(shortlist, key, values)

  // Dropping an entry costs far more than drafting one, so a draft that's much too long is redone.
  rough = @rough_scale(key, shortlist.most())
  if @excess(drafted, rough) > drafted.count / 32 + few_entries {
    better = @aim(shortlist, density_of(drafted, rough), 0)
    if better > key { (key, drafted) = (better, Draft(shortlist, better, values)) }
  }

  var extra = drafted.count / 256 + 1
  loop {
    count = drafted.count
    fitted = @cut(edit drafted, shortlist, values, key)
    likely = density_of(drafted, fitted)
    has_all = drafted.count == count and count == shortlist.count()
    if has_all and not shortlist.is_complete() { return none }
    if has_all or drafted.count < count {
      return Choice { shares: drafted.into_shares(), scale: fitted }
    }

    // Nothing had to be dropped, so there may be room for more.
    key = @aim(shortlist, likely, count + extra)
    drafted = Draft(shortlist, key, values)
    extra *= 4
  }
}

// Returns a key that's reached by a few more entries than should fit, and by at least `fewest`, or
// else one that the whole shortlist reaches.
fn Budget.aim(self, shortlist: Shortlist, likely: Density, fewest: Int) -> u16 {
  first_key = keys.of(Int.wrap(shortlist.floor.least))
  if shortlist.count() <= few_entries { return first_key }

  most = shortlist.most()
  room = 8.0 * F64(@limit - wire.encoded_size(@header, 0, 0, 0))
  too_many_bits = room + 1.5 * room.abs().sqrt()  // The gaps vary by chance.
  keys.last_where(first_key, keys.of(Int.wrap(most)), key => {
    count = shortlist.count_from(key)
    count >= fewest and likely.bits_for(count, @rough_scale(key, most).width) > too_many_bits
  })
}

// Drops the smallest entries of a draft that began at this key, until the rest fit. Returns their
// scale.
fn Budget.cut(self, edit drafted: Draft, shortlist: Shortlist, values: [Int], key: u16) -> Scale
    fails LimitTooSmall {
  most = shortlist.most()

  // Sorting is the slow part, so it's done in batches, and the first is usually enough.
  var batch = max(@excess(drafted, @rough_scale(key, most)), 0) * 5 / 4 + 4, low: Bound = key
  loop {
    var end = low + 1
    while end < keys.limit and drafted.count - shortlist.count_from(end) < batch {
      end = min(2 * end - low, keys.limit)
    }

    for candidate in shortlist.smallest_first(values, u16(low), u16(end - 1)) {
      exact = Scale(u64(candidate.order) + 1, most, @precision)
      size = @size_of(drafted, exact)
      if size <= @limit { return exact }
      if drafted.count == 1 { fail LimitTooSmall { needed: size } }
      drafted.drop(candidate.position)
    }

    (low, batch) = (end, 4 * batch)
  }
}

inline fn Budget.size_of(self, drafted: Draft, scaled: Scale) -> Int {
  wire.encoded_size(@header, drafted.count, drafted.section_bits, scaled.width)
}

// Returns about how many entries a draft has to lose.
fn Budget.excess(self, drafted: Draft, scaled: Scale) -> Int {
  size = @size_of(drafted, scaled)
  Int(i128(size - @limit) * drafted.count / size)
}

// Returns about the scale of the entries from this key up.
fn Budget.rough_scale(self, key: u16, most: u64) -> Scale {
  Scale(min(keys.magnitude_at(key), most), most, @precision)
}

fn density_of(drafted: Draft, scaled: Scale) -> Density {
  Density { entries: drafted.count, section_bits: drafted.section_bits, width: scaled.width }
}
