// Chooses the entries of a message: as many of the largest as fit within a limit on its bytes.
//
// It selects a few more than can fit, and then drops the smallest until the rest do. The exact size
// is kept up to date in constant time for each one that's dropped. Adding an entry never makes a
// message shorter, so no longer run of the largest entries would fit.

import ./choice { Choice, Share }
import ./pieces
import ./scale { Scale }
import ./rounding { Precision, level_of, magnitude }
import ./section { Positions, Run, Tally }
import ./select
import ./vector { Entry }
import ./wire { Header }

// Not even the largest entry fits. A limit of `needed` bytes would be enough for it.
pub data LimitTooSmall { needed: Int }

LimitTooSmall is Shown {
  fn text(self) -> Text {
    "the byte limit is too small: one entry needs {@needed} bytes"
  }
}

// How many entries a message held in how many bytes. The next is usually much the same, so this
// says how many to select. It only affects the speed, and never what's chosen.
pub data Density { entries: Size, bytes: Size } where bytes > 0

pub const typical_density = Density { entries: 2, bytes: 3 }

// Returns entries in order of position, with their exact values. It's empty if every value is zero.
pub fn choose(
  values: [Int],
  header: Header,
  precision: Precision,
  limit: Size,
  likely: Density = typical_density,
) -> List<Entry> fails LimitTooSmall {
  require header.dimension == values.size

  var count = guess(likely, limit, values.size, 4)

  // An entry takes from 2 bits to 46 bytes, which bounds how often the count can grow by 30%.
  loop {
    draft = Draft(select.largest(values, count), header, precision)
    if draft.count == 0 { return [] }
    size = draft.size()
    if size > limit { return draft.cut_to(limit) }
    if draft.count < count { return take draft.entries }

    // They all fit, as when they're close together, so there may be room for more.
    count = guess(Density { entries: count, bytes: size }, limit, values.size, 30)
  }
}

// Returns a few more entries than would fit at this density. It's at most one more than the
// dimension, which is enough to show that every entry has been found.
fn guess(density: Density, limit: Size, dimension: Size, margin_percent: u8) -> Size {
  expected = i128(limit) * density.entries / density.bytes
  Int(min(expected + expected * margin_percent / 100 + 16, i128(dimension) + 1))
}

// The indexes of an entry's neighbors among those that are left. They may be just out of range.
data Link { before: Int, after: Int }

// An entry that may be dropped. The key is its magnitude less 1, which always fits in an Int.
data Candidate { key: Int, index: Size }

// A message that's being cut down to size. An entry that has been dropped has a value of 0.
type Draft {
  header: Header,
  precision: Precision,
  entries: List<Entry>,
  links: List<Link>,
  count: Size,
  tallies: List<Tally>,
  section_bits: Int,
  base_level: Int,
  top_level: Int,
}

simd fn Draft.new(take entries: List<Entry>, header: Header, precision: Precision) -> Draft {
  var tallies = List.filled(section.index_of(header.dimension) + 1, Tally())
  var least = u64.max_value(), most = u64(0)
  for entry in entries {
    least = min(least, magnitude(entry.value))
    most = max(most, magnitude(entry.value))
  }

  section.each_run(entries, (index, run) => { tallies[index] = Tally.of(offsets_of(run)) })

  var section_bits = 0
  for index, tally in tallies {
    section_bits += bits_of_section(tally, index, header.dimension)
  }

  Draft {
    header,
    precision,
    links: List.filled_by(entries.size, i => Link { before: i - 1, after: i + 1 }),
    count: entries.size,
    entries,
    tallies,
    section_bits,
    base_level: level_of(Int.wrap(least), precision),
    top_level: level_of(Int.wrap(most), precision),
  }
}

fn Draft.size(self) -> Int {
  wire.encoded_size(@header, @count, @section_bits, @top_level - @base_level)
}

// Drops the smallest entries until the rest fit, and returns those.
simd fn Draft.cut_to(take self, limit: Size) -> List<Entry> fails LimitTooSmall {
  // Sorting is the slow part, so it's done in batches, and the first is usually enough.
  var batch = @count / 8 + 1
  loop {
    for candidate in smallest_first(@entries, min(batch, @entries.size)) {
      @base_level = level_of(@entries[candidate.index].value, @precision)
      size = @size()
      if size <= limit {
        @entries.retain(entry => entry.value != 0)
        return take @entries
      }

      if @count == 1 { fail LimitTooSmall { needed: size } }
      @drop(candidate.index)
    }

    batch *= 2
  }
}

// Removes an entry, which joins the gaps on either side of it.
inline fn Draft.drop(edit self, index: Size) {
  Link { before, after } = @links[index]
  position = @entries[index].position
  previous = if before < 0 { -1 } else { @entries[before].position }
  home = section.index_of(position)

  edit tally = @tallies[home]
  @section_bits -= bits_of_section(tally, home, @header.dimension)
  tally.remove_gap(gap_between(previous, position))
  if after < @entries.size and section.index_of(@entries[after].position) == home {
    tally.remove_gap(gap_between(position, @entries[after].position))
    tally.add_gap(gap_between(previous, @entries[after].position))
  }

  @section_bits += bits_of_section(tally, home, @header.dimension)

  if before >= 0 { @links[before].after = after }
  if after < @links.size { @links[after].before = before }
  @entries[index].value = 0
  @count -= 1
}

// Returns those of the `count` smallest entries that haven't been dropped, and any that tie with
// them, in the order that they should go. Of a tie, the last goes first.
fn smallest_first(entries: [Entry], count: Size) -> List<Candidate> {
  ceiling = select.magnitude_at_rank(entries, entries.size - count + 1)
  var order = List<Candidate>()
  for index, entry in reverse entries {
    size = magnitude(entry.value)
    if 0 < size <= ceiling { order.push(Candidate { key: Int(size - 1), index }) }
  }

  order.sort_by_int(candidate => candidate.key)  // This is a stable radix sort.
  order
}

// A section's first gap begins at the section's start.
inline fn gap_between(previous: Int, position: Size) -> Int {
  min(position - previous - 1, position % section.full_length)
}

inline fn bits_of_section(tally: Tally, index: Size, dimension: Size) -> Int {
  if tally.count == 0 { return 0 }
  length = section.length_from(index * section.full_length, dimension)
  wire.index_width(dimension) + tally.size_in_bits(length)
}

// Deals entries out to the vector's pieces.
pub fn choice_of(entries: [Entry], dimension: Size, precision: Precision) -> Choice {
  var all = List.filled(pieces.count_for(dimension), Positions {})
  section.each_run(entries, (index, run) => {
    start = index * section.full_length
    edit positions = all[start / pieces.length_for(dimension)]
    first = positions.offsets.size
    positions.runs.push(Run { start, first, end: first + run.size })
    positions.offsets.append(offsets_of(run))
  })

  sizes = entries.map(entry => magnitude(entry.value))
  scale = Scale(sizes.min() else 0, sizes.max() else 0, precision)
  Choice { shares: all.map(positions => Share(positions)), scale }
}

fn offsets_of(run: [Entry]) -> List<u16> {
  run.map(entry => u16(entry.position % section.full_length))
}
