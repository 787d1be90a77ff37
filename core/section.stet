// Writes and reads the positions in one section of a vector, as gap codes or as a bitmap.
//
//   count      an Elias gamma code: z zeros, a one, and the z bits below the count's highest
//   coding     4 bits, which are 0 for a bitmap, and otherwise the parameter r of the gap codes
//   positions  either a bit for each of the section's coordinates, or a Rice code for each gap:
//              gap >> r zeros, a one, and the gap's low r bits
//
// A gap is the number of coordinates that are skipped before an entry.

import cursor/low_bits { Reader }
import ./bits { Writer, max_width }
import ./frame { Damaged }

// A shorter section would follow clusters more closely, but spend more on headers.
const length_bits = 14
pub const full_length = 1 << length_bits

const coding_width = 4
const codings = 1 << coding_width
const bitmap = 0

// How many gaps are tallied side by side.
const lanes = 32

// How many gap codes nearly always fit in 56 bits, for each r.
const group_sizes: [u8; codings] = [16, 12, 10, 8, 7, 6, 5, 5, 4, 4, 4, 3, 3, 3, 3, 3]

// The last section of a vector may be short.
pub type Length = Int where 0 <= it <= full_length
type Coding = Int where 0 <= it < codings

// Some of a vector's positions, in order. Each is kept as an offset from the start of its section.
pub data Positions { runs: List<Run> = [], offsets: List<u16> = [] }

// The offsets from `first` up to `end` are in the section that begins at the position `start`.
pub data Run { start: Size, first: Size, end: Size }

pub inline fn Positions.offsets_in(self, run: Run) -> [u16] { @offsets[run.first..run.end] }

pub fn Positions.list(self) -> List<Size> {
  @runs.flat_map(run => @offsets_in(run).map(offset => Size(run.start + offset)))
}

// Whether each run is inside a section of a vector this long, and comes after those before it.
pub spec fn Positions.are_within(self, dimension: Int) -> Bool {
  every r, run in @runs {
    run.start % full_length == 0
      and run.start < dimension
      and run.first <= run.end <= @offsets.size
      and (every i in run.first..run.end {
        @offsets[i] < full_length and run.start + @offsets[i] < dimension
      })
      and every earlier in 0..r { @runs[earlier].start < run.start }
  }
}

pub fn Positions.runs_between(self, start: Size, end: Int) -> [Run] {
  later = @runs[@runs.partition_point(run => run.start < start)..]
  later[..later.partition_point(run => run.start < end)]
}

// Returns the most offsets that any of the runs has.
pub fn longest(runs: [Run]) -> Size {
  claim every run in runs { run.end - run.first <= result }

  var most: Size = 0
  for run in runs { most = max(most, run.end - run.first) }
  most
}

pub inline fn index_of(position: Size) -> Size { position / full_length }

pub inline fn length_from(start: Size, dimension: Size) -> Length {
  require start <= dimension

  min(dimension - start, full_length)
}

// What a section's size depends on: how many gaps it has, and the sum of gap >> r for each r. The
// sums wrap only to spare the guards, since none can be more than a section's length.
pub type Tally { pub readonly count: Int, quotients: [u16; codings] }

pub inline fn Tally.new() -> Tally { Tally { count: 0, quotients: [0; codings] } }

pub simd fn Tally.of(offsets: [u16]) -> Tally {
  var tally = Tally(), next = 0
  if offsets.size <= lanes {
    for offset in offsets {
      tally.add_gap(offset - next)
      next = offset + 1
    }

    return tally
  }

  var sums = [[u16(0); lanes]; length_bits]
  for done in 1..offsets.size by lanes {
    // The last row overlaps the one before, so some of its gaps have been counted already.
    at = min(done, offsets.size - lanes)
    counted = u16.wrap(done - at)
    var gaps = [u16(0); lanes]
    for k in 0..lanes { gaps[k] = offsets[at + k] -% offsets[at + k - 1] -% 1 }
    for k in 0..lanes {
      gaps[k] = if u16(k) < counted { 0 } else { gaps[k] }
    }

    for r in 1..length_bits {
      for k in 0..lanes { sums[r][k] = sums[r][k] +% (gaps[k] >> r) }
    }
  }

  tally.add_gap(offsets[0])
  tally.count = offsets.size
  for r in 1..length_bits {
    var sum = u16(0)
    for k in 0..lanes { sum = sum +% sums[r][k] }
    tally.quotients[r] = tally.quotients[r] +% sum
  }

  tally
}

pub inline fn Tally.add_gap(edit self, gap: Int) {
  @count += 1
  for r in 0..codings {
    @quotients[r] = @quotients[r] +% u16.wrap(u32.wrap(gap) >> r)
  }
}

pub inline fn Tally.remove_gap(edit self, gap: Int) {
  @count -= 1
  for r in 0..codings {
    @quotients[r] = @quotients[r] -% u16.wrap(u32.wrap(gap) >> r)
  }
}

// How many bits `write` takes for a section with these gaps, of which there's at least one.
pub inline fn Tally.size_in_bits(self, length: Length) -> Int {
  (_, position_bits) = @shortest(length)
  2 * @count.bit_width() - 1 + coding_width + position_bits
}

// Returns the coding that takes the fewest bits, and how many. A tie goes to the lower coding.
inline fn Tally.shortest(self, length: Length) -> (Coding, Int) {
  count = u32(@count)
  var best = u32.max_value()
  for r in 0..codings {
    size = if r == bitmap { u32(length) } else { u32(@quotients[r]) +% count *% u32(r + 1) }
    best = min(best, (size <<% coding_width) | u32(r))
  }

  (Int(best % codings), Int(best / codings))
}

// Writes the offsets, which are in order, and are the ones that were tallied.
pub simd fn write(edit writer: Writer, offsets: [u16], tally: Tally, length: Length) {
  require not offsets.is_empty()

  (coding, _) = tally.shortest(length)
  writer.reserve(tally.size_in_bits(length))
  low_width = offsets.size.bit_width() - 1
  writer.put((2 * offsets.size + 1) << low_width, 2 * low_width + 1)
  writer.put(coding, coding_width)
  if coding == bitmap {
    writer.put_bitmap(offsets, length)
  } else {
    write_gaps(edit writer, offsets, coding)
  }
}

fn write_gaps(edit writer: Writer, offsets: [u16], r: Coding) {
  var done: Size = 0
  while done < offsets.size {
    gap = if done == 0 { Int(offsets[0]) } else { Int(offsets[done]) - offsets[done - 1] - 1 }
    writer.put_zeros(gap >> r)
    writer.put(2 * gap + 1, r + 1)
    done += 1 + write_groups(edit writer, offsets[done], offsets[done + 1..], r)
  }
}

// Writes several codes at a time, until a group is too long for that. Returns how many it wrote.
simd fn write_groups(edit writer: Writer, previous: u16, offsets: [u16], r: Coding) -> Size {
  mask = (u64(2) << r) - 1
  var last = previous
  writer.put_groups(offsets.size, group_sizes[r], (first, end) => {
    var word = u64(0), used = 0
    for offset in offsets[first..end] {
      marked = u64.wrap(2 * (Int(offset) - last) - 1)  // The gap, above a one.
      used += Int(marked >> (r + 1))
      word |= (marked & mask) <<% (used & 63)
      used += r + 1
      last = offset
    }

    (word, used)
  })
}

// Reads what `write` wrote, and appends it to the positions. `body` is what the reader is reading.
pub fn read(
  edit reader: Reader,
  body: [u8],
  edit positions: Positions,
  start: Size,
  length: Length,
) {
  claim if succeeds {
    positions.runs
        == old positions.runs
          + [Run { start, first: old positions.offsets.size, end: positions.offsets.size }]
      and positions.offsets.size >= old positions.offsets.size
      and every i, offset in positions.offsets {
        if i < old positions.offsets.size {
          offset == (old positions.offsets)[i]
        } else {
          offset < length
        }
      }
  }

  claim never panics

  low_width = reader.unary()
  if low_width > length_bits { fail Damaged {} }
  count = (1 << low_width) + reader.unsigned(low_width)
  coding = reader.unsigned(coding_width)
  first = positions.offsets.size
  positions.offsets.grow_by(count, 0)
  if coding == bitmap {
    read_bitmap(edit reader, edit positions.offsets[first..], length)
  } else {
    read_gaps(edit reader, body, edit positions.offsets[first..], length, coding)
  }

  positions.runs.push(Run { start, first, end: positions.offsets.size })
}

simd fn read_bitmap(edit reader: Reader, edit offsets: [u16], length: Length) {
  claim if succeeds {
    every offset in offsets { offset < length }
  }

  var done = 0
  for base in 0..length by max_width {
    width = min(length - base, max_width)
    var word = reader.unsigned(width)
    while word != 0 {
      invariant 0 <= word < 1 << width

      prove word.trailing_zeros() < width by bits
      if done == offsets.size { fail Damaged {} }
      offsets[done] = u16(base + word.trailing_zeros())
      done += 1
      word &= word - 1
    }
  }

  if done != offsets.size { fail Damaged {} }
}

fn read_gaps(edit reader: Reader, body: [u8], edit offsets: [u16], length: Length, r: Coding) {
  claim if succeeds {
    every offset in offsets { offset < length }
  }

  var done: Size = 0
  while done < offsets.size {
    zeros = reader.unary()
    if zeros >= length { fail Damaged {} }
    next = if done == 0 { 0 } else { Int(offsets[done - 1]) + 1 }
    offset = next + (zeros << r) + reader.unsigned(r)
    if offset >= length { fail Damaged {} }
    offsets[done] = u16(offset)

    (count, used) =
      read_groups(body, reader.position, u16(offset), edit offsets[done + 1..], length, r)
    reader.skip(used)
    done += 1 + count
  }
}

// Reads several codes from each word that it loads, and checks them together. It stops before a
// group that's too long or goes out of the section, and returns how many codes and bits it read.
simd fn read_groups(
  body: [u8],
  position: Size,
  previous: u16,
  edit offsets: [u16],
  length: Length,
  r: Coding,
) -> (Size, Int) {
  claim result.0 <= offsets.size and every i in 0..result.0 { offsets[i] < length }

  mask = (u64(2) << r) - 1
  group = group_sizes[r]

  // A code ends with a one and the gap's low bits, so it takes less work to sum twice the gaps.
  var done: Size = 0, at: Int = position, doubled = 2 * u64(previous)
  while done < offsets.size and 0 <= at >> 3 <= body.size - 8 {
    end = min(done + group, offsets.size)
    var word = body.load_le64(at >> 3) >> (at & 7), used = (end - done) * (r + 1)
    for i in done..end {
      invariant every j in done..i { offsets[j] <= doubled / 2 }

      zeros = word.trailing_zeros()  // If this is 64, the group is thrown away.
      doubled += (u64(zeros) << (r + 1)) + ((word >> (zeros & 63)) & mask) + 1
      word = word >> (r + 1) >> (zeros & 63)
      used += zeros
      offsets[i] = u16.wrap(doubled >> 1)
    }

    if not 0 <= used <= 57 or doubled >= u64(2 * length) { break }
    (done, at) = (end, at + used)
  }

  (done, at - position)
}
