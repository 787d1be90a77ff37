// Writes and reads the positions in one section of a vector, as gap codes or as a bitmap.
//
//   count      an Elias gamma code: z zeros, a one, and the z bits below the count's highest
//   coding     4 bits, which are 0 for a bitmap, and otherwise the parameter r of the gap codes
//   positions  either a bit for each of the section's coordinates, or a Rice code for each gap:
//              gap >> r zeros, a one, and the gap's low r bits
//
// A gap is the number of coordinates that are skipped before an entry.

import masks
import cursor/low_bits { bit_at, word_matches }
import ./bits { Writer, field, has_at, max_put_width }
import ./format { gap_at, gaps_end, gaps_span, ones_at, zeros_at }
import ./frame { Damaged }
import ./reader { Reader, max_peek_width, trailing_zeros_match }

part proofs/section, proofs/section_bits

// A shorter section would follow clusters more closely, but spend more on headers.
const length_bits = 14
pub const full_length = 1 << length_bits

const coding_width = 4
const codings = 1 << coding_width
const bitmap = 0

// How many gaps are tallied side by side.
const lanes = 32

// How many gap codes nearly always fit in `max_put_width` bits, for each r.
const group_sizes: [u8; codings] = [16, 12, 10, 8, 7, 6, 5, 5, 4, 4, 4, 3, 3, 3, 3, 3]

// The last section of a vector may be short.
pub type Length = Int where 0 <= it <= full_length
type Coding = Int where 0 <= it < codings

// Some of a vector's positions, in order. Each is kept as an offset from the start of its section.
pub data Positions { runs: List<SectionRun> = [], offsets: List<u16> = [] }

// The offsets from `first` up to `end` are in the section that begins at the position `start`.
pub data SectionRun { start: Size, first: Size, end: Size }

pub inline fn Positions.offsets_in(self, run: SectionRun) -> [u16] { @offsets[run.first..run.end] }

// Whether these are just the positions in `all`, with no room between the runs.
pub spec fn Positions.are_just(self, all: [Int]) -> Bool {
  all.size == @offsets.size and @end_of_runs(@runs.size) == all.size and every r, run in @runs {
    run.start % full_length == 0
      and @end_of_runs(r) == run.first <= run.end <= all.size
      and (every i in run.first..run.end { all[i] == run.start + @offsets[i] })
      and (every i, position in all {
        (i < run.first) == (position < run.start)
          and (i < run.end) == (position < run.start + full_length)
      })
      and run.first < run.end
      and every earlier in 0..r { @runs[earlier].start < run.start }
  }
}

// Whether there's a run for each section of the `length` coordinates from `start`, in order.
pub spec fn Positions.cover(self, start: Int, length: Int) -> Bool {
  @runs.size == (length + full_length - 1) / full_length and every r, run in @runs {
    run.start == start + r * full_length
      and run.first <= run.end <= @offsets.size
      and are_rising(@offsets[run.first..run.end], min(length - r * full_length, full_length))
      and every earlier in 0..r { @runs[earlier].end <= run.first }
  }
}

// Whether positions that cover a stretch have the one that's this far into it.
pub spec fn Positions.has(self, at: Int) -> Bool {
  at >= 0 and @run_at(at / full_length).has(u16(at % full_length))
}

// A run's offsets, or none if there's no such run.
pub spec fn Positions.run_at(self, r: Int) -> [u16] {
  run = @runs.get(r) else return []
  if run.first <= run.end <= @offsets.size { @offsets[run.first..run.end] } else { [] }
}

// Whether every offset is in a run.
pub spec fn Positions.are_packed(self) -> Bool {
  @end_of_runs(@runs.size) == @offsets.size
    and every r, run in @runs { run.first == @end_of_runs(r) }
}

// Where the first few runs end among the offsets.
pub spec fn Positions.end_of_runs(self, count: Int) -> Int {
  if 0 < count <= @runs.size { @runs[count - 1].end } else { 0 }
}

// Takes an offset out of a run, and leaves the other runs where they are.
internal inline fn Positions.remove(edit self, r: Size, at: Size) {
  proved require r < @runs.size, at < @run_at(r).size
  proved require every later, run in @runs {
    run.first <= run.end <= @offsets.size
      and every earlier in 0..later { @runs[earlier].end <= run.first }
  }

  claim @has_lost(old self, r, at)

  edit run = @runs[r]
  @offsets[run.first..run.end].copy_items(at + 1, at, run.end - run.first - at - 1)
  run.end -= 1
}

pub spec fn Positions.has_lost(self, before: Positions, r: Int, at: Int) -> Bool {
  @runs.size == before.runs.size
    and @offsets.size == before.offsets.size
    and 0 <= at < before.run_at(r).size
    and @run_at(r) == before.run_at(r).without(at)
    and every other, run in @runs {
      was = before.runs[other]
      run.start == was.start
        and run.first == was.first
        and run.end == was.end - Int(other == r)
        and (other == r or @run_at(other) == before.run_at(other))
    }
}

// Returns how many runs start before a position.
pub fn Positions.runs_before(self, position: Int) -> Size {
  claim result <= @runs.size
  claim result == 0 or @runs[result - 1].start < position
  claim result == @runs.size or @runs[result].start >= position

  @runs.partition_point(run => run.start < position)
}

// Returns the most offsets that any of the runs has.
pub fn longest(runs: [SectionRun]) -> Size {
  claim every run in runs { run.end - run.first <= result }

  var most: Size = 0
  for run in runs { most = max(most, run.end - run.first) }
  most
}

pub inline fn index_of(position: Size) -> Size { position / full_length }

pub inline fn length_from(start: Size, dimension: Size) -> Length {
  require start <= dimension

  min(dimension - start, full_length)
}

// What a section's size depends on: how many gaps it has, and the sum of gap >> r for each r. The
// sums wrap only to spare the guards, since none can be more than a section's length.
pub type Tally { pub readonly count: Int, quotients: [u16; codings] }

// Whether it's the tally of these offsets.
pub spec fn Tally.is_for(self, offsets: [u16]) -> Bool {
  @count == offsets.size and every r in 1..codings {
    @quotients[r] == quotient_sum(gaps_of(offsets), r) % (1 << 16)
  }
}

// How many bits the positions take in one coding.
pub spec fn Tally.cost(self, coding: Int, length: Int) -> Int {
  if 0 < coding < codings { @quotients[coding] + @count * (coding + 1) } else { length }
}

// The least that they take in any of the codings up to `last`.
pub spec fn Tally.least_cost(self, last: Int, length: Int) -> Int {
  claim every coding in 0..last + 1 { result <= @cost(coding, length) }
  claim any coding in 0..max(last, 0) + 1 { result == @cost(coding, length) }

  if last <= 0 { length } else { min(@least_cost(last - 1, length), @cost(last, length)) }
}

// The lowest of those codings that takes that few.
pub spec fn Tally.best_coding(self, last: Int, length: Int) -> Int {
  claim 0 <= result <= max(last, 0) and @cost(result, length) == @least_cost(last, length)

  if last <= 0 { return 0 }
  if @cost(last, length) < @least_cost(last - 1, length) {
    last
  } else {
    @best_coding(last - 1, length)
  }
}

// How many bits the whole section takes, in its shortest coding.
pub spec fn Tally.bits(self, length: Int) -> Int {
  opaque
  if not 0 < @count <= full_length { return 0 }
  2 * @count.bit_width() - 1 + coding_width + @least_cost(codings - 1, length)
}

pub inline fn Tally.new() -> Tally { Tally { count: 0, quotients: [0; codings] } }

internal simd fn Tally.of(offsets: [u16]) -> Tally {
  proved require are_rising(offsets, full_length)
  spec all = gaps_of(offsets)

  claim result.is_for(offsets)
  claim never panics

  var tally = Tally(), next = 0
  if offsets.size <= lanes {
    for i, offset in offsets {
      invariant tally.count == i and next == if i == 0 { 0 } else { offsets[i - 1] + 1 }
      invariant every r in 1..codings {
        tally.quotients[r] == quotient_sum(all[..i], r) % (1 << 16)
      }

      tally.add_gap(offset - next)
      next = offset + 1
    }

    return tally
  }

  var sums = [[u16(0); lanes]; length_bits]
  for done in 1..offsets.size by lanes {
    // The last row overlaps the one before, so some of its gaps have been counted already.
    at = min(done, offsets.size - lanes)
    counted = u16.wrap(done - at)
    var gaps = [u16(0); lanes]
    for k in 0..lanes { gaps[k] = offsets[at + k] -% offsets[at + k - 1] -% 1 }

    for k in 0..lanes {
      gaps[k] = if u16(k) < counted { 0 } else { gaps[k] }
    }

    spec before = sums
    add_row(edit sums, gaps)
    proof row_is_tallied(before, sums, all, gaps, at, done)
  }

  tally.add_gap(offsets[0])
  tally.count = offsets.size
  spec first = tally
  for r in 1..length_bits {
    invariant every q in 1..r { tally.quotients[q] == quotient_sum(all, q) % (1 << 16) }
    invariant every q in r..codings { tally.quotients[q] == first.quotients[q] }

    var sum = u16(0)
    for k in 0..lanes {
      invariant sum == lane_sum(sums[r], k) % (1 << 16)

      sum = sum +% sums[r][k]
    }

    proof first_gap_is_apart(all, r)
    tally.quotients[r] = tally.quotients[r] +% sum
  }

  tally
}

inline fn add_row(edit sums: [[u16; lanes]; length_bits], gaps: [u16; lanes]) {
  claim every r in 1..length_bits { has_row(sums[r], (old sums)[r], gaps, r, lanes) }

  for r in 1..length_bits {
    invariant every q in r..length_bits { sums[q] == (old sums)[q] }

    spec before = sums
    for k in 0..lanes {
      invariant has_row(sums[r], before[r], gaps, r, k)

      sums[r][k] = sums[r][k] +% (gaps[k] >> r)
    }
  }
}

internal inline fn Tally.add_gap(edit self, gap: Int) {
  proved require 0 <= gap < full_length

  claim @count == old @count + 1
  claim every r in 0..codings { @quotients[r] == (old @quotients)[r] +% quotient(gap, r) }

  @count += 1
  for r in 0..codings {
    @quotients[r] = @quotients[r] +% u16.wrap(u32.wrap(gap) >> r)
  }
}

internal inline fn Tally.remove_gap(edit self, gap: Int) {
  proved require 0 <= gap < full_length

  claim @count == old @count - 1
  claim every r in 0..codings { @quotients[r] == (old @quotients)[r] -% quotient(gap, r) }

  @count -= 1
  for r in 0..codings {
    @quotients[r] = @quotients[r] -% u16.wrap(u32.wrap(gap) >> r)
  }
}

// Leaves one of the tallied offsets out, which joins the gaps on either side of it.
internal inline fn Tally.leave_out(edit self, offsets: [u16], at: Size) {
  proved require at < offsets.size, are_rising(offsets, full_length), @is_for(offsets)

  claim @is_for(offsets.without(at))

  offset = Int(offsets[at])
  previous = if at == 0 { -1 } else { Int(offsets[at - 1]) }
  @remove_gap(offset - previous - 1)
  if offsets.get(at + 1) is some(next) {
    @remove_gap(next - offset - 1)
    @add_gap(next - previous - 1)
  }

  prove every r in 1..codings {
    @quotients[r] == quotient_sum(gaps_of(offsets.without(at)), r) % (1 << 16)
  } by {
    gaps_are_joined(offsets, at, r)
  }
}

// How many bits `write` takes for a section with these gaps, of which there's at least one.
internal inline fn Tally.size_in_bits(self, length: Length) -> Int {
  proved require 0 < @count <= full_length

  claim result == @bits(length) and 0 < result <= 2 * full_length

  (_, position_bits) = @shortest(length)
  2 * @count.bit_width() - 1 + coding_width + position_bits
}

// Returns the coding that takes the fewest bits, and how many. A tie goes to the lower coding.
inline fn Tally.shortest(self, length: Length) -> (Coding, Int) {
  proved require 0 <= @count <= full_length

  claim result.0 == @best_coding(codings - 1, length)
    and result.1 == @least_cost(codings - 1, length)

  count = u32(@count)
  var best = u32.max_value()
  for r in 0..codings {
    invariant if r == 0 {
      best == u32.max_value()
    } else {
      best / codings == @least_cost(r - 1, length) and best % codings == @best_coding(r - 1, length)
    }

    size = if r == bitmap { u32(length) } else { u32(@quotients[r]) +% count *% u32(r + 1) }
    prove size == @cost(r, length) and size < 1 << 20
    best = min(best, (size <<% coding_width) | u32(r))
  }

  (Int(best % codings), Int(best / codings))
}

// Writes the offsets, in their shortest coding.
internal simd fn write(edit writer: Writer, offsets: [u16], tally: Tally, length: Length) {
  require not offsets.is_empty()
  proved require are_rising(offsets, length), tally.is_for(offsets)

  claim writer.bits() == (old writer).bits() + bits_of(offsets, tally.coding(length), length)
  claim writer.size == old writer.size + tally.bits(length)
  claim never panics
  claim terminates

  proof offsets_fit(offsets, length)
  proof size_is_tallied(tally, offsets, length)
  (coding, _) = tally.shortest(length)
  writer.reserve(tally.size_in_bits(length))
  low_width = offsets.size.bit_width() - 1
  writer.put((2 * offsets.size + 1) << low_width, 2 * low_width + 1)
  writer.put(coding, coding_width)
  if coding == bitmap {
    writer.put_bitmap(offsets, length)
  } else {
    write_gaps(edit writer, offsets, coding)
  }
}

fn write_gaps(edit writer: Writer, offsets: [u16], r: Coding) {
  spec all = gap_codes(offsets, r, offsets.size)
  proved require are_rising(offsets, full_length),
    writer.has_room(gap_codes(offsets, r, offsets.size).size)

  claim writer.bits() == (old writer).bits() + all
  claim never panics
  claim terminates

  var done: Size = 0
  while done < offsets.size {
    invariant done <= offsets.size
      and writer.bits() == (old writer).bits() + gap_codes(offsets, r, done)
    invariant writer.capacity() >= (old writer).capacity()
    decreases offsets.size - done

    gap = if done == 0 { Int(offsets[0]) } else { Int(offsets[done]) - offsets[done - 1] - 1 }
    prove gap == gaps_of(offsets)[done] and gap >> r == quotient(gap, r)
    proof unfold gap_code(gap, r)
    writer.put_zeros(gap >> r)
    writer.put(2 * gap + 1, r + 1)
    spec before = writer.bits()
    prove before == (old writer).bits() + gap_codes(offsets, r, done + 1)
    done = write_groups(edit writer, offsets, done + 1, r, proof_only((old writer).bits()))
  }
}

// Goes on from `first` with several codes at a time, until a group is too long for that. Returns
// how far it got. `start` is what came before the first code.
simd fn write_groups(
  edit writer: Writer,
  offsets: [u16],
  first: Size,
  r: Coding,
  start: ProofOnly<List<Int>>,
) -> Size {
  require 0 < first <= offsets.size
  proved require are_rising(offsets, full_length),
    writer.bits() == start + gap_codes(offsets, r, first)
  proved require writer.has_room(
    start.size + gap_codes(offsets, r, offsets.size).size - writer.size
  )

  claim first <= result <= offsets.size and writer.bits() == start + gap_codes(offsets, r, result)
  claim writer.capacity() == (old writer).capacity()
  claim never panics
  claim terminates

  proof codes_only_grow(offsets, r, first, offsets.size)
  mask = (u64(2) << r) - 1
  group = group_sizes[r]
  var done = first, previous = offsets[first - 1], last = writer.last_byte()
  while done < offsets.size {
    invariant first <= done <= offsets.size and previous == offsets[done - 1]
    invariant writer.bits() == start + gap_codes(offsets, r, done)
    invariant writer.capacity() == (old writer).capacity()
      and writer.has_room(0)
      and last == writer.last_byte()
    decreases offsets.size - done

    end = min(done + group, offsets.size)
    var word = u64(0), used = 0
    for i in done..end {
      invariant previous == offsets[i - 1] and 0 <= used <= (i - done) << 15
      invariant if used <= max_put_width {
        word >> used == 0
          and gap_codes(offsets, r, i) == gap_codes(offsets, r, done) + field(word, used)
      }

      spec gap = gaps_of(offsets)[i]
      marked = u64.wrap(2 * (Int(offsets[i]) - previous) - 1)  // The gap, above a one.
      prove marked == 2 * gap + 1 and marked >> (r + 1) == quotient(gap, r)
      proof if used + quotient(gap, r) + r + 1 <= max_put_width {
        code_is_joined(word, used, gap, r)
      }

      used += Int(marked >> (r + 1))
      word |= (marked & mask) <<% (used & 63)
      used += r + 1
      previous = offsets[i]
    }

    if not 0 <= used <= max_put_width { break }
    proof codes_only_grow(offsets, r, end, offsets.size)
    writer.put_reserved(edit last, word, used)
    done = end
  }

  done
}

// Whether each offset is below `end`, and is larger than those before it.
pub spec fn are_rising(offsets: [u16], end: Int) -> Bool {
  every i, offset in offsets {
    offset < end and every earlier in 0..i { offsets[earlier] < offset }
  }
}

// The offsets, as the format's numbers.
pub spec fn widened(offsets: [u16]) -> List<Int> {
  opaque

  claim result.size == offsets.size and every i, offset in offsets { result[i] == offset }

  offsets.map(offset => Int(offset))
}

// Reads what `write` wrote, and appends it to the offsets.
pub fn read(edit input: Reader, edit offsets: List<u16>, length: Length) fails Damaged {
  spec wanted = format.section_at(old input.bytes, old input.position, length)

  claim succeeds == (wanted is not none) and input.bytes == old input.bytes
  claim if succeeds and wanted is some(found) {
    widened(offsets) == widened(old offsets) + found.positions and input.position == found.end
  }

  claim never panics

  proof unfold format.section_at(input.bytes, input.position, length)
  low_width = input.unary()
  if low_width > length_bits { fail Damaged {} }
  count = (1 << low_width) + input.unsigned(low_width)
  coding = input.unsigned(coding_width)
  first = offsets.size
  offsets.grow_by(count, 0)
  if coding == bitmap {
    read_bitmap(edit input, edit offsets[first..], length)
  } else {
    read_gaps(edit input, edit offsets[first..], length, coding)
  }
}

simd fn read_bitmap(edit input: Reader, edit offsets: [u16], length: Length) fails Damaged {
  spec body = old input.bytes
  spec at = old input.position

  claim succeeds
    == (ones_at(body, at, length).size == offsets.size and at + length <= 8 * body.size)
  claim input.bytes == body
  claim if succeeds {
    widened(offsets) == ones_at(body, at, length) and input.position == at + length
  }

  var done = 0
  for base in 0..length by max_peek_width {
    invariant input.bytes == body and input.position == at + base
    invariant 0 <= done <= offsets.size and widened(offsets[..done]) == ones_at(body, at, base)

    width = min(length - base, max_peek_width)
    var word = reader.field_at(input.bytes, input.position, width)
    proof field_has_bits(body, at + base, width)
    input.skip(width)
    spec var seen = 0
    while word != 0 {
      invariant 0 <= done <= offsets.size
        and widened(offsets[..done]) == ones_at(body, at, base + seen)

      bit = masks.first_set_bit(word)
      proof next_one(word, body, at, base, seen, width, bit)
      proof format.ones_only_grow(body, at, base + bit + 1, length)
      if done == offsets.size { fail Damaged {} }
      offsets[done] = u16(base + bit)
      done += 1
      word = masks.clear_first_set_bit(word)
      spec seen = bit + 1
    }

    proof no_more_ones(body, at, base, seen, width)
  }

  if done != offsets.size { fail Damaged {} }
}

fn read_gaps(edit input: Reader, edit offsets: [u16], length: Length, r: Coding) fails Damaged {
  spec body = old input.bytes
  spec at = old input.position

  claim succeeds
    == (gaps_span(body, at, r, offsets.size) <= length
      and gaps_end(body, at, r, offsets.size) <= 8 * body.size)

  claim input.bytes == body
  claim if succeeds {
    input.position == gaps_end(body, at, r, offsets.size)
      and every i, offset in offsets { offset == gaps_span(body, at, r, i + 1) - 1 }
  }

  proof format.gaps_rise(body, at, r, offsets.size)
  var done: Size = 0
  while done < offsets.size {
    invariant input.bytes == body and input.position == gaps_end(body, at, r, done)
    invariant every i in 0..done { offsets[i] == gaps_span(body, at, r, i + 1) - 1 }

    prove gaps_end(body, at, r, done + 1) == input.position + zeros_at(body, input.position) + 1 + r
    prove gaps_end(body, at, r, done + 1) <= gaps_end(body, at, r, offsets.size)
    gap = read_gap(edit input, length, r)
    offset = if done == 0 { gap } else { Int(offsets[done - 1]) + 1 + gap }
    prove offset == gaps_span(body, at, r, done + 1) - 1
    if offset >= length { fail Damaged {} }
    offsets[done] = u16(offset)

    (count, used) =
      read_groups(input.bytes, input.position, u16(offset), edit offsets[done + 1..], length, r)
    proof format.gaps_continue(body, at, r, done + 1, count)
    prove every i in done + 1..done + 1 + count {
      offsets[i] == gaps_span(body, at, r, i + 1) - 1
    } by {
      format.gaps_continue(body, at, r, done + 1, i - done)
    }

    input.skip(used)
    done += 1 + count
  }
}

// It may fail for a gap that no section of this length could have.
inline fn read_gap(edit input: Reader, length: Length, r: Coding) -> Size fails Damaged {
  spec gap = gap_at(old input.bytes, old input.position, r)
  spec end = old input.position + zeros_at(old input.bytes, old input.position) + 1 + r

  claim input.bytes == old input.bytes
  claim if succeeds { result == gap and input.position == end and result < 1 << 30 }
  claim if fails { gap >= length or end > 8 * input.bytes.size }

  zeros = input.unary()
  if zeros >= length { fail Damaged {} }
  (zeros << r) + input.unsigned(r)
}

// Reads several codes from each word that it loads, and checks them together. It stops before a
// group that's too long or goes out of the section, and returns how many codes and bits it read.
simd fn read_groups(
  body: [u8],
  position: Size,
  previous: u16,
  edit offsets: [u16],
  length: Length,
  r: Coding,
) -> (Size, Int) {
  proved require previous < length

  claim result.0 <= offsets.size and position + result.1 == gaps_end(body, position, r, result.0)
  claim previous + gaps_span(body, position, r, result.0) < length
  claim every i in 0..result.0 { offsets[i] == previous + gaps_span(body, position, r, i + 1) }

  mask = (u64(2) << r) - 1
  group = group_sizes[r]

  // A code ends with a one and the gap's low bits, so it takes less work to sum twice the gaps.
  var done: Size = 0, at: Int = position, doubled = 2 * u64(previous)
  while done < offsets.size and 0 <= at >> 3 <= body.size - 8 {
    invariant doubled == 2 * (previous + gaps_span(body, position, r, done))
      and doubled < 2 * length

    end = min(done + group, offsets.size)
    var word = body.load_le64(at >> 3) >> (at & 7), used = (end - done) * (r + 1)
    proof low_bits.shifted_load_matches(body, at)
    for i in done..end {
      spec next = gaps_end(body, position, r, i)

      invariant 0 <= used <= 256 + 64 * (i - done) and doubled <= (1 + i - done) << 24
      invariant if used <= max_peek_width {
        used == next - at + (end - i) * (r + 1)
          and word_matches(word, body, next, 0, max_peek_width - (next - at))
          and doubled == 2 * (previous + gaps_span(body, position, r, i))
      }

      invariant if used <= max_peek_width and doubled < 2 * length {
        every j in done..i { offsets[j] == previous + gaps_span(body, position, r, j + 1) }
      }

      zeros = word.trailing_zeros()  // If this is 64, the group is thrown away.
      proof if used + zeros <= max_peek_width {
        code_is_in_word(word, body, next, max_peek_width - (next - at), r)
      }

      doubled += (u64(zeros) << (r + 1)) + ((word >> (zeros & 63)) & mask) + 1
      word = word >> (r + 1) >> (zeros & 63)
      used += zeros
      offsets[i] = u16.wrap(doubled >> 1)
    }

    if not 0 <= used <= max_peek_width or doubled >= u64(2 * length) { break }
    (done, at) = (end, at + used)
  }

  (done, at - position)
}
