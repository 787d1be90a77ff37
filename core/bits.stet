// Writes fields of bits, each with its lowest bit first. Unlike cursor/low_bits, it makes room for
// many fields at once, and can append another writer's bits, so that threads can write side by
// side.

import cursor/low_bits { bit_at }
import ./reader
import ./section

part proofs/bits

// The most bits that one store can add, since up to 7 of its 64 may be in use already.
pub const max_put_width = 56

pub type Width = Int where 0 <= it <= max_put_width

pub type Writer { bytes: List<u8>, pub readonly size: Size }
  claim is_clear_from(@bytes, @size)

// What has been written.
pub spec fn Writer.bits(self) -> List<Int> { bits_in(@bytes, @size) }

// Whether there's room for this many more bits, and for a whole word to be stored at the last.
pub spec fn Writer.has_room(self, more: Int) -> Bool { (@size + more) / 8 + 8 <= @bytes.size }

// How many bytes it has room for, which only grows.
pub spec fn Writer.capacity(self) -> Int { @bytes.size }

pub fn Writer.new(take start: List<u8> = []) -> Writer {
  claim result.bits() == bits_in(old start, 8 * old start.size)

  Writer { size: 8 * start.size, bytes: start }
}

pub inline fn Writer.reserve(edit self, more: Size) {
  claim @has_room(more) and @capacity() >= (old self).capacity()
  claim @size == old @size and @bits() == (old self).bits()

  needed = (@size + more) / 8 + 8
  if @bytes.size < needed { @bytes.grow_to(needed, 0) }
}

// Writes the low bits of the value.
pub inline fn Writer.put(edit self, value: Int, width: Width) {
  claim @bits() == (old self).bits() + field(u64.wrap(value), width) and @size == old @size + width
  claim @capacity() >= (old self).capacity()

  @reserve(width)
  var last = @last_byte()
  @put_reserved(edit last, u64.wrap(value) & ((u64(1) << width) - 1), width)
}

// Returns the byte that the next bit goes in.
internal inline fn Writer.last_byte(self) -> u64 {
  proved require @has_room(0)

  u64(@bytes[@size / 8])
}

// Writes a field with one store. The caller keeps the last byte, so that a loop needn't load what
// it has just stored.
internal inline fn Writer.put_reserved(edit self, edit last: u64, word: u64, width: Width) {
  proved require @has_room(width), last == @last_byte(), word >> width == 0

  claim @bits() == (old self).bits() + field(word, width) and @size == old @size + width
  claim @capacity() == (old self).capacity() and last == @last_byte()

  waiting = @size & 7
  joined = last | (word <<% waiting)
  @bytes.store_le64(@size >> 3, joined)
  proof field_is_stored(@bytes, old @bytes, @size, word, width)
  last = joined >> ((waiting + width) & 56)
  @size += width
}

pub inline fn Writer.put_zeros(edit self, count: Size) {
  claim @bits() == (old self).bits() + field(0, count) and @size == old @size + count
  claim @capacity() >= (old self).capacity()

  @reserve(count)
  @size += count
}

// Writes `count` bits, which are ones at these offsets and zeros elsewhere.
internal inline fn Writer.put_bitmap(edit self, offsets: [u16], count: Size) {
  proved require section.are_rising(offsets, count)

  claim @bits() == (old self).bits() + bitmap_of(offsets, count) and @size == old @size + count

  var done = 0
  for start in 0..count by max_put_width {
    invariant @bits() == (old self).bits() + bitmap_of(offsets, start)
      and @size == old @size + start
    invariant 0 <= done <= offsets.size
      and every i, offset in offsets { (i < done) == (offset < start) }

    width = min(count - start, max_put_width)
    var word = u64(0)
    spec first = done
    while done < offsets.size and offsets[done] < start + width {
      invariant every k in 0..64 {
        has_bit(word, k) == any i in first..done { offsets[i] == start + k }
      }

      decreases offsets.size - done

      word |= u64(1) << (offsets[done] - start)
      done += 1
    }

    prove bitmap_of(offsets, start + width) == bitmap_of(offsets, start) + field(word, width)
    @put(Int.wrap(word), width)
  }
}

pub simd fn Writer.append(edit self, other: Writer) {
  claim @bits() == (old self).bits() + other.bits() and @size == old @size + other.size
  claim never panics

  // The first field fills this writer's last byte, so that the rest can be stored as whole words.
  var done: Size = min((-@size) & 7, other.size)
  @put_from(other, 0, done)
  words = max(min(other.size - done, 8 * other.bytes.size - 64), 0) / 64
  @reserve(64 * words)
  copy_words(edit @bytes[@size / 8..][..8 * words], other.bytes, done & 7)

  @size += 64 * words
  for at in done + 64 * words..other.size by max_put_width {
    invariant @bits() == (old self).bits() + bits_in(other.bytes, at) and @size == old @size + at

    @put_from(other, at, min(other.size - at, max_put_width))
  }
}

// Writes some of another writer's bits.
inline fn Writer.put_from(edit self, other: Writer, at: Size, width: Width) {
  claim @bits() == (old self).bits() + bits_in(other.bytes, at + width)[at..]
  claim @size == old @size + width

  word = low_bits.peek_at(other.bytes, at)
  proof reader.peeked_word_matches(other.bytes, at)
  @put(Int.wrap(word), width)
}

// Fills whole words with the bits that start `shift` bits into `from`.
inline fn copy_words(edit to: [u8], from: [u8], shift: Int) {
  require 0 <= shift < 8
  proved require to.size % 8 == 0, to.size == 0 or to.size < from.size

  claim every i in 0..8 * to.size { bit_at(to, i) == bit_at(from, shift + i) }

  for word in 0..to.size / 8 {
    invariant every i in 0..64 * word { bit_at(to, i) == bit_at(from, shift + i) }

    low = from.load_le64(8 * word)
    high = from.load_le64(8 * word + 1)
    spec before = to
    to.store_le64(8 * word, (low >> shift) | (high <<% (8 - shift)))
    proof word_is_shifted(from, 8 * word, shift)
    proof word_is_stored(to, before, 8 * word, (low >> shift) | (high <<% (8 - shift)))
  }
}

// Returns what was written, with zeros up to a whole byte.
pub fn Writer.finish(take self) -> List<u8> {
  spec padding = -old @size & 7

  claim bits_in(result, 8 * result.size) == (old self).bits() + field(0, padding)

  @bytes.truncate(@size.ceil_div(8))
  take @bytes
}
