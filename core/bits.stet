// Writes fields of bits, each with its lowest bit first. Unlike cursor/low_bits, it makes room for
// many fields at once, and can append another writer's bits, so that threads can write side by
// side.

import cursor/low_bits

// The most bits that one store can add, since up to 7 of its 64 may be in use already.
pub const max_width = 56

pub type Width = Int where 0 <= it <= max_width

// Every bit from `size` on is zero.
pub type Writer { bytes: List<u8>, pub readonly size: Size }

pub fn Writer.new(take start: List<u8> = []) -> Writer {
  Writer { size: 8 * start.size, bytes: start }
}

// Makes room for this many more bits, and for a whole word to be stored at the last of them.
pub inline fn Writer.reserve(edit self, more: Size) {
  needed = (@size + more) / 8 + 8
  if @bytes.size < needed { @bytes.grow_to(needed, 0) }
}

// Writes the low bits of the value.
pub inline fn Writer.put(edit self, value: Int, width: Width) {
  @reserve(width)
  field = u64.wrap(value) & ((u64(1) << width) - 1)
  @bytes.store_le64(@size / 8, u64(@bytes[@size / 8]) | (field <<% (@size % 8)))
  @size += width
}

pub inline fn Writer.put_zeros(edit self, count: Size) {
  @reserve(count)
  @size += count
}

// Writes `count` bits, which are ones at these offsets and zeros elsewhere.
pub inline fn Writer.put_bitmap(edit self, offsets: [u16], count: Size) {
  var done = 0
  for start in 0..count by max_width {
    width = min(count - start, max_width)
    var word = u64(0)
    while done < offsets.size and offsets[done] < start + width {
      word |= u64(1) << (offsets[done] - start)
      done += 1
    }

    @put(Int.wrap(word), width)
  }
}

// Writes `count` fields into room that has been reserved, with `group` of them to a store. `pack`
// joins a range of the fields, and returns their bits and how many there are. If that's more than
// `max_width`, this stops before them. It returns how many fields it wrote.
pub inline fn Writer.put_groups(
  edit self,
  count: Size,
  group: Size,
  pack: fn(Size, Size) -> (u64, Int),
) -> Size {
  require group > 0

  edit out = @bytes[..]
  var done: Size = 0, at: Int = @size / 8, waiting: Int = @size % 8, word = u64(out[at])
  while done < count {
    end = min(done + group, count)
    (fields, width) = pack(done, end)
    if not 0 <= width <= max_width { break }
    word |= fields <<% waiting
    waiting += width
    low_bits.flush_bytes(edit out, edit at, edit word, edit waiting)
    done = end
  }

  @size = 8 * at + waiting
  done
}

pub simd fn Writer.append(edit self, other: Writer) {
  // The first field fills this writer's last byte, so that the rest can be stored as whole words.
  var done: Size = min((-@size) & 7, other.size)
  @put(other.field_at(0), done)
  words = max(min(other.size - done, 8 * other.bytes.size - 64), 0) / 64
  @reserve(64 * words)
  shift = done & 7
  edit to = @bytes[@size / 8..][..8 * words]
  for i in 0..words {
    low = other.bytes.load_le64(8 * i)
    high = other.bytes.load_le64(8 * i + 1)
    to.store_le64(8 * i, (low >> shift) | (high <<% (8 - shift)))
  }

  @size += 64 * words
  for at in done + 64 * words..other.size by max_width {
    @put(other.field_at(at), min(other.size - at, max_width))
  }
}

// Returns at least `max_width` bits from this position on.
inline fn Writer.field_at(self, position: Size) -> Int {
  Int.wrap(@bytes[position / 8..].load_le64_padded() >> (position % 8))
}

// Returns what was written, with zeros up to a whole byte.
pub fn Writer.finish(take self) -> List<u8> {
  @bytes.truncate(@size.ceil_div(8))
  take @bytes
}
