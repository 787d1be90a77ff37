// The slow and obvious way to choose, write and read a message, which the real code has to match
// byte for byte. It's kept apart from that code, so that one slip can't change both.

import leb128
import cursor/low_bits { Reader, Writer }
import ./frame { Damaged }
import ./rounding { Precision, level_of, value_at }
import ./samples { first_by_position, ranked }
import ./vector { Entry }
import ./wire { Header }

const section_length = 16_384

// Returns as many of the largest entries as fit. More entries never make a shorter message.
pub fn choose(values: [Int], header: Header, precision: Precision, limit: Size) -> List<Entry> {
  order = ranked(values)
  var fitting = 0, too_many = min(order.size, 4 * limit) + 1  // An entry takes at least two bits.
  while fitting + 1 < too_many {
    count = (fitting + too_many) / 2
    size = encode(header, first_by_position(order, count), precision).size
    if size <= limit { fitting = count } else { too_many = count }
  }

  first_by_position(order, fitting)
}

pub fn encode(header: Header, entries: [Entry], precision: Precision) -> List<u8> {
  var bytes = frame.start(:message)
  leb128.put(edit bytes, header.id.sender)
  for number in [header.id.sequence, header.dimension, entries.size] {
    leb128.put(edit bytes, u64(number))
  }

  levels = entries.map(entry => level_of(entry.value, precision))
  base = levels.min() else 0
  width = ((levels.max() else 0) - base).bit_width()
  var writer = Writer.append_to(bytes)
  writer.put(precision - 1, 4)
  writer.put(base, 21)
  writer.put(width, 5)
  for run in entries.chunks_by(entry => entry.position / section_length) {
    index = run[0].position / section_length
    for bit in 0..index_width(header.dimension) { writer.put(index >> bit, 1) }
    length = min(header.dimension - index * section_length, section_length)
    write_section(edit writer, run.map(entry => entry.position % section_length), length)
  }

  for i, entry in entries {
    writer.put(2 * (levels[i] - base) + Int(entry.value < 0), width + 1)
  }

  frame.seal(writer.finish())
}

fn write_section(edit writer: Writer, offsets: [Int], length: Int) {
  gaps = List.filled_by(offsets.size, i => offsets[i] - (offsets.get(i - 1) else -1) - 1)
  sizes = List.filled_by(16, r => if r == 0 { length } else { gaps.sum(gap => (gap >> r) + 1 + r) })
  coding = sizes.find_min_by(size => size) else panic("there are 16 codings")
  writer.unary(u32(offsets.size.bit_width() - 1))
  writer.put(offsets.size, offsets.size.bit_width() - 1)
  writer.put(coding, 4)
  for gap in gaps {
    writer.unary(u32(gap >> coding))
    writer.put(gap, coding)
  }

  // A bitmap is the gap codes with no low bits, and then zeros up to the section's end.
  if coding == 0 {
    for _ in offsets[offsets.size - 1] + 1..length { writer.put(0, 1) }
  }
}

pub fn decode(bytes: [u8]) -> List<Entry> fails Damaged {
  read_entries(frame.open(bytes, :message)) catch _ { fail Damaged {} }
}

fn read_entries(contents: [u8]) -> List<Entry> {
  var at = 0
  _ = leb128.read(contents, edit at) else fail Damaged {}
  _ = read_size(contents, edit at)
  dimension = read_size(contents, edit at)
  count = read_size(contents, edit at)

  var reader = low_bits.reader(contents[at..])
  precision = reader.unsigned(4) + 1
  base = reader.unsigned(21)
  width = reader.unsigned(5)
  var entries = List<Entry>(), previous = -1
  while entries.size < count {
    start = reader.unsigned(index_width(dimension)) * section_length
    if start <= previous or start >= dimension { fail Damaged {} }
    for offset in read_section(edit reader, min(dimension - start, section_length)) {
      entries.push(Entry { position: start + offset, value: 0 })
    }

    previous = start
  }

  for edit entry in entries {
    code = reader.unsigned(width + 1)
    entry.value = value_at(base + code / 2, code % 2 == 1, precision) else fail Damaged {}
  }

  if entries.size != count or reader.align() != 0 or reader.remaining() > 0 { fail Damaged {} }
  entries
}

fn read_section(edit reader: Reader, length: Int) -> List<Int> {
  low_width = reader.unary()
  if low_width > 14 { fail Damaged {} }
  count = (1 << low_width) + reader.unsigned(low_width)
  coding = reader.unsigned(4)
  var offsets = List<Int>()
  if coding == 0 {
    for offset in 0..length {
      if reader.unsigned(1) == 1 { offsets.push(offset) }
    }
  } else {
    for _ in 0..count {
      zeros = reader.unary()
      offsets.push((offsets.last() else -1) + 1 + (zeros << coding) + reader.unsigned(coding))
    }
  }

  if offsets.size != count or offsets.any(offset => offset >= length) { fail Damaged {} }
  offsets
}

fn index_width(dimension: Size) -> Int { (max(dimension - 1, 0) / section_length).bit_width() }

fn read_size(bytes: [u8], edit at: Int) -> Size {
  Size.of(leb128.read(bytes, edit at) else fail Damaged {}) else fail Damaged {}
}
