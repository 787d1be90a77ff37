// The format of a message. Inside its frame (frame.stet) are four LEB128 numbers:
//
//   sender, sequence, dimension, count of entries
//
// and then fields of bits, each with its lowest bit first, padded with zeros to a whole byte:
//
//   4 bits    the precision, less 1
//   21 bits   the base, which is the lowest level of any value (rounding.stet)
//   5 bits    the width in bits of the highest level, less the base
//   sections  those that have entries, in order. Each is its index, in as many bits as the
//             vector's last index needs, and then its positions (section.stet)
//   values    for each entry, a bit that's 1 if it's negative, and then its level less the base

import leb128
import ./bits { Writer }
import ./contents { Contents }
import ./format { after_number, has_number, has_size }
import ./frame { Damaged }
import ./reader { Reader }
import ./rounding { max_level_width }
import ./scale { Scale, Width }
import ./section { Positions, Run, Tally }
import ./vector { Entry, are_below }

const precision_width = 4
const width_width = 5
const scale_width = precision_width + max_level_width + width_width

// A sender numbers its messages from 0.
pub data MessageId { sender: u64, sequence: Size }

pub data Header { id: MessageId, dimension: Size }

// A message whose checksum and header have been read, and whose entries haven't.
pub type Opened { pub readonly header: Header, count: Size, body: [u8] }

// The sections and the values' codes for one piece of the vector.
pub data Part { count: Size = 0, sections: Writer = Writer(), codes: Writer = Writer() }

// Writes the positions in the section that begins at `start`. The caller writes their codes.
pub fn Part.add_section(edit self, start: Size, offsets: [u16], tally: Tally, dimension: Size) {
  @count += offsets.size
  @sections.put(section.index_of(start), index_width(dimension))
  section.write(edit @sections, offsets, tally, section.length_from(start, dimension))
}

// Joins parts, which are in order of position, into a message.
pub fn encode(header: Header, scale: Scale, parts: [Part]) -> List<u8> {
  var bytes = frame.start(:message)
  put_id(edit bytes, header.id)
  leb128.put(edit bytes, u64(header.dimension))
  leb128.put(edit bytes, u64(parts.sum(part => part.count)))

  var writer = Writer(bytes)
  writer.reserve(scale_width + parts.sum(part => part.sections.size + part.codes.size))
  writer.put(scale.precision - 1, precision_width)
  writer.put(scale.base, max_level_width)
  writer.put(scale.width, width_width)
  for part in parts { writer.append(part.sections) }
  for part in parts { writer.append(part.codes) }
  frame.seal(writer.finish())
}

// How many bytes `encode` returns for `count` entries, given the bits that their sections take, and
// their scale's width.
pub fn encoded_size(header: Header, count: Size, section_bits: Int, width: Width) -> Int {
  numbers = number_size(header.id.sender)
    + number_size(u64(header.id.sequence))
    + number_size(u64(header.dimension))
    + number_size(u64(count))
  value_bits = count * (width + 1)
  frame.overhead + numbers + (scale_width + section_bits + value_bits).ceil_div(8)
}

// How many bits `Part.add_section` takes for the gaps that were tallied, or 0 if there are none.
pub inline fn bits_of_section(tally: Tally, start: Size, dimension: Size) -> Int {
  if tally.count == 0 { return 0 }
  index_width(dimension) + tally.size_in_bits(section.length_from(start, dimension))
}

fn number_size(number: u64) -> Int { (number | 1).bit_width().ceil_div(7) }

pub fn open(bytes: [u8]) -> Opened fails Damaged {
  claim never panics

  inside = frame.open(bytes, :message)
  var at = 0
  id = read_id(inside, edit at)
  dimension = read_size(inside, edit at)
  count = read_size(inside, edit at)
  Opened { header: Header { id, dimension }, count, body: inside[at..] }
}

pub fn Opened.contents(self) -> Contents fails Damaged {
  claim never panics
  claim if succeeds { result.is_for(@header.dimension) }

  read_body(@body, @count, @header.dimension)
}

// Returns the entries, in order of position.
pub fn Opened.entries(self) -> List<Entry> fails Damaged {
  claim if succeeds { are_below(result, @header.dimension) }

  @contents().entries()
}

fn read_body(body: [u8], count: Size, dimension: Size) -> Contents {
  claim if succeeds { result.is_for(dimension) }

  // An entry takes at least two bits, so a short message can't ask for a lot of memory.
  if count > 4 * body.size { fail Damaged {} }

  var input = Reader { bytes: body }
  scale = Scale {
    precision: input.unsigned(precision_width) + 1,
    base: input.unsigned(max_level_width),
    width: input.unsigned(width_width),
  }

  positions = read_sections(edit input, count, dimension)
  found = Contents { positions, scale, bytes: body, codes_at: input.position }
  input.skip(count * (scale.width + 1))
  if input.remaining() >= 8 or input.unsigned(input.remaining()) != 0 { fail Damaged {} }
  if not scale.is_complete() {
    for i in 0..count {
      if not scale.has_value(found.code(i)) { fail Damaged {} }
    }
  }

  found
}

fn read_sections(edit input: Reader, count: Size, dimension: Size) -> Positions {
  claim if succeeds {
    result.are_within(dimension) and result.offsets.size == count
  }

  var positions = Positions {}, previous = -1
  positions.offsets.reserve(count)
  while positions.offsets.size < count {
    invariant positions.are_within(dimension)
    invariant every run in positions.runs { run.start <= previous * section.full_length }

    index = input.unsigned(index_width(dimension))
    if index <= previous or index > last_index(dimension) { fail Damaged {} }
    start = index * section.full_length
    first = positions.offsets.size
    section.read(edit input, edit positions.offsets, section.length_from(start, dimension))
    positions.runs.push(Run { start, first, end: positions.offsets.size })
    previous = index
  }

  if positions.offsets.size != count { fail Damaged {} }
  positions
}

pub spec fn id_bytes(id: MessageId) -> [u8] {
  leb128.encoding(Int(id.sender)) + leb128.encoding(id.sequence)
}

pub fn put_id(edit bytes: List<u8>, id: MessageId) {
  claim bytes == old bytes + id_bytes(id)

  leb128.put(edit bytes, id.sender)
  leb128.put(edit bytes, u64(id.sequence))
}

pub fn read_id(bytes: [u8], edit at: Int) -> MessageId fails Damaged {
  proved require 0 <= at <= bytes.size
  spec first = bytes[old at..]
  spec second = after_number(first)

  claim succeeds == (has_number(first) and has_size(second))
  claim if succeeds {
    result.sender == leb128.first(first)
      and result.sequence == leb128.first(second)
      and 0 <= at <= bytes.size
      and bytes[at..] == after_number(second)
  }

  sender = leb128.read(bytes, edit at) else fail Damaged {}
  MessageId { sender, sequence: read_size(bytes, edit at) }
}

fn read_size(bytes: [u8], edit at: Int) -> Size fails Damaged {
  proved require 0 <= at <= bytes.size
  spec rest = bytes[old at..]

  claim succeeds == has_size(rest)
  claim if succeeds {
    result == leb128.first(rest) and 0 <= at <= bytes.size and bytes[at..] == after_number(rest)
  }

  number = leb128.read(bytes, edit at) else fail Damaged {}
  Size.of(number) else fail Damaged {}
}

fn last_index(dimension: Size) -> Size { section.index_of(max(dimension - 1, 0)) }

fn index_width(dimension: Size) -> Int { last_index(dimension).bit_width() }
