// The format of a message. Inside its frame (frame.stet) are four LEB128 numbers:
//
//   sender, sequence, dimension, count of entries
//
// and then fields of bits, each with its lowest bit first, padded with zeros to a whole byte:
//
//   4 bits    the precision, less 1
//   21 bits   the base, which is the lowest level of any value (rounding.stet)
//   5 bits    the width in bits of the highest level, less the base
//   sections  those that have entries, in order. Each is its index, in as many bits as the
//             vector's last index needs, and then its positions (section.stet)
//   values    for each entry, a bit that's 1 if it's negative, and then its level less the base

import leb128
import ./bits { Writer, field, has_at }
import ./contents { Contents }
import ./format { Entries, after_number, has_number, has_size }
import ./frame { Damaged }
import ./reader { Reader }
import ./rounding { Precision, max_level_width, rounded }
import ./scale { Scale, Width }
import ./section { Positions, SectionRun, Tally }
import ./vector { fits_in_int }

part proofs/wire

const precision_width = 4
const width_width = 5
const scale_width = precision_width + max_level_width + width_width

// Whatever the header and the entry, a message of one entry takes no more bytes than this.
pub const max_size_of_one = 46

// A sender numbers its messages from 0.
pub data MessageId { sender: u64, sequence: Size }

pub data Header { id: MessageId, dimension: Size }

// A message whose checksum and header have been read, and whose entries haven't.
pub type Opened { pub readonly header: Header, count: Size, body: [u8] }

// The sections and the values' codes for one piece of the vector.
pub data Part {
  count: Size = 0,
  sections: Writer = Writer(),
  codes: Writer = Writer(),
  listed: ProofOnly<List<Section>> = proof_only([]),
}

// Whether it has the bits of just the sections that it lists.
pub spec fn Part.is_for(self, dimension: Size, scale: Scale) -> Bool {
  @count == positions_of(@listed).size
    and @sections.bits() == bits_of(@listed, dimension)
    and @codes.bits() == codes_of(held_in(@listed), scale)
}

// Writes the positions in the section that begins at `start`. The caller writes their codes.
internal fn Part.add_section(
  edit self,
  start: Size,
  offsets: [u16],
  tally: Tally,
  dimension: Size,
) {
  spec length = min(dimension - start, section.full_length)
  proved require start < dimension, @count + offsets.size <= 1 << 56
  proved require offsets.size > 0, section.are_rising(offsets, length), tally.is_for(offsets)

  claim @count == old @count + offsets.size
    and identical(@codes, old @codes)
    and @listed == old @listed
  claim @sections.size == old @sections.size + section_cost(tally, start, dimension)
  claim @sections.bits()
    == (old @sections).bits() + section_bits(start, offsets, tally.coding(length), dimension)
  claim never panics
  claim terminates

  @count += offsets.size
  @sections.put(section.index_of(start), index_width(dimension))
  section.write(edit @sections, offsets, tally, section.length_from(start, dimension))
}

// Joins parts, which are in order of position, into a message.
internal fn encode(header: Header, scale: Scale, parts: [Part]) -> List<u8> {
  spec all = listed_in(parts)
  spec count = parts.sum(part => part.count)
  spec position_bits = parts.sum(part => part.sections.size)
  proved require every part in parts { part.is_for(header.dimension, scale) }
  proved require are_in_order(all, 0, header.dimension, header.dimension, scale)
  proved require count <= 1 << 48, position_bits <= 1 << 54

  claim header.is_on(result) and reads_as(result, all, scale.precision)
  claim result.size == size_of(header, count, position_bits, scale.width)
  claim never panics

  proof parts_add_up(parts, header.dimension, scale)
  proof values_fit(all, header.dimension, scale)
  var bytes = frame.start(:message)
  put_id(edit bytes, header.id)
  leb128.put(edit bytes, u64(header.dimension))
  leb128.put(edit bytes, u64(parts.sum(part => part.count)))
  spec start = bytes
  prove start == ['M'] + numbers_of(header, count)

  var writer = Writer(bytes)
  writer.reserve(scale_width + parts.sum(part => part.sections.size + part.codes.size))
  writer.put(scale.precision - 1, precision_width)
  writer.put(scale.base, max_level_width)
  writer.put(scale.width, width_width)
  spec with_scale = bits.bits_in(start, 8 * start.size) + scale_bits(scale)
  for k, part in parts {
    invariant writer.bits() == with_scale + parts[..k].flat_map(earlier => earlier.sections.bits())

    writer.append(part.sections)
  }

  spec with_sections = writer.bits()
  for k, part in parts {
    invariant writer.bits() == with_sections + parts[..k].flat_map(earlier => earlier.codes.bits())

    writer.append(part.codes)
  }

  spec padding = -writer.size & 7
  unsealed = writer.finish()
  proof bits.bytes_split(unsealed, start, body_bits(all, header.dimension, scale, padding))
  spec body = unsealed[start.size..]
  proof body_reads_back(body, all, header.dimension, scale, padding)
  prove unsealed[1..] == numbers_of(header, count) + body
  message = frame.seal(unsealed)
  proof header_reads_back(message, header, count, body)
  message
}

// Whether the format reads the bytes as the sections' positions, with their values rounded.
pub spec fn reads_as(bytes: [u8], sections: [Section], precision: Precision) -> Bool {
  format.entries_in(bytes) is some(found) and are_rounded(found, sections, precision)
}

// How many bytes `encode` returns for `count` entries, given the bits that their sections take, and
// their scale's width.
internal fn encoded_size(header: Header, count: Size, section_bits: Int, width: Width) -> Int {
  proved require 0 <= section_bits <= 1 << 56

  claim result == size_of(header, count, section_bits, width) and count <= 8 * result < 1 << 62
  claim never panics

  numbers = number_size(header.id.sender)
    + number_size(u64(header.id.sequence))
    + number_size(u64(header.dimension))
    + number_size(u64(count))
  value_bits = count * (width + 1)
  frame.overhead + numbers + (scale_width + section_bits + value_bits).ceil_div(8)
}

pub spec fn size_of(header: Header, count: Int, section_bits: Int, width: Int) -> Int {
  bits = scale_width + section_bits + count * (width + 1)
  frame.overhead + numbers_of(header, max(count, 0)).size + (bits + 7) / 8
}

// The four numbers that a message starts with.
pub spec fn numbers_of(header: Header, count: Int) -> [u8] {
  require count >= 0

  id_bytes(header.id) + leb128.encoding(header.dimension) + leb128.encoding(count)
}

// How many bits `Part.add_section` takes for the gaps that were tallied, or 0 if there are none.
internal inline fn bits_of_section(tally: Tally, start: Size, dimension: Size) -> Int {
  proved require 0 <= tally.count <= section.full_length, start <= dimension

  claim result == section_cost(tally, start, dimension) and 0 <= result < 1 << 16

  if tally.count == 0 { return 0 }
  index_width(dimension) + tally.size_in_bits(section.length_from(start, dimension))
}

pub spec fn section_cost(tally: Tally, start: Int, dimension: Size) -> Int {
  if tally.count == 0 { return 0 }
  format.index_width(dimension) + tally.bits(min(dimension - start, section.full_length))
}

fn number_size(number: u64) -> Int {
  claim result == leb128.encoding(Int(number)).size and 0 < result <= 10

  proof number_has_size(Int(number))
  (number | 1).bit_width().ceil_div(7)
}

// Whether a message's checksum is right, and it has this header.
pub spec fn Header.is_on(self, bytes: [u8]) -> Bool {
  @id.is_on(bytes) and format.dimension_in(bytes) == @dimension
}

pub spec fn MessageId.is_on(self, bytes: [u8]) -> Bool {
  format.has_header(bytes)
    and format.sender_in(bytes) == @sender
    and format.sequence_in(bytes) == @sequence
}

pub spec fn Opened.meaning(self) -> Entries? { format.entries_of(@body, @count, @header.dimension) }

pub fn open(bytes: [u8]) -> Opened fails Damaged {
  claim succeeds == format.has_header(bytes)
  claim if succeeds {
    result.header.is_on(bytes) and identical(result.meaning(), format.entries_in(bytes))
  }

  claim never panics

  inside = frame.open(bytes, :message)
  var at = 0
  id = read_id(inside, edit at)
  dimension = read_size(inside, edit at)
  count = read_size(inside, edit at)
  Opened { header: Header { id, dimension }, count, body: inside[at..] }
}

pub fn id_of(bytes: [u8]) -> MessageId fails Damaged {
  claim succeeds == format.has_header(bytes)
  claim if succeeds { result.is_on(bytes) }
  claim never panics

  open(bytes).header.id
}

pub fn Opened.contents(self) -> Contents fails Damaged {
  claim succeeds == (@meaning() is not none)
  claim if succeeds {
    @meaning() == some(result.meaning) and result.is_for(@header.dimension)
  }

  claim never panics

  proof unfold format.entries_of(@body, @count, @header.dimension)

  // An entry takes at least two bits, so a short message can't ask for a lot of memory.
  prove @count * (format.scale_of(@body).width + 1) >= @count
  if @count > 4 * @body.size { fail Damaged {} }

  var input = Reader { bytes: @body }
  scale = Scale {
    precision: input.unsigned(precision_width) + 1,
    base: input.unsigned(max_level_width),
    width: input.unsigned(width_width),
  }

  prove scale == format.scale_of(@body)
  positions = read_sections(edit input, @count, @header.dimension)
  meaning: ProofOnly<Entries> = proof_only(@meaning() else Entries { positions: [], values: [] })
  found = Contents { positions, scale, bytes: @body, codes_at: input.position, meaning }
  input.skip(@count * (scale.width + 1))
  if input.remaining() >= 8 or input.unsigned(input.remaining()) != 0 { fail Damaged {} }
  if not scale.is_complete() {
    for i in 0..@count {
      invariant every j in 0..i { scale.has_value(format.code_at(@body, found.codes_at, j)) }

      if not scale.has_value(found.code(i)) { fail Damaged {} }
    }
  }

  found
}

fn read_sections(edit input: Reader, count: Size, dimension: Size) -> Positions fails Damaged {
  spec body = old input.bytes
  spec wanted = format.sections_at(body, old input.position, count, 0, dimension)

  claim succeeds == (wanted is not none) and input.bytes == body
  claim if succeeds and wanted is some(all) {
    result.are_just(all.positions) and input.position == all.end
  }

  var positions = Positions {}, least = 0
  spec var done: List<Int> = []
  positions.offsets.reserve(count)
  while positions.offsets.size < count {
    spec rest = format.sections_at(body, input.position, count - done.size, least, dimension)

    invariant every run in positions.runs { run.start + section.full_length <= least }
    invariant (wanted is not none) == (rest is not none)
    invariant if wanted is some(all) and rest is some(later) {
      all.positions == done + later.positions and all.end == later.end
    }

    start = input.unsigned(index_width(dimension)) * section.full_length
    if not least <= start < dimension { fail Damaged {} }
    length = section.length_from(start, dimension)
    spec before = positions
    spec found = format.section_at(body, input.position, length)
    first = positions.offsets.size
    section.read(edit input, edit positions.offsets, length)
    positions.runs.push(SectionRun { start, first, end: positions.offsets.size })
    least = start + section.full_length
    spec offsets = found?.positions else []
    proof section.run_is_added(before, positions, done, offsets, start)
    spec done = done + format.shifted(offsets, start)
  }

  if positions.offsets.size != count { fail Damaged {} }
  positions
}

pub spec fn id_bytes(id: MessageId) -> [u8] {
  leb128.encoding(Int(id.sender)) + leb128.encoding(id.sequence)
}

pub fn put_id(edit bytes: List<u8>, id: MessageId) {
  claim bytes == old bytes + id_bytes(id)

  leb128.put(edit bytes, id.sender)
  leb128.put(edit bytes, u64(id.sequence))
}

internal fn read_id(bytes: [u8], edit at: Int) -> MessageId fails Damaged {
  proved require 0 <= at <= bytes.size
  spec first = bytes[old at..]
  spec second = after_number(first)

  claim succeeds == (has_number(first) and has_size(second))
  claim if succeeds {
    result.sender == leb128.first(first)
      and result.sequence == leb128.first(second)
      and 0 <= at <= bytes.size
      and bytes[at..] == after_number(second)
  }

  sender = leb128.read(bytes, edit at) else fail Damaged {}
  MessageId { sender, sequence: read_size(bytes, edit at) }
}

fn read_size(bytes: [u8], edit at: Int) -> Size fails Damaged {
  proved require 0 <= at <= bytes.size
  spec rest = bytes[old at..]

  claim succeeds == has_size(rest)
  claim if succeeds {
    result == leb128.first(rest) and 0 <= at <= bytes.size and bytes[at..] == after_number(rest)
  }

  number = leb128.read(bytes, edit at) else fail Damaged {}
  Size.of(number) else fail Damaged {}
}

fn index_width(dimension: Size) -> Int {
  claim result == format.index_width(dimension)

  section.index_of(max(dimension - 1, 0)).bit_width()
}
