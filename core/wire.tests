import ./plain
import ./rounding { Precision, magnitude, rounded }
import ./samples { Shape, first_by_position, ranked, sample_vector }
import ./vector { Entry }

fn header_for(dimension: Size) -> Header {
  Header { id: MessageId { sender: 7, sequence: 300 }, dimension }
}

// This needs no vector, so it can try any dimension. Each section gets a part of its own.
fn encoded(header: Header, entries: [Entry], precision: Precision) -> List<u8> {
  sizes = entries.map(entry => magnitude(entry.value))
  scale = Scale(sizes.min() else 0, sizes.max() else 0, precision)
  parts = entries.chunks_by(entry => section.index_of(entry.position)).map(run => {
    offsets = run.map(entry => u16(entry.position % section.full_length))
    var part = Part {}
    part.add_section(run[0].position - offsets[0], offsets, Tally.of(offsets), header.dimension)
    for entry in run {
      part.codes.put(Int(scale.code_of(entry.value)), scale.width + 1)
    }

    part
  })

  encode(header, scale, parts)
}

fn decode(bytes: [u8]) -> List<Entry> { open(bytes).contents().entries() }

fn expect_round_trip(header: Header, entries: [Entry], precision: Precision) {
  bytes = encoded(header, entries, precision)
  expect bytes == plain.encode(header, entries, precision)
  opened = open(bytes)
  expect opened.header == header
  expect opened.contents().entries()
    == entries.map(entry => { Entry { ..entry, value: rounded(entry.value, precision) } })
}

test "the format, worked by hand" {
  entries = [Entry { position: 6, value: 9 }, Entry { position: 10, value: -17 }]
  bytes = encoded(header_for(100), entries, 4)
  expect bytes[..6] == ['M', 7, 0xac, 0x02, 100, 2]

  // From the right: the precision, a base of 9, a width of 3, the section that section.tests works
  // by hand, and then +9 as level 9 + 0, and -16 as level 9 + 7.
  fields: u64 = 0b1111_0000_111_1010_0010_010_00011_000000000000000001001_0011
  expect bytes[6..bytes.size - 4] == fields.le_bytes()[..7]
}

test "any entries read back, rounded" (
  id: MessageId,
  steps: List<(u32, Int)>,
  spread: u8,
  precision: Precision,
) {
  var entries: List<Entry> = [Entry { position: 0, value: 1 }], position: Size = 0
  for (gap, value) in steps {
    next = position + 1 + ((Int(gap) << 16) >> (spread % 48))
    if next >= 1 << 56 { break }  // No vector is longer than this.
    position = next
    if value != 0 { entries.push(Entry { position, value }) }
  }

  expect_round_trip(Header { id, dimension: position + 1 }, entries, precision)
}

test "long vectors of every shape read back" {
  values = sample_vector(each(Shape.all), 2 * section.full_length + 77, 2)
  order = ranked(values)
  for count in [1, 300, 30_000] {
    expect_round_trip(header_for(values.size), first_by_position(order, count), 4)
  }
}

// A sender with a bug would give a wrong message the right checksum.
test "a message that's changed and sealed again is refused, or is still well formed" {
  positions: List<Size> = [3, 900, 16_384, 16_385, 32_768, 32_769, 32_771]
  entries = positions.map(position => Entry { position, value: (position - 1000) * (1 << 40) })
  bytes = encoded(header_for(32_772), entries, 4)
  var contents = copy bytes[..bytes.size - 4]
  at = each(0..contents.size)
  expect decode(frame.seal(copy contents[..at])) fails Damaged {}
  expect decode(frame.seal(contents + [0])) fails Damaged {}

  contents[at] ^= u8(1) << each(0..8)
  changed = frame.seal(contents)
  opened = open(changed) catch _ { return }
  found = opened.contents().entries() catch _ { return }
  expect found.all(entry => entry.value != 0 and entry.position < opened.header.dimension)
  for i in 1..found.size { expect found[i - 1].position < found[i].position }
}

test "a header with an impossible number is refused" {
  var bytes = frame.start(:message)
  for number in [1, 0, 1 << 60, 1] { leb128.put(edit bytes, u64(number)) }
  expect open(frame.seal(bytes)) fails Damaged {}
}

test "one entry never needs more than 46 bytes" {
  header = Header {
    id: MessageId { sender: u64.max_value(), sequence: 1 << 56 },
    dimension: 1 << 56,
  }

  expect encoded(header, [Entry { position: (1 << 56) - 1, value: Int.min_value() }], 16).size == 46
}
