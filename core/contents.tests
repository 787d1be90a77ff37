import ./plain
import ./wire { Header, MessageId }

fn add_entries(edit values: [Int], entries: [Entry]) {
  header = Header { id: MessageId { sender: 1, sequence: 0 }, dimension: values.size }
  bytes = plain.encode(header, entries, 16)
  wire.open(bytes).contents().add_to(edit values)
}

test "a sparse sum changes only its own positions" {
  var values = [10, 20, 30]
  add_entries(edit values, [Entry { position: 0, value: -1 }, Entry { position: 2, value: 5 }])
  expect values == [9, 20, 35]
}

test "a sparse sum that overflows partway is undone" {
  var values = [10, Int.min_value(), 30]
  entries = List.filled_by(3, position => Entry { position, value: -1 })
  expect add_entries(edit values, entries) fails Overflow { position: 1 }
  expect values == [10, Int.min_value(), 30]
}

test "a sum that's shared among threads is exact, or is undone in every piece" {
  entries = List.filled_by(min_shared_count, i => Entry { position: 17 * i, value: 2 * i - 999 })
  var values = List.filled(17 * entries.size, 3)
  for i in [3000, 8000] { values[17 * i] = Int.max_value() }
  before = copy values
  expect add_entries(edit values, entries) fails Overflow { position: 51_000 }
  expect values == before

  values.fill(3)
  add_entries(edit values, entries)
  for i, value in values {
    expect value == 3 + if i % 17 == 0 { entries[i / 17].value } else { 0 }
  }
}
