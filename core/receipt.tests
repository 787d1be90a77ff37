test "the format, worked by hand" {
  bytes = Receipt { id: MessageId { sender: 7, sequence: 300 }, verdict: :rejected }.encode()
  expect bytes[..bytes.size - 4] == ['R', 7, 0xac, 0x02, 1]
}

test "a receipt reads back" (receipt: Receipt) {
  expect Receipt.decode(receipt.encode()) == receipt
}

test "a receipt needs exactly one verdict that's known" {
  expect Receipt.decode(frame.seal(['R', 7, 0])) fails Damaged {}
  expect Receipt.decode(frame.seal(['R', 7, 0, 2])) fails Damaged {}
  expect Receipt.decode(frame.seal(['R', 7, 0, 1, 1])) fails Damaged {}
}

test "a flipped bit can't change a verdict or an id" {
  id = MessageId { sender: 7, sequence: 300 }
  var bytes = Receipt { id, verdict: each(Verdict.all) }.encode()
  bytes[each(0..bytes.size)] ^= u8(1) << each(0..8)
  expect Receipt.decode(bytes) fails Damaged {}
}
