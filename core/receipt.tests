test "the format, worked by hand" {
  bytes = Receipt { id: MessageId { sender: 7, sequence: 300 }, verdict: :rejected }.encode()
  expect bytes[..bytes.size - 4] == ['R', 7, 0xac, 0x02, 1]
}

test "a receipt reads back" (receipt: Receipt) {
  expect Receipt.decode(receipt.encode()) == receipt
}

test "a receipt needs exactly one verdict that's known" {
  expect Receipt.decode(frame.seal(['R', 7, 0])) fails Damaged {}
  expect Receipt.decode(frame.seal(['R', 7, 0, 2])) fails Damaged {}
  expect Receipt.decode(frame.seal(['R', 7, 0, 1, 1])) fails Damaged {}
}
