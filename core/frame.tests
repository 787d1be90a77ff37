test "a frame opens only as its own kind" (body: List<u8>) {
  sealed = seal(start(:message) + body)
  expect sealed.size == body.size + overhead
  expect open(sealed, :message) == body
  expect open(sealed, :receipt) fails Damaged {}
}

test "a flipped bit or a missing end is noticed" {
  sealed = seal(start(:message) + [1, 2, 3, 0, 0, 0, 0])
  at = each(0..sealed.size)
  expect open(sealed[..at], :message) fails Damaged {}

  var flipped = copy sealed
  flipped[at] ^= u8(1) << each(0..8)
  expect open(flipped, :message) fails Damaged {}
}
