import codec
import ./sender { Sender }
import /tests/helpers { next_message, sender_with }

test "messages from several senders add up, in any order" {
  var ann = Sender(1, 3), bo = Sender(2, 3), receiver = Receiver(3)
  ann.add([1000, 0, -2])
  bo.add([-8, 5, 0])
  for message in reverse [next_message(edit ann), next_message(edit ann), next_message(edit bo)] {
    expect id_of(message.bytes) == message.id
    expect receiver.merge(message.bytes) == Receipt { id: message.id, verdict: :merged }
  }

  expect receiver.total == [992, 5, -2]
}

test "a message that's delivered twice is counted once, even after the total is taken" {
  var sender = sender_with([5, -6]), receiver = Receiver(2)
  bytes = next_message(edit sender).bytes
  first = receiver.merge(bytes)
  expect receiver.merge(bytes) == first and receiver.take_total() == [5, -6]
  expect receiver.merge(bytes) == first and receiver.total == [0, 0]
}

test "a late copy of a rejected message isn't merged" {
  var sender = sender_with([5, -6]), receiver = Receiver(2)
  message = next_message(edit sender)
  sender.settle(receiver.reject(message.id))
  expect receiver.merge(message.bytes).verdict == :rejected
  expect receiver.total == [0, 0] and sender.remainder == [5, -6]
}

test "a message that has been merged can't be rejected" {
  var sender = sender_with([5, -6]), receiver = Receiver(2)
  message = next_message(edit sender)
  _ = receiver.merge(message.bytes)
  sender.settle(receiver.reject(message.id))
  expect receiver.total == [5, -6] and sender.remainder == [0, 0]
}

test "a message that's damaged or of another length gets no verdict" {
  var sender = sender_with([5, -6]), receiver = Receiver(3)
  message = next_message(edit sender)
  expect receiver.merge(message.bytes[1..]) fails Damaged {}
  expect receiver.merge(message.bytes) fails WrongDimension { expected: 3, found: 2 }
  expect receiver.total == [0, 0, 0] and receiver.verdict(message.id) is none
}

test "a message that would overflow the total can be merged once there's room" {
  var sender = sender_with([1, 1 << 62]), receiver = Receiver(2)
  _ = receiver.merge(next_message(edit sender).bytes)
  sender.add([1, 1 << 62])
  bytes = next_message(edit sender).bytes
  expect receiver.merge(bytes) fails Overflow { position: 1 }
  expect receiver.take_total() == [1, 1 << 62]
  expect receiver.merge(bytes).verdict == :merged and receiver.total == [1, 1 << 62]
}

// These bytes came from a writer in another language, which was made from the format's description
// and shares no code with this. The first section has gap codes, and the second is a bitmap.
test "a whole message and its receipt, as another implementation wrote them" {
  message = "4dac0200888001080302000aed024091a5b0ed07488495000e4f18d6d5"
  var update = List.filled(16_392, 0), sender = Sender(300, 16_392), receiver = Receiver(16_392)
  (update[5], update[9000]) = (1000, -70)
  update[16_384..].copy_from([96, -128, 0, 200, -333, 0, 64, 777])
  sender.add(update)
  expect codec.hex(next_message(edit sender).bytes) == message

  receipt = receiver.merge(codec.from_hex(message) else panic("it's hex"))
  expect codec.hex(receipt.encode()) == "52ac020000bc7fafca"
  expect receiver.total.filter(sum => sum != 0) == [960, -64, 96, -128, 192, -320, 64, 768]
  for i, sum in receiver.total { expect sum + sender.remainder[i] == update[i] }
}
