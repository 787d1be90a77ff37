// Worked cases of saving and restoring, as a user of the package sees them.

import sparse { Damaged, Message, MessageId, Receiver, Sender, WrongDimension }
import /core/frame

fn new_pair() -> (Sender, Receiver) {
  var sender = Sender(1, 4, 4)
  sender.add([3, -1000, 0, 70])
  (sender, Receiver(4))
}

fn next(edit sender: Sender, byte_limit: Size = 16) -> Message {
  sender.send(byte_limit) else panic("there's nothing to send")
}

fn contents(message: Message) -> List<Int> {
  var receiver = Receiver(4)
  _ = receiver.merge(message.bytes)
  receiver.take_total()
}

test "a lost receipt" {
  var (sender, receiver) = new_pair()
  first = next(edit sender)
  _ = receiver.merge(first.bytes)
  sender = Sender.restore(sender.save(), 4)
  receiver = Receiver.restore(receiver.save(), 4)
  expect sender.remainder == [3, -40, 0, 6] and sender.unsettled() == [first.id]
  expect sender.resend(first.id) == first
  expect receiver.merge(first.bytes).verdict == :merged and receiver.total == [0, -960, 0, 64]

  later = [next(edit sender), next(edit sender)]
  expect contents(later[0]) == [0, -40, 0, 6] and contents(later[1]) == [3, 0, 0, 0]
  for message in later { _ = receiver.merge(message.bytes) }
  expect receiver.total == [3, -1000, 0, 70]
}

test "a rejection lasts" {
  var (sender, receiver) = new_pair()
  first = next(edit sender)
  _ = receiver.reject(first.id)
  sender = Sender.restore(sender.save(), 4)
  receiver = Receiver.restore(receiver.save(), 4)
  receipt = receiver.merge(first.bytes)
  expect receipt.verdict == :rejected and receiver.total == [0, 0, 0, 0]
  for _ in 0..2 {
    sender.settle(receipt)
    expect sender.remainder == [3, -1000, 0, 70]
  }
}

// One of each kind of bytes, after a message has been merged but not settled.
data Samples { sender_save: List<u8>, receiver_save: List<u8>, others: List<List<u8>> }

fn samples() -> Samples {
  var (sender, receiver) = new_pair()
  message = next(edit sender).bytes
  receipt = receiver.merge(message).encode()
  Samples { sender_save: sender.save(), receiver_save: receiver.save(), others: [message, receipt] }
}

// The bytes with each bit flipped, cut to each shorter length, and with a zero added. Then, with a
// good checksum, the same cuts and the same zero, and each other tag, as a later version would
// have.
fn spoiled(bytes: [u8]) -> List<List<u8>> {
  var copies: List<List<u8>> = [bytes + [0]]
  for bit in 0..8 * bytes.size {
    var flipped = copy bytes
    flipped[bit / 8] ^= u8(1) << (bit % 8)
    copies.push(flipped)
  }

  for size in 0..bytes.size { copies.push(bytes[..size]) }

  unsealed = bytes[..bytes.size - 4]
  copies.push(frame.seal(unsealed + [0]))
  for size in 0..unsealed.size { copies.push(frame.seal(unsealed[..size])) }
  for change in 1..256 {
    copies.push(frame.seal([bytes[0] ^ u8(change)] + unsealed[1..]))
  }

  copies
}

test "a save that's damaged, or of another kind or version, is refused" {
  Samples { sender_save, receiver_save, others } = samples()
  for bytes in spoiled(sender_save) + others + [receiver_save] {
    expect Sender.restore(bytes, 4) fails Damaged {}
  }

  for bytes in spoiled(receiver_save) + others + [sender_save] {
    expect Receiver.restore(bytes, 4) fails Damaged {}
  }
}

test "a save of another dimension is refused" {
  expect Sender.restore(samples().sender_save, 5) fails WrongDimension { expected: 5, found: 4 }
  expect Receiver.restore(samples().receiver_save, 5) fails WrongDimension { expected: 5, found: 4 }
}
