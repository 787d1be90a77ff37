// Worked cases of the calls that a restart uses, as a user of the package sees them. steps.tests
// has those of README.md's steps as a whole.

import codec
import sparse {
  Answer, Damaged, MessageId, Overflow, Receiver, Reply, Sender, WrongDimension, WrongMessage,
}
import ./helpers { contents, first_message, next_message, sender_with }
import /core/frame

fn new_pair() -> (Sender, Receiver) { (sender_with([3, -1000, 0, 70]), Receiver(4)) }

fn greet(sender: Sender, receiver: Receiver) -> Answer {
  answer = Answer.decode(receiver.answer(sender.greeting()).encode())
  expect sender.answer_in(Reply.decode(receiver.reply(sender.greeting()).encode())) == answer
  answer
}

test "a lost receipt" {
  var (sender, receiver) = new_pair()
  first = next_message(edit sender, 16)
  _ = receiver.merge(first.bytes)
  sender = Sender.restore(sender.save(), 4)
  receiver = Receiver.restore(receiver.save(), 4)
  expect sender.remainder == [3, -40, 0, 6] and sender.unsettled() == [first.id]
  expect greet(sender, receiver) == :in_step and sender.resend(first.id) == first
  expect receiver.merge(first.bytes).verdict == :merged and receiver.total == [0, -960, 0, 64]

  later = [next_message(edit sender, 16), next_message(edit sender, 16)]
  expect contents(later[0], 4) == [0, -40, 0, 6] and contents(later[1], 4) == [3, 0, 0, 0]
  for message in later { _ = receiver.merge(message.bytes) }
  expect receiver.total == [3, -1000, 0, 70]
}

test "a rejection lasts" {
  var (sender, receiver) = new_pair()
  first = next_message(edit sender, 16)
  _ = receiver.reject(first.id)
  sender = Sender.restore(sender.save(), 4)
  receiver = Receiver.restore(receiver.save(), 4)
  receipt = receiver.merge(first.bytes)
  expect receipt.verdict == :rejected and receiver.total == [0, 0, 0, 0]
  for _ in 0..2 {
    sender.settle(receipt)
    expect sender.remainder == [3, -1000, 0, 70]
  }
}

// One of each kind of bytes, after a message has been merged but not settled.
data Samples { sender_save: List<u8>, receiver_save: List<u8>, others: List<List<u8>> }

fn samples() -> Samples {
  var (sender, receiver) = new_pair()
  message = next_message(edit sender, 16).bytes
  receipt = receiver.merge(message).encode()
  Samples {
    sender_save: sender.save(),
    receiver_save: receiver.save(),
    others: [message, receipt, sender.greeting(), greet(sender, receiver).encode()],
  }
}

// The bytes with each bit flipped, cut to each shorter length, and with a zero added. Then, with a
// good checksum, the same cuts and the same zero, and each other tag, as a later version would
// have.
fn spoiled(bytes: [u8]) -> List<List<u8>> {
  var copies: List<List<u8>> = [bytes + [0]]
  for bit in 0..8 * bytes.size {
    var flipped = copy bytes
    flipped[bit / 8] ^= u8(1) << (bit % 8)
    copies.push(flipped)
  }

  for size in 0..bytes.size { copies.push(bytes[..size]) }

  unsealed = bytes[..bytes.size - 4]
  copies.push(frame.seal(unsealed + [0]))
  for size in 0..unsealed.size { copies.push(frame.seal(unsealed[..size])) }
  for change in 1..256 {
    copies.push(frame.seal([bytes[0] ^ u8(change)] + unsealed[1..]))
  }

  copies
}

test "a save that's damaged, or of another kind or version, is refused" {
  Samples { sender_save, receiver_save, others } = samples()
  for bytes in spoiled(sender_save) + others + [receiver_save] {
    expect Sender.restore(bytes, 4) fails Damaged {}
  }

  for bytes in spoiled(receiver_save) + others + [sender_save] {
    expect Receiver.restore(bytes, 4) fails Damaged {}
  }
}

test "a save of another dimension is refused" {
  expect Sender.restore(samples().sender_save, 5) fails WrongDimension { expected: 5, found: 4 }
  expect Receiver.restore(samples().receiver_save, 5) fails WrongDimension { expected: 5, found: 4 }
}

test "a worker that logged only its messages catches up from an older save" {
  var (sender, receiver) = new_pair()
  save = sender.save()
  first = next_message(edit sender, 16)
  sender.add([0, 0, 500, 0])
  second = next_message(edit sender, 16)
  expect contents(second, 4) == [0, -40, 480, 0]
  for message in [first, second] { sender.settle(receiver.merge(message.bytes)) }

  sender = Sender.restore(save, 4)
  expect greet(sender, receiver) == :sender_behind
  expect sender.catch_up(second.bytes) fails WrongMessage { expected, found }
    and expected == MessageId { sender: 1, sequence: 0 }
    and found == second.id
  for message in [first, first, second] { sender.catch_up(message.bytes) }
  expect sender.remainder == [3, 0, -480, 6] and sender.unsettled() == [first.id, second.id]
  expect greet(sender, receiver) == :in_step

  for message in [first, second] {
    expect sender.resend(message.id) == message
    sender.settle(receiver.merge(message.bytes))
  }

  expect receiver.total == [0, -1000, 480, 64] and sender.unsettled() == []
  sender.add([0, 0, 500, 0])
  expect sender.remainder == [3, 0, 20, 6]
}

test "catching up overflows until the update is added again" {
  var sender = Sender(1, 1)
  save = sender.save()
  sender.add([Int.min_value()])
  message = next_message(edit sender, 46)

  sender = Sender.restore(save, 1)
  expect sender.catch_up(message.bytes) fails Overflow { position: 0 }
  expect sender.remainder == [0] and sender.unsettled() == []
  sender.add([Int.min_value()])
  sender.catch_up(message.bytes)
  expect sender.remainder == [0] and sender.unsettled() == [message.id]
}

test "a logged message that's refused changes nothing" {
  var (sender, _) = new_pair()
  before = sender.save()
  own = first_message([1, 2, 3, 4]).bytes
  expect sender.catch_up(own[..each(0..own.size)]) fails Damaged {}
  expect sender.catch_up(frame.seal(own[..own.size - 5])) fails Damaged {}
  expect sender.catch_up(first_message([1, 2, 3, 4], id: 2).bytes) fails WrongMessage { .. }
  expect sender.catch_up(first_message([1, 2]).bytes) fails WrongDimension { expected: 4, found: 2 }
  too_much = first_message([1, 2, Int.min_value(), Int.min_value()]).bytes
  expect sender.catch_up(too_much) fails Overflow { position: 2 }
  expect sender.save() == before
}

test "another Sender's message is refused even if its number is an earlier one" {
  var (sender, _) = new_pair()
  _ = next_message(edit sender, 16)
  expect sender.catch_up(first_message([1, 2, 3, 4], id: 2).bytes) fails WrongMessage {
    expected,
    ..,
  } and expected == MessageId { sender: 1, sequence: 1 }
}

test "a restored Receiver is behind until it has repeated its own log" {
  var (sender, receiver) = new_pair()
  var restored = Receiver.restore(receiver.save(), 4)
  logged = next_message(edit sender, 16).bytes
  receipt = receiver.merge(logged)
  expect greet(sender, restored) == :in_step
  sender.settle(receipt)
  expect greet(sender, restored) == :receiver_behind
  _ = restored.merge(logged)
  expect greet(sender, restored) == :in_step
}

test "a reused id" {
  var (sender, merging) = new_pair()
  var rejecting = Receiver(4)
  first = next_message(edit sender, 16)
  _ = merging.merge(first.bytes)
  expect greet(Sender(1, 4), merging) == :sender_behind and greet(Sender(2, 4), merging) == :in_step
  _ = rejecting.reject(first.id)
  expect greet(Sender(each(1, 2), 4), rejecting) == :in_step
}

test "if both sides are behind, the Sender is named first" {
  var (sender, receiver) = new_pair()
  var forgetful = Receiver(4)
  sender.settle(receiver.merge(next_message(edit sender, 16).bytes))
  var restored = Sender.restore(sender.save(), 4)
  second = next_message(edit sender, 16).bytes
  _ = forgetful.merge(second)
  expect greet(restored, forgetful) == :sender_behind
  restored.catch_up(second)
  expect greet(restored, forgetful) == :receiver_behind
}

test "a damaged greeting or answer is refused" {
  var (sender, receiver) = new_pair()
  _ = next_message(edit sender, 16)
  greeting = sender.greeting()
  answer = each(Answer.all).encode()
  for bytes in spoiled(greeting) + [answer] { expect receiver.answer(bytes) fails Damaged {} }
  for bytes in spoiled(answer) + [greeting] { expect Answer.decode(bytes) fails Damaged {} }
}

test "a damaged reply is refused" {
  (sender, receiver) = new_pair()
  greeting = sender.greeting()
  reply = receiver.reply(greeting).encode()
  for bytes in spoiled(greeting) + [reply] { expect receiver.reply(bytes) fails Damaged {} }
  for bytes in spoiled(reply) + [greeting, Answer.in_step.encode()] {
    expect Reply.decode(bytes) fails Damaged {}
  }
}

test "a reply only has an answer for a Sender that has made no message since its greeting" {
  var (sender, receiver) = new_pair()
  greeting = sender.greeting()
  early = receiver.reply(greeting)
  expect sender.answer_in(early) == :in_step and Sender(2, 4).answer_in(early) is none

  receipt = receiver.merge(next_message(edit sender, 16).bytes)
  late = receiver.reply(greeting)
  expect sender.answer_in(each(early, late)) is none
  expect Sender(1, 4).answer_in(late) == :sender_behind

  // Adding and settling don't make it out of date.
  current = receiver.reply(sender.greeting())
  sender.add([1, 1, 1, 1])
  sender.settle(receipt)
  expect sender.answer_in(current) == :in_step
}

// These bytes came from a writer in another language. Saves outlive the program, so a change to
// them needs a new tag.
test "both saves, a greeting and an answer, as another implementation wrote them" {
  Samples { sender_save, receiver_save, .. } = samples()
  expect codec.hex(sender_save)
    == "5385154ed85d7c95e096d7e083e80d7c7809f704ec0303d806a202182f45e400020101"
      + "016200504d010004020302008a407f004c4b9a090401175e13e5"
  expect codec.hex(receiver_save)
    == "54822b0b2d9662018223c16ec5600183e80d7c7809f704ed0240fc4000a202182f45e4010101017f560ff2"
  expect codec.hex(Sender.restore(sender_save, 4).greeting()) == "47833a747c95d7e001610001c66ed2ba"
  expect codec.hex(Answer.in_step.encode()) == "41c085321673f505"
}

test "a save that's changed and sealed again is refused, or gives something that works" (
  changes: List<(u8, u8)>,
) {
  Samples { sender_save, receiver_save, .. } = samples()
  is_sender = each(true, false)
  original = if is_sender { sender_save } else { receiver_save }
  var unsealed = copy original[..original.size - 4]
  for (at, byte) in changes.first_items(2) { unsealed[Int(at) % unsealed.size] = byte }
  changed = frame.seal(unsealed)
  var sender = Sender.restore(if is_sender { changed } else { sender_save }, 4) catch _ { return }
  var receiver = Receiver.restore(if is_sender { receiver_save } else { changed }, 4) catch _ {
    return
  }

  _ = greet(sender, receiver)
  for id in sender.unsettled() { sender.settle(receiver.reject(id)) }
  expect Sender.restore(sender.save(), 4).save() == sender.save()
  expect Receiver.restore(receiver.save(), 4).save() == receiver.save()
}
