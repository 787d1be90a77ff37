import ./plain
import ./receiver { Receiver }
import /tests/helpers { next_message, sender_with }

test "what doesn't fit, and what's rounded off, stays in the remainder" {
  var sender = sender_with([3, -1000, 0, 70])
  expect next_message(edit sender, 14).bytes.size == 14
  expect sender.remainder == [3, -40, 0, 70]
  _ = next_message(edit sender)
  expect sender.remainder == [0, 0, 0, 6]
  _ = next_message(edit sender)
  expect sender.send(1000) is none
}

test "an empty vector has nothing to send" {
  var sender = sender_with([])
  expect sender.send(0) is none
}

test "a limit that's too small says what would do, and changes nothing" {
  var sender = sender_with([3, -1000])
  expect sender.send(each(0, 13)) fails LimitTooSmall { needed: 14 }
  expect sender.remainder == [3, -1000] and sender.unsettled() == []
}

test "a bad update changes nothing" {
  var sender = sender_with([1, Int.max_value()])
  expect sender.add([1]) fails WrongDimension { expected: 2, found: 1 }
  expect sender.add([1, 1]) fails Overflow { position: 1 }
  expect sender.remainder == [1, Int.max_value()]
}

test "a rejected message is returned once" {
  var sender = sender_with([3, -1000, Int.min_value()])
  receipt = Receipt { id: next_message(edit sender).id, verdict: :rejected }
  sender.add([1, 1, 1])
  sender.settle(receipt)
  sender.settle(receipt)
  expect sender.remainder == [4, -999, Int.min_value() + 1] and sender.unsettled() == []
}

test "a message that can't be returned yet stays in flight" {
  var sender = sender_with([5, 1 << 62])
  receipt = Receipt { id: next_message(edit sender).id, verdict: :rejected }
  sender.add([0, 1 << 62])
  expect sender.settle(receipt) fails Overflow { position: 1 }
  expect sender.remainder == [0, 1 << 62] and sender.unsettled() == [receipt.id]
  _ = next_message(edit sender)
  sender.settle(receipt)
  expect sender.remainder == [5, 1 << 62]
}

test "a message can be sent again until it's settled" {
  var sender = sender_with([0xffff])
  messages = [next_message(edit sender), next_message(edit sender), next_message(edit sender)]
  sender.settle(Receipt { id: messages[0].id, verdict: :merged })
  expect sender.unsettled() == [messages[1].id, messages[2].id]
  expect sender.resend(messages[0].id) is none and sender.resend(messages[1].id) == messages[1]
  expect sender.resend(MessageId { sender: 2, sequence: 1 }) is none
}

test "a receipt for a message that wasn't sent from here is refused" {
  var sender = sender_with([5])
  sent = next_message(edit sender).id
  id = each(MessageId { sender: 2, sequence: 0 }, MessageId { sender: 1, sequence: 1 })
  expect sender.settle(Receipt { id, verdict: :rejected }) fails NeverSent { .. }
  expect sender.unsettled() == [sent]
}

test "failures say what went wrong" {
  expect "{Damaged {}}" == "the bytes are damaged, or aren't in the expected format"
  expect "{Overflow { position: 4 }}" == "the sum at position 4 doesn't fit in 64 bits"
  expect "{LimitTooSmall { needed: 14 }}" == "the byte limit is too small: one entry needs 14 bytes"
  wrong = WrongDimension { expected: 3, found: 2 }
  expect "{wrong}" == "expected a vector of length 3, but found one of 2"
  unknown = NeverSent { id: MessageId { sender: 2, sequence: 9 } }
  expect "{unknown}" == "message 9 of sender 2 wasn't sent from here"
  skipped = WrongMessage { expected: MessageId { sender: 1, sequence: 0 }, found: unknown.id }
  expect "{skipped}" == "expected message 0 of sender 1, but found message 9 of sender 2"
}

test "a restored Sender has what the saved one had" (
  id: u64,
  precision: Precision,
  update: List<Int>,
) {
  var sender = sender_with(update, id, precision)
  for _ in 0..3 { _ = sender.send(46) }
  if sender.unsettled() is [first, ..] { sender.settle(Receipt { id: first, verdict: :merged }) }

  var restored = Sender.restore(sender.save(), update.size)
  expect restored.id == id and restored.precision == precision
  expect restored.remainder == sender.remainder and restored.unsettled() == sender.unsettled()
  for sent in sender.unsettled() { expect restored.resend(sent) == sender.resend(sent) }
  expect restored.send(46) == sender.send(46)
  expect restored.save() == sender.save()
}

type Forgery = other_sender | other_dimension | other_number | not_made_yet | cut | bad_entries

test "a save with a good checksum is refused if a message in flight is unreadable, or isn't its own" {
  var sender = sender_with([3, -1000, 0, 70])
  message = next_message(edit sender, 16).bytes
  var saved = sealed.decode<SavedSender>(sender.save(), :sender_save)
  match each(Forgery.all) {
    :other_sender => saved.id = 2
    :other_dimension => {
      var longer = sender_with([3, -1000, 0, 70, 0])
      saved.in_flight[0] = next_message(edit longer).bytes
    }
    :other_number => (saved.next_sequence, saved.in_flight) = (2, Map.of_pairs([(1, message)]))
    :not_made_yet => saved.next_sequence = 0
    :cut => saved.in_flight[0].truncate(message.size - 1)
    :bad_entries => saved.in_flight[0] = frame.seal(message[..message.size - 5])
  }

  expect Sender.restore(sealed.encode(saved, :sender_save), 4) fails Damaged {}
}

test "a save of a huge vector is refused before it takes any memory" {
  var saved = sealed.decode<SavedSender>(Sender(1, 4).save(), :sender_save)
  runs = [packed.Run { zeros: 1 << 56, count: 0 }]
  saved.remainder = Packed { dimension: 1 << 56, runs, values: [] }
  expect Sender.restore(sealed.encode(saved, :sender_save), 4) fails WrongDimension { .. }
}

test "catching up can't run out of ids" {
  var sender = Sender(1, 1)
  sender.next_sequence = 1 << 56
  header = Header { id: MessageId { sender: 1, sequence: 1 << 56 }, dimension: 1 }
  last = plain.encode(header, [vector.Entry { position: 0, value: 1 }], 4)
  expect sender.catch_up(last) fails Damaged {}
  expect sender.remainder == [0] and sender.unsettled() == []
}

test "a greeting is short, and is answered at once, however many messages there have been" {
  var sender = Sender(u64.max_value(), 1)
  sender.next_sequence = 1 << 56
  expect sender.greeting().size < 50
  expect Receiver(1).answer(sender.greeting()) == :receiver_behind
  expect Receiver(1).reply(sender.greeting()).encode().size < 50
}
