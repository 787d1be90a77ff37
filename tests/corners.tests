// Worked cases of calls in unusual orders, as a user of the package sees them.

import codec
import sparse { MessageId, Overflow, Receiver, Reply, Sender, WrongDimension }
import ./helpers { next_message, sender_with }

const update = [3, -1000, 0, 70]

test "a rejection that comes before its message" {
  var sender = sender_with(update), receiver = Receiver(4)
  _ = receiver.reject(MessageId { sender: 1, sequence: 1 })
  expect sender.answer_in(receiver.reply(sender.greeting())) == :in_step

  receipts = List.filled_by(2, _ => {
    receipt = receiver.merge(next_message(edit sender, 16).bytes)
    sender.settle(receipt)
    receipt
  })

  expect receipts.map(receipt => receipt.verdict) == [:merged, :rejected]
  expect receiver.total == [0, -960, 0, 64] and sender.remainder == [3, -40, 0, 6]
  expect receiver.merge(next_message(edit sender, 16).bytes).verdict == :merged
  expect receiver.total == [0, -1000, 0, 70]
}

test "catching up across precisions" {
  var coarse = sender_with(update), fine = sender_with(update, precision: 16)
  message = next_message(edit coarse, 16)
  fine.catch_up(message.bytes)
  expect fine.remainder == [3, -40, 0, 6] and fine.unsettled() == [message.id]
  _ = next_message(edit fine, 100)
  expect fine.remainder == [0, 0, 0, 0]
}

test "the id is checked before the dimension" {
  var sender = sender_with(update), other = sender_with([5, 6]), receiver = Receiver(4)
  stray = next_message(edit other, 46).bytes
  expect receiver.merge(stray) fails WrongDimension { expected: 4, found: 2 }

  _ = receiver.merge(next_message(edit sender, 16).bytes)
  expect receiver.merge(stray).verdict == :merged and receiver.total == [0, -960, 0, 64]
  sender.catch_up(stray)
  expect sender.remainder == [3, -40, 0, 6]
}

test "a reply outlasts a restart" {
  var sender = sender_with(update), receiver = Receiver(4)
  save = sender.save()
  message = next_message(edit sender, 16)
  _ = receiver.merge(message.bytes)
  reply = receiver.reply(sender.greeting()).encode()
  expect codec.hex(reply) == "50833a745f9dd7e001c085320114d4fbf9"

  sender = Sender.restore(save, 4)
  expect sender.answer_in(Reply.decode(reply)) is none
  sender.catch_up(message.bytes)
  expect sender.answer_in(Reply.decode(reply)) == :in_step
}

test "a message that overflowed can be rejected" {
  var sender = sender_with([1 << 62]), receiver = Receiver(1)
  sender.settle(receiver.merge(next_message(edit sender, 46).bytes))
  sender.add([1 << 62])
  message = next_message(edit sender, 46)
  expect receiver.merge(message.bytes) fails Overflow { position: 0 }

  sender.settle(receiver.reject(message.id))
  expect sender.remainder == [1 << 62] and receiver.take_total() == [1 << 62]
  expect receiver.merge(message.bytes).verdict == :rejected and receiver.total == [0]
}

test "one more entry would widen them all" {
  var sender = sender_with(List.filled(999, 1024) + [1])
  expect next_message(edit sender, 1000).bytes.size == 268
  expect sender.remainder == List.filled(999, 0) + [1]
}

test "a spent id's remainder moves on" {
  var sender = sender_with(update), receiver = Receiver(4)
  _ = receiver.merge(next_message(edit sender, 16).bytes)
  spent = sender_with([5, 6, 0, 0])
  expect spent.answer_in(receiver.reply(spent.greeting())) == :sender_behind

  var successor = sender_with(spent.remainder, id: 2)
  expect successor.answer_in(receiver.reply(successor.greeting())) == :in_step
  _ = receiver.merge(next_message(edit successor, 46).bytes)
  expect receiver.total == [5, -954, 0, 64]
}

test "a caller may name the parameter of settle" {
  var sender = sender_with(update), receiver = Receiver(4)
  sender.settle(answer: receiver.reject(next_message(edit sender, 16).id))
  expect sender.remainder == update
}
