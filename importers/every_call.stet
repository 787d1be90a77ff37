// every_call DIMENSION PRECISION BYTE_LIMIT
//
// Makes every call that README.md lists, with sizes that it only learns when it runs, and prints
// all that they return.

import codec
import random
import sparse { Answer, Precision, Receipt, Receiver, Reply, Sender }

data BadArguments {}

fn main() {
  [first, second, third] = Env.args() else fail BadArguments {}
  dimension = Size.of(first.to_int() else fail BadArguments {}) else fail BadArguments {}
  precision = Precision.of(second.to_int() else fail BadArguments {}) else fail BadArguments {}
  byte_limit = Size.of(third.to_int() else fail BadArguments {}) else fail BadArguments {}

  var sender = Sender.new(id: 1, dimension, precision), receiver = Receiver.new(dimension)
  var rng = random.new(1), log = List<List<u8>>()
  sender.add(List.filled_by(dimension, _ => rng.below(2_000_000) - 1_000_000))
  sender_save = sender.save()

  // The first message is rejected, the second is merged, and the third stays in flight.
  for round in 0..3 {
    sender.add(List.filled_by(dimension, _ => rng.below(2_000) - 1_000))
    message = sender.send(byte_limit) else break
    log.push(message.bytes)
    id = sparse.id_of(message.bytes)
    if round < 2 {
      receipt = if round == 0 { receiver.reject(id) } else { receiver.merge(message.bytes) }
      show("receipt", receipt.encode())
      sender.settle(Receipt.decode(receipt.encode()))
    }

    show("message {id.sequence}", message.bytes)
    if receiver.verdict(id) is some(verdict) { Console.print("{verdict}") }
  }

  receiver_save = receiver.save()
  show("sender", sender_save)
  show("receiver", receiver_save)
  sender = Sender.restore(sender_save, dimension)
  receiver = Receiver.restore(receiver_save, dimension)
  greet(sender, receiver)
  for bytes in log { sender.catch_up(bytes) }
  greet(sender, receiver)
  for id in sender.unsettled() {
    if sender.resend(id) is some(message) { sender.settle(receiver.merge(message.bytes)) }
  }

  Console.print("average {receiver.take_average(workers: log.size + 1)}")
  Console.print("delivered {receiver.take_total()}, held {sender.remainder}")
}

fn greet(sender: Sender, receiver: Receiver) {
  show("greeting", sender.greeting())
  answer = receiver.answer(sender.greeting()).encode()
  show("{Answer.decode(answer)}", answer)
  reply = receiver.reply(sender.greeting()).encode()
  if sender.answer_in(Reply.decode(reply)) is some(heard) { show("{heard}", reply) }
}

fn show(label: Str, bytes: [u8]) { Console.print("{label}: {codec.hex(bytes)}") }
