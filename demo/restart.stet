// README.md's steps for restarts, at their shortest. Each side saves, logs its calls, and recovers.

import sparse { MessageId, Receipt, Receiver, Reply, Sender }

type SenderCall = add(List<Int>) | send(List<u8>) | settle(Receipt)
type ReceiverCall = merge(List<u8>) | reject(MessageId)

fn greet(sender: Sender, receiver: Receiver) {
  reply = receiver.reply(sender.greeting()).encode()
  answer = sender.answer_in(Reply.decode(reply)) else panic("on a real network, greet again")
  Console.print("{answer}: delivered {receiver.total}, held {sender.remainder}")
  if answer is not :in_step { panic("the id was reused, or a save or a log was lost") }
}

fn main() {
  var sender = Sender.new(id: 1, dimension: 4), receiver = Receiver.new(dimension: 4)
  (sender_save, receiver_save) = (sender.save(), receiver.save())  // These go on your disks,
  var sender_log = List<SenderCall>(), receiver_log = List<ReceiverCall>()  // and so do these.
  greet(sender, receiver)

  update = [3, -1000, 0, 70]
  sender.add(update)
  sender_log.push(:add(update))

  for is_late in [true, false] {
    message = sender.send(byte_limit: 16) else break
    sender_log.push(:send(message.bytes))  // It's on disk before the message leaves.

    receipt = if is_late { receiver.reject(message.id) } else { receiver.merge(message.bytes) }
    call: ReceiverCall = if is_late { :reject(message.id) } else { :merge(message.bytes) }
    receiver_log.push(call)  // It's on disk before the receipt leaves.

    sender.settle(receipt)
    sender_log.push(:settle(receipt))
  }

  // The coordinator restarts.
  receiver = Receiver.restore(receiver_save, dimension: 4)
  for call in receiver_log {
    match call {
      :merge(bytes) => _ = receiver.merge(bytes)
      :reject(id) => _ = receiver.reject(id)
    }
  }

  // The worker restarts.
  sender = Sender.restore(sender_save, dimension: 4)
  for call in sender_log {
    match call {
      :add(logged) => sender.add(logged)
      :send(bytes) => sender.catch_up(bytes)
      :settle(receipt) => sender.settle(receipt)
    }
  }

  greet(sender, receiver)  // It may now resend whatever `unsettled` lists, and carry on.
}
