// What the tests of a Sender and a Receiver have in common. These only make a user's calls.

import sparse { Message, Precision, Receiver, Sender }

// A new Sender that has added one update.
pub fn sender_with(update: [Int], id: u64 = 1, precision: Precision = 4) -> Sender {
  var sender = Sender(id, update.size, precision)
  sender.add(update)
  sender
}

pub fn next_message(edit sender: Sender, byte_limit: Size = 1000) -> Message {
  sender.send(byte_limit) else panic("there's nothing to send")
}

pub fn first_message(update: [Int], id: u64 = 1, precision: Precision = 4) -> Message {
  var sender = sender_with(update, id, precision)
  next_message(edit sender)
}

// What a message holds, which is what it adds to a new Receiver.
pub fn contents(message: Message, dimension: Size) -> List<Int> {
  var receiver = Receiver(dimension)
  _ = receiver.merge(message.bytes)
  receiver.take_total()
}
