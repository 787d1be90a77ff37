// A program that has no Receiver.

import sparse { Sender }

fn main() {
  var sender = Sender.new(id: 1, dimension: 4, precision: 4)
  sender.add([3, -1000, 0, 70])
  _ = sender.send(byte_limit: 16)
  Console.print("{sender.remainder}")
}
