// A program that stores the package's types in one of its own, as a log would.

import bytes as binary { Bytes }
import codec
import sparse { Message, Precision, Receipt, Receiver, Sender }

data Entry { precision: Precision, message: Message, receipt: Receipt }

Entry is Bytes

fn main() {
  var sender = Sender.new(id: 1, dimension: 4), receiver = Receiver.new(dimension: 4)
  sender.add([3, -1000, 0, 70])
  message = sender.send(byte_limit: 16) else return
  receipt = receiver.merge(message.bytes)
  entry = Entry { precision: sender.precision, message, receipt }
  bytes = binary.encode(entry)
  Console.print("{codec.hex(bytes)} {binary.try_decode<Entry>(bytes) == entry}")
}
