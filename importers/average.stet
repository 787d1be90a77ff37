// average WORKERS
//
// A coordinator that only learns how many workers it has when it runs.

import sparse { Receiver, Sender }

data BadArguments {}

fn main() {
  [argument] = Env.args() else fail BadArguments {}
  workers = argument.to_int() else fail BadArguments {}

  var sender = Sender.new(id: 1, dimension: 3), receiver = Receiver.new(dimension: 3)
  sender.add([8, -7, 3])
  while sender.send(byte_limit: 46) is some(message) { _ = receiver.merge(message.bytes) }
  average = receiver.take_average(workers)
  Console.print("average {average}, left {receiver.total}")
}
