// Times each call on vectors of several shapes, and checks that the books balance.
// Usage: bench DIMENSION BYTE_LIMIT

import random
import sparse { Receiver, Sender }
import ./common { median_ms, size_of }

const rounds = 9

type Shape = normal | heavy_tails | clustered | all_equal | rising

fn update_of(shape: Shape, dimension: Size, seed: Int) -> List<Int> {
  var rng = random.new(seed)
  List.filled_by(dimension, i => {
    noise = rng.between(-500_000, 500_000)
      + rng.between(-500_000, 500_000)
      + rng.between(-500_000, 500_000)
    match shape {
      :normal => noise
      :heavy_tails => noise * 1000 / rng.between(1, 100_000)
      :clustered => if i / 50_000 % 20 == 3 { noise } else { noise / 1000 }
      :all_equal => 1000
      :rising => i
    }
  })
}

fn run(shape: Shape, dimension: Size, limit: Size) {
  var sender = Sender(1, dimension), receiver = Receiver(dimension)
  var submitted = List.filled(dimension, 0)
  var adds = List<Duration>(), sends = List<Duration>(), merges = List<Duration>()
  var entries = 0, bytes = 0
  for round in 0..rounds {
    update = update_of(shape, dimension, round)
    for i, change in update { submitted[i] += change }

    start = Clock.monotonic()
    sender.add(update)
    added = Clock.monotonic()
    message = sender.send(limit) else panic("every shape has something to send")
    sent = Clock.monotonic()
    receipt = receiver.merge(message.bytes)
    merges.push(Clock.monotonic() - sent)
    sends.push(sent - added)
    adds.push(added - start)
    sender.settle(receipt)

    if round == 0 {
      (entries, bytes) = (receiver.total.count(sum => sum != 0), message.bytes.size)
    }
  }

  for i, sum in submitted {
    if receiver.total[i] + sender.remainder[i] != sum { panic("the books don't balance") }
  }

  bits = (8.0 * F64(bytes) / F64(entries)).to_fixed(1)
  times = [adds, sends, merges].map(all => median_ms(all).to_fixed(2).pad_start(9)).join("")
  Console.print(
    "{shape.name.pad_end(12)}{times}{entries.with_commas().pad_start(12)}{bits.pad_start(11)}"
  )
}

fn main() -> u8 {
  [some(dimension), some(limit)] = Env.args().map(argument => size_of(argument)) else {
    Log.line("usage: bench DIMENSION BYTE_LIMIT")
    return 2
  }

  Console.print("shape          add ms  send ms merge ms     entries  bits each")
  for shape in Shape.all { run(shape, dimension, limit) }
  0
}
