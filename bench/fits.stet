// Times three regression fits, in which each worker adds an update and sends a message every round.
// Making the updates isn't timed. The digests show whether two builds gave the same answers.
// Usage: fits [WORKERS DIMENSION BYTE_LIMIT ROUNDS]

import crc
import random { Rng }
import sparse { Message, Receipt, Receiver, Sender }
import ./common { size_of }

data Fit { workers: Size, dimension: Size, byte_limit: Size, rounds: Size }

const usual_fits = [
  Fit { workers: 4, dimension: 10_000_000, byte_limit: 160_000, rounds: 30 },
  Fit { workers: 8, dimension: 1_000_000, byte_limit: 120_000, rounds: 50 },
  Fit { workers: 16, dimension: 100_000, byte_limit: 1400, rounds: 1000 },
]

type Shape = bell | heavy_tails | clustered

const shapes: [Shape; 4] = [:bell, :heavy_tails, :bell, :clustered]

fn draw_update(edit update: [Int], shape: Shape, edit rng: Rng) {
  stretch = max(update.size / 200, 1)
  for start in 0..update.size by stretch {
    is_in_cluster = start / stretch % 20 == 3
    for edit change in update[start..min(start + stretch, update.size)] {
      bits = rng.next()
      noise =
        16 * (part_of(bits, 0) + part_of(bits, 1) + part_of(bits, 2) - 98_303) + Int(bits >> 60)
      change = match shape {
        :bell => noise
        :heavy_tails => noise * 1000 / (part_of(bits, 3) + 1)
        :clustered => if is_in_cluster { noise } else { noise / 1000 }
      }
    }
  }
}

inline fn part_of(bits: u64, index: Int) -> Int { Int((bits >> (16 * index)) & 0xffff) }

// Returns the encoded receipts. Of the twenty fates, one is a rejection and one is a second copy.
fn deliver(message: Message, fate: Int, sender: Sender, edit receiver: Receiver) -> List<List<u8>> {
  match fate {
    0 => [receiver.reject(sparse.id_of(message.bytes)).encode()]
    1 => {
      again = sender.resend(message.id) else panic("the message is in flight")
      [receiver.merge(message.bytes).encode(), receiver.merge(again.bytes).encode()]
    }
    else => [receiver.merge(message.bytes).encode()]
  }
}

inline fn timed<T, E>(edit total: Duration, work: fn() -> T fails E) -> T fails E {
  start = Clock.monotonic()
  answer = work()
  total += Clock.monotonic() - start
  answer
}

fn in_ms(time: Duration) -> Text { (time.float_seconds() * 1000.0).to_fixed(1).pad_start(10) }

// Returns the time that was spent in the package.
fn run(fit: Fit) -> Duration {
  var adding = 0s, sending = 0s, merging = 0s, other = 0s
  var receiver = timed(edit other, () => Receiver(fit.dimension)), senders = List<Sender>()
  for id in 0..fit.workers {
    senders.push(timed(edit other, () => Sender(u64(id), fit.dimension)))
  }

  var rng = random.new(1), update = List.filled(fit.dimension, 0), digest: u32 = 0
  for _ in 0..fit.rounds {
    for worker, edit sender in senders {
      draw_update(edit update, shapes[worker % shapes.size], edit rng)
      fate = rng.below(20)

      timed(edit adding, () => sender.add(update))
      message = timed(edit sending, () => sender.send(fit.byte_limit)) else continue
      replies = timed(edit merging, () => deliver(message, fate, sender, edit receiver))
      for reply in replies {
        timed(edit other, () => sender.settle(Receipt.decode(reply)))
      }

      digest = crc.crc32(digest, message.bytes)
    }
  }

  for sum in timed(edit other, () => receiver.take_total()) {
    digest = (digest *% 31) +% u32.wrap(sum)
  }

  all = adding + sending + merging + other
  times = [adding, sending, merging, other, all].map(time => in_ms(time)).join("")
  Console.print("{fit.dimension.with_commas().pad_start(11)}{times}  {digest.hex(8)}")
  all
}

fn main() -> u8 {
  fits: List<Fit> = match Env.args().map(argument => size_of(argument)) {
    [] => usual_fits.list()
    [some(workers), some(dimension), some(byte_limit), some(rounds)] => {
      [Fit { workers, dimension, byte_limit, rounds }]
    }
    else => {
      Log.line("usage: fits [WORKERS DIMENSION BYTE_LIMIT ROUNDS]")
      return 2
    }
  }

  Console.print("coordinates    add ms   send ms  merge ms  other ms    all ms  digest")
  var all = 0s
  for fit in fits { all += run(fit) }
  Console.print("in all{in_ms(all).pad_start(55)}")
  0
}
