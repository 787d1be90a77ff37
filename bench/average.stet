// Times `take_average` beside taking the total and dividing it in place. Each is timed alone, and
// with its round's merges, since those are where `take_total` pays for its new vector's memory.
// Usage: average WORKERS DIMENSION BYTE_LIMIT

import random
import sparse { Receiver, Sender }
import ./common { median_ms, size_of }

const rounds = 15

// The last one divides by 3, whatever the number of workers, to show what a compiler can do.
type Way = take_average | own_loop | own_loop_by_constant

fn average_by(way: Way, edit receiver: Receiver, workers: Int) -> List<Int> {
  if way is :take_average { return receiver.take_average(workers) }
  var total = receiver.take_total()
  if way is :own_loop {
    for edit sum in total { sum /= workers }
  } else {
    for edit sum in total { sum /= 3 }
  }

  total
}

// Returns each round's messages.
fn draw_messages(workers: Size, dimension: Size, limit: Size) -> List<List<List<u8>>> {
  var rng = random.new(1), sender = Sender(1, dimension)
  List.filled_by(rounds, _ => {
    List.filled_by(workers, _ => {
      sender.add(List.filled_by(dimension, _ => rng.between(-1_000_000, 1_000_000)))
      (sender.send(limit) else panic("there's plenty to send")).bytes
    })
  })
}

fn run(way: Way, messages: [List<List<u8>>], dimension: Size) {
  var receiver = Receiver(dimension), digest: u32 = 0
  var calls = List<Duration>(), whole_rounds = List<Duration>()
  for round in messages {
    start = Clock.monotonic()
    for bytes in round { _ = receiver.merge(bytes) }
    merged = Clock.monotonic()
    average = average_by(way, edit receiver, round.size)
    end = Clock.monotonic()
    calls.push(end - merged)
    whole_rounds.push(end - start)
    for share in average { digest = (digest *% 31) +% u32.wrap(share) }
  }

  times = [calls, whole_rounds].map(all => median_ms(all).to_fixed(3).pad_start(10)).join("")
  Console.print("{way.name.pad_end(20)}{times}  {digest.hex(8)}")
}

fn main() -> u8 {
  [some(workers), some(dimension), some(limit)] = Env.args().map(text => size_of(text)) else {
    Log.line("usage: average WORKERS DIMENSION BYTE_LIMIT")
    return 2
  }

  messages = draw_messages(workers, dimension, limit)
  Console.print("way                    call ms  round ms  digest")
  for way in Way.all { run(way, messages, dimension) }
  0
}
