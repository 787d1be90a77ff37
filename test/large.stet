// Checks the rules on ten million coordinates, with messages from one packet to several megabytes.

import random
import sparse { Message, Receiver, Sender }
import ./checks { insist }

const dimension = 10_000_000

fn main() {
  var rng = random.new(1)
  noise = List.filled_by(dimension, i => rng.between(-1_000_000, 1_000_000) * (1 + i / 50_000 % 3))
  check(noise, [1400, 160_000, 4_000_000])
  check_averages(noise)

  // Ties and sorted values are the worst cases for choosing. At two bits an entry, the largest of
  // them can't fill 4 MB, and one smaller entry would widen every code.
  check(List.filled(dimension, -7), [1400, 160_000, 2_000_000])
  check(List.filled_by(dimension, i => (1 << 50) + i), [1400, 160_000, 2_000_000])
}

fn check(update: [Int], limits: [Size]) {
  var sender = Sender(1, dimension), receiver = Receiver(dimension)
  for limit in limits {
    sender.add(update)
    held = copy sender.remainder

    refused = sender.send(limit) else panic("there's plenty to send")
    sender.settle(receiver.reject(refused.id))
    _ = receiver.merge(refused.bytes)
    insist(sender.remainder == held, "a rejected message goes back in full")

    save = sender.save()
    message = sender.send(limit) else panic("there's plenty to send")
    check_restart(save, limit, message, sender)
    insist(limit * 9 / 10 <= message.bytes.size <= limit, "a message fills its limit, and no more")
    _ = receiver.merge(message.bytes)
    sender.settle(receiver.merge(message.bytes))

    var least_sent = Int.max_value(), most_unsent = 0
    for i, delivered in receiver.take_total() {
      insist(delivered + sender.remainder[i] == held[i], "nothing is lost or counted twice")
      if delivered == 0 {
        most_unsent = max(most_unsent, held[i].abs())
      } else {
        least_sent = min(least_sent, held[i].abs())
      }
    }

    insist(most_unsent <= least_sent, "the largest entries go first")
  }
}

// A restored Sender lacks the hints that guide the search, but has to find the same message.
fn check_restart(save: [u8], limit: Size, message: Message, original: Sender) {
  var sender = Sender.restore(save, dimension)
  insist(sender.send(limit) == message, "a restored Sender sends the same bytes")

  sender = Sender.restore(save, dimension)
  sender.catch_up(message.bytes)
  insist(sender.save() == original.save(), "catching up on a message is the same as sending it")
}

// The total goes from sparse to dense, and what each average leaves over is still in it.
fn check_averages(update: [Int]) {
  var sender = Sender(1, dimension), receiver = Receiver(dimension)
  for (limit, workers) in [(1400, 4), (160_000, 7), (40_000_000, 1_000_003), (1400, 3), (1400, 1)] {
    sender.add(update)
    message = sender.send(limit) else panic("there's plenty to send")
    sender.settle(receiver.merge(message.bytes))

    total = copy receiver.total
    average = receiver.take_average(workers)
    for i, sum in total {
      insist(average[i] == sum / workers, "an average is rounded toward zero")
      insist(average[i] * workers + receiver.total[i] == sum, "an average loses nothing")
    }
  }
}
