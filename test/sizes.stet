// Checks the sizes of saves and greetings, on ten million coordinates and after a million messages.

import sparse { Receiver, Sender }
import ./checks { insist }

const dimension = 10_000_000

// Returns the size of the save of a Sender that holds these values.
fn save_size(held: [Int]) -> Size {
  var sender = Sender(u64.max_value(), dimension)
  sender.add(held)
  save = sender.save()
  insist(Sender.restore(save, dimension).remainder == held, "a save holds the whole remainder")
  insist(sender.greeting().size < 50, "a greeting is short")
  save.size
}

fn main() {
  // Lone zeros make the most runs, and save the least.
  for period in [2, 25, 257, dimension + 1] {
    held = List.filled_by(dimension, i => if (i + 1) % period == 0 { 0 } else { Int.min_value() })
    insist(save_size(held) < 80_000_100, "a save takes little over 8 bytes a coordinate")
  }

  few = List.filled_by(dimension, i => if i % 10_000 == 5000 { Int.min_value() } else { 0 })
  insist(save_size(few) < 20_000, "zeros take almost no room")

  var sender = Sender(1, 4), receiver = Receiver(4)
  for _ in 0..1_000_000 {
    sender.add([3, -1000, 0, 70])
    sender.settle(receiver.merge((sender.send(46) else panic("it holds something")).bytes))
  }

  insist(receiver.save().size < 200, "merged messages take no room")
  insist(sender.greeting().size < 50, "settled messages take no room")
}
