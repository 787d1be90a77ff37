// Taking the average of the workers' updates, as a user of the package sees it.

import sparse { MessageId, Receiver }
import ./helpers { first_message, next_message, sender_with }

// Any total at all, though it may take several messages.
fn receiver_with(total: [Int]) -> Receiver {
  var sender = sender_with(total, precision: 16), receiver = Receiver(total.size)
  while sender.send(1 << 20) is some(message) { _ = receiver.merge(message.bytes) }
  receiver
}

fn two_workers() -> Receiver {
  var receiver = Receiver(4)
  _ = receiver.merge(first_message([8, -1000, 0, 70], precision: 16).bytes)
  _ = receiver.merge(first_message([4, 200, 0, -70], id: 2, precision: 16).bytes)
  receiver
}

test "two workers, and then a late copy" {
  var receiver = two_workers()
  expect receiver.take_average(2) == [6, -400, 0, 0]
  expect receiver.total == [0, 0, 0, 0]

  expect receiver.merge(first_message([8, -1000, 0, 70], precision: 16).bytes).verdict == :merged
  expect receiver.take_average(2) == [0, 0, 0, 0]
}

test "the number of workers changes" {
  var sender = sender_with([3, -1000, 0, 70]), receiver = Receiver(4)
  for (workers, average) in [(4, [0, -240, 0, 16]), (2, [0, -20, 0, 3]), (3, [1, 0, 0, 0])] {
    _ = receiver.merge(next_message(edit sender, 16).bytes)
    expect receiver.take_average(workers) == average
  }
}

test "the ends of the range" {
  ends = [Int.min_value(), 4611686018427387904]
  (workers, average) = each((1, ends), (2, [-4611686018427387904, 2305843009213693952]))
  var receiver = Receiver(2)
  _ = receiver.merge(first_message(ends, precision: 16).bytes)
  expect receiver.take_average(workers) == average and receiver.total == [0, 0]
}

test "nothing merged" {
  var receiver = Receiver(4), empty = Receiver(0)
  expect receiver.take_average(1_000_000) == [0, 0, 0, 0]
  expect empty.take_average(3) == []
}

test "a restart" {
  var restored = Receiver.restore(two_workers().save(), 4)
  expect restored.take_average(4) == [3, -200, 0, 0]
}

test "an average rounds toward zero, and what's left over waits, even through a restart" {
  var receiver = receiver_with([8, -7, 3])
  expect receiver.take_average(4) == [2, -1, 0] and receiver.total == [0, -3, 3]

  receiver = Receiver.restore(receiver.save(), 3)
  _ = receiver.merge(first_message([1, 0, 1], id: 2, precision: 16).bytes)
  expect receiver.take_average(2) == [0, -1, 2]
  expect receiver.take_total() == [1, -1, 0] and receiver.total == [0, 0, 0]
}

test "a steady change that's smaller than the number of workers still reaches the model" {
  var receiver = Receiver(2), model = [0, 0]
  for id in 0..100 {
    _ = receiver.merge(first_message([1, -3], id: u64(id), precision: 16).bytes)
    for i, step in receiver.take_average(4) { model[i] += step }
  }

  expect model == [25, -75]
}

test "any total can be averaged for any number of workers" (total: List<Int>, number: Int) {
  workers = each(2, 3, max(number, 1), Int.max_value())
  var receiver = receiver_with(total)
  expect receiver.take_average(workers) == total.map(sum => sum / workers)
  expect receiver.total == total.map(sum => sum % workers)
}

test "averaging for one worker is the same as taking the total" (total: List<Int>) {
  var averaged = receiver_with(total), taken = receiver_with(total)
  expect averaged.take_average(1) == taken.take_total()
  expect averaged.save() == taken.save()
}

test "an average changes no verdict" {
  var receiver = two_workers()
  ids = [1, 2, 3, 4].map(sender => MessageId { sender: u64(sender), sequence: 0 })
  _ = receiver.reject(ids[2])
  _ = receiver.take_average(each(1, 2, 7))
  expect ids.map(id => receiver.verdict(id)) == [:merged, :merged, :rejected, none]
}
