// Taking the average of the workers' updates, as a user of the package sees it.

import sparse { Message, MessageId, Receiver, Sender }

fn message_of(id: u64, update: [Int]) -> Message {
  var sender = Sender(id, update.size, 16)
  sender.add(update)
  sender.send(100) else panic("there's nothing to send")
}

// Any total at all, though it may take several messages.
fn receiver_with(total: [Int]) -> Receiver {
  var sender = Sender(1, total.size, 16), receiver = Receiver(total.size)
  sender.add(total)
  while sender.send(1 << 20) is some(message) { _ = receiver.merge(message.bytes) }
  receiver
}

fn two_workers() -> Receiver {
  var receiver = Receiver(4)
  _ = receiver.merge(message_of(1, [8, -1000, 0, 70]).bytes)
  _ = receiver.merge(message_of(2, [4, 200, 0, -70]).bytes)
  receiver
}

test "two workers, and then a late copy" {
  var receiver = two_workers()
  expect receiver.take_average(2) == [6, -400, 0, 0]
  expect receiver.total == [0, 0, 0, 0]

  expect receiver.merge(message_of(1, [8, -1000, 0, 70]).bytes).verdict == :merged
  expect receiver.take_average(2) == [0, 0, 0, 0]
}

test "the number of workers changes" {
  var sender = Sender(1, 4, 4), receiver = Receiver(4)
  sender.add([3, -1000, 0, 70])
  for (workers, average) in [(4, [0, -240, 0, 16]), (2, [0, -20, 0, 3]), (3, [1, 0, 0, 0])] {
    _ = receiver.merge((sender.send(16) else panic("there's more to send")).bytes)
    expect receiver.take_average(workers) == average
  }
}

test "the ends of the range" {
  ends = [Int.min_value(), 4611686018427387904]
  (workers, average) = each((1, ends), (2, [-4611686018427387904, 2305843009213693952]))
  var receiver = Receiver(2)
  _ = receiver.merge(message_of(1, ends).bytes)
  expect receiver.take_average(workers) == average and receiver.total == [0, 0]
}

test "nothing merged" {
  var receiver = Receiver(4), empty = Receiver(0)
  expect receiver.take_average(1_000_000) == [0, 0, 0, 0]
  expect empty.take_average(3) == []
}

test "a restart" {
  var restored = Receiver.restore(two_workers().save(), 4)
  expect restored.take_average(4) == [3, -200, 0, 0]
}

test "an average rounds toward zero, and what's left over waits, even through a restart" {
  var receiver = receiver_with([8, -7, 3])
  expect receiver.take_average(4) == [2, -1, 0] and receiver.total == [0, -3, 3]

  receiver = Receiver.restore(receiver.save(), 3)
  _ = receiver.merge(message_of(2, [1, 0, 1]).bytes)
  expect receiver.take_average(2) == [0, -1, 2]
  expect receiver.take_total() == [1, -1, 0] and receiver.total == [0, 0, 0]
}

test "a steady change that's smaller than the number of workers still reaches the model" {
  var receiver = Receiver(2), model = [0, 0]
  for id in 0..100 {
    _ = receiver.merge(message_of(u64(id), [1, -3]).bytes)
    for i, step in receiver.take_average(4) { model[i] += step }
  }

  expect model == [25, -75]
}

test "any total can be averaged for any number of workers" (total: List<Int>, number: Int) {
  workers = each(2, 3, max(number, 1), Int.max_value())
  var receiver = receiver_with(total)
  expect receiver.take_average(workers) == total.map(sum => sum / workers)
  expect receiver.total == total.map(sum => sum % workers)
}

test "averaging for one worker is the same as taking the total" (total: List<Int>) {
  var averaged = receiver_with(total), taken = receiver_with(total)
  expect averaged.take_average(1) == taken.take_total()
  expect averaged.save() == taken.save()
}

test "an average changes no verdict" {
  var receiver = two_workers()
  ids = [1, 2, 3, 4].map(sender => MessageId { sender: u64(sender), sequence: 0 })
  _ = receiver.reject(ids[2])
  _ = receiver.take_average(each(1, 2, 7))
  expect ids.map(id => receiver.verdict(id)) == [:merged, :merged, :rejected, none]
}
