// The proofs would hold of a Link that could never get anywhere, so between them these tests take
// each kind of step.

test "a Link delivers what was submitted, despite a rejection, copies and damage" {
  var link = Link(1, 3, 16), other = Sender(2, 3)
  link.submit([5, -700, 0])
  expect link.send(46)
  link.reject(MessageId { sender: 1, sequence: 0 })
  link.deliver(0)
  for index in [0, 1, 0] { link.deliver_receipt(index) }
  expect link.sender.remainder == [5, -700, 0] and link.receiver.total == [0, 0, 0]

  expect link.send(46)
  damaged = copy link.messages[1][1..]
  expect link.deliver_other(damaged) fails Damaged {}
  for _ in 0..2 { link.deliver(1) }
  other.add([1, 1, 1])
  link.deliver_other((other.send(46) else panic("it holds something")).bytes)
  expect link.deliver_damaged_receipt(damaged) fails Damaged {}
  link.deliver_receipt(3)
  expect link.receiver.total == [6, -699, 1] and link.sender.unsettled() == []
  expect not link.send(46)

  link.take_average(4)
  expect link.receiver.total == [2, -3, 1]
  link.take_total()
  expect link.receiver.total == [0, 0, 0]
}

test "any remainder drains" (id: u64, update: List<Int>, precision: Precision) {
  var sender = Sender(id, update.size, precision), receiver = Receiver(update.size)
  sender.add(update)
  drain(edit sender, 46)
  for sent in sender.unsettled() {
    _ = receiver.merge((sender.resend(sent) else panic("it's in flight")).bytes)
  }

  expect receiver.total == update
}

test "a Link recovers from its first saves and its logs, and loses nothing" {
  var link = Link(1, 2, 4), worker = SenderLog(Sender(1, 2)), coordinator = ReceiverLog(Receiver(2))
  link.submit([1000, 7])
  worker.add([1000, 7])
  expect link.send(46)
  worker.send(46)
  link.deliver(0)
  coordinator.merge(link.messages[0])

  link.recover(worker, coordinator)
  expect link.greet_at_once() == :in_step and link.sender.unsettled().size == 1
  link.deliver_receipt(0)
  expect link.receiver.total == [960, 7] and link.sender.remainder == [40, 0]
  expect link.sender.unsettled() == []
}

test "a Link's worker falls back to an older save, and loses just the updates since" {
  var link = Link(1, 2, 4)
  link.submit([1000, 0])
  expect link.send(46)
  link.save_for_fallback()
  link.reject(MessageId { sender: 1, sequence: 0 })
  link.deliver_receipt(0)
  link.submit([0, 64])
  expect link.send(46)
  link.deliver(1)

  link.fall_back()
  link.recover(
    SenderLog(Sender.restore(link.sender.save(), 2)),
    ReceiverLog(Receiver.restore(link.receiver.save(), 2)),
  )
  expect link.greet_at_once() == :in_step
  for index in 0..2 { link.deliver_receipt(index) }
  expect link.receiver.total == [960, 64] and link.sender.remainder == [40, -64]
}

test "a Link's worker ignores the reply to a greeting that a message overtook" {
  var link = Link(1, 1, 4)
  link.greet()
  link.submit([5])
  expect link.send(46)
  link.deliver(0)
  link.greet()
  for index in 0..2 { link.deliver_greeting(index) }
  expect link.deliver_reply(0) is none and link.deliver_reply(1) == :in_step
}

test "a save and its log give back each side" {
  var worker = SenderLog(Sender(1, 2)), coordinator = ReceiverLog(Receiver(2))
  worker.add([1000, 7])
  for _ in 0..2 { worker.send(46) }
  [first, second] = worker.live.unsettled() else panic("two are in flight")
  coordinator.merge((worker.live.resend(first) else panic("it's in flight")).bytes)
  coordinator.reject(second)
  worker.settle(Receipt { id: second, verdict: :rejected })
  expect worker.recovered.remainder == [40, 0] and worker.recovered.unsettled() == [first]
  expect coordinator.recovered.verdict(second) == :rejected
  expect coordinator.take_average(4).1 == [240, 1] and coordinator.take_total().1 == [0, 3]
}
