// Two workers and a receiver, on a network that loses, repeats, reorders and damages messages and
// receipts. This sees only what a user of the package would, and checks each call against a model,
// and the spec's rules at each step.
//
// The coordinator restarts as README.md's steps say, from its save and its own log. A worker uses
// README.md's fallback, and logs only its messages. Greeting a side that's partway through its log
// tries each answer. faults.tests tries the steps as a whole, with crashes that cut off a log.

import sparse { Answer, Message, MessageId, Precision, Receipt, Receiver, Sender, Verdict }
import ./helpers { contents, next_message }

const dimension = 12

type Worker = ann | bo
type Limit = Int where 18 <= it <= 40
type Workers = Int where 1 <= it <= 1000

// A u8 picks one of everything that has ever been sent, so some are picked often and some never.
type Step =
  | submit(Worker, [i32; dimension])
  | send(Worker, Limit)
  | deliver(u8)
  | deliver_damaged(u8, u8)
  | reject(u8)
  | deliver_receipt(u8)
  | deliver_damaged_receipt(u8, u8)
  | take_total
  | take_average(Workers)
  | save_worker(Worker)
  | restart_worker(Worker)
  | save_coordinator
  | restart_coordinator

type ReceiverCall = merge(Message) | reject(MessageId) | take_total | take_average(Workers)

data WorkerSave {
  bytes: List<u8>,
  log_size: Size = 0,
  submitted_since: List<Int> = List.filled(dimension, 0),
}

data CoordinatorSave {
  bytes: List<u8>,
  taken: List<Int> = List.filled(dimension, 0),
  merged: Set<MessageId> = Set(),
  rejected: Set<MessageId> = Set(),
  log: List<ReceiverCall> = [],
}

type World {
  senders: List<Sender>,
  receiver: Receiver,
  worker_saves: List<WorkerSave>,
  coordinator_save: CoordinatorSave,
  messages: List<Message> = [],
  receipts: List<List<u8>> = [],
  submitted: List<Int> = List.filled(dimension, 0),
  taken: List<Int> = List.filled(dimension, 0),
  merged: Set<MessageId> = Set(),
  rejected: Set<MessageId> = Set(),
}

fn World.new(precision: Precision) -> World {
  var senders = List<Sender>()
  for worker in Worker.all { senders.push(Sender(u64(Int(worker)), dimension, precision)) }
  receiver = Receiver(dimension)
  worker_saves = senders.map(sender => WorkerSave { bytes: sender.save() })
  coordinator_save = CoordinatorSave { bytes: receiver.save() }
  World { senders, receiver, worker_saves, coordinator_save }
}

fn add_to(edit sums: [Int], values: [Int]) {
  for i, value in values { sums[i] += value }
}

// Returns false if there was nothing to send.
fn World.send(edit self, worker: Worker, limit: Size) -> Bool {
  edit sender = @senders[Int(worker)]
  held = copy sender.remainder
  message = sender.send(limit) else {
    expect held.all(value => value == 0)
    return false
  }

  expect message.bytes.size <= limit
  sent = contents(message, dimension)
  for chosen in 0..dimension {
    if sent[chosen] == 0 { continue }
    for other in 0..dimension {
      expect sent[other] != 0 or held[other].abs() <= held[chosen].abs()
    }
  }

  @messages.push(message)
  true
}

// Makes a call on the receiver and on its model. Returns the receipt, if the call gives one.
fn World.apply(edit self, call: ReceiverCall) -> Receipt? {
  match call {
    :merge(message) => return @check(@receiver.merge(message.bytes), message.id, :merged)
    :reject(id) => return @check(@receiver.reject(id), id, :rejected)
    :take_total => add_to(edit @taken, @receiver.take_total())
    :take_average(workers) => {
      add_to(edit @taken, @receiver.take_average(workers).map(share => share * workers))
    }
  }

  none
}

// The model of the verdicts: whichever of a delivery and a rejection comes first decides.
fn World.check(edit self, receipt: Receipt, id: MessageId, asked: Verdict) -> Receipt {
  if not @merged.has(id) and not @rejected.has(id) {
    if asked is :merged { @merged.add(id) } else { @rejected.add(id) }
  }

  expect receipt == Receipt { id, verdict: if @merged.has(id) { :merged } else { :rejected } }
  receipt
}

// The coordinator logs each call before its receipt leaves.
fn World.call(edit self, call: ReceiverCall) {
  receipt = @apply(call)
  @coordinator_save.log.push(call)
  if receipt is some(given) { @receipts.push(given.encode()) }
}

fn World.deliver_receipt(edit self, index: Size) {
  receipt = Receipt.decode(@receipts[index])
  @senders[Int(receipt.id.sender)].settle(receipt)
}

fn World.pick_message(self, pick: u8) -> Message? {
  if @messages.is_empty() { none } else { @messages[Int(pick) % @messages.size] }
}

fn World.resend_all(edit self, worker: Worker) {
  for id in @senders[Int(worker)].unsettled() {
    @call(:merge(@senders[Int(worker)].resend(id) else panic("it's in flight")))
    @deliver_receipt(@receipts.size - 1)
  }
}

fn World.log_of(self, worker: Worker) -> List<Message> {
  @messages.filter(message => message.id.sender == u64(Int(worker)))
}

// Checks the answer for a worker that has made the first `count` messages of its log.
fn World.greet(self, worker: Worker, count: Size) -> Answer {
  sender = @senders[Int(worker)]
  ids = @log_of(worker).map(message => message.id)
  settled = ids[..count].filter(id => not sender.unsettled().has(id))
  answer = @receiver.answer(sender.greeting())
  if ids[count..].any(id => @merged.has(id)) {
    expect answer == :sender_behind
  } else if settled.any(id => not @merged.has(id) and not @rejected.has(id)) {
    expect answer == :receiver_behind
  } else {
    expect answer == :in_step
  }

  answer
}

// This loses the updates since the save, which are taken off the books.
fn World.restart_worker(edit self, worker: Worker) {
  save = copy @worker_saves[Int(worker)]
  @senders[Int(worker)] = Sender.restore(save.bytes, dimension)
  for k, message in @log_of(worker) {
    _ = @greet(worker, max(k, save.log_size))
    @senders[Int(worker)].catch_up(message.bytes)
  }

  expect @greet(worker, @log_of(worker).size) == :in_step
  add_to(edit @submitted, save.submitted_since.map(value => -value))
  @worker_saves[Int(worker)].submitted_since.fill(0)
}

fn World.restart_coordinator(edit self) {
  (save, state_before) = (copy @coordinator_save, @receiver.save())
  @receiver = Receiver.restore(save.bytes, dimension)
  expect @receiver.save() == save.bytes
  (@taken, @merged, @rejected) = (save.taken, save.merged, save.rejected)
  for call in save.log {
    for worker in Worker.all { _ = @greet(worker, @log_of(worker).size) }
    _ = @apply(call)
  }

  expect @receiver.save() == state_before
  for worker in Worker.all {
    expect @greet(worker, @log_of(worker).size) == :in_step
    @resend_all(worker)
  }
}

fn World.run(edit self, step: Step) {
  match step {
    :submit(worker, values) => {
      update = values.map(value => Int(value))
      @senders[Int(worker)].add(update)
      add_to(edit @submitted, update)
      add_to(edit @worker_saves[Int(worker)].submitted_since, update)
    }
    :send(worker, limit) => _ = @send(worker, limit)
    :deliver(pick) => if @pick_message(pick) is some(message) { @call(:merge(message)) }
    :reject(pick) => if @pick_message(pick) is some(message) { @call(:reject(message.id)) }
    :deliver_damaged(pick, at) => if @pick_message(pick) is some(message) {
      var bytes = copy message.bytes
      bytes[Int(at) % bytes.size] ^= 0x11
      expect @receiver.merge(bytes) fails sparse.Damaged {}
    }
    :deliver_receipt(pick) => if not @receipts.is_empty() {
      @deliver_receipt(Int(pick) % @receipts.size)
    }
    :deliver_damaged_receipt(pick, bit) => if not @receipts.is_empty() {
      var bytes = copy @receipts[Int(pick) % @receipts.size]
      bytes[Int(bit) / 8 % bytes.size] ^= u8(1) << (bit % 8)
      expect Receipt.decode(bytes) fails sparse.Damaged {}
    }
    :take_total => @call(:take_total)
    :take_average(workers) => @call(:take_average(workers))
    :save_worker(worker) => @worker_saves[Int(worker)] = WorkerSave {
      bytes: @senders[Int(worker)].save(),
      log_size: @log_of(worker).size,
    }
    :restart_worker(worker) => @restart_worker(worker)
    :save_coordinator => @coordinator_save = CoordinatorSave {
      bytes: @receiver.save(),
      taken: @taken,
      merged: @merged,
      rejected: @rejected,
    }
    :restart_coordinator => @restart_coordinator()
  }
}

fn World.delivered(self) -> List<Int> {
  List.filled_by(dimension, i => @taken[i] + @receiver.total[i])
}

fn World.expect_balance(self) {
  var merged = List.filled(dimension, 0)
  for message in @messages {
    if @merged.has(message.id) { add_to(edit merged, contents(message, dimension)) }
  }

  expect @delivered() == merged

  var sums = @delivered()
  for sender in @senders {
    add_to(edit sums, sender.remainder)

    // A message that's merged counts as delivered, even while its receipt is on the way.
    for id in sender.unsettled() {
      message = sender.resend(id) else panic("a message in flight can be sent again")
      expect @messages.has(message)
      if not @merged.has(id) { add_to(edit sums, contents(message, dimension)) }
    }
  }

  expect sums == @submitted
}

// The network recovers, and each worker sends until it has nothing left.
fn World.flush(edit self) {
  for worker in Worker.all {
    loop {
      @resend_all(worker)
      if not @send(worker, 30) { break }
    }
  }
}

test "the books always balance, and everything arrives in the end" (
  precision: Precision,
  first_update: [i32; dimension],
  steps: List<Step>,
) {
  var world = World(precision)
  for worker in Worker.all {
    world.run(:submit(worker, first_update))
    world.run(:send(worker, 20))
  }

  for step in steps {
    world.run(step)
    world.expect_balance()
  }

  world.flush()
  expect world.delivered() == world.submitted
}

test "a small, steady change gets through beside a large one" {
  var sender = Sender(1, 2), receiver = Receiver(2)
  for _ in 0..2000 {
    sender.add([1024, 1])
    sender.settle(receiver.merge(next_message(edit sender, 15).bytes))
  }

  expect receiver.total[1] >= 1024
}
