// A worker and a coordinator that follow README.md's steps for restarts. Each acts only on what it
// has stored and received. The demo runs them, and the tests put them on a bad network.

import sparse { MessageId, Precision, Receipt, Receiver, Reply, Sender }

// What crosses the network, in each direction.
pub type Request = greeting(List<u8>) | message(List<u8>)
pub type Response = reply(List<u8>) | receipt(List<u8>)

pub type Status = joining | working | stopped

// A call that was made on a Sender, and didn't fail. For `send`, it has the message's bytes.
pub type SenderCall = add(List<Int>) | send(List<u8>) | settle(Receipt)

pub type Worker {
  pub readonly sender: Sender,
  pub readonly status: Status = :joining,
  outbox: List<Request> = [],

  // These stand for a disk.
  saved: List<u8>,
  pub readonly log: List<SenderCall> = [],
  synced: Size = 0,  // How much of the log would survive a crash.
}

pub fn Worker.new(id: u64, dimension: Size, precision: Precision = 4) -> Worker {
  sender = Sender(id, dimension, precision)
  saved = sender.save()
  Worker { sender, saved }
}

pub fn Worker.add(edit self, update: [Int]) {
  @sender.add(update)
  @log.push(:add(update))
}

// Returns false if it has nothing to send, or may not send yet.
pub fn Worker.send(edit self, byte_limit: Size) -> Bool {
  if @status is not :working { return false }
  message = @sender.send(byte_limit) else return false
  @log.push(:send(message.bytes))
  @outbox.push(:message(message.bytes))
  true
}

pub fn Worker.greet(edit self) { @outbox.push(:greeting(@sender.greeting())) }

// Asks for whatever it's still waiting for.
pub fn Worker.retry(edit self) {
  match @status {
    :joining => @greet()
    :working => for id in @sender.unsettled() {
      @outbox.push(:message((@sender.resend(id) else panic("it's in flight")).bytes))
    }
    :stopped => {}
  }
}

pub fn Worker.receive(edit self, response: Response) {
  match response {
    :receipt(bytes) => {
      receipt = Receipt.decode(bytes)
      @sender.settle(receipt)
      @log.push(:settle(receipt))
    }
    :reply(bytes) => match (@sender.answer_in(Reply.decode(bytes)) else return) {
      :in_step => if @status is :joining { @status = :working }
      :sender_behind | :receiver_behind => @status = :stopped
    }
  }
}

pub fn Worker.sync(edit self) { @synced = @log.size }

// Returns what's waiting to leave, which it only may once the log is on disk.
pub fn Worker.flush(edit self) -> List<Request> {
  @sync()
  replace(edit @outbox, [])
}

pub fn Worker.save(edit self) { (@saved, @log, @synced) = (@sender.save(), [], 0) }

pub fn Worker.restart(edit self) {
  (@status, @outbox) = (:joining, [])
  @log.truncate(@synced)
  @sender = Sender.restore(@saved, @sender.remainder.size)
  for call in @log {
    match call {
      :add(update) => @sender.add(update)
      :send(bytes) => @sender.catch_up(bytes)
      :settle(receipt) => @sender.settle(receipt)
    }
  }
}

// A call that was made on a Receiver, and didn't fail.
pub type ReceiverCall = merge(List<u8>) | reject(MessageId) | take_average(Int)

pub type Coordinator {
  pub readonly receiver: Receiver,
  pub readonly model: List<i128>,  // The sum of the averages, which can outgrow any one total.
  outbox: List<Response> = [],

  // These stand for a disk.
  saved: List<u8>,
  saved_model: List<i128>,
  pub readonly log: List<ReceiverCall> = [],
  synced: Size = 0,  // How much of the log would survive a crash.
}

pub fn Coordinator.new(dimension: Size) -> Coordinator {
  (receiver, model) = (Receiver(dimension), List.filled(dimension, i128(0)))
  saved = receiver.save()
  Coordinator { receiver, model, saved, saved_model: model }
}

pub fn Coordinator.receive(edit self, request: Request, is_late: Bool = false) {
  match request {
    :greeting(bytes) => @outbox.push(:reply(@receiver.reply(bytes).encode()))
    :message(bytes) => {
      receipt = if is_late { @receiver.reject(sparse.id_of(bytes)) } else { @receiver.merge(bytes) }
      @log.push(if is_late { :reject(receipt.id) } else { :merge(bytes) })
      @outbox.push(:receipt(receipt.encode()))
    }
  }
}

pub fn Coordinator.end_round(edit self, workers: Int) {
  add_to(edit @model, @receiver.take_average(workers))
  @log.push(:take_average(workers))
}

pub fn Coordinator.sync(edit self) { @synced = @log.size }

// Returns what's waiting to leave, which it only may once the log is on disk.
pub fn Coordinator.flush(edit self) -> List<Response> {
  @sync()
  replace(edit @outbox, [])
}

pub fn Coordinator.save(edit self) {
  (@saved, @saved_model, @log, @synced) = (@receiver.save(), @model, [], 0)
}

pub fn Coordinator.restart(edit self) {
  @outbox = []
  @log.truncate(@synced)
  (@receiver, @model) = (Receiver.restore(@saved, @saved_model.size), @saved_model)
  for call in @log {
    match call {
      :merge(bytes) => _ = @receiver.merge(bytes)
      :reject(id) => _ = @receiver.reject(id)
      :take_average(workers) => add_to(edit @model, @receiver.take_average(workers))
    }
  }
}

fn add_to(edit sums: [i128], values: [Int]) {
  for i, value in values { sums[i] += value }
}

// Stands for a good network, until neither side has anything more to say.
pub fn exchange(edit worker: Worker, edit coordinator: Coordinator) {
  loop {
    for request in worker.flush() { coordinator.receive(request) }
    responses = coordinator.flush()
    if responses.is_empty() { return }
    for response in responses { worker.receive(response) }
  }
}
