// README.md's steps for restarts. SenderLog and ReceiverLog show that a save and its log give back
// each side, and `Link.recover` shows that the Link's claims still hold once they have.

part of proved

// Both sides stop, and carry on from their saves and logs. If a save is up to date, its log is
// empty.
pub fn Link.recover(edit self, take worker: SenderLog, take coordinator: ReceiverLog) {
  proved require worker.live.has_state_of(@sender) and coordinator.live.has_state_of(@receiver)

  claim succeeds

  (@sender, @receiver) = (take worker.recovered, take coordinator.recovered)
  prove @on_the_way() == (old self).on_the_way()
  prove @merged() == (old self).merged()
  prove @spent() == (old self).spent()
}

// A worker's Sender, beside the one that a restart would give it: its last save, with the log
// repeated. Each call that doesn't fail is logged, so it's repeated here, and that never fails.
pub unique type SenderLog { live: Sender, recovered: Sender }
  claim @recovered.has_state_of(@live)

// Saves any Sender, and starts an empty log.
pub fn SenderLog.new(take live: Sender) -> SenderLog {
  claim succeeds

  recovered = Sender.restore(live.save(), live.remainder.size)
  SenderLog { live, recovered }
}

pub fn SenderLog.add(edit self, update: [Int]) {
  claim succeeds

  @live.add(update) catch _ { return }
  @recovered.add(update)
}

pub fn SenderLog.send(edit self, byte_limit: Size) {
  claim succeeds

  sent = @live.send(byte_limit) catch _ { return }
  if sent is some(message) { @recovered.catch_up(message.bytes) }
}

pub fn SenderLog.settle(edit self, receipt: Receipt) {
  claim succeeds

  @live.settle(receipt) catch _ { return }
  @recovered.settle(receipt)
}

// The same for a coordinator. What's taken is the same too, so its model is.
pub unique type ReceiverLog { live: Receiver, recovered: Receiver }
  claim @recovered.has_state_of(@live)

pub fn ReceiverLog.new(take live: Receiver) -> ReceiverLog {
  claim succeeds

  recovered = Receiver.restore(live.save(), live.total.size)
  ReceiverLog { live, recovered }
}

pub fn ReceiverLog.merge(edit self, bytes: [u8]) {
  claim succeeds

  _ = @live.merge(bytes) catch _ { return }
  _ = @recovered.merge(bytes)
}

pub fn ReceiverLog.reject(edit self, id: MessageId) {
  _ = @live.reject(id)
  _ = @recovered.reject(id)
}

pub fn ReceiverLog.take_total(edit self) -> (List<Int>, List<Int>) {
  claim result.0 == result.1

  (@live.take_total(), @recovered.take_total())
}

pub fn ReceiverLog.take_average(edit self, workers: Int) -> (List<Int>, List<Int>) {
  require workers >= 1

  claim result.0 == result.1

  (@live.take_average(workers), @recovered.take_average(workers))
}
