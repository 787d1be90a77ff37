// Worked cases of README.md's steps for restarts, which demo/steps.stet follows.

import sparse { Receipt, Sender }
import /demo/steps { Coordinator, Request, Response, Worker, exchange }

const update = [3, -1000, 0, 70]

fn start() -> (Worker, Coordinator) {
  var worker = Worker(1, 4), coordinator = Coordinator(4)
  worker.add(update)
  worker.save()
  join(edit worker, edit coordinator)
  (worker, coordinator)
}

fn join(edit worker: Worker, edit coordinator: Coordinator) {
  worker.greet()
  exchange(edit worker, edit coordinator)
  expect worker.status == :working
}

fn next_request(edit worker: Worker, byte_limit: Size = 16) -> Request {
  expect worker.send(byte_limit)
  [request] = worker.flush() else panic("one message leaves")
  request
}

fn ask(edit coordinator: Coordinator, request: Request, is_late: Bool = false) -> Response {
  coordinator.receive(request, is_late)
  [response] = coordinator.flush() else panic("one response leaves")
  response
}

fn is_rejection(response: Response) -> Bool {
  response is :receipt(bytes) and Receipt.decode(bytes).verdict is :rejected
}

// The worker sends until nothing is held or in flight. Returns the total.
fn finish(edit worker: Worker, edit coordinator: Coordinator) -> List<Int> {
  if worker.status is :joining { join(edit worker, edit coordinator) }
  loop {
    worker.retry()
    exchange(edit worker, edit coordinator)
    if not worker.send(16) { break }
  }

  expect worker.sender.remainder == [0, 0, 0, 0] and worker.sender.unsettled() == []
  coordinator.receiver.total
}

test "a late copy can't undo a merge" {
  var (worker, coordinator) = start()
  first = next_request(edit worker)
  worker.receive(ask(edit coordinator, first))
  coordinator.restart()
  receipt = ask(edit coordinator, first, is_late: true)
  if each(false, true) { coordinator.restart() }
  worker.receive(receipt)
  join(edit worker, edit coordinator)
  expect finish(edit worker, edit coordinator) == update
}

test "a message that never left counts once" {
  var (worker, coordinator) = start()
  expect worker.send(16)
  _ = worker.flush()  // The link is down.
  worker.save()
  worker.restart()
  if each(false, true) { coordinator.restart() }
  expect finish(edit worker, edit coordinator) == update
}

test "a late receipt is still true" {
  var (worker, coordinator) = start()
  receipt = ask(edit coordinator, next_request(edit worker))
  coordinator.restart()
  join(edit worker, edit coordinator)
  worker.retry()
  expect worker.flush().size == 1  // The resend is lost.
  worker.receive(receipt)
  expect finish(edit worker, edit coordinator) == update
}

test "trimming loses nothing, and every log can be emptied" {
  var (worker, coordinator) = start()
  worker.receive(ask(edit coordinator, next_request(edit worker)))
  worker.save()
  coordinator.restart()
  coordinator.save()
  expect worker.log.is_empty() and coordinator.log.is_empty()
  expect finish(edit worker, edit coordinator) == update

  worker.save()
  coordinator.save()
  expect worker.log.is_empty() and coordinator.log.is_empty()
  worker.restart()
  coordinator.restart()
  expect coordinator.receiver.total == update
  expect coordinator.receiver.answer(worker.sender.greeting()) == :in_step
}

test "a late greeting doesn't make a worker give up" {
  var (worker, coordinator) = start()
  worker.greet()
  [greeting] = worker.flush() else panic("one greeting leaves")
  worker.receive(ask(edit coordinator, next_request(edit worker)))
  if each(false, true) { coordinator.restart() }

  // A worker that has restarted is waiting for an answer, but not for this one.
  if each(false, true) { worker.restart() }
  worker.receive(ask(edit coordinator, greeting))
  join(edit worker, edit coordinator)
  expect finish(edit worker, edit coordinator) == update and worker.sender.id == 1
}

test "a true rejection lasts" {
  var (worker, coordinator) = start()
  first = next_request(edit worker)
  worker.receive(ask(edit coordinator, first, is_late: true))
  expect worker.sender.remainder == update
  coordinator.restart()
  expect is_rejection(ask(edit coordinator, first)) and coordinator.receiver.total == [0, 0, 0, 0]
  expect finish(edit worker, edit coordinator) == update
}

test "a worker that's gone holds nobody up" {
  var (worker, coordinator) = start()
  var gone = Worker(2, 4, 16)
  gone.add([4, 200, 0, -70])
  join(edit gone, edit coordinator)
  gone.receive(ask(edit coordinator, next_request(edit gone, 100)))
  coordinator.save()

  worker.receive(ask(edit coordinator, next_request(edit worker)))
  coordinator.restart()
  join(edit worker, edit coordinator)
  receipt = ask(edit coordinator, next_request(edit worker), is_late: true)
  expect is_rejection(receipt)
  worker.receive(receipt)
  coordinator.save()
  expect coordinator.log.is_empty() and finish(edit worker, edit coordinator) == [7, -800, 0, 0]
}

test "a reused id is caught before it sends anything" {
  var (worker, coordinator) = start()
  _ = ask(edit coordinator, next_request(edit worker))
  expect coordinator.receiver.answer(Sender(1, 4).greeting()) == :sender_behind

  var other = Worker(1, 4)
  other.add(update)
  expect not other.send(16)
  other.greet()
  exchange(edit other, edit coordinator)
  expect other.status == :stopped and not other.send(16)
}

test "the rounds since a save are averaged as they were the first time" {
  var (worker, coordinator) = start()
  for workers in [2, 1] {
    worker.receive(ask(edit coordinator, next_request(edit worker)))
    coordinator.end_round(workers)
  }

  coordinator.sync()
  coordinator.restart()
  expect coordinator.model == [0, -520, 0, 38] and coordinator.receiver.total == [0, 0, 0, 0]
}

test "a worker recovers, though its updates since the save add up to more than 64 bits" {
  var worker = Worker(1, 1), coordinator = Coordinator(1)
  join(edit worker, edit coordinator)
  for _ in 0..3 {
    worker.add([1 << 62])
    worker.receive(ask(edit coordinator, next_request(edit worker, 46), is_late: true))
    worker.receive(ask(edit coordinator, next_request(edit worker, 46)))
    coordinator.end_round(4)
  }

  worker.sync()
  coordinator.sync()
  worker.restart()
  coordinator.restart()
  expect worker.sender.remainder == [0] and coordinator.model == [3 << 60]
}

test "a worker stops if the coordinator has lost its disk, and a late reply doesn't restart it" {
  var (worker, coordinator) = start()
  worker.receive(ask(edit coordinator, next_request(edit worker)))
  greeting = Request.greeting(worker.sender.greeting())
  late = ask(edit coordinator, greeting)
  coordinator = Coordinator(4)
  worker.receive(ask(edit coordinator, greeting))
  worker.receive(late)
  expect worker.status == :stopped and not worker.send(16)
}
