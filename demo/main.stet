// Four workers fit a linear regression by gradient descent. Each sends the coordinator one small
// packet a round. Some packets come twice, and some come too late and are rejected. The fit is then
// run again with a worker and the coordinator restarting, and ends with exactly the same model.

import random { Rng }
import sparse { Answer, MessageId, Receipt, Receiver, Sender }

const coefficients = 20_000
const features_per_row = 50
const rows_per_round = 100
const learning_rate = 0.01
const workers = 4
const rounds = 400
const byte_limit = 1400
const rounds_per_save = 25
const worker_restart_round = 140
const coordinator_restart_round = 290

// A fixed-point 1.0.
const one = 4_294_967_296.0

// The answer that the workers should find. One feature in a hundred matters.
fn true_coefficient(feature: Int) -> F64 {
  if feature % 100 == 0 { F64(feature / 100 % 9 - 4) } else { 0.0 }
}

// Draws some rows of data, and returns the step that they suggest, in fixed point.
fn gradient_step(model: [Int], edit rng: Rng) -> List<Int> {
  var step = List.filled(coefficients, 0)
  for _ in 0..rows_per_round {
    row = List.filled_by(
      features_per_row,
      _ => (rng.below(coefficients), 2.0 * F64(rng.below(2)) - 1.0),
    )
    var residual = 0.0
    for (feature, x) in row {
      residual += x * (true_coefficient(feature) - F64(model[feature]) / one)
    }

    for (feature, x) in row {
      step[feature] += (learning_rate * residual * x * one).to_int() else panic("the fit diverged")
    }
  }

  step
}

fn distance_from_truth(model: [Int]) -> F64 {
  var squares = 0.0
  for feature, value in model {
    squares += (F64(value) / one - true_coefficient(feature)).powi(2)
  }

  squares.sqrt()
}

// In both of these types, a restart loses only the first field. The others stand for a disk.
type Worker {
  sender: Sender,
  save: List<u8> = [],
  log: List<List<u8>> = [],
  steps_since_save: List<List<Int>> = [],  // A real worker would work these out again.
}

type Coordinator { receiver: Receiver, save: List<u8> = [], rejections: List<MessageId> = [] }

// A message's bytes come in, and a receipt's bytes go back.
fn Coordinator.reply(edit self, bytes: [u8], is_late: Bool = false) -> List<u8> {
  receipt = if is_late { @receiver.reject(sparse.id_of(bytes)) } else { @receiver.merge(bytes) }
  if receipt.verdict is :rejected { @rejections.push(receipt.id) }
  receipt.encode()
}

fn Coordinator.restart(edit self) {
  @receiver = Receiver.restore(@save, coefficients)

  // These come first, or a worker's log would bring back messages that it has already taken back.
  for id in @rejections { _ = @receiver.reject(id) }
}

fn Worker.greet(self, coordinator: Coordinator) -> Answer {
  answer = Answer.decode(coordinator.receiver.answer(@sender.greeting()).encode())
  Console.print("  worker {@sender.id} greets: {answer}")
  answer
}

fn Worker.restart(edit self, edit coordinator: Coordinator) {
  @sender = Sender.restore(@save, coefficients)
  _ = @greet(coordinator)  // This is just for show. A worker catches up whatever the answer.
  for step in @steps_since_save { @sender.add(step) }
  for bytes in @log { @sender.catch_up(bytes) }
  @rejoin(edit coordinator)
}

// What a worker does after either side has restarted, before it sends anything new.
fn Worker.rejoin(edit self, edit coordinator: Coordinator) {
  var answer = @greet(coordinator)
  if answer is :receiver_behind {
    for bytes in @log { _ = coordinator.reply(bytes) }
    answer = @greet(coordinator)
  }

  if answer is not :in_step { panic("a log is incomplete") }
  for id in @sender.unsettled() {
    message = @sender.resend(id) else panic("it's in flight")
    @sender.settle(Receipt.decode(coordinator.reply(message.bytes)))
  }
}

data Outcome { model: List<Int>, bytes_sent: Int }

fn fit(has_restarts: Bool) -> Outcome {
  var rng = random.new(1), coordinator = Coordinator { receiver: Receiver(coefficients) }
  var team = List<Worker>(), bytes_sent = 0
  for id in 0..workers { team.push(Worker { sender: Sender(u64(id), coefficients) }) }

  for round in 0..rounds {
    if round % rounds_per_save == 0 {
      (coordinator.save, coordinator.rejections) = (coordinator.receiver.save(), [])
      for edit worker in team {
        (worker.save, worker.steps_since_save) = (worker.sender.save(), [])
      }
    }

    if has_restarts and round == worker_restart_round {
      Console.print("round {round}: worker 2 restarts from an older save")
      team[2].restart(edit coordinator)
    }

    if has_restarts and round == coordinator_restart_round {
      Console.print("round {round}: the coordinator restarts from an older save")
      coordinator.restart()
      for edit worker in team { worker.rejoin(edit coordinator) }
    }

    // The total of all the steps is the model.
    model = copy coordinator.receiver.total
    if round % 100 == 0 { print_error(round, model) }
    for edit worker in team {
      bytes_sent += worker.run_round(model, edit coordinator, edit rng)
    }
  }

  print_error(rounds, coordinator.receiver.total)
  Outcome { model: coordinator.receiver.take_total(), bytes_sent }
}

// Returns how many bytes it sent.
fn Worker.run_round(edit self, model: [Int], edit coordinator: Coordinator, edit rng: Rng) -> Int {
  step = gradient_step(model, edit rng)
  @sender.add(step)
  @steps_since_save.push(step)
  message = @sender.send(byte_limit) else return 0
  @log.push(message.bytes)

  copies = if rng.chance(0.1) { 2 } else { 1 }
  for _ in 0..copies {
    @sender.settle(Receipt.decode(coordinator.reply(message.bytes, is_late: rng.chance(0.1))))
  }

  copies * message.bytes.size
}

fn print_error(round: Int, model: [Int]) {
  Console.print("round {round}: error {distance_from_truth(model).to_fixed(3)}")
}

fn main() {
  Outcome { model, bytes_sent } = fit(has_restarts: false)
  dense_bytes = rounds * workers * coefficients * 4
  Console.print(
    "sent {bytes_sent.with_commas()} bytes, where 32-bit vectors would take {dense_bytes.with_commas()}"
  )

  Console.print("\nthe same fit, with restarts:")
  if fit(has_restarts: true).model != model { panic("the restarts changed the model") }
  Console.print("the model is exactly the same")
}
