// Four workers fit a linear regression by gradient descent. Each sends the coordinator one small
// packet a round. Some packets come twice, and some come too late and are rejected. The fit is then
// run again with a worker and the coordinator restarting, and ends with exactly the same model.

import random { Rng }
import ./steps { Coordinator, Worker }

const coefficients = 20_000
const features_per_row = 50
const rows_per_round = 100
const learning_rate = 0.01
const workers = 4
const rounds = 400
const byte_limit = 1400
const rounds_per_save = 25
const worker_restart_round = 140
const coordinator_restart_round = 290

// A fixed-point 1.0.
const one = 4_294_967_296.0

// The answer that the workers should find. One feature in a hundred matters.
fn true_coefficient(feature: Int) -> F64 {
  if feature % 100 == 0 { F64(feature / 100 % 9 - 4) } else { 0.0 }
}

// Draws some rows of data, and returns the step that they suggest, in fixed point.
fn gradient_step(model: [Int], edit rng: Rng) -> List<Int> {
  var step = List.filled(coefficients, 0)
  for _ in 0..rows_per_round {
    row = List.filled_by(
      features_per_row,
      _ => (rng.below(coefficients), 2.0 * F64(rng.below(2)) - 1.0),
    )
    var residual = 0.0
    for (feature, x) in row {
      residual += x * (true_coefficient(feature) - F64(model[feature]) / one)
    }

    for (feature, x) in row {
      step[feature] += (learning_rate * residual * x * one).to_int() else panic("the fit diverged")
    }
  }

  step
}

fn distance_from_truth(model: [Int]) -> F64 {
  var squares = 0.0
  for feature, value in model {
    squares += (F64(value) / one - true_coefficient(feature)).powi(2)
  }

  squares.sqrt()
}

fn join(edit worker: Worker, edit coordinator: Coordinator) {
  worker.greet()
  steps.exchange(edit worker, edit coordinator)
  if worker.status is not :working { panic("a log is incomplete") }
  worker.retry()
  steps.exchange(edit worker, edit coordinator)
}

data Outcome { model: List<Int>, bytes_sent: Int }

fn fit(has_restarts: Bool) -> Outcome {
  var rng = random.new(1), coordinator = Coordinator(coefficients)
  var team = List<Worker>(), bytes_sent = 0
  for id in 0..workers { team.push(Worker(u64(id), coefficients)) }
  for edit worker in team { join(edit worker, edit coordinator) }

  for round in 0..rounds {
    if round % rounds_per_save == 0 {
      coordinator.save()
      for edit worker in team { worker.save() }
    }

    if has_restarts and round == worker_restart_round {
      Console.print("round {round}: worker 2 restarts from an older save")
      team[2].restart()
      join(edit team[2], edit coordinator)
    }

    if has_restarts and round == coordinator_restart_round {
      Console.print("round {round}: the coordinator restarts from an older save")
      coordinator.restart()  // The workers needn't know.
    }

    // The total of all the steps is the model.
    model = copy coordinator.receiver.total
    if round % 100 == 0 { print_error(round, model) }
    for edit worker in team {
      bytes_sent += run_round(edit worker, model, edit coordinator, edit rng)
    }
  }

  print_error(rounds, coordinator.receiver.total)
  Outcome { model: coordinator.receiver.total, bytes_sent }
}

// Returns how many bytes it sent.
fn run_round(
  edit worker: Worker,
  model: [Int],
  edit coordinator: Coordinator,
  edit rng: Rng,
) -> Int {
  worker.add(gradient_step(model, edit rng))
  _ = worker.send(byte_limit)
  [:message(bytes)] = worker.flush() else return 0

  copies = if rng.chance(0.1) { 2 } else { 1 }
  for _ in 0..copies {
    coordinator.receive(:message(bytes), is_late: rng.chance(0.1))
  }

  for response in coordinator.flush() { worker.receive(response) }
  copies * bytes.size
}

fn print_error(round: Int, model: [Int]) {
  Console.print("round {round}: error {distance_from_truth(model).to_fixed(3)}")
}

fn main() {
  Outcome { model, bytes_sent } = fit(has_restarts: false)
  dense_bytes = rounds * workers * coefficients * 4
  Console.print(
    "sent {bytes_sent.with_commas()} bytes, where 32-bit vectors would take {dense_bytes.with_commas()}"
  )

  Console.print("\nthe same fit, with restarts:")
  if fit(has_restarts: true).model != model { panic("the restarts changed the model") }
  Console.print("the model is exactly the same")
}
