// Four workers fit a linear regression by gradient descent. Each sends the coordinator one small
// packet a round. Some packets come twice, and some come too late and are rejected.

import random { Rng }
import sparse { Receipt, Receiver, Sender }

const coefficients = 20_000
const features_per_row = 50
const rows_per_round = 100
const learning_rate = 0.01
const workers = 4
const rounds = 400
const byte_limit = 1400

// A fixed-point 1.0.
const one = 4_294_967_296.0

// The answer that the workers should find. One feature in a hundred matters.
fn true_coefficient(feature: Int) -> F64 {
  if feature % 100 == 0 { F64(feature / 100 % 9 - 4) } else { 0.0 }
}

// Draws some rows of data, and returns the step that they suggest, in fixed point.
fn gradient_step(model: [Int], edit rng: Rng) -> List<Int> {
  var step = List.filled(coefficients, 0)
  for _ in 0..rows_per_round {
    row = List.filled_by(
      features_per_row,
      _ => (rng.below(coefficients), 2.0 * F64(rng.below(2)) - 1.0),
    )
    var residual = 0.0
    for (feature, x) in row {
      residual += x * (true_coefficient(feature) - F64(model[feature]) / one)
    }

    for (feature, x) in row {
      step[feature] += (learning_rate * residual * x * one).to_int() else panic("the fit diverged")
    }
  }

  step
}

fn distance_from_truth(model: [Int]) -> F64 {
  var squares = 0.0
  for feature, value in model {
    squares += (F64(value) / one - true_coefficient(feature)).powi(2)
  }

  squares.sqrt()
}

// The coordinator's side: a message's bytes come in, and a receipt's bytes go back.
fn answer(edit coordinator: Receiver, bytes: [u8], is_late: Bool) -> List<u8> {
  receipt = if is_late { coordinator.reject(sparse.id_of(bytes)) } else { coordinator.merge(bytes) }
  receipt.encode()
}

fn main() {
  var rng = random.new(1), coordinator = Receiver(coefficients), senders = List<Sender>()
  for id in 0..workers { senders.push(Sender(u64(id), coefficients)) }

  var bytes_sent = 0
  for round in 0..rounds {
    if round % 100 == 0 {
      Console.print("round {round}: error {distance_from_truth(coordinator.total).to_fixed(3)}")
    }

    // The total of all the steps is the model.
    model = copy coordinator.total
    for edit sender in senders {
      sender.add(gradient_step(model, edit rng))
      message = sender.send(byte_limit) else continue
      copies = if rng.chance(0.1) { 2 } else { 1 }
      for _ in 0..copies {
        bytes_sent += message.bytes.size
        reply = answer(edit coordinator, message.bytes, is_late: rng.chance(0.1))
        sender.settle(Receipt.decode(reply))
      }
    }
  }

  dense_bytes = rounds * workers * coefficients * 4
  Console.print("round {rounds}: error {distance_from_truth(coordinator.total).to_fixed(3)}")
  Console.print(
    "sent {bytes_sent.with_commas()} bytes, where 32-bit vectors would take {dense_bytes.with_commas()}"
  )
}
