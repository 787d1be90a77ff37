import sparse { Receiver, Sender }
import system { FakeLog, FakeStdout }
import /core/plain
import /core/wire { Header }

test "the fit converges on a fiftieth of the bytes, and restarts don't change it" {
  set_time_limit(120s)
  var stdout = FakeStdout.new()
  code = with Console = edit stdout, Log = FakeLog.new() { main() }
  lines = stdout.out.utf8_lossy()
  expect code == 0 and lines.starts_with("round 0: error 36.674\n")
  expect lines.contains("round 400: error 1.849\nsent 2,464,896 bytes")
  expect lines.contains("round 140: worker 2 restarts from an older save\n")
  expect lines.contains("round 290: the coordinator restarts from an older save\n")
  expect lines.ends_with("round 400: error 1.849\nthe model is exactly the same\n")
}

test "real gradients give the plain version's messages" {
  var rng = random.new(2), sender = Sender(1, coefficients), coordinator = Receiver(coefficients)
  for _ in 0..8 {
    sender.add(gradient_step(coordinator.total, edit rng))
    held = copy sender.remainder
    message = sender.send(byte_limit) else panic("there's plenty to send")
    header = Header { id: message.id, dimension: coefficients }
    expect message.bytes == plain.encode(header, plain.choose(held, header, 4, byte_limit), 4)
    sender.settle(coordinator.merge(message.bytes))
  }
}
