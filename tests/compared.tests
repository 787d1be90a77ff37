// Compares each message, remainder and total with what the plain version gives.

import random
import sparse { Damaged, MessageId, Overflow, Precision, Receiver, Sender }
import /core/frame
import /core/plain
import /core/rounding { rounded }
import /core/samples { Shape, first_by_position, ranked, sample_vector }
import /core/vector { Entry }
import /core/wire { Header }

type Limit = Int where 46 <= it <= 400
type Dimension = Int where 0 <= it <= 700
type Step = add(Shape, u8) | add_too_much | send(Limit) | merge | reject | restart | catch_up(Limit)

// A Sender and a Receiver, beside what they should hold.
type Pair {
  sender: Sender,
  receiver: Receiver,
  held: List<Int>,
  total: List<Int>,
  sequence: Size = 0,
  in_flight: List<(List<u8>, List<Entry>)> = [],
}

fn Pair.new(dimension: Size, precision: Precision) -> Pair {
  zeros = List.filled(dimension, 0)
  Pair {
    sender: Sender(9, dimension, precision),
    receiver: Receiver(dimension),
    held: zeros,
    total: zeros,
  }
}

fn Pair.run(edit self, step: Step) {
  match step {
    :add(shape, seed) =>
      @add(sample_vector(shape, @held.size, seed).map(value => value % (1 << 52)))
    :add_too_much => if @held.find_where(value => value > 0) is some(first) {
      expect @sender.add(List.filled(@held.size, Int.max_value())) fails Overflow { position }
        and position == first
    }
    :send(limit) => @send(limit)

    // A twin sends in its place, and catching up has to leave it as if it had sent that itself.
    :catch_up(limit) => {
      twin = Sender.restore(@sender.save(), @held.size)
      var behind = replace(edit @sender, twin)
      @send(limit)
      for (bytes, _) in @in_flight { behind.catch_up(bytes) }
      @sender = behind
    }
    :merge => if @in_flight.pop() is some((bytes, entries)) {
      @sender.settle(@receiver.merge(bytes))
      for entry in entries { @total[entry.position] += entry.value }
    }
    :reject => if @in_flight.pop() is some((bytes, entries)) {
      @sender.settle(@receiver.reject(sparse.id_of(bytes)))
      for entry in entries { @held[entry.position] += entry.value }
    }

    // The plain version just carries on, so nothing that follows may differ.
    :restart => {
      @sender = Sender.restore(@sender.save(), @held.size)
      @receiver = Receiver.restore(@receiver.save(), @held.size)
    }
  }

  expect @sender.remainder == @held and @receiver.total == @total
}

fn Pair.add(edit self, update: [Int]) {
  @sender.add(update)
  for i, change in update { @held[i] += change }
}

fn Pair.send(edit self, limit: Size) {
  header = Header { id: MessageId { sender: 9, sequence: @sequence }, dimension: @held.size }
  precision = @sender.precision
  var entries = plain.choose(@held, header, precision, limit)
  message = @sender.send(limit) else {
    expect entries.is_empty()
    return
  }

  expect message.bytes == plain.encode(header, entries, precision)
  for edit entry in entries {
    entry.value = rounded(entry.value, precision)
    @held[entry.position] -= entry.value
  }

  @in_flight.push((message.bytes, entries))
  @sequence += 1
}

test "calls in any order" (dimension: Dimension, precision: Precision, steps: List<Step>) {
  var pair = Pair(dimension, precision)
  for step in steps { pair.run(step) }
}

test "whatever comes between an add and a send is seen by the send" {
  between: Step =
    each(:reject, :merge, :add(:heavy_tails, 3), :add_too_much, :send(46), :restart, :catch_up(46))
  var pair = Pair(2000, 4)
  for step in [Step.add(:noise, 1), :send(100), :add(:sparse, 2), between, :send(100)] {
    pair.run(step)
  }
}

// Values this close have the same key, so only the exact sort can tell which go first.
test "near ties, at each end of an Int's range" (seed: Int, precision: Precision, limit: Limit) {
  edge = each(Int.max_value() - 9, Int.min_value() + 9, 1 << 53, 10)
  var rng = random.new(seed), pair = Pair(300, precision)
  pair.add(List.filled_by(300, _ => edge + rng.between(-9, 9)))
  for step in [Step.send(limit), :reject, :send(46), :send(limit), :merge] { pair.run(step) }
}

// With this many sections, a piece has more than the fewest, and the last piece is short.
test "entries on each side of every boundary between sections and pieces" {
  set_time_limit(120s)
  dimension = 65 * 16_384 + 1
  var update = List.filled(dimension, 0), pair = Pair(dimension, 4)
  for start in 16_384..dimension by 16_384 { (update[start - 1], update[start]) = (start, -start) }
  pair.add(update)
  for step in [Step.send(200), :reject, :send(400), :merge] { pair.run(step) }
}

test "a few rounds on a vector that's long enough to be split among threads" {
  set_time_limit(120s)
  shape = each(Shape.all)
  var pair = Pair(140_001, 4)
  for round, limit in [3000, 3000, 100] {
    pair.run(:add(shape, u8(round)))
    pair.send(limit)
    pair.run(if round == 1 { :reject } else { :merge })
    pair.run(:add_too_much)
  }
}

// A sender with a bug would give a wrong message the right checksum.
test "a message that's changed and sealed again" (shape: Shape, precision: Precision, seed: Int) {
  var rng = random.new(seed)
  values = sample_vector(shape, 1 + rng.below(1 << rng.between(5, 15)), seed)
  header = Header { id: MessageId { sender: 1, sequence: 0 }, dimension: values.size }
  bytes = plain.encode(header, first_by_position(ranked(values), rng.below(200)), precision)
  for flips in 0..12 {
    var contents = copy bytes[..bytes.size - 4], receiver = Receiver(values.size)
    for _ in 0..flips.ceil_div(4) {
      contents[rng.between(6, contents.size - 1)] ^= u8(1) << rng.below(8)
    }

    changed = frame.seal(contents)
    entries = plain.decode(changed) catch _ {
      expect receiver.merge(changed) fails Damaged {}
      expect receiver.total == List.filled(values.size, 0)
      continue
    }

    var expected = List.filled(values.size, 0)
    for entry in entries { expected[entry.position] = entry.value }
    _ = receiver.merge(changed)
    expect receiver.total == expected
  }
}
