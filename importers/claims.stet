// A program whose own claims rest on the package's, so that its release has to prove those again.
// Each function makes one or two calls, and claims what README.md says of them, as far as a user
// can put that in words.

import sparse { Answer, Damaged, Message, MessageId, NeverSent, Receipt, Receiver, Reply, Sender }

// What's held and what's in flight, for one coordinate.
spec fn owed(sender: Sender, i: Int) -> Int {
  (sender.remainder.get(i) else 0) + sender.in_flight_at(i)
}

spec fn size_of(value: Int) -> Int { max(value, -value) }

fn new_sender(dimension: Size) -> Sender {
  claim result.remainder.size == dimension and every i in 0..dimension { owed(result, i) == 0 }

  Sender.new(id: 1, dimension)
}

fn add(edit sender: Sender, update: [Int]) {
  spec before = old sender.remainder

  claim sender.remainder.size == before.size
  claim succeeds
    == (update.size == before.size
      and every i, held in before { Int.min_value() <= held + update[i] <= Int.max_value() })

  claim every i in 0..before.size {
    owed(sender, i) == owed(old sender, i) + if succeeds { update[i] } else { 0 }
  }

  claim never panics
  claim terminates

  sender.add(update)
}

fn send(edit sender: Sender, byte_limit: Size) -> Message? {
  spec before = old sender.remainder

  claim sender.remainder.size == before.size
  claim every i in 0..before.size { owed(sender, i) == owed(old sender, i) }
  claim every i, held in before { size_of(sender.remainder[i]) <= size_of(held) }
  claim every i, chosen in before {
    every j, unsent in before {
      if sender.remainder[i] != chosen and sender.remainder[j] == unsent {
        size_of(unsent) <= size_of(chosen)
      }
    }
  }

  claim if succeeds and result is some(message) {
    message.bytes.size <= byte_limit
      and message.id.sender == sender.id
      and sender.bytes_in_flight(message.id.sequence) == message.bytes
      and any i, held in before { sender.remainder[i] != held }
  }

  claim if byte_limit >= 46 { succeeds }
  claim (succeeds and result is none) == every held in before { held == 0 }
  claim terminates

  sender.send(byte_limit)
}

fn settle(edit sender: Sender, receipt: Receipt) {
  spec id = receipt.id

  claim (fails NeverSent)
    == (id.sender != old sender.id or id.sequence >= (old sender).sent_count())
  claim if receipt.verdict is :rejected {
    every i in 0..old sender.remainder.size { owed(sender, i) == owed(old sender, i) }
  } else {
    sender.remainder == old sender.remainder
  }

  claim if succeeds { sender.bytes_in_flight(id.sequence) is none }
  claim if fails { identical(sender, old sender) }
  claim never panics
  claim terminates

  sender.settle(receipt)
}

fn resend(sender: Sender, id: MessageId) -> Message? {
  claim (result is not none) == sender.unsettled().has(id)
  claim if result is some(message) { sparse.id_of(message.bytes) == id }

  sender.resend(id)
}

fn merge(edit receiver: Receiver, bytes: [u8]) -> Receipt {
  claim if succeeds { result.id == sparse.id_of(bytes) }
  claim if succeeds { receiver.verdict(result.id) == result.verdict }
  claim if fails or (old receiver).verdict(result.id) is not none {
    receiver.total == old receiver.total
  }

  claim never panics
  claim terminates

  receiver.merge(bytes)
}

// What a new message takes from a Sender is what it adds to a Receiver.
fn deliver(edit sender: Sender, edit receiver: Receiver) -> Receipt? {
  require sender.remainder.size == receiver.total.size

  claim never fails Damaged
  claim if succeeds and result is some(receipt) and (old receiver).verdict(receipt.id) is none {
    every i, held in old sender.remainder {
      sender.remainder[i] + receiver.total[i] == held + (old receiver.total)[i]
    }
  }

  message = try sender.send(byte_limit: 16)
  receiver.merge(message.bytes)
}

fn reject(edit receiver: Receiver, id: MessageId) -> Receipt {
  claim succeeds and result.verdict == ((old receiver).verdict(id) else :rejected)
  claim receiver.total == old receiver.total
    and if succeeds { receiver.verdict(id) == result.verdict }
  claim never panics

  Receipt.decode(receiver.reject(id).encode())
}

fn take_total(edit receiver: Receiver) -> List<Int> {
  claim result == old receiver.total and every sum in receiver.total { sum == 0 }

  receiver.take_total()
}

fn take_average(edit receiver: Receiver, workers: Int) -> List<Int> {
  require workers >= 1

  claim result.size == old receiver.total.size and every i, sum in old receiver.total {
    result[i] == sum / workers and result[i] * workers + receiver.total[i] == sum
  }

  claim never panics
  claim terminates

  receiver.take_average(workers)
}

fn restarted_sender(sender: Sender) -> Sender {
  claim succeeds and result.has_state_of(sender)
  claim never panics
  claim terminates

  Sender.restore(sender.save(), sender.remainder.size)
}

fn restarted_receiver(receiver: Receiver) -> Receiver {
  claim succeeds and result.has_state_of(receiver)
  claim never panics
  claim terminates

  Receiver.restore(receiver.save(), receiver.total.size)
}

fn catch_up(edit sender: Sender, bytes: [u8]) {
  claim every i in 0..old sender.remainder.size { owed(sender, i) == owed(old sender, i) }
  claim if succeeds and sparse.id_of(bytes).sequence == (old sender).sent_count() {
    sender.bytes_in_flight(sparse.id_of(bytes).sequence) == bytes
  } else {
    identical(sender, old sender)
  }

  claim never panics
  claim terminates

  sender.catch_up(bytes)
}

fn greet(sender: Sender, receiver: Receiver) -> Answer {
  claim succeeds
    and (result is :sender_behind) == any sequence: Size {
      sequence >= sender.sent_count()
        and receiver.verdict(MessageId { sender: sender.id, sequence }) is some(:merged)
    }

  claim never panics
  claim terminates

  Answer.decode(receiver.answer(sender.greeting()).encode())
}

fn hear_reply(sender: Sender, receiver: Receiver) -> Answer? {
  claim succeeds and result == some(receiver.answer(sender.greeting()))
  claim never panics
  claim terminates

  sender.answer_in(Reply.decode(receiver.reply(sender.greeting()).encode()))
}

// A rule on a call has to hold whether or not the code that comes after it returns.
fn transmit(message: Message, sender: Sender) {
  proved require message.bytes.size <= 16 and sender.unsettled().has(message.id)

  Console.print("sent {message.bytes.size} bytes")
}

fn main() {
  var sender = new_sender(4), receiver = Receiver.new(dimension: 4)
  add(edit sender, [3, -1000, 0, 70])
  var saved = restarted_sender(sender)
  first = send(edit sender, 16) else return
  transmit(first, sender)

  // This index is only known to be in range from the package's claims.
  Console.print("held {sender.remainder[1]}")

  settle(edit sender, reject(edit receiver, first.id))
  catch_up(edit saved, first.bytes)
  if sender.remainder.size != receiver.total.size { panic("the dimensions differ") }
  second = deliver(edit sender, edit receiver) else return
  again = resend(sender, second.id) else return
  settle(edit sender, merge(edit receiver, again.bytes))

  var restarted = restarted_receiver(receiver)
  Console.print("{greet(saved, restarted)}, {greet(sender, restarted)}")
  if hear_reply(sender, restarted) is some(answer) { Console.print("heard {answer}") }
  Console.print("delivered {take_total(edit restarted)}, held {sender.remainder}")
  Console.print("average {take_average(edit receiver, 7)}, left {receiver.total}")
}
