// The rules that take several calls, proved of a Sender and a Receiver with a network between them.
// Callers don't import this. Each method of a Link is one thing that can happen, and makes the real
// calls, so the Link's claims hold after any of them, in any order, whether or not they fail.
//
// The network may lose, repeat, reorder or damage anything. It's assumed that damage spoils the
// checksum, and that nobody else uses this Sender's id.
//
// A restart is one more thing that can happen, and there are two kinds:
// - proved/steps.stet has README.md's steps, in which each side repeats a log of all of its calls.
// - proved/fallback.stet has a worker that logged only its messages, and so loses some updates.

import ./core/format { amount_in }
import ./core/frame
import ./core/greeting { Greeting }
import ./core/receipt { reads_back }
import ./core/sealed
import ./core/wire { Header }
import ./sparse {
  Answer, Damaged, LimitTooSmall, MessageId, Overflow, Precision, Receipt, Receiver, Reply, Sender,
}

part proved/steps, proved/fallback, core/proofs/sums

// Exact totals for each coordinate, of what has gone in and out.
spec data Books {
  submitted: List<Int>,
  submitted_at_save: List<Int>,
  from_others: List<Int>,  // What other Senders' messages have added to the Receiver's total.
  taken: List<Int>,        // The totals that have been taken, and each average times its workers.
}

pub unique type Link {
  sender: Sender,
  saved: Sender,  // For the fallback, the Sender as it was at the worker's last save.
  receiver: Receiver,
  messages: List<List<u8>>,  // Every message that's been sent, by its sequence.
  receipts: List<Receipt>,   // Every receipt that's been given.
  greetings: List<Greeting>,
  replies: List<Reply>,
  books: ProofOnly<Books>,
}
  claim @has_one_dimension()

  // For every coordinate, what's delivered, in flight and held is exactly what was submitted.
  claim every i, held in @sender.remainder {
    delivered = @receiver.total[i] + @books.taken[i] - @books.from_others[i]
    delivered + @in_flight_at(i) + held == @books.submitted[i]
  }

  // A message stays in flight, with the same bytes, at least until it has a verdict.
  claim @messages.size == @sender.sent_count() and every sequence, bytes in @messages {
    Header { id: @id_of(sequence), dimension: @receiver.total.size }.is_on(bytes)
      and format.entries_in(bytes) is not none
      and match @sender.bytes_in_flight(sequence) {
        some(kept) => kept == bytes
        none => @receiver.verdict(@id_of(sequence)) is not none
      }
  }

  claim every sequence: Size {
    sequence < @messages.size or @receiver.verdict(@id_of(sequence)) is not some(:merged)
  }

  claim every receipt in @receipts { @receiver.verdict(receipt.id) == receipt.verdict }

  // What a greeting says was settled stays settled, and a false alarm is out of date for good.
  claim every said in @greetings {
    said.sender == @sender.id and every sequence in 0..said.next_sequence {
      said.in_flight.has(sequence) or @receiver.verdict(@id_of(sequence)) is not none
    }
  }

  claim every reply in @replies {
    every count: Size {
      count < @messages.size or (reply.answer_for(@sender.id, count) else :in_step) == :in_step
    }
  }

  // The rest are why the fallback works. What's delivered is just the messages that were merged.
  claim every i, sum in @receiver.total {
    sum + @books.taken[i] - @books.from_others[i] == sum_at(@messages, @merged(), i, @messages.size)
  }

  // The save accounts for all that was submitted before it.
  claim @saved.id == @sender.id and @saved.sent_count() <= @messages.size
  claim every i, held in @saved.remainder {
    held + sum_at(@messages, @spent(), i, @saved.sent_count()) == @books.submitted_at_save[i]
  }

  claim every sequence, bytes in @messages {
    match @saved.bytes_in_flight(sequence) {
      some(kept) => kept == bytes
      none => sequence >= @saved.sent_count() or @receiver.verdict(@id_of(sequence)) is not none
    }
  }

spec fn Link.has_one_dimension(self) -> Bool {
  size = @sender.remainder.size
  @receiver.total.size == size
    and @saved.remainder.size == size
    and @books.submitted.size == size
    and @books.submitted_at_save.size == size
    and @books.from_others.size == size
    and @books.taken.size == size
}

spec fn Link.id_of(self, sequence: Size) -> MessageId { MessageId { sender: @sender.id, sequence } }

spec fn Link.in_flight_at(self, position: Int) -> Int {
  sum_at(@messages, @on_the_way(), position, @messages.size)
}

// Whether each message is in flight. One that's been merged counts as delivered, even while its
// receipt is on the way.
spec fn Link.on_the_way(self) -> List<Bool> {
  range_list(0, @messages.size).map(sequence => is_on_the_way(@sender, @receiver, sequence))
}

spec fn is_on_the_way(sender: Sender, receiver: Receiver, sequence: Int) -> Bool {
  0 <= sequence <= 1 << 56
    and sender.bytes_in_flight(sequence) is not none
    and receiver.verdict(MessageId { sender: sender.id, sequence }) is not some(:merged)
}

spec fn Link.is_merged(self, sequence: Int) -> Bool {
  0 <= sequence <= 1 << 56 and @receiver.verdict(@id_of(sequence)) is some(:merged)
}

spec fn Link.merged(self) -> List<Bool> {
  range_list(0, @messages.size).map(sequence => @is_merged(sequence))
}

// Whether each message would be out of the remainder after the fallback. They all would, but for
// those that had been returned by the time of the save.
spec fn Link.spent(self) -> List<Bool> {
  range_list(0, @messages.size).map(sequence => {
    sequence >= @saved.sent_count()
      or @is_merged(sequence)
      or is_on_the_way(@saved, @receiver, sequence)
  })
}

// What the first `count` messages hold for a position, leaving out those that aren't counted.
spec fn sum_at(messages: [List<u8>], counted: [Bool], position: Int, count: Int) -> Int {
  if not 0 < count <= min(messages.size, counted.size) { return 0 }
  last = if counted[count - 1] { amount_in(messages[count - 1], position) } else { 0 }
  sum_at(messages, counted, position, count - 1) + last
}

spec fn plus(sums: [Int], more: [Int]) -> List<Int> {
  claim result.size == sums.size
    and every i, sum in result { sum == sums[i] + (more.get(i) else 0) }

  range_list(0, sums.size).map(i => sums[i] + (more.get(i) else 0))
}

pub fn Link.new(id: u64, dimension: Size, precision: Precision) -> Link {
  spec zeros = range_list(0, dimension).map(_ => 0)
  Link {
    sender: Sender(id, dimension, precision),
    saved: Sender(id, dimension, precision),
    receiver: Receiver(dimension),
    messages: [],
    receipts: [],
    greetings: [],
    replies: [],
    books: proof_only(
      Books { submitted: zeros, submitted_at_save: zeros, from_others: zeros, taken: zeros }
    ),
  }
}

pub fn Link.submit(edit self, update: [Int]) {
  @sender.add(update)
  @books = proof_only(Books { ..@books, submitted: plus(@books.submitted, update) })
}

// Returns false if there was nothing to send.
pub fn Link.send(edit self, byte_limit: Size) -> Bool fails LimitTooSmall {
  message = @sender.send(byte_limit) else return false
  @messages.push(message.bytes)
  proof one_changes(
    @messages,
    @on_the_way(),
    old @messages,
    (old self).on_the_way(),
    old @messages.size,
  )
  proof one_changes(@messages, @merged(), old @messages, (old self).merged(), old @messages.size)
  proof same_start(@messages, @spent(), old @messages, (old self).spent(), @saved.sent_count())
  true
}

// A copy of any message that's been sent arrives.
pub fn Link.deliver(edit self, sequence: Size) {
  require sequence < @messages.size

  claim succeeds or fails Overflow
  claim if succeeds {
    @receiver.verdict(@id_of(sequence)) == ((old @receiver).verdict(@id_of(sequence)) else :merged)
  }

  @receipts.push(@receiver.merge(@messages[sequence]))
  proof one_changes(@messages, @on_the_way(), old @messages, (old self).on_the_way(), sequence)
  proof one_changes(@messages, @merged(), old @messages, (old self).merged(), sequence)
  prove @spent() == (old self).spent()
}

// Bytes arrive that are damaged, or are from another Sender.
pub fn Link.deliver_other(edit self, bytes: [u8]) {
  proved require not format.has_header(bytes) or format.sender_in(bytes) != @sender.id

  @receipts.push(@receiver.merge(bytes))
  spec added = plus(@receiver.total, (old @receiver.total).map(sum => -sum))
  @books = proof_only(Books { ..@books, from_others: plus(@books.from_others, added) })
}

pub fn Link.reject(edit self, id: MessageId) { @receipts.push(@receiver.reject(id)) }

// A copy of any receipt that's been given arrives.
pub fn Link.deliver_receipt(edit self, index: Size) {
  require index < @receipts.size
  spec receipt = (old @receipts)[index]

  claim if receipt.id.sender == @sender.id and receipt.id.sequence < @messages.size {
    (succeeds and @sender.bytes_in_flight(receipt.id.sequence) is none) or fails Overflow
  }

  proof reads_back(receipt)
  @sender.settle(Receipt.decode(@receipts[index].encode()))
  proof one_changes(
    @messages,
    @on_the_way(),
    old @messages,
    (old self).on_the_way(),
    receipt.id.sequence,
  )
}

// Bytes arrive in place of a receipt, and are damaged or are something else, such as a message.
pub fn Link.deliver_damaged_receipt(edit self, bytes: [u8]) {
  proved require not frame.is_sealed(bytes, :receipt)

  claim fails Damaged and identical(self, old self)

  @sender.settle(Receipt.decode(bytes))
}

pub fn Link.take_total(edit self) {
  _total = @receiver.take_total()
  @books = proof_only(Books { ..@books, taken: plus(@books.taken, _total) })
}

pub fn Link.take_average(edit self, workers: Int) {
  require workers >= 1

  _average = @receiver.take_average(workers)
  spec shared_out = _average.map(share => share * workers)
  @books = proof_only(Books { ..@books, taken: plus(@books.taken, shared_out) })
}

// Neither side has forgotten anything, so a greeting that's answered at once gets `in_step`.
pub fn Link.greet_at_once(self) -> Answer {
  claim succeeds and result == :in_step
  claim @sender.answer_in(@receiver.reply(@sender.greeting())) == some(Answer.in_step)

  @receiver.answer(@sender.greeting())
}

pub fn Link.greet(edit self) {
  claim succeeds

  @greetings.push(sealed.decode<Greeting>(@sender.greeting(), :greeting))
}

// A copy of any greeting that's been made arrives.
pub fn Link.deliver_greeting(edit self, index: Size) {
  require index < @greetings.size

  claim succeeds

  @replies.push(@receiver.reply(sealed.encode(@greetings[index], :greeting)))
}

// A copy of any reply that's been given arrives. However late it is, it never raises a false alarm.
pub fn Link.deliver_reply(self, index: Size) -> Answer? {
  require index < @replies.size

  claim succeeds and (result is none or result is some(:in_step))

  @sender.answer_in(Reply.decode(@replies[index].encode()))
}

// If nothing more is submitted or returned, sending again and again leaves nothing held.
pub fn drain(edit sender: Sender, byte_limit: Size) {
  require byte_limit >= 46

  claim succeeds and every held in sender.remainder { held == 0 }
  claim terminates

  loop {
    decreases size_of(sender.remainder, sender.remainder.size)

    spec before = sender.remainder
    if sender.send(byte_limit) is none { return }
    proof size_shrinks(sender.remainder, before, before.size)
  }
}
