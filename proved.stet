// The rules that take several calls, proved of a Sender and a Receiver with a network between them.
// Callers don't import this. Each method of a Link is one thing that can happen, and makes the real
// calls, so the Link's claims hold after any of them, in any order, whether or not they fail.
//
// The network may lose, repeat, reorder or damage anything. It's assumed that damage spoils the
// checksum, and that nobody else uses this Sender's id.

import ./core/format { amount_in }
import ./core/frame
import ./core/receipt
import ./core/wire { Header }
import ./sparse {
  Damaged, LimitTooSmall, MessageId, Overflow, Precision, Receipt, Receiver, Sender,
}

// Exact totals for each coordinate, of what has gone in and out.
spec data Books {
  submitted: List<Int>,
  from_others: List<Int>,  // What other Senders' messages have added to the Receiver's total.
  taken: List<Int>,        // What `take_total` has returned.
}

pub unique type Link {
  sender: Sender,
  receiver: Receiver,
  messages: List<List<u8>>,  // Every message that's been sent, by its sequence.
  receipts: List<Receipt>,   // Every receipt that's been given.
  books: ProofOnly<Books>,
}
  claim @has_one_dimension()

  // For every coordinate, what's delivered, in flight and held is exactly what was submitted.
  claim every i, held in @sender.remainder {
    delivered = @receiver.total[i] + @books.taken[i] - @books.from_others[i]
    delivered + @in_flight_at(i) + held == @books.submitted[i]
  }

  // A message stays in flight, with the same bytes, at least until it has a verdict.
  claim @messages.size == @sender.sent_count() and every sequence, bytes in @messages {
    Header { id: @id_of(sequence), dimension: @receiver.total.size }.is_on(bytes)
      and format.entries_in(bytes) is not none
      and match @sender.bytes_in_flight(sequence) {
        some(kept) => kept == bytes
        none => @receiver.verdict(@id_of(sequence)) is not none
      }
  }

  claim every sequence: Size {
    sequence < @messages.size or @receiver.verdict(@id_of(sequence)) is not some(:merged)
  }

  claim every answer in @receipts { @receiver.verdict(answer.id) == answer.verdict }

spec fn Link.has_one_dimension(self) -> Bool {
  size = @sender.remainder.size
  @receiver.total.size == size
    and @books.submitted.size == size
    and @books.from_others.size == size
    and @books.taken.size == size
}

spec fn Link.id_of(self, sequence: Size) -> MessageId { MessageId { sender: @sender.id, sequence } }

spec fn Link.in_flight_at(self, position: Int) -> Int {
  sum_at(@messages, @on_the_way(), position, @messages.size)
}

// Whether each message is in flight. One that's been merged counts as delivered, even while its
// receipt is on the way.
spec fn Link.on_the_way(self) -> List<Bool> {
  range_list(0, @messages.size).map(sequence => is_on_the_way(@sender, @receiver, sequence))
}

spec fn is_on_the_way(sender: Sender, receiver: Receiver, sequence: Int) -> Bool {
  0 <= sequence <= 1 << 56
    and sender.bytes_in_flight(sequence) is not none
    and receiver.verdict(MessageId { sender: sender.id, sequence }) is not some(:merged)
}

spec fn sum_at(messages: [List<u8>], counted: [Bool], position: Int, count: Int) -> Int {
  if not 0 < count <= min(messages.size, counted.size) { return 0 }
  last = if counted[count - 1] { amount_in(messages[count - 1], position) } else { 0 }
  sum_at(messages, counted, position, count - 1) + last
}

spec fn plus(sums: [Int], more: [Int]) -> List<Int> {
  claim result.size == sums.size
    and every i, sum in result { sum == sums[i] + (more.get(i) else 0) }

  range_list(0, sums.size).map(i => sums[i] + (more.get(i) else 0))
}

pub fn Link.new(id: u64, dimension: Size, precision: Precision) -> Link {
  spec zeros = range_list(0, dimension).map(_ => 0)
  Link {
    sender: Sender(id, dimension, precision),
    receiver: Receiver(dimension),
    messages: [],
    receipts: [],
    books: proof_only(Books { submitted: zeros, from_others: zeros, taken: zeros }),
  }
}

pub fn Link.submit(edit self, update: [Int]) {
  @sender.add(update)
  @books = proof_only(Books { ..@books, submitted: plus(@books.submitted, update) })
}

// Returns false if there was nothing to send.
pub fn Link.send(edit self, byte_limit: Size) -> Bool fails LimitTooSmall {
  message = @sender.send(byte_limit) else return false
  @messages.push(message.bytes)
  proof one_changes(
    @messages,
    @on_the_way(),
    old @messages,
    (old self).on_the_way(),
    old @messages.size,
  )
  true
}

// A copy of any message that's been sent arrives.
pub fn Link.deliver(edit self, sequence: Size) {
  require sequence < @messages.size

  claim succeeds or fails Overflow
  claim if succeeds {
    @receiver.verdict(@id_of(sequence)) == ((old @receiver).verdict(@id_of(sequence)) else :merged)
  }

  @receipts.push(@receiver.merge(@messages[sequence]))
  proof one_changes(@messages, @on_the_way(), old @messages, (old self).on_the_way(), sequence)
}

// Bytes arrive that are damaged, or are from another Sender.
pub fn Link.deliver_other(edit self, bytes: [u8]) {
  proved require not format.has_header(bytes) or format.sender_in(bytes) != @sender.id

  @receipts.push(@receiver.merge(bytes))
  spec added = plus(@receiver.total, (old @receiver.total).map(sum => -sum))
  @books = proof_only(Books { ..@books, from_others: plus(@books.from_others, added) })
}

pub fn Link.reject(edit self, id: MessageId) { @receipts.push(@receiver.reject(id)) }

// A copy of any receipt that's been given arrives.
pub fn Link.deliver_receipt(edit self, index: Size) {
  require index < @receipts.size
  spec answer = (old @receipts)[index]

  claim if answer.id.sender == @sender.id and answer.id.sequence < @messages.size {
    (succeeds and @sender.bytes_in_flight(answer.id.sequence) is none) or fails Overflow
  }

  proof receipt.reads_back(answer)
  @sender.settle(Receipt.decode(@receipts[index].encode()))
  proof one_changes(
    @messages,
    @on_the_way(),
    old @messages,
    (old self).on_the_way(),
    answer.id.sequence,
  )
}

// Bytes arrive in place of a receipt, and are damaged or are something else, such as a message.
pub fn Link.deliver_damaged_receipt(edit self, bytes: [u8]) {
  proved require not frame.is_sealed(bytes, :receipt)

  claim fails Damaged and identical(self, old self)

  @sender.settle(Receipt.decode(bytes))
}

pub fn Link.take_total(edit self) {
  _total = @receiver.take_total()
  @books = proof_only(Books { ..@books, taken: plus(@books.taken, _total) })
}

// If nothing more is submitted or returned, sending again and again leaves nothing held.
pub fn drain(edit sender: Sender, byte_limit: Size) {
  require byte_limit >= 46

  claim succeeds and every held in sender.remainder { held == 0 }
  claim terminates

  loop {
    decreases size_of(sender.remainder, sender.remainder.size)

    spec before = sender.remainder
    if sender.send(byte_limit) is none { return }
    proof size_shrinks(sender.remainder, before, before.size)
  }
}

// The sum of the first few magnitudes.
spec fn size_of(values: [Int], count: Int) -> Int {
  claim result >= 0

  if 0 < count <= values.size {
    size_of(values, count - 1) + max(values[count - 1], -values[count - 1])
  } else {
    0
  }
}

proof fn size_shrinks(values: [Int], before: [Int], count: Int) {
  require values.size == before.size, 0 <= count <= values.size
  require every i, value in values {
    value == before[i] or max(value, -value) < max(before[i], -before[i])
  }

  claim size_of(values, count) <= size_of(before, count)
  claim if any i in 0..count { values[i] != before[i] } {
    size_of(values, count) < size_of(before, count)
  }

  if count > 0 { size_shrinks(values, before, count - 1) }
}

// How a sum changes if a message is added, or one of them starts or stops being counted.
proof fn one_changes(
  messages: [List<u8>],
  counted: [Bool],
  messages_before: [List<u8>],
  counted_before: [Bool],
  sequence: Int,
) {
  require messages_before.is_prefix_of(messages), counted.size == messages.size
  require counted_before.size == messages_before.size
  require every i, is_counted in counted { i == sequence or counted_before.get(i) == is_counted }

  spec bytes = messages.get(sequence) else []
  spec change = Int(counted.get(sequence) else false) - Int(counted_before.get(sequence) else false)

  claim every position in 0..1 << 56 {
    sum_at(messages, counted, position, messages.size)
      == sum_at(messages_before, counted_before, position, messages_before.size)
        + change * amount_in(bytes, position)
  } by {
    prove every n in 0..messages.size + 1 {
      sum_at(messages, counted, position, n)
        == sum_at(messages_before, counted_before, position, min(n, messages_before.size))
          + if 0 <= sequence < n { change * amount_in(bytes, position) } else { 0 }
    }
  }
}
