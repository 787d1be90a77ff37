// A worker's side, which holds the remainder and the messages in flight.

import ./budget { Budget, LimitTooSmall }
import ./choice
import ./contents { Contents }
import ./format { amount_in }
import ./frame { Damaged }
import ./greeting { Answer, Greeting, Reply }
import ./hints { Hints }
import ./packed { Packed }
import ./receipt { Receipt }
import ./rounding { Precision }
import ./saves { SavedSender }
import ./sealed
import ./sides { Message }
import ./vector { Overflow, WrongDimension, fits_in_int }
import ./wire { Header, MessageId }

part restarts/sender

// A receipt is for a message that this Sender never sent.
pub data NeverSent { id: MessageId }

NeverSent is Shown {
  fn text(self) -> Text {
    "message {@id.sequence} of sender {@id.sender} wasn't sent from here"
  }
}

// It can't be copied, since two copies would give different messages the same id.
pub unique type Sender {
  pub readonly id: u64,
  pub readonly precision: Precision,
  pub readonly remainder: List<Int>,  // What has been submitted and is still held.
  next_sequence: Size,
  in_flight: Map<Size, List<u8>>,  // The bytes of each message, by its sequence.
  hints: Hints = Hints(),
}
  // What's in flight under an id is an undamaged message that has that id.
  claim every sequence, bytes in @in_flight {
    sequence < @next_sequence
      and Header { id: MessageId { sender: @id, sequence }, dimension: @remainder.size }.is_on(
        bytes
      )
      and format.entries_in(bytes) is not none
  }

  claim every pub method {
    @id == old @id and @precision == old @precision and @remainder.size == old @remainder.size
  }

  claim every pub method except [send, catch_up] { @next_sequence == old @next_sequence }
  claim @hints.are_for(@remainder)

// No other Sender may ever use this id with the same Receiver, since its messages would be taken
// for copies of this one's. To carry on after a restart, use `restore`.
pub fn Sender.new(id: u64, dimension: Size, precision: Precision = 4) -> Sender {
  claim result.remainder.size == dimension
  claim every i in 0..dimension { result.remainder[i] == 0 and result.in_flight_at(i) == 0 }
  claim result.id == id and result.precision == precision and result.sent_count() == 0

  var remainder = List.filled(dimension, 0)
  vector.touch_pages(edit remainder)
  Sender { id, precision, remainder, next_sequence: 0, in_flight: Map() }
}

// Adds an update to the remainder.
pub fn Sender.add(edit self, update: [Int]) fails WrongDimension | Overflow {
  claim succeeds
    == (update.size == old @remainder.size and every i, change in update {
      Int.min_value() <= (old @remainder)[i] + change <= Int.max_value()
    })

  claim if succeeds {
    every i, held in @remainder { held == (old @remainder)[i] + update[i] }
  }

  claim if fails { @remainder == old @remainder }
  claim identical(@in_flight, old @in_flight)
  claim never panics
  claim terminates

  if update.size != @remainder.size {
    fail WrongDimension { expected: @remainder.size, found: update.size }
  }

  @hints.add(edit @remainder, update)
}

// Moves as many of the largest entries as fit into a message, which is in flight until it's
// settled. Returns none if the remainder is all zeros.
pub fn Sender.send(edit self, byte_limit: Size) -> Message? fails LimitTooSmall {
  // Nothing is lost or invented.
  claim every i, held in @remainder {
    held + @in_flight_at(i) == (old @remainder)[i] + (old self).in_flight_at(i)
  }

  // The bytes have a new id, and are just what's put in flight under it.
  claim if succeeds and result is some(message) {
    message.id == MessageId { sender: @id, sequence: old @next_sequence }
      and @next_sequence == old @next_sequence + 1
      and not (old @in_flight).has(message.id.sequence)
      and @in_flight.get(message.id.sequence) == message.bytes
      and every other: Size {
        other == message.id.sequence or @in_flight.get(other) == (old @in_flight).get(other)
      }
  } else {
    @remainder == old @remainder
      and identical(@in_flight, old @in_flight)
      and @next_sequence == old @next_sequence
  }

  // They hold just what left the remainder, which is some of its entries, rounded.
  claim if succeeds and result is some(message) {
    every i, held in old @remainder {
      sent = amount_in(message.bytes, i)
      @remainder[i] == held - sent and (sent == 0 or sent == rounding.rounded(held, @precision))
    }
  }

  // No unsent entry is larger than one that's sent.
  claim if succeeds and result is some(message) {
    every i, chosen in old @remainder {
      every j, unsent in old @remainder {
        if amount_in(message.bytes, i) != 0 and amount_in(message.bytes, j) == 0 {
          max(unsent, -unsent) <= max(chosen, -chosen)
        }
      }
    }
  }

  claim if succeeds and result is some(message) { message.bytes.size <= byte_limit }

  // If anything is held, some of it is sent, unless the limit is too small for one entry.
  claim (succeeds and result is none) == every held in old @remainder { held == 0 }
  claim if fails LimitTooSmall { needed } { byte_limit < needed <= 46 }
  claim if succeeds and result is some(message) {
    any i in 0..@remainder.size { amount_in(message.bytes, i) != 0 }
  }

  claim never panics except [out_of_ids]
  claim terminates

  sequence = @next_sequence
  next_sequence = Size.of(sequence + 1) else out_of_ids()
  header = Header { id: MessageId { sender: @id, sequence }, dimension: @remainder.size }
  allowed = Budget { header, precision: @precision, limit: byte_limit }
  chosen = try @hints.choose(allowed, @remainder)
  proof choice.count_has_entry(chosen.shares, @remainder.size)
  prove every i, held in @remainder {
    held != 0 or not choice.have(chosen.shares, @remainder.size, i)
  } by {
    unfold chosen.scale.fits(held)
  }

  message = Message { id: header.id, bytes: chosen.move_out(edit @remainder, header) }
  @in_flight[sequence] = message.bytes
  @next_sequence = next_sequence
  message
}

// At a message a microsecond, this would take 2,000 years.
fn out_of_ids() -> never { panic("a Sender has sent 2^56 messages") }

// Forgets a message that was merged, or returns a rejected one to the remainder. A receipt that
// comes again does nothing. After an Overflow the message is still in flight, so send more, and try
// again.
//
// The receipt isn't a greeting's Answer. Its parameter keeps that name since callers may write it.
pub fn Sender.settle(edit self, answer: Receipt) fails NeverSent | Overflow {
  spec receipt = answer

  // A receipt is only refused if it's for a message that was never sent, or can't be returned yet.
  claim (fails NeverSent) == not (old self).has_sent(receipt.id)
  claim (fails Overflow)
    == ((old self).has_sent(receipt.id)
      and receipt.verdict is :rejected
      and any i, held in old @remainder {
        not fits_in_int(held + (old self).sent_at(receipt.id.sequence, i))
      })

  claim if succeeds {
    every i, held in @remainder {
      @in_flight_at(i) == (old self).in_flight_at(i) - (old self).sent_at(receipt.id.sequence, i)
        and held
          == (old @remainder)[i]
            + if receipt.verdict is :rejected {
              (old self).sent_at(receipt.id.sequence, i)
            } else {
              0
            }
    }
  }

  // Only the first rejection of a message moves anything.
  claim if receipt.verdict is :merged or not (old @in_flight).has(receipt.id.sequence) {
    @remainder == old @remainder
  }

  claim every other: Size {
    other == receipt.id.sequence or @in_flight.get(other) == (old @in_flight).get(other)
  }

  claim if succeeds {
    receipt.id.sender == @id and not @in_flight.has(receipt.id.sequence)
  }

  claim if fails { identical(self, old self) }
  claim never panics
  claim terminates

  Receipt { id, verdict } = answer
  if id.sender != @id or id.sequence >= @next_sequence { fail NeverSent { id } }
  sent = @in_flight.get(id.sequence) else return
  if verdict is :rejected {
    own_contents(sent, @remainder.size).add_to(edit @remainder)
    @hints.note_return()
  }

  _ = @in_flight.swap_remove(id.sequence)
}

// Returns the ids of the messages in flight, oldest first.
pub fn Sender.unsettled(self) -> List<MessageId> {
  claim every id: MessageId {
    result.has(id) == (id.sender == @id and @in_flight.has(id.sequence))
  }

  @in_flight.keys().sorted().map(sequence => MessageId { sender: @id, sequence })
}

// Returns a message that's in flight, with the same bytes as before. Use it when no receipt comes.
pub fn Sender.resend(self, id: MessageId) -> Message? {
  claim (result is not none) == (id.sender == @id and @in_flight.has(id.sequence))
  claim if result is some(message) {
    message.id == id and @in_flight.get(id.sequence) == message.bytes
  }

  if id.sender != @id { return none }
  Message { id, bytes: try @in_flight.get(id.sequence) }
}

// What the messages in flight hold for one coordinate.
pub spec fn Sender.in_flight_at(self, position: Int) -> Int {
  @in_flight.values().sum(bytes => amount_in(bytes, position))
}

// How many messages it has made, which is also the next one's sequence.
pub spec fn Sender.sent_count(self) -> Int { @next_sequence }

// The bytes that are in flight under one of its sequences.
pub spec fn Sender.bytes_in_flight(self, sequence: Size) -> List<u8>? { @in_flight.get(sequence) }

// What one message holds for a coordinate, or 0 if it isn't in flight.
spec fn Sender.sent_at(self, sequence: Size, position: Int) -> Int {
  if @in_flight.get(sequence) is some(bytes) { amount_in(bytes, position) } else { 0 }
}

spec fn Sender.has_sent(self, id: MessageId) -> Bool {
  id.sender == @id and id.sequence < @next_sequence
}

fn own_contents(bytes: [u8], dimension: Size) -> Contents {
  claim result.is_for(dimension) and format.entries_in(bytes) == some(result.meaning)

  opened = wire.open(bytes) catch _ { unreadable() }
  if opened.header.dimension != dimension { unreadable() }
  opened.contents() catch _ { unreadable() }
}

fn unreadable() -> never { panic("a Sender can't read a message of its own") }
