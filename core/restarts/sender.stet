// How a Sender is saved and restored, catches up on its log, and greets its Receiver.

part of sender

// Returns its state as bytes, for the caller to store.
pub fn Sender.save(self) -> List<u8> {
  claim any state: SavedSender {
    sealed.holds(result, :sender_save, state) and @is_saved_as(state) and state.owns_messages()
  }

  claim never panics
  claim terminates

  saved = SavedSender {
    id: @id,
    precision: @precision,
    remainder: Packed(@remainder),
    next_sequence: @next_sequence,
    in_flight: copy @in_flight,
  }

  sealed.encode(saved, :sender_save)
}

// Returns the Sender that was saved. The old one mustn't be used again.
pub fn Sender.restore(bytes: [u8], dimension: Size) -> Sender fails Damaged | WrongDimension {
  claim frame.is_sealed(bytes, :sender_save) or fails Damaged
  claim every state: SavedSender {
    if sealed.holds(bytes, :sender_save, state) {
      if state.remainder.dimension != dimension {
        fails WrongDimension
      } else if state.remainder.is_whole() and state.owns_messages() {
        succeeds and result.is_saved_as(state)
      } else {
        fails Damaged
      }
    }
  }

  claim if succeeds { result.remainder.size == dimension }
  claim never panics
  claim terminates

  saved = sealed.decode<SavedSender>(bytes, :sender_save)
  remainder = saves.unpack(saved.remainder, dimension)
  saved.check_messages()
  Sender {
    id: saved.id,
    precision: saved.precision,
    remainder,
    next_sequence: saved.next_sequence,
    in_flight: saved.in_flight,
  }
}

spec fn Sender.is_saved_as(self, saved: SavedSender) -> Bool {
  saved.id == @id
    and saved.precision == @precision
    and saved.remainder.holds(@remainder)
    and saved.next_sequence == @next_sequence
    and saved.in_flight.entry_list() == @in_flight.entry_list()
}

// A save is always accepted, and gives back all of the state. With another dimension, it's refused.
pub proof fn Sender.is_restored(self, other: Size) {
  require other != @remainder.size

  claim Sender.restore(@save(), @remainder.size).has_state_of(self)
  claim Sender.restore(@save(), other) fails WrongDimension
}

// Whether the two differ only in their hints.
pub spec fn Sender.has_state_of(self, other: Sender) -> Bool {
  @id == other.id
    and @precision == other.precision
    and @remainder == other.remainder
    and @next_sequence == other.next_sequence
    and @in_flight.entry_list() == other.in_flight.entry_list()
}

// A logged message is another Sender's, or skips a number.
pub data WrongMessage { expected: MessageId, found: MessageId }

WrongMessage is Shown {
  fn text(self) -> Text {
    "expected message {@expected.sequence} of sender {@expected.sender}, "
      + "but found message {@found.sequence} of sender {@found.sender}"
  }
}

// Takes a message that was sent and logged after this Sender's save, and puts it back in flight.
// One with an earlier number does nothing, so a whole log can be replayed.
pub fn Sender.catch_up(edit self, bytes: [u8])
    fails Damaged | WrongMessage | WrongDimension | Overflow {
  spec next = old @next_sequence

  // Nothing is lost or invented.
  claim every i, held in @remainder {
    held + @in_flight_at(i) == (old @remainder)[i] + (old self).in_flight_at(i)
  }

  claim if succeeds and format.sequence_in(bytes) == next {
    @next_sequence == next + 1
      and @in_flight.get(next) == bytes
      and (every other: Size {
        other == next or @in_flight.get(other) == (old @in_flight).get(other)
      })
      and every i, held in @remainder { held == (old @remainder)[i] - amount_in(bytes, i) }
  } else {
    identical(self, old self)
  }

  // Each refusal has its reason, so any other message is accepted.
  claim if not format.has_header(bytes) {
    fails Damaged
  } else if format.sender_in(bytes) != @id or format.sequence_in(bytes) > next {
    fails WrongMessage { expected, .. } and expected == MessageId { sender: @id, sequence: next }
  } else if format.sequence_in(bytes) < next {
    succeeds
  } else if format.dimension_in(bytes) != @remainder.size {
    fails WrongDimension
  } else if format.entries_in(bytes) is none or next == 1 << 56 {
    fails Damaged
  } else if any i, held in old @remainder { not fits_in_int(held - amount_in(bytes, i)) } {
    fails Overflow
  } else {
    succeeds
  }

  claim never panics
  claim terminates

  opened = wire.open(bytes)
  Header { id, dimension } = opened.header
  if id.sender == @id and id.sequence < @next_sequence { return }
  next_id = MessageId { sender: @id, sequence: @next_sequence }
  if id != next_id { fail WrongMessage { expected: next_id, found: id } }
  if dimension != @remainder.size {
    fail WrongDimension { expected: @remainder.size, found: dimension }
  }

  next_sequence = Size.of(id.sequence + 1) else fail Damaged {}  // `send` never uses the last id.
  opened.contents().subtract_from(edit @remainder)
  @hints.note_catch_up()
  @in_flight[id.sequence] = bytes
  @next_sequence = next_sequence
}

// Returns bytes for `Receiver.reply`, which says whether the two sides fit together.
pub fn Sender.greeting(self) -> List<u8> {
  claim any said: Greeting {
    sealed.holds(result, :greeting, said)
      and said.sender == @id
      and said.next_sequence == @next_sequence
      and every sequence: Size { said.in_flight.has(sequence) == @in_flight.has(sequence) }
  }

  claim never panics
  claim terminates

  in_flight = Set.of(@in_flight.keys().sorted())
  sealed.encode(Greeting { sender: @id, next_sequence: @next_sequence, in_flight }, :greeting)
}

// Returns none if the reply is to another Sender's greeting, or to one from before this Sender's
// newest message. That message may have overtaken the greeting, and made the Sender look behind.
pub fn Sender.answer_in(self, reply: Reply) -> Answer? {
  claim result == reply.answer_for(@id, @next_sequence)
  claim never panics
  claim terminates

  if reply.sender == @id and reply.next_sequence == @next_sequence { reply.answer } else { none }
}
