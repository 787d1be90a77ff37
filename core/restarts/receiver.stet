// How a Receiver is saved and restored, and answers a greeting.

part of receiver

// Returns its state as bytes, for the caller to store.
pub fn Receiver.save(self) -> List<u8> {
  claim any state: SavedReceiver {
    sealed.holds(result, :receiver_save, state) and @is_saved_as(state)
  }

  claim never panics
  claim terminates

  sealed.encode(SavedReceiver { total: Packed(@total), histories: @histories }, :receiver_save)
}

// Returns the Receiver that was saved. The old one mustn't be used again.
pub fn Receiver.restore(bytes: [u8], dimension: Size) -> Receiver fails Damaged | WrongDimension {
  claim frame.is_sealed(bytes, :receiver_save) or fails Damaged
  claim every state: SavedReceiver {
    if sealed.holds(bytes, :receiver_save, state) {
      if state.total.dimension != dimension {
        fails WrongDimension
      } else if state.total.is_whole() {
        succeeds and result.is_saved_as(state)
      } else {
        fails Damaged
      }
    }
  }

  claim if succeeds { result.total.size == dimension }
  claim never panics
  claim terminates

  saved = sealed.decode<SavedReceiver>(bytes, :receiver_save)
  prove every state: SavedReceiver {
    if sealed.holds(bytes, :receiver_save, state) { saved.total == state.total }
  }

  Receiver {
    total: saves.unpack(saved.total, dimension),
    histories: saved.histories,
    is_fresh: false,
  }
}

spec fn Receiver.is_saved_as(self, saved: SavedReceiver) -> Bool {
  saved.total.holds(@total) and every id: MessageId { saved.verdict(id) == @verdict(id) }
}

// A save is always accepted, and gives back all of the state. With another dimension, it's refused.
pub proof fn Receiver.is_restored(self, other: Size) {
  require other != @total.size

  claim Receiver.restore(@save(), @total.size).has_state_of(self)
  claim Receiver.restore(@save(), other) fails WrongDimension
}

pub spec fn Receiver.has_state_of(self, other: Receiver) -> Bool {
  @total == other.total and every id: MessageId { @verdict(id) == other.verdict(id) }
}

// Reads a Sender's greeting, and says whether either side has forgotten something.
pub fn Receiver.reply(self, bytes: [u8]) -> Reply fails Damaged {
  claim frame.is_sealed(bytes, :greeting) or fails Damaged
  claim every sent: Greeting {
    if sealed.holds(bytes, :greeting, sent) {
      succeeds
        and result.sender == sent.sender
        and result.next_sequence == sent.next_sequence
        and result.answer == @answer_to(sent)
    }
  }

  claim never panics
  claim terminates

  said = sealed.decode<Greeting>(bytes, :greeting)
  prove every sent: Greeting {
    if sealed.holds(bytes, :greeting, sent) { said == sent }
  }

  unknown = History()
  verdicts = @histories.get(said.sender) else unknown
  prove every sequence: Size {
    verdicts.verdict(sequence) == @verdict(MessageId { sender: said.sender, sequence })
  }

  answer = if verdicts.has_merged_from(said.next_sequence) {
    Answer.sender_behind
  } else if verdicts.has_gap_before(said.next_sequence, said.in_flight) {
    Answer.receiver_behind
  } else {
    Answer.in_step
  }

  Reply { sender: said.sender, next_sequence: said.next_sequence, answer }
}

// The answer alone, which doesn't say which greeting it's for. Across a network, use `reply`.
pub fn Receiver.answer(self, bytes: [u8]) -> Answer fails Damaged {
  claim frame.is_sealed(bytes, :greeting) or fails Damaged
  claim every sent: Greeting {
    if sealed.holds(bytes, :greeting, sent) { succeeds and result == @answer_to(sent) }
  }

  claim never panics
  claim terminates

  @reply(bytes).answer
}

spec fn Receiver.answer_to(self, said: Greeting) -> Answer {
  if @has_merged_beyond(said) { return :sender_behind }
  if @has_forgotten(said) { :receiver_behind } else { :in_step }
}

// Whether it has merged a message that the greeting's Sender hasn't made yet.
spec fn Receiver.has_merged_beyond(self, said: Greeting) -> Bool {
  any sequence: Size {
    sequence >= said.next_sequence
      and @verdict(MessageId { sender: said.sender, sequence }) is some(:merged)
  }
}

// Whether it has no verdict on a message that the greeting's Sender has settled.
spec fn Receiver.has_forgotten(self, said: Greeting) -> Bool {
  any sequence: Size {
    sequence < said.next_sequence
      and not said.in_flight.has(sequence)
      and @verdict(MessageId { sender: said.sender, sequence }) is none
  }
}
