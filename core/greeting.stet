// What a Sender says of itself, so that its Receiver can tell whether the two fit together, and the
// answer. sealed.stet turns each into bytes.

import bytes as binary { Bytes }
import ./frame { Damaged }
import ./sealed

// The Sender has settled every message before `next_sequence` that isn't in flight.
pub data Greeting { sender: u64, next_sequence: Size, in_flight: Set<Size> }
  where in_flight.all(sequence => sequence < next_sequence)

pub Greeting is Bytes

pub type Answer = sender_behind | receiver_behind | in_step

Answer is Bytes

pub fn Answer.encode(self) -> List<u8> {
  claim never panics
  claim terminates

  sealed.encode(self, :answer)
}

pub fn Answer.decode(bytes: [u8]) -> Answer fails Damaged {
  claim frame.is_sealed(bytes, :answer) or fails Damaged
  claim never panics
  claim terminates

  sealed.decode<Answer>(bytes, :answer)
}

// An answer decodes to what was encoded.
pub proof fn reads_back(answer: Answer) { claim Answer.decode(answer.encode()) == answer }

// An answer, and what it was true of. A network can hold up a greeting or its reply until the
// Sender has moved on, so the answer can only be read through `Sender.answer_in`.
pub type Reply { internal sender: u64, internal next_sequence: Size, internal answer: Answer }

Reply is Bytes
Reply is Equal

// The answer, if it's for a Sender with this id that has made this many messages.
pub spec fn Reply.answer_for(self, sender: u64, sent_count: Int) -> Answer? {
  if @sender == sender and @next_sequence == sent_count { @answer } else { none }
}

pub fn Reply.encode(self) -> List<u8> {
  claim never panics
  claim terminates

  sealed.encode(self, :reply)
}

pub fn Reply.decode(bytes: [u8]) -> Reply fails Damaged {
  claim frame.is_sealed(bytes, :reply) or fails Damaged
  claim never panics
  claim terminates

  sealed.decode<Reply>(bytes, :reply)
}

// A reply decodes to what was encoded.
pub proof fn Reply.reads_back(self) { claim Reply.decode(@encode()) == self }
