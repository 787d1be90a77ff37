// What a Sender says of itself, so that its Receiver can tell whether the two fit together, and the
// answer. sealed.stet turns each into bytes.

import bytes as binary { Bytes }
import ./frame { Damaged }
import ./sealed

// The Sender has settled every message before `next_sequence` that isn't in flight.
pub data Greeting { sender: u64, next_sequence: Size, in_flight: Set<Size> }
  where in_flight.all(sequence => sequence < next_sequence)

pub Greeting is Bytes

pub type Answer = sender_behind | receiver_behind | in_step

Answer is Bytes

pub fn Answer.encode(self) -> List<u8> {
  claim never panics
  claim terminates

  sealed.encode(self, :answer)
}

pub fn Answer.decode(bytes: [u8]) -> Answer fails Damaged {
  claim frame.is_sealed(bytes, :answer) or fails Damaged
  claim never panics
  claim terminates

  sealed.decode<Answer>(bytes, :answer)
}

// An answer decodes to what was encoded.
pub proof fn reads_back(answer: Answer) { claim Answer.decode(answer.encode()) == answer }
