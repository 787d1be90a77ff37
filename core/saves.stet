// What a save holds, which is every field but those that are only there for speed. sealed.stet
// turns it into bytes.

import bytes as binary { Bytes }
import ./format
import ./frame { Damaged }
import ./history { History }
import ./packed { Packed }
import ./receipt { Verdict }
import ./rounding { Precision }
import ./vector { WrongDimension }
import ./wire { Header, MessageId }

pub data SavedSender {
  id: u64,
  precision: Precision,
  remainder: Packed,
  next_sequence: Size,
  in_flight: Map<Size, List<u8>>,
}

pub SavedSender is Bytes

// Whether each message in flight can be read, and is one that this Sender could have made.
pub spec fn SavedSender.owns_messages(self) -> Bool {
  every sequence, bytes in @in_flight {
    sequence < @next_sequence
      and @header_of(sequence).is_on(bytes)
      and format.entries_in(bytes) is not none
  }
}

pub fn SavedSender.check_messages(self) fails Damaged {
  claim succeeds == @owns_messages()

  for sequence, bytes in @in_flight {
    opened = wire.open(bytes)
    if sequence >= @next_sequence or opened.header != @header_of(sequence) { fail Damaged {} }
    _ = opened.contents()
  }
}

fn SavedSender.header_of(self, sequence: Size) -> Header {
  Header { id: MessageId { sender: @id, sequence }, dimension: @remainder.dimension }
}

pub data SavedReceiver { total: Packed, histories: Map<u64, History> }

pub SavedReceiver is Bytes

pub spec fn SavedReceiver.verdict(self, id: MessageId) -> Verdict? {
  (try @histories.get(id.sender)).verdict(id.sequence)
}

// Returns a saved vector, unless it has another dimension.
pub fn unpack(saved: Packed, dimension: Size) -> List<Int> fails Damaged | WrongDimension {
  if saved.dimension != dimension {
    fail WrongDimension { expected: dimension, found: saved.dimension }
  }

  saved.unpack()
}
