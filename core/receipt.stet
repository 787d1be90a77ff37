// A receiver's verdict on a message. Inside its frame (frame.stet) are the sender and the sequence
// as LEB128 numbers, and then a byte that's 0 for merged or 1 for rejected.

import ./format
import ./frame { Damaged }
import ./wire { MessageId }

pub type Verdict = merged | rejected

pub data Receipt { id: MessageId, verdict: Verdict }

pub fn Receipt.encode(self) -> List<u8> {
  claim frame.is_sealed(result, :receipt)
  claim frame.inside(result) == wire.id_bytes(@id) + [u8(Int(@verdict))]

  var bytes = frame.start(:receipt)
  wire.put_id(edit bytes, @id)
  bytes.push(u8(Int(@verdict)))
  frame.seal(bytes)
}

pub fn Receipt.decode(bytes: [u8]) -> Receipt fails Damaged {
  // One flipped bit could turn a merge into a rejection, so a wrong checksum is always refused.
  claim frame.is_sealed(bytes, :receipt) or fails Damaged
  claim never panics

  contents = frame.open(bytes, :receipt)
  var at = 0
  id = wire.read_id(contents, edit at)
  [code] = contents[at..] else fail Damaged {}
  Receipt { id, verdict: Verdict.all.get(code) else fail Damaged {} }
}

// A receipt decodes to what was encoded.
pub proof fn reads_back(receipt: Receipt) { claim Receipt.decode(receipt.encode()) == receipt }
