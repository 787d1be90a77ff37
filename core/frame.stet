// What surrounds everything that's sent or saved: a byte that says what it is, and a checksum at
// the end.

must not panic

import crc

// The bytes are cut short, changed, or not what they were taken for.
pub data Damaged {}

Damaged is Shown {
  fn text(self) -> Text { "the bytes are damaged, or aren't in the expected format" }
}

// A later version of a format has to use a new tag.
pub table Kind  | tag: u8 {
  message       | 'M'
  receipt       | 'R'
  sender_save   | 'S'
  receiver_save | 'T'
  greeting      | 'G'
  answer        | 'A'
  reply         | 'P'
}

// The tag and the checksum take this many bytes.
pub const overhead = 5

// Whether the bytes begin with this kind's tag, and end with the checksum of the rest.
pub spec fn is_sealed(bytes: [u8], kind: Kind) -> Bool {
  bytes.size >= overhead
    and bytes[0] == kind.tag
    and bytes.load_le32(bytes.size - 4) == crc.crc32c_of(0, bytes[..bytes.size - 4])
}

// What's between the tag and the checksum.
pub spec fn inside(bytes: [u8]) -> [u8] {
  if bytes.size < overhead { [] } else { bytes[1..bytes.size - 4] }
}

pub fn start(kind: Kind) -> List<u8> { [kind.tag] }

// Ends what `start` began, by appending its CRC-32C.
pub fn seal(take bytes: List<u8>) -> List<u8> {
  claim result.size == old bytes.size + 4 and result[..result.size - 4] == old bytes
  claim every kind: Kind {
    if (old bytes).first() == kind.tag { is_sealed(result, kind) }
  }

  bytes.put_le32(crc.crc32c(0, bytes))
  bytes
}

// Returns what's between the tag and the checksum.
pub fn open(bytes: [u8], kind: Kind) -> [u8] fails Damaged {
  claim succeeds == is_sealed(bytes, kind)
  claim if succeeds { result == inside(bytes) }

  if bytes.size < overhead or bytes[0] != kind.tag { fail Damaged {} }
  end = bytes.size - 4
  if crc.crc32c(0, bytes[..end]) != bytes.load_le32(end) { fail Damaged {} }
  bytes[1..end]
}
