// A value in Stet's binary format (`stet doc BYTES.binary`), inside a frame (frame.stet).

import bytes as binary { Anywhere, Bytes }
import ./frame { Damaged, Kind }

pub spec fn holds<T: Bytes<Anywhere>>(bytes: [u8], kind: Kind, value: T) -> Bool {
  frame.is_sealed(bytes, kind) and binary.spells(frame.inside(bytes), value)
}

pub fn encode<T: Bytes<Anywhere>>(value: T, kind: Kind) -> List<u8> {
  claim holds(result, kind, value)

  var bytes = frame.start(kind)
  binary.encode_to(value, edit bytes)
  frame.seal(bytes)
}

pub fn decode<T: Bytes<Anywhere>>(bytes: [u8], kind: Kind) -> T fails Damaged {
  claim frame.is_sealed(bytes, kind) or fails Damaged
  claim every value: T {
    if holds(bytes, kind, value) { succeeds and binary.is_copy(some(result), value) }
  }

  binary.try_decode<T>(frame.open(bytes, kind)) else fail Damaged {}
}
