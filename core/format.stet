// What a message's bytes mean, written as plainly as possible. None of this is built. The code that
// reads and writes messages is proved against it, and wire.stet describes the layout in words.

import leb128

// Whether the bytes start with a LEB128 number.
pub spec fn has_number(bytes: [u8]) -> Bool { leb128.end(bytes, 0) > 0 }

pub spec fn has_size(bytes: [u8]) -> Bool { has_number(bytes) and leb128.first(bytes) <= 1 << 56 }

pub spec fn after_number(bytes: [u8]) -> [u8] { bytes[leb128.end(bytes, 0)..] }

pub proof fn number_reads_back(number: u64, rest: [u8]) {
  spec bytes = leb128.encoding(Int(number)) + rest

  claim has_number(bytes) and leb128.first(bytes) == number and after_number(bytes) == rest

  leb128.reads_back(bytes, number)
}
