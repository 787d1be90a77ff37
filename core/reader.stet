// Reads fields of bits, each with its lowest bit first. Unlike cursor/low_bits, it lets a claim
// name the bytes that are being read, and say what a unary code's value is.

import cursor/low_bits { bit_at, number_at }
import ./format { zeros_at }
import ./frame { Damaged }

// How many of a loaded word's bits can be relied on, wherever in a byte it starts.
pub const max_peek_width = 57

pub data Reader { bytes: [u8], position: Size = 0 } where position <= 8 * bytes.size

pub inline fn Reader.remaining(self) -> Int { 8 * @bytes.size - @position }

pub inline fn Reader.skip(edit self, count: Int) fails Damaged {
  require count >= 0

  claim succeeds == (count <= (old self).remaining())
  claim @bytes == old @bytes and if succeeds { @position == old @position + count }

  if count > @remaining() { fail Damaged {} }
  @position += count
}

pub inline fn Reader.unsigned(edit self, width: Int) -> Int fails Damaged {
  require 0 <= width <= max_peek_width

  claim succeeds == (width <= (old self).remaining())
  claim @bytes == old @bytes
  claim if succeeds {
    result == number_at(@bytes, old @position, width)
      and 0 <= result < 1 << width
      and @position == old @position + width
  }

  field = field_at(@bytes, @position, width)
  @skip(width)
  Int(field)
}

// Returns the number of zeros before the next one, and moves past that one.
pub fn Reader.unary(edit self) -> Size fails Damaged {
  spec zeros = zeros_at(old @bytes, old @position)

  claim succeeds == (zeros < (old self).remaining())
  claim @bytes == old @bytes
  claim if succeeds { result == zeros and @position == old @position + zeros + 1 }
  claim never panics

  start = @position
  loop {
    decreases @remaining()

    word = low_bits.peek_at(@bytes, @position)
    more = word.trailing_zeros()
    proof peeked_word_matches(@bytes, @position)
    proof trailing_zeros_match(word, @bytes, @position, max_peek_width)
    if more < max_peek_width {
      @skip(more + 1)
      return @position - start - 1
    }

    @skip(max_peek_width)
  }
}

// Returns the number in some bits. Those past the end are zeros.
pub inline fn field_at(bytes: [u8], at: Int, width: Int) -> u64 {
  require at >= 0, 0 <= width <= max_peek_width

  claim result == number_at(bytes, at, width) and result < 1 << width

  proof peeked_word_matches(bytes, at)
  proof low_bits.field_is_number(low_bits.peek_at(bytes, at), bytes, at, 0, width)
  low_bits.peek_at(bytes, at) & ((u64(1) << width) - 1)
}

pub proof fn peeked_word_matches(bytes: [u8], at: Int) {
  require at >= 0

  claim low_bits.word_matches(low_bits.peek_at(bytes, at), bytes, at, 0, max_peek_width)
}

// A word that has `known` of the bits from `at` on shows where their first one is.
pub proof fn trailing_zeros_match(word: u64, bytes: [u8], at: Int, known: Int) {
  require low_bits.word_matches(word, bytes, at, 0, known)

  spec zeros = word.trailing_zeros()

  claim every i in at..at + min(zeros, known) { bit_at(bytes, i) == 0 }
  claim if zeros < known { bit_at(bytes, at + zeros) == 1 }
}
