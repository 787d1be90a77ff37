part of format

pub proof fn number_reads_back(number: u64, rest: [u8]) {
  spec bytes = leb128.encoding(Int(number)) + rest

  claim has_number(bytes) and leb128.first(bytes) == number and after_number(bytes) == rest
}

// Each gap code ends later than those before it, and gives a later position.
pub proof fn gaps_rise(body: [u8], at: Int, r: Int, count: Int) {
  claim every j in 0..count + 1 {
    every i in 0..j {
      gaps_span(body, at, r, i) < gaps_span(body, at, r, j)
        and gaps_end(body, at, r, i) < gaps_end(body, at, r, j)
    }
  }

  if count > 0 { gaps_rise(body, at, r, count - 1) }
}

// Gap codes can be read in two goes.
pub proof fn gaps_continue(body: [u8], at: Int, r: Int, done: Int, more: Int) {
  require done >= 0, more >= 0

  spec middle = gaps_end(body, at, r, done)

  claim gaps_end(body, at, r, done + more) == gaps_end(body, middle, r, more)
  claim gaps_span(body, at, r, done + more)
    == gaps_span(body, at, r, done) + gaps_span(body, middle, r, more)

  if more > 0 { gaps_continue(body, at, r, done, more - 1) }
}

pub proof fn zeros_end_at(body: [u8], at: Int, count: Int) {
  require count >= 0, bit_at(body, at + count) == 1
  require every i in at..at + count { bit_at(body, i) == 0 }

  claim zeros_at(body, at) == count
}

// Zeros add nothing to a bitmap.
pub proof fn zeros_add_no_ones(body: [u8], at: Int, from: Int, to: Int) {
  require 0 <= from <= to, every i in at + from..at + to { bit_at(body, i) == 0 }
  decreases to - from

  claim ones_at(body, at, to) == ones_at(body, at, from)

  if from < to { zeros_add_no_ones(body, at, from, to - 1) }
}

pub proof fn ones_only_grow(body: [u8], at: Int, from: Int, to: Int) {
  require 0 <= from <= to
  decreases to - from

  claim ones_at(body, at, from).size <= ones_at(body, at, to).size

  if from < to { ones_only_grow(body, at, from, to - 1) }
}

pub proof fn others_add_nothing(entries: Entries, from: Int, to: Int, position: Int) {
  require 0 <= from <= to <= entries.positions.size
  require every i in from..to { entries.positions[i] != position }
  decreases to - from

  claim entries.amount_of_first(to, position) == entries.amount_of_first(from, position)

  if from < to { others_add_nothing(entries, from, to - 1, position) }
}

// No other entry adds to an entry's coordinate.
pub proof fn entry_is_alone(entries: Entries, index: Int, count: Int) {
  require are_rising(entries.positions, 0, 1 << 56)
  require 0 <= index < entries.positions.size, 0 <= count <= entries.positions.size

  claim entries.amount_of_first(count, entries.positions[index])
    == if index < count { entries.values[index] } else { 0 }
}
