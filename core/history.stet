// The verdicts that a receiver has given on one sender's messages.

import bytes { Bytes }
import ./receipt { Verdict }

// A sequence, or the number after the last one.
type Mark = Int where 0 <= it <= (1 << 56) + 1

// Every message before `first_open` has a verdict, which is `merged` unless it's listed. So memory
// is only needed for rejections, and for messages that came ahead of one that's still missing.
pub type History { first_open: Mark, listed: Map<Size, Verdict> }

pub History is Bytes

pub fn History.new() -> History {
  claim every sequence: Size { result.verdict(sequence) is none }

  History { first_open: 0, listed: Map() }
}

pub fn History.verdict(self, sequence: Size) -> Verdict? {
  if @listed.get(sequence) is some(verdict) { return verdict }
  if sequence < @first_open { :merged } else { none }
}

pub fn History.record(edit self, sequence: Size, verdict: Verdict) {
  claim @verdict(sequence) == verdict
  claim every other: Size {
    other == sequence or @verdict(other) == (old self).verdict(other)
  }

  @listed[sequence] = verdict
  while Size.of(@first_open) is some(next) and @listed.get(next) is some(first) {
    decreases (1 << 56) + 1 - @first_open

    if first is :merged { _ = @listed.swap_remove(next) }
    @first_open = next + 1
  }
}

// Whether this message, or a later one, has been merged.
pub fn History.has_merged_from(self, first: Size) -> Bool {
  claim result == any sequence: Size { sequence >= first and @verdict(sequence) is some(:merged) }

  if @listed.any((sequence, verdict) => sequence >= first and verdict is :merged) { return true }

  // However long the range, this only gets past the messages that are listed.
  for sequence in first..@first_open {
    if @verdict(sequence) is some(:merged) { return true }
  }

  false
}

// Whether a message before `end` has no verdict, apart from those that are excused.
pub fn History.has_gap_before(self, end: Size, excused: Set<Size>) -> Bool {
  claim result
    == any sequence in 0..end { @verdict(sequence) is none and not excused.has(sequence) }

  // However long the range, this only gets past the messages that are listed or excused.
  for sequence in @first_open..end {
    if @verdict(sequence) is none and not excused.has(sequence) { return true }
  }

  false
}
