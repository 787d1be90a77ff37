// The verdicts that a receiver has given on one sender's messages.

import bytes { Bytes }
import ./receipt { Verdict }

// A sequence, or the number after the last one.
type Mark = Int where 0 <= it <= (1 << 56) + 1

// Every message before `first_open` has a verdict, which is `merged` unless it's listed. So memory
// is only needed for rejections, and for messages that came ahead of one that's still missing.
pub type History { first_open: Mark, listed: Map<Size, Verdict> }

pub History is Bytes

pub fn History.new() -> History {
  claim every sequence: Size { result.verdict(sequence) is none }

  History { first_open: 0, listed: Map() }
}

pub fn History.verdict(self, sequence: Size) -> Verdict? {
  if @listed.get(sequence) is some(verdict) { return verdict }
  if sequence < @first_open { :merged } else { none }
}

pub fn History.record(edit self, sequence: Size, verdict: Verdict) {
  claim @verdict(sequence) == verdict
  claim every other: Size {
    other == sequence or @verdict(other) == (old self).verdict(other)
  }

  @listed[sequence] = verdict
  while Size.of(@first_open) is some(next) and @listed.get(next) is some(first) {
    decreases (1 << 56) + 1 - @first_open

    if first is :merged { _ = @listed.swap_remove(next) }
    @first_open = next + 1
  }
}
