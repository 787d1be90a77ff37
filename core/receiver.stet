// The coordinator's side, which holds the total and the verdicts.

import ./divisor { Divisor }
import ./format { amount_in }
import ./frame { Damaged }
import ./greeting { Answer, Greeting, Reply }
import ./history { History }
import ./packed { Packed }
import ./receipt { Receipt, Verdict }
import ./saves { SavedReceiver }
import ./sealed
import ./vector { Overflow, WrongDimension, fits_in_int }
import ./wire { Header, MessageId, id_of }

part restarts/receiver

// Adds up the messages of any number of Senders. It can't be copied, since two copies could give
// one message different verdicts.
pub unique type Receiver {
  pub readonly total: List<Int>,  // The sum of what has been merged and not yet taken.
  histories: Map<u64, History>,

  // Whether the total is still the vector that `new` or `take_total` made. If so, it's all zeros,
  // and its memory hasn't been used yet. This is only here for speed, so false is always safe.
  is_fresh: Bool = true,
}
  claim if @is_fresh {
    every sum in @total { sum == 0 }
  }
  claim every pub method { @total.size == old @total.size }

  // A verdict is final.
  claim every pub method {
    every id: MessageId {
      (old self).verdict(id) is none or @verdict(id) == (old self).verdict(id)
    }
  }

pub fn Receiver.new(dimension: Size) -> Receiver {
  claim result.total.size == dimension and every sum in result.total { sum == 0 }
  claim every id: MessageId { result.verdict(id) is none }

  Receiver { total: List.filled(dimension, 0), histories: Map() }
}

// Adds a message to the total, unless it already has a verdict, and returns the receipt for its
// Sender. If this fails, the message gets no verdict, so it can still be merged or rejected.
pub fn Receiver.merge(edit self, bytes: [u8]) -> Receipt fails Damaged | WrongDimension | Overflow {
  claim if succeeds {
    result.id == id_of(bytes)
      and result.verdict == ((old self).verdict(result.id) else :merged)
      and @verdict(result.id) == result.verdict
  }

  claim if succeeds and (old self).verdict(result.id) is none {
    every i, sum in @total { sum == (old @total)[i] + amount_in(bytes, i) }
  }

  claim if succeeds and (old self).verdict(result.id) is not none { @total == old @total }
  claim if fails { @total == old @total }

  // Each refusal has its reason, so any other message is accepted.
  claim if not format.has_header(bytes) {
    fails Damaged
  } else if (old self).verdict(id_of(bytes)) is not none {
    succeeds
  } else if format.dimension_in(bytes) != old @total.size {
    fails WrongDimension
  } else if format.entries_in(bytes) is none {
    fails Damaged
  } else if any i, sum in old @total { not fits_in_int(sum + amount_in(bytes, i)) } {
    fails Overflow
  } else {
    succeeds
  }

  claim every id: MessageId {
    (succeeds and id == result.id) or @verdict(id) == (old self).verdict(id)
  }

  // No bytes can crash a receiver, or hang it.
  claim never panics
  claim terminates

  opened = wire.open(bytes)
  Header { id, dimension } = opened.header
  if @verdict(id) is some(verdict) { return Receipt { id, verdict } }
  if dimension != @total.size {
    fail WrongDimension { expected: @total.size, found: dimension }
  }

  found = opened.contents()
  if @is_fresh { prepare_pages(edit @total, found.positions.offsets.size) }
  @is_fresh = false
  found.add_to(edit @total)
  @histories.get_or_insert(id.sender, History()).record(id.sequence, :merged)
  Receipt { id, verdict: :merged }
}

// `touch_pages` halves the page faults of a fresh total, but pays for every page. That's
// only worth it if the message has at least as many entries as there are pages. A smaller one
// leaves many pages alone, and those cost no time or memory.
inline fn prepare_pages(edit zeros: [Int], entry_count: Size) {
  if entry_count >= zeros.size / vector.page_length { vector.touch_pages(edit zeros) }
}

// Refuses a message for good, whether or not it has arrived, so that its Sender can take it back.
// If it has already been merged, it's too late, and the receipt says so.
pub fn Receiver.reject(edit self, id: MessageId) -> Receipt {
  claim result.id == id and result.verdict == ((old self).verdict(id) else :rejected)
  claim @verdict(id) == result.verdict and @total == old @total
  claim every other: MessageId { other == id or @verdict(other) == (old self).verdict(other) }
  claim never panics

  if @verdict(id) is some(verdict) { return Receipt { id, verdict } }
  @histories.get_or_insert(id.sender, History()).record(id.sequence, :rejected)
  Receipt { id, verdict: :rejected }
}

// Returns none for a message that hasn't been merged or rejected.
pub fn Receiver.verdict(self, id: MessageId) -> Verdict? {
  (try @histories.get(id.sender)).verdict(id.sequence)
}

// Returns the total, and starts it again from zero. The verdicts are kept.
pub fn Receiver.take_total(edit self) -> List<Int> {
  claim result == old @total
  claim every sum in @total { sum == 0 }
  claim every id: MessageId { @verdict(id) == (old self).verdict(id) }

  @is_fresh = true
  replace(edit @total, List.filled(@total.size, 0))
}

// Returns the total divided by the number of workers, rounded toward zero. What the division leaves
// over stays in the total for the next round, so that it isn't lost. The verdicts are kept.
pub fn Receiver.take_average(edit self, workers: Int) -> List<Int> {
  require workers >= 1

  claim result.size == @total.size and every i, sum in old @total { result[i] == sum / workers }

  // Nothing is lost or invented, and less than one for each worker has to wait.
  claim every i, sum in old @total { result[i] * workers + @total[i] == sum }
  claim every left in @total { -workers < left < workers }

  // For one worker, it's the same as `take_total`.
  claim if workers == 1 {
    result == old @total and every sum in @total { sum == 0 }
  }

  claim every id: MessageId { @verdict(id) == (old self).verdict(id) }
  claim never panics
  claim terminates

  // Zeros are their own average, and leave nothing over.
  if workers == 1 or @is_fresh { return @take_total() }
  vector.divide(edit @total, Divisor(workers))
}
