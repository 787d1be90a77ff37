// The fallback for a worker that logs only its messages, and not its updates or its receipts. It
// isn't README.md's steps, which are in steps.stet and lose nothing.

part of proved

pub fn Link.save_for_fallback(edit self) {
  claim succeeds

  @saved = Sender.restore(@sender.save(), @receiver.total.size)
  @books = proof_only(Books { ..@books, submitted_at_save: @books.submitted })
  proof sums_add(@messages, @spent(), @merged(), @on_the_way())
}

// The worker restores its last save, however old, and catches up on all of its messages. Just the
// updates since that save are gone.
pub fn Link.fall_back(edit self) {
  claim succeeds or fails Overflow

  @sender = caught_up(@saved, @messages)
  @books = proof_only(Books { ..@books, submitted: @books.submitted_at_save })
  proof sums_add(@messages, @spent(), @merged(), @on_the_way())
  proof rest_is_counted(@messages, @spent(), @saved.sent_count())
}

fn caught_up(saved: Sender, log: [List<u8>]) -> Sender {
  proved require saved.sent_count() <= log.size
  proved require every sequence, bytes in log {
    Header { id: MessageId { sender: saved.id, sequence }, dimension: saved.remainder.size }.is_on(
      bytes
    ) and format.entries_in(bytes) is not none
  }

  claim succeeds or fails Overflow
  claim if succeeds { has_replayed(result, saved, log, log.size) }

  var sender = Sender.restore(saved.save(), saved.remainder.size)
  for k, bytes in log {
    invariant has_replayed(sender, saved, log, max(k, saved.sent_count()))

    sender.catch_up(bytes)
  }

  sender
}

spec fn has_replayed(sender: Sender, saved: Sender, log: [List<u8>], count: Int) -> Bool {
  first = saved.sent_count()
  sender.id == saved.id
    and sender.sent_count() == count
    and sender.remainder.size == saved.remainder.size
    and (every i, held in sender.remainder {
      held == saved.remainder[i] - sum_from(log, first, i, count)
    })
    and every sequence: Size {
      if first <= sequence < min(count, log.size) {
        sender.bytes_in_flight(sequence) == log[sequence]
      } else {
        sender.bytes_in_flight(sequence) == saved.bytes_in_flight(sequence)
      }
    }
}

// What the messages from `first` up to `count` hold for a position.
spec fn sum_from(messages: [List<u8>], first: Int, position: Int, count: Int) -> Int {
  if not max(first, 0) < count <= messages.size { return 0 }
  sum_from(messages, first, position, count - 1) + amount_in(messages[count - 1], position)
}
