# Reviews

## 2027-01-08, of commit 71f1f5b

Two bugs, both in the steps that README.md gives for a coordinator's restart. No single call gave a
wrong answer.

### Bugs
Both start the same way, with dimension 4 and precision 4:
- The coordinator saves its new Receiver.
- Sender 1 adds `[3, -1000, 0, 70]`, sends with a limit of 16, and logs the message, which holds
  `[0, -960, 0, 64]`. It's merged, and the worker settles the receipt.
- The coordinator restarts from its save. It has no logged rejections to repeat.

**1. A rejection soon after a coordinator's restart loses a message, and the greeting says `in_step`.**
- **Input:** Before the worker's greeting arrives, the network repeats the message. The coordinator
  finds it late, and calls `reject(id_of(bytes))`, as README.md's example does. The worker then greets,
  and sends until nothing is held. README.md asks for greetings after a restart, but doesn't say that
  rejections have to wait for them.
- **Right answer:** A total of `[3, -1000, 0, 70]`, by SPEC.md's sum and NOTES.md's rule 1, or at least
  a greeting that warns of the loss.
- **What it did:** The greeting gets `in_step`. The total ends as `[3, -40, 0, 6]`, with nothing held or
  in flight. Settling the rejection returns nothing, and merging the worker's log adds nothing.

**2. README.md's rule for trimming a worker's log can drop a message that's still needed.**
- **Input:** The worker saves after settling. The restarted coordinator saves before that worker has
  greeted it, since it "saves when it starts, and then as often as it can afford to". Both sides have now
  "stored a save that was made after it was settled", so the worker drops the message from its log. It
  then greets, and sends until nothing is held.
- **Right answer:** A total of `[3, -1000, 0, 70]`, for the same reason. Each step was as README.md says.
- **What it did:** The total ends as `[3, -40, 0, 6]`, with nothing held or in flight. Every greeting
  gets `receiver_behind`, so there's a warning, but nothing is left to recover from.

### For the owner to decide
README.md or NOTES.md names each of these gaps. Each was tried, and could hurt a user.
- **`take_average` doesn't clear the Receiver, as its ticket asks** (NOTES.md's open question). If the
  number of workers drops, what was left over is magnified. A total of `[999, -1999]` gives `[0, -1]` for
  1,000 workers. With nothing more merged, the average for 1 worker is then `[999, -999]`. The ticket would
  give `[0, 0]`, and the first round's exact average was short by less than 1.
- **A receipt from before a coordinator's restart has to be dropped, but has the same bytes as a new
  one.** If the network delays a `merged` receipt until after an `in_step` greeting, and the resend is lost,
  the worker forgets a message that the Receiver lacks. Only another greeting shows it.
- **A rejection that wasn't logged counts twice** once the restored Receiver merges the worker's log.
  `[3, -1000, 0, 70]` is delivered as `[3, -1960, 0, 134]`, and the greeting gets `in_step`.
- **A reused id, or a restored Sender that sends before catching up, loses changes.** A greeting gets
  `sender_behind` only until the Sender has passed the old numbers. A second Sender 1 sent `[5, 6]`, which
  got a `merged` receipt and never arrived, and its greeting then got `in_step`.

### What was tried, and was right
- About 29,000 messages against core/plain.tests, byte for byte: layered ties, near ties, strides and
  clusters, up to 330,000 coordinates, every precision, and limits from 10 bytes, with rejections, copies
  and restores. `needed` was exact whenever a limit was refused.
- 20 shapes on 131,072 and on ten million coordinates, with limits from 46 to 2^56. The sums were exact,
  the slowest `add`, `send` and `merge` together took 1.2 s, and saves took up to 8 bytes a coordinate.
- Averages of both ends of the range, for seven numbers of workers from 1 to 2^63 - 1.
- A million messages in flight, saved, settled in reverse and caught up on, half a million senders with
  regularly spaced ids, and a save cut short at each byte.
- Releases of two new importers: one under `must only panic explicitly`, and one whose four tasks share
  a Receiver and deliver each message twice.
