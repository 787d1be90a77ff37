# Reviews

## 2027-01-08, of commit 71f1f5b

Two bugs, both in the steps that README.md gives for a coordinator's restart. No single call gave a
wrong answer.

### Bugs
Both start the same way, with dimension 4 and precision 4:
- The coordinator saves its new Receiver.
- Sender 1 adds `[3, -1000, 0, 70]`, sends with a limit of 16, and logs the message, which holds
  `[0, -960, 0, 64]`. It's merged, and the worker settles the receipt.
- The coordinator restarts from its save. It has no logged rejections to repeat.

**1. A rejection soon after a coordinator's restart loses a message, and the greeting says `in_step`.**
- **Input:** Before the worker's greeting arrives, the network repeats the message. The coordinator
  finds it late, and calls `reject(id_of(bytes))`, as README.md's example does. The worker then greets,
  and sends until nothing is held. README.md asks for greetings after a restart, but doesn't say that
  rejections have to wait for them.
- **Right answer:** A total of `[3, -1000, 0, 70]`, by SPEC.md's sum and NOTES.md's rule 1, or at least
  a greeting that warns of the loss.
- **What it did:** The greeting gets `in_step`. The total ends as `[3, -40, 0, 6]`, with nothing held or
  in flight. Settling the rejection returns nothing, and merging the worker's log adds nothing.

**2. README.md's rule for trimming a worker's log can drop a message that's still needed.**
- **Input:** The worker saves after settling. The restarted coordinator saves before that worker has
  greeted it, since it "saves when it starts, and then as often as it can afford to". Both sides have now
  "stored a save that was made after it was settled", so the worker drops the message from its log. It
  then greets, and sends until nothing is held.
- **Right answer:** A total of `[3, -1000, 0, 70]`, for the same reason. Each step was as README.md says.
- **What it did:** The total ends as `[3, -40, 0, 6]`, with nothing held or in flight. Every greeting
  gets `receiver_behind`, so there's a warning, but nothing is left to recover from.

### For the owner to decide
README.md or NOTES.md names each of these gaps. Each was tried, and could hurt a user.
- **`take_average` doesn't clear the Receiver, as its ticket asks** (NOTES.md's open question). If the
  number of workers drops, what was left over is magnified. A total of `[999, -1999]` gives `[0, -1]` for
  1,000 workers. With nothing more merged, the average for 1 worker is then `[999, -999]`. The ticket would
  give `[0, 0]`, and the first round's exact average was short by less than 1.
- **A receipt from before a coordinator's restart has to be dropped, but has the same bytes as a new
  one.** If the network delays a `merged` receipt until after an `in_step` greeting, and the resend is lost,
  the worker forgets a message that the Receiver lacks. Only another greeting shows it.
- **A rejection that wasn't logged counts twice** once the restored Receiver merges the worker's log.
  `[3, -1000, 0, 70]` is delivered as `[3, -1960, 0, 134]`, and the greeting gets `in_step`.
- **A reused id, or a restored Sender that sends before catching up, loses changes.** A greeting gets
  `sender_behind` only until the Sender has passed the old numbers. A second Sender 1 sent `[5, 6]`, which
  got a `merged` receipt and never arrived, and its greeting then got `in_step`.

### What was tried, and was right
- About 29,000 messages against core/plain.tests, byte for byte: layered ties, near ties, strides and
  clusters, up to 330,000 coordinates, every precision, and limits from 10 bytes, with rejections, copies
  and restores. `needed` was exact whenever a limit was refused.
- 20 shapes on 131,072 and on ten million coordinates, with limits from 46 to 2^56. The sums were exact,
  the slowest `add`, `send` and `merge` together took 1.2 s, and saves took up to 8 bytes a coordinate.
- Averages of both ends of the range, for seven numbers of workers from 1 to 2^63 - 1.
- A million messages in flight, saved, settled in reverse and caught up on, half a million senders with
  regularly spaced ids, and a save cut short at each byte.
- Releases of two new importers: one under `must only panic explicitly`, and one whose four tasks share
  a Receiver and deliver each message twice.

## 2027-01-08, a second review, of commit c054d2c

Two more bugs, both in what README.md says to do with a greeting's answer. Neither needs a coordinator
that goes back to an older save. The first review's two bugs are still open.

### Bugs
In both, the dimension is 4, and Sender 1 has precision 4, adds `[3, -1000, 0, 70]`, and sends with a
limit of 16. It logs each message, and the first holds `[0, -960, 0, 64]`.

**1. A message that never left counts twice after its worker restarts, and the greeting says `in_step`.**
- **Input:** The link is down, so the first message never leaves. The worker makes up its rejection, as
  README.md allows, and saves. It restarts before it can have the Receiver `reject` that id, which
  README.md doesn't ask it to store, and which `unsettled` no longer lists. It restores, catches up and
  greets, and gets `receiver_behind`. As the table says, the coordinator merges the worker's log. The
  worker greets again, and sends until nothing is held.
- **Right answer:** A total of `[3, -1000, 0, 70]`, by SPEC.md's sum. NOTES.md's rule 3 says that a
  message is never both merged and returned to the remainder.
- **What it did:** The second greeting gets `in_step`. The total ends as `[3, -1960, 0, 134]`, with nothing
  held or in flight. Without the restart, and with the `reject`, the total is right.

**2. A greeting that's overtaken by a message gets `sender_behind`, which tells a sound worker to give up
its Sender.**
- **Input:** The coordinator restarts from a save that's up to date. The worker greets it, and goes on to
  send its first message. README.md doesn't say that it has to wait for the answer. The message arrives
  first, and is merged and settled. Then the greeting arrives.
- **Right answer:** `in_step`, or at least steps that lose nothing. Neither side has forgotten anything, and
  README.md calls it proved that "a greeting gets `in_step` throughout". By its table, `sender_behind` means
  a merged message "that this Sender hasn't made", and this Sender made it.
- **What it did:** The answer is `sender_behind`, and catching up changes nothing. The table says that with
  no more log "the id is spent, so start a Sender with a new one". Doing so ends with `in_step` and a total
  of `[0, -960, 0, 64]`, so `[3, -40, 0, 6]` is lost. A worker that greets a second time before it gives up
  gets `in_step`, and loses nothing.

### For the owner to decide
Each of these was tried, and could hurt a user.
- **Rounds that are replayed after a coordinator's restart are averaged as one.** Two workers send `[1000]`
  each, averaged for 2. Then one sends `[1000]`, averaged for 1, and the model is 2000. If the coordinator
  goes back to its first save and model between those rounds, and merges the logs as README.md says, the
  model is 3000. The sum still balances, but the first step is doubled, with no warning.
- **A greeting or an answer doesn't say when it was made.** A late copy of a worker's first greeting got
  `in_step` from a restored Receiver that lacked a settled message, where a new one got `receiver_behind`.
  Carrying on delivered `[3, -40, 0, 6]` of `[3, -1000, 0, 70]`.
- **README.md doesn't say what to do with the remainder of a Sender whose id is spent.** Take a worker that
  saved before its first message was sent and merged, and then lost its log. Starting empty delivers
  `[0, -960, 0, 64]`, and adding the old remainder to the new Sender delivers `[3, -1960, 0, 134]`.
- **`take_average` is slower than a caller's loop that divides by a constant,** though its ticket says that
  it shouldn't be slower. README.md says about twice. For 3 workers it took 0.34 ms against 0.16 on 100,000
  coordinates, and 48 ms against 17 on ten million with one core.

### What was tried, and was right
- Long runs, in which sending shapes the remainder: 11 kinds of update, such as constant steps, signs
  alone and steps that cancel, for up to 1,000 rounds or ten million coordinates, with rejections and
  changing limits. The sums were exact, and no round took over 1.7 s. On 1.2 million coordinates, the
  messages had the same digests on 1, 3 and 4 cores.
- Larger vectors. Ties and near ties on 100 million coordinates took about ten times as long as on ten
  million. On 545 million, a save of 4.4 GB was restored, and sent the same bytes, with the largest first.
- Three million messages, saves, greetings and answers that were changed and sealed again, and 2 MB of
  nesting or of huge counts, through a built program. Nothing panicked, and none took 2 ms.
- The release of a coordinator that's a TCP server and stores `MessageId`s in a type of its own. Six
  connections at once each delivered the same 200 messages, among cut copies, averages and restores. The
  averages and what was left over added up to what was sent.
- A save's memory. It peaks at 16 or 17 more bytes a coordinate, so README.md's "about 12" only holds if the
  save's own bytes aren't counted.
