# Sparse Updates With Carried Error

`sparse` is a Stet package for workers that send long vectors of updates to a coordinator, as they do
when they fit a regression together. It sends only the largest changes, coarsely rounded and within a
byte limit, and carries everything else forward. So a small change is delayed, but never lost:

> **For every coordinate, delivered + in flight + held = submitted, exactly.**

What a worker submits is *held* in its remainder until it's sent. It's then *in flight* until the
coordinator merges it, and it's *delivered*, or rejects it, and it goes back to the remainder. No unsent
entry is larger in magnitude than one that was chosen for the same message, and a message that arrives
twice is counted once. The package only makes bytes and reads them, so the network and the disk are yours.

Start with the [example](#example) and the [calls](#calls). Later sections cover [restarts](#restarts),
[speed and memory](#speed-and-memory), [what's proved](#whats-proved) and
[what's only tested](#whats-only-tested).

## Example
Add the package to your program with `stet add PATH/TO/THIS/FOLDER local/sparse`. Your `stet release`
needs nothing more. Each worker has a `Sender`, and the coordinator has one `Receiver` for them all.

```stet
import local/sparse { Receipt, Receiver, Sender }

fn main() {
  var sender = Sender.new(id: 1, dimension: 4), receiver = Receiver.new(dimension: 4)
  sender.add([3, -1000, 0, 70])

  while sender.send(byte_limit: 16) is some(message) {
    reply = receiver.merge(message.bytes).encode()  // The message crosses your network,
    sender.settle(Receipt.decode(reply))  // and its receipt comes back.
    Console.print("delivered {receiver.total}, held {sender.remainder}")
  }
}
```
```text
delivered [0, -960, 0, 64], held [3, -40, 0, 6]
delivered [0, -1000, 0, 70], held [3, 0, 0, 0]
delivered [3, -1000, 0, 70], held [0, 0, 0, 0]
```

Values are 64-bit fixed-point numbers, at any scale that you choose. An update has to be dense, with a
value for every coordinate. Getting the model back to the workers is your job.

demo/main.stet fits a regression across four workers on a fiftieth of the bytes, counting only the way to
the coordinator. To run it, type `stet build demo/main.stet -o tmp/demo && tmp/demo`.

The network may lose, repeat, reorder or damage messages and receipts. You have to do three things:
- **Give each new Sender an id that has never been used,** and send all of its messages to one Receiver.
  With a reused id, new messages look like copies of old ones, so their receipts say `merged` and their
  changes are lost. Only a greeting checks for that. The example's `id: 1` is safe because its two sides
  start and end together.
- **If no receipt comes, resend the message. Never make up a receipt,** even for a message that never
  left, since only the Receiver can keep a rejected message from being merged too.
- **Authenticate your peers, if you need to.** The checksum only catches accidents.

## Calls

| Call | What it does |
|-|-|
| `Sender.new(id, dimension, precision = 4)` | Starts a worker. `precision` is the significant bits sent of each value, from 1 to 16. |
| `sender.add(update)` | Adds an update to `sender.remainder`. |
| `sender.send(byte_limit)` | Puts as many of the largest entries as fit in a message, or returns none if nothing is held. A limit of 46 always fits one. |
| `sender.settle(receipt)` | Forgets a merged message, or returns a rejected one to the remainder. |
| `sender.unsettled()`, `sender.resend(id)` | List the messages in flight, and give one's bytes again. |
| `receiver.merge(bytes)` | Adds a message to `receiver.total`, once, and returns its receipt. |
| `receiver.reject(id)` | Refuses a message for good, unless it's already merged, and returns its receipt. `sparse.id_of(bytes)` reads an id. |
| `receiver.verdict(id)` | Says whether a message was merged, rejected or neither. |
| `receiver.take_total()` | Returns the total, and starts it again from zero. |
| `receiver.take_average(workers)` | Returns the total divided by `workers`, rounded toward zero, and leaves only what's left over in the total. `workers` is any number from 1 up, and a lower one panics. |
| `sender.save()`, `receiver.save()` | Give the state as bytes, for you to store. |
| `Sender.restore(bytes, dimension)`, `Receiver.restore(bytes, dimension)` | Carry on from a save. |
| `sender.catch_up(bytes)` | Takes the next logged message out of the remainder, and puts it in flight. An earlier one does nothing. |
| `sender.greeting()`, `receiver.reply(bytes)` | Ask whether the two sides fit together, and reply. A `Reply` has `encode` and `decode`, as a `Receipt` does. |
| `sender.answer_in(reply)` | Gives a reply's `Answer`, or none if it's out of date or for another Sender. |
| `receiver.answer(bytes)` | Gives the `Answer` alone, for a greeting that can't have been delayed. It has `encode` and `decode` too, but a late one looks like a new one, so across a network use `reply`. |

A call can fail with `WrongDimension`, `Overflow`, `LimitTooSmall`, `Damaged`, `NeverSent` or
`WrongMessage`, and then changes nothing. If a call refuses something that arrived, treat it as lost.

An average loses nothing either. For 4 workers, a total of `[8, -7, 3]` gives `[2, -1, 0]`, and
`[0, -3, 3]` stays in the total. The next average divides that by its own number of workers, even if
that's far smaller. You can use `take_total` in any round to clear it all.

## Restarts
Each side keeps a save and a log of its own, and recovers from those alone. Neither has to know when the
other saves or restarts. Recovering writes nothing, so if it's cut short, just begin it again.
demo/restart.stet is a short program that follows these steps, and demo/steps.stet has them in full.

**The coordinator**
1. **Save** when you first start, and then at any time. Store the save, your model and a new, empty log
   in one write, such as a file that you rename into place. Then drop the old save and its log.
2. **Log** each `merge` (the message's bytes), `reject`, `take_total` and `take_average`, unless it failed.
3. **Let nothing leave until the save and the log are on disk,** not even a second copy's receipt. One
   sync can cover many receipts.
4. **After a restart,** restore the save and the model, and repeat the log's calls in order. Then carry on.

**A worker**
1. **Save** when you first start, and then at any time. Store the save and a new, empty log in one write.
   Then drop the old save and its log.
2. **Log** each `add`, `send` (the message's bytes) and `settle`, unless it failed. In place of an update,
   you can log whatever lets you work it out again exactly.
3. **Let nothing leave until the save and the log are on disk.**
4. **After a restart,** restore the save, and repeat the log's calls in order, with `catch_up` for `send`.
5. **When you start or restart, greet** until `answer_in` gives an answer, and send no message unless
   it's `in_step`. Then resend whatever is in flight until its receipt comes.

So a verdict that a worker has heard is never forgotten. The coordinator can reject a late message at any
time, and a receipt is true however late it comes.

**The price is disk writes on both sides.** The coordinator writes each message to its log. A worker
writes each of its messages too, and unless it can work an update out again, it writes the whole of each
update. That's 80 MB for ten million coordinates.

**The fallback** is for a worker to log only its messages, and to catch up on them all after a restart.
It then loses the updates since its save, and later messages take back what was sent of those. Its
`catch_up` can also fail with `Overflow`.

### Greetings
A worker may also greet at any other time. If both sides have followed the steps, the answer is always
`in_step`. Any other answer means that something is wrong which the steps can't mend, so stop sending.

| Answer | What it means | Why |
|-|-|-|
| `sender_behind` | The Receiver has merged a message under this id that this Sender hasn't made. | The id was used before, or the worker has lost some of what it stored. |
| `receiver_behind` | The Sender has settled a message on which this Receiver has no verdict. | The coordinator has lost some of what it stored, or a receipt was made up. |
| `in_step` | Neither of those. | |

### The limits that remain
- **The disks have to keep what they were given.** A crash may cut off the end of a log that wasn't on
  disk yet, so drop an entry that's incomplete. But if a side loses more, or goes back to a backup,
  changes can be lost or counted twice. Don't try to mend that by merging a worker's messages again,
  since it may have taken some back.
- **An update only counts as submitted once its log entry is on disk.**
- **A greeting doesn't catch every such loss, or every reused id.** It compares numbers and not contents,
  and a late `in_step` may be from before the loss. If a new Sender gets `sender_behind`, add its
  remainder to one with a new id. A restored Sender's remainder may include what's already delivered.
- **A save without its log only holds what came before it.** To move a coordinator that doesn't log its
  merges onto these steps, stop it straight after a save, made when every worker is in step.
- **What a worker holds or has in flight waits for that worker,** for good if it never comes back.
- **Never use a Sender or a Receiver beside one that's restored from it.**

## Speed and memory
On four cores of an AMD EPYC, with ten million coordinates of noise and a limit of 160,000 bytes, `add`
takes about 3 ms, and `send` and `merge` take under 1 ms each. `catch_up` takes about 7 ms, `save` up to
0.2 s and `restore` about 0.1 s. The time is linear for any input, but near ties can make a large `send`
take a second, and a vector that's built to mislead the search can take several. bench/README.md has more
timings, and says how to repeat them.

- A vector of more than 131,072 coordinates is shared among the cores, which `STET_CORES` limits. The
  answers are the same on any number of them.
- A Sender or a Receiver takes 8 bytes a coordinate. A message takes its own bytes until it's settled.
- A save takes at most a little over 8 bytes a coordinate, and almost nothing for a run of zeros, plus the
  messages in flight or the verdicts that take memory. While `save` or `restore` runs, it can take more
  memory: about 12 more bytes a coordinate were measured for 24-bit values, and 16 for 64-bit ones.
- A reply takes under 50 bytes. So does a greeting, plus at most 9 for each message in flight.

## What's proved
The proofs are about the real, tuned code. What a message "holds" is defined by core/format.stet, a plain
reading of its bytes.

**From end to end** (proved.stet), on a network that loses, repeats, reorders or damages anything, and with
other Senders' messages arriving in between:
- The sum at the top of this page holds after every call, even one that fails. A merged message counts as
  delivered even while its receipt is on the way, and an average counts once for each of its workers.
- It still holds when either side restarts from a save of any age and its whole log. Repeating the log
  never fails, and gives back the same remainder, messages in flight, total, verdicts and averages.
- After the fallback, it holds of what was submitted before the save and since the restart. That recovery
  can only fail by overflow.
- Once a worker has caught up, a late or repeated greeting or reply never raises a false alarm, and a
  greeting that's answered at once gets `in_step`.
- If you only keep sending, with a limit of 46 or more, the remainder reaches zero.

**Of each call** (core/sender.stet, core/receiver.stet and core/restarts/ have the exact words):
- `add` adds exactly the update. `merge` adds exactly what a new message holds, `settle` returns exactly
  what a rejected one holds, and `catch_up` subtracts exactly what the next one holds. Each counts a message
  once, and only fails for damage, a wrong id or length, or an overflow.
- `send` takes from the remainder exactly what its message holds, which is some of the largest entries,
  rounded. The message is within its limit, and holds something. `send` returns none only if nothing is
  held, and never fails with a limit of 46 or more.
- Rounding keeps a value's sign, never overshoots, and leaves behind at most one part in
  2^(precision - 1). Each section of a message is written in the shortest of its codings.
- `resend` gives the same bytes again, and `unsettled` lists just the ids in flight.
- A verdict never changes, so no message is merged twice, or after it's been rejected.
- `take_average` rounds toward zero and leaves exactly the rest. For one worker, it's `take_total`.
- Restoring gives back a Sender's id, precision, remainder, next number and messages in flight, or a
  Receiver's total and verdicts. Another dimension is refused, and so is a save whose messages in flight
  are unreadable or aren't its own.
- A greeting gets the first answer in the table that applies. `answer_in` only gives it to a Sender with
  the same id that has made as many messages.
- A receipt, a reply or an answer decodes to what was encoded. Those, a save and a greeting are refused if
  their checksum or their kind is wrong.
- A call that fails leaves the remainder, the total, the messages in flight and the verdicts alone.
- No call that reads bytes can panic, and nor can `add`, `send`, `settle`, `reject`, `save`, `greeting` or
  an average for 1 or more workers. All of those but `reject`, `id_of` and `Receipt.decode` are also proved
  to end. The one exception is that after 2^56 messages, `send` panics before it changes anything.

**Where the proofs stop.** They have no disk, so they take a log to hold every call since its save. The sum
assumes that damage spoils the checksum, that no other Sender has the same id, and that every receipt comes
from the one Receiver. Nothing covers running out of memory, and the claims of Stet's own libraries are
taken as given.

**In your program,** a release takes these proofs as given, unless a claim of yours or
`must only panic explicitly` relies on one. It then proves what it needs again, which can take about two
minutes the first time. Stet won't release most of the calls under `must not panic`, or `send` under
`must terminate`. Write `claim never panics` or `claim terminates` on your own function instead, as
importers/claims.stet does.

## What's only tested
- Tests show that the steps for restarts work as a whole, including when to sync. tests/faults.tests runs
  them through drawn mixes of bad traffic, overflows, and crashes that lose the end of a log. Its disk is
  simulated, and writes a save whole or not at all.
- Tests show that a message is as full as it can be, that a tie goes to the lower position, and that the
  bytes are laid out as core/wire.stet says. They compare messages with those of a plain version that
  sorts. The proofs would allow a message of just the largest entry.
- Tests show that a restored Sender or Receiver answers later calls with the very same bytes, though a save
  leaves out the hints that speed up `send`. They also check the sizes and layout of saves and greetings.
- Tests show that the checksum notices damage. It's a CRC-32C, so about one random change in four billion
  passes.
- Tests show that a limit under 46 is only refused if the largest entry doesn't fit, that the numbers in a
  failure are right, and that `unsettled` lists the oldest first.
- Tests show that merged messages stop taking memory once the earlier ones have verdicts, that a greeting is
  answered at once however large its numbers are, and that `send` drops few entries one by one. The linear
  time is only measured.
- Scripts show that a Sender or a Receiver can't be copied, and that a program which imports the package can
  be released with the same answers. They also show that an average for zero or fewer workers is refused,
  which is checked on every call.
