# Sparse Updates With Carried Error

`sparse` is a Stet package for workers that exchange long vectors of updates. It sends only the
largest changes, coarsely rounded and within a byte limit. It carries everything else forward, so a
small change is delayed but never lost.

Add it to your program with `stet add PATH/TO/THIS/FOLDER local/sparse`. Your `stet release` needs
nothing more.

```stet
import local/sparse { Receipt, Receiver, Sender }

fn main() {
  var sender = Sender.new(id: 1, dimension: 4), receiver = Receiver.new(dimension: 4)
  sender.add([3, -1000, 0, 70])

  while sender.send(byte_limit: 16) is some(message) {
    reply = receiver.merge(message.bytes).encode()  // The message crosses your network,
    sender.settle(Receipt.decode(reply))  // and its receipt comes back.
    Console.print("delivered {receiver.total}, held {sender.remainder}")
  }
}
```
```text
delivered [0, -960, 0, 64], held [3, -40, 0, 6]
delivered [0, -1000, 0, 70], held [3, 0, 0, 0]
delivered [3, -1000, 0, 70], held [0, 0, 0, 0]
```

Values are 64-bit fixed-point numbers, at any scale that you choose. demo/main.stet fits a regression
across four workers on a fiftieth of the bytes, and then gets exactly the same model despite restarts:
`stet build demo/main.stet -o tmp/demo && tmp/demo`.

## Calls

| Call | What it does |
|-|-|
| `Sender.new(id, dimension, precision = 4)` | Starts a worker. `precision` is the significant bits sent of each value, from 1 to 16. |
| `sender.add(update)` | Adds an update to `sender.remainder`. |
| `sender.send(byte_limit)` | Puts as many of the largest entries as fit in a message, or returns none if nothing is held. A limit of 46 always fits one. |
| `sender.settle(receipt)` | Forgets a merged message, or returns a rejected one to the remainder. |
| `sender.unsettled()`, `sender.resend(id)` | List the messages in flight, and give one's bytes again. |
| `receiver.merge(bytes)` | Adds a message to `receiver.total`, once, and returns its receipt. |
| `receiver.reject(id)` | Refuses a message for good, unless it's already merged, and returns its receipt. `sparse.id_of(bytes)` reads an id. |
| `receiver.verdict(id)` | Says whether a message was merged, rejected or neither. |
| `receiver.take_total()` | Returns the total, and starts it again from zero. |
| `receiver.take_average(workers)` | Returns the total divided by `workers`, rounded toward zero, and leaves only what's left over in the total. `workers` is any number from 1 up, and a lower one panics. |
| `sender.save()`, `receiver.save()` | Give the state as bytes, for you to store. |
| `Sender.restore(bytes, dimension)`, `Receiver.restore(bytes, dimension)` | Carry on from a save. |
| `sender.catch_up(bytes)` | Takes the next logged message out of the remainder, and puts it in flight. An earlier one does nothing. |
| `sender.greeting()`, `receiver.reply(bytes)` | Ask whether the two sides fit together, and reply. A `Reply` has `encode` and `decode`, as a `Receipt` does. |
| `sender.answer_in(reply)` | Gives a reply's `Answer`, or none if it's out of date or for another Sender. |
| `receiver.answer(bytes)` | Gives the `Answer` alone, for a greeting that can't have been delayed. It has `encode` and `decode` too, but a late one looks like a new one, so across a network use `reply`. |

A call can fail with `WrongDimension`, `Overflow`, `LimitTooSmall`, `Damaged`, `NeverSent` or
`WrongMessage`, and then changes nothing. The network may lose, repeat, reorder or damage messages and
receipts. You have to do three things:
- **Give each new Sender an id that has never been used,** and send all of its messages to one
  Receiver. A reused id makes new messages look like copies of old ones, so their receipts say `merged`
  and their changes are lost. Only a greeting checks for that. The example's `id: 1` is safe because
  its Sender and Receiver start and end together.
- **If no receipt comes, resend the message. Never make up a receipt,** even for a message that never
  left, since only the Receiver can keep a rejected message from being merged too. A Sender keeps a
  message in memory until it's settled.
- **Authenticate your peers, if you need to.** The checksum only catches accidents.

**An average loses nothing either.** For 4 workers, a total of `[8, -7, 3]` gives `[2, -1, 0]`, and
`[0, -3, 3]` stays in the total and counts toward the next round. So the total is only cleared where it
divides exactly. You can use either call in any round, and `take_total` always clears it all.

## Restarts
Each side keeps a save and a log of its own, and recovers from those alone. Neither has to know when the
other saves or restarts. Recovering writes nothing, so if it's cut short, just begin it again.
demo/steps.stet follows these steps.

**The coordinator**
1. **Save** when you first start, and then at any time. Store the save, your model and a new, empty log
   in one write, such as a file that you rename into place. Then drop the old save and its log.
2. **Log** each `merge` (the message's bytes), `reject`, `take_total` and `take_average`, unless it failed.
3. **Let nothing leave until the save and the log are on disk,** not even a second copy's receipt. One
   sync can cover many receipts.
4. **After a restart,** restore the save and the model, and repeat the log's calls in order. Then carry on.

**A worker**
1. **Save** when you first start, and then at any time. Store the save and a new, empty log in one write.
   Then drop the old save and its log.
2. **Log** each `add`, `send` (the message's bytes) and `settle`, unless it failed. In place of an update,
   you can log whatever lets you work it out again exactly.
3. **Let nothing leave until the save and the log are on disk.**
4. **After a restart,** restore the save, and repeat the log's calls in order, with `catch_up` for `send`.
5. **When you start or restart, greet** until `answer_in` gives an answer, and send no message unless
   it's `in_step`. Then resend whatever is in flight until its receipt comes.

```stet
import local/sparse { MessageId, Receipt, Receiver, Reply, Sender }

type SenderCall = add(List<Int>) | send(List<u8>) | settle(Receipt)
type ReceiverCall = merge(List<u8>) | reject(MessageId)

fn greet(sender: Sender, receiver: Receiver) {
  reply = receiver.reply(sender.greeting()).encode()
  answer = sender.answer_in(Reply.decode(reply)) else panic("on a real network, greet again")
  Console.print("{answer}: delivered {receiver.total}, held {sender.remainder}")
  if answer is not :in_step { panic("the id was reused, or a save or a log was lost") }
}

fn main() {
  var sender = Sender.new(id: 1, dimension: 4), receiver = Receiver.new(dimension: 4)
  (sender_save, receiver_save) = (sender.save(), receiver.save())  // These go on your disks,
  var sender_log = List<SenderCall>(), receiver_log = List<ReceiverCall>()  // and so do these.
  greet(sender, receiver)

  update = [3, -1000, 0, 70]
  sender.add(update)
  sender_log.push(:add(update))

  for is_late in [true, false] {
    message = sender.send(byte_limit: 16) else break
    sender_log.push(:send(message.bytes))  // It's on disk before the message leaves.

    receipt = if is_late { receiver.reject(message.id) } else { receiver.merge(message.bytes) }
    call: ReceiverCall = if is_late { :reject(message.id) } else { :merge(message.bytes) }
    receiver_log.push(call)  // It's on disk before the receipt leaves.

    sender.settle(receipt)
    sender_log.push(:settle(receipt))
  }

  // The coordinator restarts.
  receiver = Receiver.restore(receiver_save, dimension: 4)
  for call in receiver_log {
    match call {
      :merge(bytes) => _ = receiver.merge(bytes)
      :reject(id) => _ = receiver.reject(id)
    }
  }

  // The worker restarts.
  sender = Sender.restore(sender_save, dimension: 4)
  for call in sender_log {
    match call {
      :add(logged) => sender.add(logged)
      :send(bytes) => sender.catch_up(bytes)
      :settle(receipt) => sender.settle(receipt)
    }
  }

  greet(sender, receiver)  // It may now resend whatever `unsettled` lists, and carry on.
}
```
```text
in_step: delivered [0, 0, 0, 0], held [0, 0, 0, 0]
in_step: delivered [0, -960, 0, 64], held [3, -40, 0, 6]
```

So a verdict that a worker has heard is never forgotten. The coordinator can reject a late message at any
time, and a receipt is true however late it comes. The price is that the coordinator writes each message
to its disk, until its next save. If a call refuses something that arrived, treat it as lost.

A worker may also greet at any other time. If both sides have followed the steps, the answer is always
`in_step`. Any other answer means that something is wrong which the steps can't mend, so stop sending.

| Answer | What it means | Why |
|-|-|-|
| `sender_behind` | The Receiver has merged a message under this id that this Sender hasn't made. | The id was used before, or the worker has lost some of what it stored. |
| `receiver_behind` | The Sender has settled a message on which this Receiver has no verdict. | The coordinator has lost some of what it stored, or a receipt was made up. |
| `in_step` | Neither of those. | |

**The limits that remain:**
- **The disks have to keep what they were given.** A crash may cut off the end of a log that wasn't on
  disk yet, so drop an entry that's incomplete. But if a side loses more, or goes back to a backup,
  changes can be lost or counted twice. Don't try to mend that by merging a worker's messages again,
  since it may have taken some back.
- **An update only counts as submitted once its log entry is on disk.** If a worker logs just its
  messages, it loses the updates since its save, and later messages take back what was sent of them.
  Its `catch_up` can then fail with `Overflow`.
- **A greeting doesn't catch every such loss, or every reused id.** It compares numbers and not contents,
  and a late `in_step` may be from before the loss. If a new Sender gets `sender_behind`, add its
  remainder to one with a new id. A restored Sender's remainder may include what's already delivered.
- **A save without its log only holds what came before it.** To move a coordinator that doesn't log its
  merges onto these steps, stop it straight after a save, made when every worker is in step.
- **What a worker holds or has in flight waits for that worker,** for good if it never comes back.
- **Never use a Sender or a Receiver beside one that's restored from it.**

A save takes at most a little over 8 bytes a coordinate, and almost nothing for a run of zeros, plus
the messages in flight or the verdicts that take memory. A greeting takes under 50 bytes, plus at most 9
for each message in flight, and a reply takes under 50. The first byte of each gives its kind and its
format's version.

## How it works
A sample of the remainder gives a threshold, and one vectorized scan shortlists what reaches it. If a
`send` is likely to come next, `add` makes that scan as it adds. `send` drafts a few more entries than
should fit, and drops the smallest until the rest do. If near ties would leave many to drop, it first
narrows the threshold with up to seven more scans. Each section of 16,384 coordinates has its
positions written as Rice-coded gaps or as a bitmap, whichever is shorter. core/wire.stet and
core/section.stet give the format.

A vector of more than 131,072 coordinates is shared among the cores, which `STET_CORES` limits. The
answers are the same on any number of them. A Sender or a Receiver takes 8 bytes a coordinate, and a
message in flight takes only its own bytes.

## Speed
These times are for four cores of an AMD EPYC. `stet build bench/fits.stet -o tmp/fits && tmp/fits`
runs three whole fits, with rejections and resends:

| Workers | Coordinates | Byte limit | Rounds | Time in the package |
|-:|-:|-:|-:|-:|
| 4 | 10 million | 160,000 | 30 | 0.5 s |
| 8 | 1 million | 120,000 | 50 | 0.4 s |
| 16 | 100,000 | 1,400 | 1,000 | 0.8 s |

Over half of that is `add`, which waits for memory. On one core, or when other programs keep the cores
busy, the three take about twice as long. They peak at 472 MB, of which 458 MB is the vectors.

These are median times for one call, on bell-shaped noise. To time other sizes and shapes, run
`stet build bench/main.stet -o tmp/bench && tmp/bench 10000000 160000`.

| Coordinates | Byte limit | Entries sent | Bits each | `add` | `send` | `merge` |
|-:|-:|-:|-:|-:|-:|-:|
| 10 million | 1,400 | 426 | 26.3 | 3 ms | 0.1 ms | 0.1 ms |
| 10 million | 160,000 | 115,817 | 11.1 | 3 ms | 0.6 ms | 0.5 ms |
| 10 million | 4,000,000 | 4,395,204 | 7.3 | 4 ms | 16 ms | 7 ms |

The time is linear for any input, but some cost far more than noise. With a limit of megabytes on ten
million coordinates, a `send` takes up to 0.3 s if the largest entries are tied, and about 1 s if
they're within a thousandth of each other. The sample's positions are fixed, and a vector that's built
to mislead it can take several seconds, whatever the limit.

`take_average` only divides the sums that reach the number of workers, and does that by multiplying.
These times are for four cores of an Intel Xeon, beside `take_total` and a loop that divides in place. Run
`stet build bench/average.stet -o tmp/average && tmp/average 4 10000000 160000`.

| Workers | Coordinates | Byte limit | `take_average` | On one core | Your own loop |
|-:|-:|-:|-:|-:|-:|
| 4 | 10 million | 160,000 | 6 ms | 18 ms | 24 ms |
| 4 | 10 million | 4,000,000 | 10 ms | 31 ms | 56 ms |
| 8 | 1 million | 120,000 | 0.8 ms | 1.9 ms | 5 ms |
| 16 | 100,000 | 1,400 | 0.1 ms | 0.1 ms | 0.3 ms |

Where it has only one thread, your loop can still win in two cases. One that divides by a constant can be
about twice as fast. And on ten million sums that are all positive, it takes 22 ms against 31, though
the next round's merges give most of that back, since `take_total` leaves them to pay for its new memory.
What an average leaves over also takes room in a save, where a cleared total takes almost none.

On ten million coordinates, `save` takes up to 0.2 s and `restore` about 0.1 s. While they run, they can
take about 12 more bytes a coordinate. `catch_up` takes 7 ms for a 160,000-byte message.

## What's proved
The claims are in core/sender.stet, core/receiver.stet and core/restarts/, and those about several calls are in proved.stet. They're about the
tuned code itself. What a message "holds" is defined by core/format.stet, a plain reading of its bytes.

**From end to end,** for a Sender and a Receiver on a network that loses, repeats, reorders or damages
messages and receipts, with other Senders' messages arriving in between:
- For every coordinate, delivered + in flight + held = submitted, after every call, even one that
  fails. A message that's been merged counts as delivered, even while its receipt is on the way. An
  average that's been taken counts as delivered once for each of its workers.
- That still holds when either side restarts from a save of any age and its whole log. Repeating the log
  never fails, and gives back the same remainder, messages in flight, total, verdicts and averages.
- It also holds once a worker that logged only its messages has caught up on them all, of what was
  submitted before the save and since the restart. That recovery can only fail by overflow.
- Throughout, once a worker has caught up, `answer_in` gives `in_step` or none, however greetings and
  replies are delayed or repeated. A greeting that's answered at once gets `in_step`.
- If you only keep sending, with a limit of 46 or more, the remainder reaches zero.

**Of each call:**
- `add` adds exactly the update. It fails only if the length is wrong or a sum wouldn't fit.
- `send` takes from the remainder exactly what its message holds, which is some of the entries,
  rounded. No unsent entry is larger in magnitude than any that was chosen, and the message is within
  its byte limit.
- `send` returns none only if nothing is held, and never fails with a limit of 46 or more. A message
  always holds something.
- The bytes from `send` and `resend` are those in flight under their id, and carry that id.
  `unsettled` lists just the ids in flight.
- `merge` adds exactly what a new message holds. It leaves the total alone if the message already has
  a verdict, and a verdict never changes. So no message is merged twice, or after it's been rejected.
- `merge` fails only if the bytes are damaged, the length is wrong or a sum wouldn't fit.
- `take_average` returns each coordinate of the total divided by the number of workers, rounded toward
  zero. It leaves exactly the rest in the total, where the next average divides it by its own number of
  workers, even if that's far smaller. For one worker it's the same as `take_total`. It changes no
  verdict. For any total and any number from 1 up, it always ends and never panics.
- `settle` takes its own message out of flight, and no other. It returns exactly what a rejected
  message holds, once. It fails only if the message was never sent from here, or a sum wouldn't fit.
- Restoring a Sender's save gives back its id, precision, remainder, next number and messages in
  flight. Restoring a Receiver's gives back its total and every verdict. Another dimension is refused,
  and so is a save whose messages in flight are unreadable or aren't its own.
- `catch_up` subtracts exactly what the next message holds, and puts its bytes in flight. An earlier
  one changes nothing. It fails only if the bytes are damaged, the id or the length is wrong, or a
  difference wouldn't fit.
- Any Sender's greeting gets the first answer in the table that applies. `answer_in` gives it to just a
  Sender with the same id that has made as many messages.
- A receipt, a reply or an answer decodes to what was encoded. Those, a save and a greeting are refused if their
  checksum or their kind is wrong.
- A call that fails leaves the remainder, the total, the messages in flight and the verdicts alone.
- `add`, `send`, `settle` and `merge` always end. They never panic, whatever bytes arrive, and nor do
  `reject`, `id_of` and `Receipt.decode`. The one exception is checked at run time: after 2^56
  messages a Sender has no more ids, and `send` panics before it changes anything.
- `save`, `restore`, `catch_up`, `greeting`, `reply`, `answer_in`, `answer`, `Reply.decode` and
  `Answer.decode` always end, and never panic.
- Each section is written in the shortest of its codings.
- Rounding keeps a value's sign, never overshoots, and leaves behind at most one part in
  2^(precision - 1).

**Where the proofs stop.**
- They have no disk. They take a log to hold every call since its save, so they don't cover a crash that
  cuts off its end, or a coordinator that goes back to a save without its log.
- The sum assumes that damage spoils the checksum, that no other Sender has the same id, and that every
  receipt comes from the one Receiver. So it doesn't cover a receipt that you make up.
- Nothing covers running out of memory.
- The claims of Stet's own libraries, such as its sort and its binary format, are taken as given.

**In your program.** A release takes these proofs as given, unless a claim of yours or
`must only panic explicitly` relies on one. It then proves what it needs again, which can take about two
minutes the first time. Stet won't release most of the calls under `must not panic`, or `send` under
`must terminate`, since it doesn't use a package's claims for those lines. Write `claim never panics` or
`claim terminates` on your own function, as importers/claims.stet does.

## What's only tested
- That a message is as full as it can be, so that one more entry wouldn't have fitted, and that a tie
  goes to the lower position. The proofs would allow a message of just the largest entry. Messages are
  compared byte for byte with those of a plain version that sorts (core/plain.tests), and are checked
  to be nearly full on ten million coordinates.
- That a restored Sender or Receiver answers later calls with the very same bytes. A save leaves out
  the hints that speed up `send`, and it's only tested that those never change a message.
- The steps under "Restarts" as a whole, including when to sync. tests/faults.tests runs demo/steps.stet
  through drawn mixes of lost, late and repeated traffic, overflows, and crashes that lose the end of a
  log. After each event it checks the sum, and that no worker has given up. Its disk is simulated, and
  writes a save whole or not at all.
- The sizes and the layout of saves and greetings, and that a greeting is answered at once however
  large its numbers are.
- That the bytes are laid out as core/wire.stet says. It's proved that the writer and the reader agree.
- That the checksum notices damage. It's a CRC-32C, so about one random change in four billion passes.
- That a limit under 46 is only refused if the largest entry doesn't fit, and that the numbers in a
  failure, such as `needed` and `position`, are the right ones.
- That `unsettled` lists the oldest first, and that merged messages stop taking memory once the earlier
  ones have verdicts.
- That a Sender or a Receiver can't be copied.
- That an average for zero or fewer workers is refused, in a release too. That's checked on every call.
- That `send` drops few entries one by one, however close their values are.
- That a program which imports the package can be released, and gives the answers of its ordinary build.
  Scripts in test/ release the examples above, a worker alone, one that takes an average and one that
  makes every call, each in a project of its own. slow/claims.sh, which is run by hand, releases one that
  relies on the claims.

The linear time is measured, and not proved.
