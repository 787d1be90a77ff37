# Sparse Updates With Carried Error

`sparse` is a Stet package for workers that exchange long vectors of updates. It sends only the
largest changes, coarsely rounded and within a byte limit. It carries everything else forward, so a
small change is delayed but never lost.

Add it to your program with `stet add PATH/TO/THIS/FOLDER local/sparse`.

```stet
import local/sparse { Receipt, Receiver, Sender }

fn main() {
  var sender = Sender.new(id: 1, dimension: 4), receiver = Receiver.new(dimension: 4)
  sender.add([3, -1000, 0, 70])

  while sender.send(byte_limit: 16) is some(message) {
    reply = receiver.merge(message.bytes).encode()  // The message crosses your network,
    sender.settle(Receipt.decode(reply))  // and its receipt comes back.
    Console.print("delivered {receiver.total}, held {sender.remainder}")
  }
}
```
```text
delivered [0, -960, 0, 64], held [3, -40, 0, 6]
delivered [0, -1000, 0, 70], held [3, 0, 0, 0]
delivered [3, -1000, 0, 70], held [0, 0, 0, 0]
```

Values are 64-bit fixed-point numbers, at any scale that you choose. demo/main.stet fits a regression
across four workers on a fiftieth of the bytes: `stet build demo/main.stet -o tmp/demo && tmp/demo`.

## Calls

| Call | What it does |
|-|-|
| `Sender.new(id, dimension, precision = 4)` | Starts a worker. `precision` is the significant bits sent of each value, from 1 to 16. |
| `sender.add(update)` | Adds an update to `sender.remainder`. |
| `sender.send(byte_limit)` | Puts as many of the largest entries as fit in a message, or returns none if nothing is held. A limit of 46 always fits one. |
| `sender.settle(receipt)` | Forgets a merged message, or returns a rejected one to the remainder. |
| `sender.unsettled()`, `sender.resend(id)` | List the messages in flight, and give one's bytes again. |
| `receiver.merge(bytes)` | Adds a message to `receiver.total`, once, and returns its receipt. |
| `receiver.reject(id)` | Refuses a message for good, unless it's already merged, and returns its receipt. `sparse.id_of(bytes)` reads an id. |
| `receiver.verdict(id)` | Says whether a message was merged, rejected or neither. |
| `receiver.take_total()` | Returns the total, and starts it again from zero. |

A call can fail with `WrongDimension`, `Overflow`, `LimitTooSmall`, `Damaged` or `NeverSent`, and
then changes nothing. The network may lose, repeat, reorder or damage messages and receipts. You have
to do three things:
- **Give each Sender an id that has never been used,** even before a restart, and send all of its
  messages to one Receiver. A reused id makes new messages look like copies of old ones.
- **If no receipt comes, resend the message.** Don't make up a rejection, unless the message never
  left: it may have been merged. A message is kept in memory until it's settled.
- **Authenticate your peers, if you need to.** The checksum only catches accidents.

## How it works
A sample of the remainder gives a threshold, and one vectorized scan gathers what reaches it. Radix
selection then finds the exact largest entries, in time that's linear for any input. Each section of
16,384 coordinates has its positions written as Rice-coded gaps or as a bitmap, whichever is shorter.
core/wire.stet and core/section.stet give the format.

These are median times on one core of an AMD EPYC, for bell-shaped noise. To time other sizes and
shapes, run `stet build bench/main.stet -o tmp/bench && tmp/bench 10000000 160000`.

| Coordinates | Byte limit | Entries sent | Bits each | `add` | `send` | `merge` |
|-:|-:|-:|-:|-:|-:|-:|
| 10 million | 1,400 | 426 | 26.3 | 5 ms | 3 ms | 0.3 ms |
| 10 million | 160,000 | 115,817 | 11.1 | 5 ms | 6 ms | 1.4 ms |
| 10 million | 4,000,000 | 4,395,204 | 7.3 | 4 ms | 190 ms | 25 ms |
| 100 million | 1,600,000 | 1,156,589 | 11.1 | 44 ms | 63 ms | 12 ms |

## What's proved
- `add` adds exactly the update, and fails only if its length is wrong or a sum wouldn't fit.
- `send` leaves each coordinate's held amount plus its amount in flight as it was.
- `settle` takes a message out of flight, and adds exactly its entries to the remainder if it was
  rejected. A receipt for a message that's no longer in flight moves nothing.
- `merge` adds exactly the entries that it decodes, and only if the message has no verdict yet. A
  verdict never changes. So no message is merged twice, or after it's been rejected.
- A call that fails leaves the remainder, the messages in flight, the total and the verdicts alone.
- No bytes can make `merge` or `Receipt.decode` panic.
- Rounding keeps a value's sign, never overshoots, and leaves behind at most one part in
  2^(precision - 1).

That a message is within its byte limit is checked on every call.

## What's only tested
- **That a message or a receipt decodes to what was encoded.** The whole sum, delivered + in flight +
  held = submitted, rests on this as well as on the proofs. It's tested end to end, on a network that
  misbehaves in each of the ways above. A message that's been merged counts as delivered, even while
  its receipt is on the way.
- That no unsent entry is larger than a chosen one, and that one more wouldn't have fitted. These are
  compared with a plain sort, and the first is also checked on ten million coordinates.
- That each section gets its shortest coding, that damage is noticed, and that the remainder drains
  to zero if you keep sending.

The linear time is measured, and not proved.
