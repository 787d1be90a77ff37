# Notes

## Open questions about the spec
- **Can one message go to several receivers?** If one of them merged it and another rejected it, no
  remainder could be right for both. So a Sender's messages go to one Receiver, and a Receiver takes
  messages from any number of Senders. A worker that feeds several Receivers needs a Sender for each.
- **What does "rejected" mean when a message can arrive twice?** If a late copy could still be merged,
  returning the message would count it twice. So a rejection is the Receiver's verdict, and is final.
  A message that's lost or damaged has no verdict, and stays in flight until it gets one.
- **Does the state outlive the process?** The spec doesn't say so, and nothing is saved. A Sender
  that's started again needs a new id, or its messages would be taken for copies of the old ones.
  A Receiver that's started again has forgotten its verdicts, and would merge a resent message again.
- **Should a reused id be detected?** It isn't: the new messages get `merged` receipts and are lost,
  with no error. The Receiver could keep each message's checksum and refuse one that differs, but its
  memory would then grow with every message. Or a Sender could draw a random id, which takes 10 bytes
  of each message and receipt.
- **Must a Receiver's memory stay bounded if a message never gets a verdict?** It doesn't: every later
  message from that Sender takes about 25 bytes. That happens if a worker makes up a rejection for a
  message that never left. Keeping ranges of verdicts would bound it by the number of gaps.

## Rules that must always hold
1. **Nothing is lost or invented.** For every coordinate, what's delivered, plus what's in flight,
   plus what's still held, is exactly what was submitted.
2. **The largest changes go first.** No unsent entry is larger in magnitude than one that was chosen
   for the same message.
3. **Nothing is counted twice.** A message that's delivered twice is merged once, and a message is
   never both merged and returned to the remainder.
4. **A message is never longer than my byte limit.**
5. **Small changes do arrive.** If I stop submitting and keep sending, the remainder reaches zero.
6. **A call that fails changes nothing,** and no bytes from the network can crash a receiver.

## Other rules that a user would notice
- Entries are ranked by their exact magnitudes, before rounding. A tie goes to the lower position.
- Zeros are never sent.
- All of a message's values take the same number of bits. So a message can be far under its limit, if
  one more entry would widen them all.
- A message that would overflow the total, or is of another dimension, isn't rejected by itself. It
  has no verdict until the caller merges it again or rejects it.
- A rejected message that would overflow the remainder stays in flight. Its receipt can be settled
  again once more has been sent.
- A Receiver remembers every sender's id and every rejection for as long as it lives. Merged messages
  take no memory once all the earlier ones from their sender have verdicts.
