# Notes

## Open questions about the spec
None.

## Rules that must always hold
1. **Nothing is lost or invented.** For every coordinate, what's delivered, plus what's in flight,
   plus what's still held, is exactly what was submitted. That includes averaging: the average times the
   number of workers, plus what stays in the total, is exactly what the total was.
2. **The largest changes go first.** No unsent entry is larger in magnitude than one that was chosen
   for the same message.
3. **Nothing is counted twice.** A message that's delivered twice is merged once, and a message is
   never both merged and returned to the remainder.
4. **A message is never longer than my byte limit.**
5. **Small changes do arrive.** If I stop submitting and keep sending, the remainder reaches zero.
6. **A call that fails changes nothing,** and no bytes can crash or hang a call that reads them.
7. **A restart from a save can't be noticed.** Saving changes nothing, and a restored Sender or Receiver
   answers every later call exactly as the saved one would have, byte for byte.
8. **An older save loses only the updates since.** After a worker restores and catches up on all of its
   messages, rule 1 holds of what was submitted before the save and since the restore.
9. **A program that imports the package can be released,** with no further steps, whichever calls it
   makes. The release gives the same answers as its ordinary build. One that says `must not panic` or
   `must terminate` needn't be releasable.
10. **Averaging for one worker is the same as taking the total.**
11. **Taking an average never changes a verdict.**
12. **If I follow README.md's steps, rule 1 holds once recovery is done,** whenever either side restarts,
    even during a recovery, and however the network loses, delays or repeats anything.
13. **The steps never have a worker give up its Sender** if it has kept what they told it to store.
14. **Under the steps, I can always reject a late message, and trim every log.** A worker that never comes
    back doesn't stop the coordinator from saving, or from serving the others.
15. **Messages and receipts keep their bytes, and saves from earlier versions still restore.**

## Other rules that a user would notice
- A Sender has one Receiver, which takes messages from any number of Senders. A rejection is that
  Receiver's verdict, and is final. A message that's lost or damaged, or that never left, stays in
  flight until it gets a verdict.
- Entries are ranked by their exact magnitudes, before rounding. A tie goes to the lower position.
- Zeros are never sent.
- All of a message's values take the same number of bits. So a message can be far under its limit, if
  one more entry would widen them all.
- A message that would overflow the total, or is of another dimension, isn't rejected by itself. It
  has no verdict until the caller merges it again or rejects it.
- What an average leaves over is part of the total like any other sum. It's saved, it can make a merge
  overflow, and the next average divides it by that call's number of workers, even if that has dropped.
- Averaging for zero or fewer workers is the caller's bug, and not a failure to catch. If the build
  doesn't refuse it, it panics before it changes anything.
- A rejected message that would overflow the remainder stays in flight. Its receipt can be settled
  again once more has been sent.
- A Receiver remembers every sender's id and every rejection for as long as it lives. Merged messages
  take no memory once all the earlier ones from their sender have verdicts. Until then its memory may grow.
- The greeting is the only check for a reused id.
- A reply is out of date once its Sender has made another message. Adding, settling and restarting
  don't make it so.
- Catching up checks in merging's order: the checksum, the id, the dimension, the entries, the sums. So
  a message with an earlier number does nothing, whatever its dimension or entries. Its precision
  needn't be the Sender's. One numbered 2^56, which no Sender can make, is damaged.
- A save is only refused as the wrong dimension if its checksum and its kind are right.
- A saved message in flight isn't that Sender's if it has another sender's id or another dimension, or
  a number that it isn't saved under or that the Sender hadn't reached.
