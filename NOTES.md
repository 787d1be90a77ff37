# Notes

## Rules that must always hold
1. **Nothing is lost or invented.** For every coordinate, what's delivered, plus what's in flight, plus
   what's still held, is exactly what was submitted.
   - An average times its number of workers, plus what stays in the total, is exactly what the total
     was. So averaging for one worker is the same as taking the total.
   - If I follow README.md's steps, the sum holds once recovery is done, whenever either side restarts,
     even during a recovery, and however the network loses, delays or repeats anything.
   - A worker that restores an older save, and catches up on all of its messages, loses only the updates
     between that save and the restore.
2. **The largest changes go first.** No unsent entry is larger in magnitude than one that was chosen
   for the same message.
3. **Nothing is counted twice.** A message that's delivered twice is merged once, and a message is
   never both merged and returned to the remainder. No call changes a verdict.
4. **A message is never longer than my byte limit.**
5. **Small changes do arrive.** If I stop submitting and keep sending, the remainder reaches zero.
6. **A call that fails changes nothing,** and no bytes can crash or hang a call that reads them.
7. **A restart from a save can't be noticed,** even if an earlier version made the save. Saving changes
   nothing, and a restored Sender or Receiver answers every later call exactly as the saved one would
   have, byte for byte.
8. **README.md's steps never leave me stuck.** A worker that has kept what they told it to store never
   has to give up its Sender. I can always reject a late message, and trim every log. A worker that never
   comes back doesn't stop the coordinator from saving, or from serving the others.
9. **A program that imports the package can be released,** with no further steps, whichever calls it
   makes. The release gives the same answers as its ordinary build. One that says `must not panic` or
   `must terminate` needn't be releasable.

## Other rules that a user would notice
- Entries are ranked by their exact magnitudes, before rounding. Zeros are never sent.
- All of a message's values take the same number of bits. So a message can be far under its limit, if
  one more entry would widen them all.
- A message that would overflow the total, or is of another dimension, isn't rejected by itself. It
  has no verdict until the caller merges it again or rejects it.
- A message can be rejected before it's sent, and that doesn't make its Sender look behind.
- What an average leaves over is part of the total like any other sum, so it can make a merge overflow.
- If the build doesn't refuse an average for zero or fewer workers, it panics before it changes anything.
- A rejected message that would overflow the remainder stays in flight. Its receipt can be settled
  again once more has been sent.
- A Receiver remembers every sender's id and every rejection for as long as it lives. Its memory may
  also grow with each merged message, while an earlier one from that sender has no verdict.
- A reply is out of date once its Sender has made another message. Adding, settling and restarting
  don't make it so.
- Merging and catching up check in the same order: the checksum, the id, the dimension, the entries, the
  sums. So a message whose id has already been dealt with does nothing, whatever its dimension or entries.
- A message that a Sender catches up on needn't have that Sender's precision. One numbered 2^56, which
  no Sender can make, is damaged.
- A save is only refused as the wrong dimension if its checksum and its kind are right.
- A saved message in flight isn't that Sender's if it has another sender's id or another dimension, or
  a number that it isn't saved under or that the Sender hadn't reached.
