# Notes

## Open questions about the spec
- **What is a blank's drift?** It's taken to be the blank's own reading, since a blank should read
  zero, and it's subtracted, channel by channel. Measuring it from the run's first blank would bring
  a third blank into each correction. If the lamp's drift is a gain and not an offset, this is wrong.
- **What about two blanks with the same time?** The second is refused. Otherwise "the correction at
  a blank's own time" would have two values, and one may have been released already.
- **What about a sample from before the run's first blank?** It's flagged as unbracketed when that
  blank arrives, without waiting for the close, since any earlier blank would be refused.
- **Can a scan be marked as a blank afterward?** No. It's a blank or a sample from the moment it's
  announced, because marking it later could change a released correction.
- **Should runs survive a restart?** The spec doesn't ask for it, so they're only kept in memory.

## Rules that must always hold
1. My sample is corrected only by the nearest blank before it and the nearest blank after it.
2. Its correction is on the straight line between their drifts: the mean halfway, and exactly a
   blank's drift at that blank's own time.
3. A result that was released never changes. A scan from before the last blank is refused.
4. Every sample is released exactly once, either corrected or flagged.
5. A sample without a blank on each side is never passed off as corrected, and one that has both is
   never flagged or kept waiting.
6. A request that waits gets its result when the sample is released, or "pending" when its time is
   up. It holds up no other connection, and waits never take all the room for connections.
7. A command changes only the run that it names, and only as it asks. A refused one changes nothing.

## Other rules
- Samples may arrive out of order, as long as none is earlier than the last blank. A blank releases
  the held samples up to its own time, and later ones stay held.
- A sample with the same time as a blank is bracketed by that blank alone, whichever arrives first.
- A blank can't be withdrawn. After one with a mistaken time far in the future, open a new run.
- A sample that's sent again gets `sample_exists`, whatever its contents, and the first one stands.
- A scan that's wrong in several ways gets the first of `run_closed`, `wrong_channels`, `too_early`
  and `blank_exists`. `run_full` and `server_full` come before those.
- Releasing a sample doesn't depend on anyone asking for it, and asking doesn't use the result up.
- A correction is rounded to the nearest millionth, and a tie to the even one. An intensity that
  needs more than six decimal places is refused, and not rounded.
- Closing a closed run succeeds, and flags nothing.
- A connection's requests are answered in order, so a waiting `RESULT` holds up the lines after it.
  Send the blank on another connection. The wait goes on if the client closes its sending side.
- A wait counts toward the limit on waits until it ends, even if its client has gone.
- Commands are in upper case. A line ends in LF or CR LF, and an empty one gets no reply.
- A connection is closed after a day of silence, or if one line takes over 30 seconds to arrive.
- The log has a line for each blank, correction and flag, with the first 32 channels and then `...`
  if there are more. It's no substitute for the results, since a reader that falls behind loses lines.
- SIGTERM ends each wait with `PENDING`, and then logs the samples still held as unbracketed.
- When memory is short, `OPEN` and `SAMPLE` get `server_full`, and a little later so does `BLANK`.
  Results, closing and forgetting still work. No run is ever forgotten automatically.
