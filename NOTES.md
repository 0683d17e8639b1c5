# Notes

## Open questions about the spec
- **What is a blank's drift?** It's taken to be the blank's own reading, since a blank should read
  zero, and it's subtracted, channel by channel. Measuring it from the run's first blank would bring
  a third blank into each correction. If the lamp's drift is a gain and not an offset, this is wrong.
- **What about two blanks with the same time?** The second is refused. Otherwise "the correction at
  a blank's own time" would have two values, and one may have been released already.
- **What about a sample from before the run's first blank?** It's flagged as unbracketed when that
  blank arrives, without waiting for the close, since any earlier blank would be refused.
- **Can a scan be marked as a blank afterward?** No. It's a blank or a sample from the moment it's
  announced, because marking it later could change a released correction.
- **Should runs survive a restart?** The spec doesn't ask for it, so they're only kept in memory.
  SIGTERM and SIGINT log the held samples as flagged, but a waiting client is only told `PENDING`.
- **Must the log be complete?** The server doesn't wait for a slow reader of a pipe. It drops lines
  and logs how many, even at a shutdown, when the log is the only record of the held samples. The
  alternatives are to write a log file itself, or to let a stalled reader stop the server.
- **Should a blank with a mistaken time be caught?** Any later time is taken. One with an extra digit
  corrects the held samples wrongly and for good, and the scans after it are `too_early`, so the lab
  has to open a new run. A limit on the gap between blanks would catch it, but the spec gives none.
- **Should an intensity with more than six decimal places be rounded?** It's refused, so that no
  reading is altered. An instrument that prints `1.234567E-03` or `0.30000000000000004` has to round.
- **How many requests may wait?** Three quarters of the connections, and one more is refused. A wait
  counts until it ends, even if its client has gone. Ending it when the client closes would free it
  sooner, but would also end the wait of a script that closes only its sending side, as `nc -N` does.

## Rules that must always hold
1. My sample is corrected only by the nearest blank before it and the nearest blank after it.
2. Its correction is on the straight line between their drifts: the mean halfway, and exactly a
   blank's drift at that blank's own time.
3. A result that was released never changes. A scan from before the last blank is refused.
4. Every sample is released exactly once, either corrected or flagged.
5. A sample without a blank on each side is never passed off as corrected, and one that has both is
   never flagged or kept waiting.
6. A request that waits gets its result when the sample is released, or "pending" when its time is
   up. It holds up no other connection, and waits never take all the room for connections.
7. A command changes only the run that it names, and only as it asks. A refused one changes nothing.
8. A hang-up loses no sample and ends no wait.

## Other rules
- Samples may arrive out of order, as long as none is earlier than the last blank. A blank releases
  the held samples up to its own time, and later ones stay held.
- A sample with the same time as a blank is bracketed by that blank alone, whichever arrives first.
- A blank can't be withdrawn.
- A sample that's sent again gets `sample_exists`, whatever its contents, and the first one stands.
- A scan that's wrong in several ways gets the first of `run_closed`, `wrong_channels`, `too_early`
  and `blank_exists`. `run_full` and `server_full` come before those.
- Releasing a sample doesn't depend on anyone asking for it, and asking doesn't use the result up.
- A correction is rounded to the nearest millionth, and a tie to the even one.
- Closing a closed run succeeds, and flags nothing.
- A connection's requests are answered in order, so a waiting `RESULT` holds up the lines after it.
  Send the blank on another connection. The wait goes on if the client closes its sending side.
- Commands are in upper case. A line ends in LF or CR LF, and an empty one gets no reply. A line
  that isn't UTF-8 is an `unknown_command`.
- A connection is closed after a day of silence, or if one line takes over 30 seconds to arrive, or
  if its client leaves replies unread until the server has been unable to send for a minute.
- The log has a line for each blank, correction and flag, with the first 32 channels and then `...`
  if there are more.
- SIGTERM ends each wait with `PENDING`, and then logs the samples still held as unbracketed.
- When memory is short, `OPEN` and `SAMPLE` get `server_full`, and a little later so does `BLANK`.
  Results, closing and forgetting still work, though a connection may be reset if many send wide
  scans at once. No run is ever forgotten automatically.
