# Notes

## Rules that must always hold
1. My sample is corrected only by the nearest blank before it and the nearest blank after it. If I
   gave my run a gap, those two are no further apart than that.
2. Its correction is on the straight line between their drifts: the mean halfway, and exactly a
   blank's drift at that blank's own time.
3. A result that was released never changes. A scan from before the last blank is refused.
4. Every sample is released exactly once, either corrected or flagged. A restart with `--data`
   releases none, and makes none be released twice.
5. A sample without a blank on each side is never passed off as corrected, and one that has both is
   never flagged or kept waiting.
6. A reading that's taken is within half a millionth of what I sent, and one with six decimal places
   or fewer is kept exactly.
7. A command changes only the run that it names, and only as it asks. A refused one changes nothing.
8. Withdrawing a blank loses no sample and no other blank, and that blank plays no part in any
   correction, even after a restart or a crash. Nor does it come back if, after a kill, the client
   that withdrew it sends again the lines whose replies weren't sent. README.md gives the limits,
   under "Sending again".
9. A request that waits gets its result when the sample is released, or "pending" when its time is
   up. It holds up no other connection, and waits never take all the room for connections.
10. `LIST` names each of my run's samples once, and agrees with `RESULT` about it.
11. With `--data`, what the server has told anyone stays true through any stop, kill or power failure:
    no scan that it took is lost or altered, unless it's a blank that I withdrew, and no released
    result changes. README.md gives the limits, under "The data folder".
12. A hang-up loses no sample and ends no wait.
13. No line of a batch that reached the server whole, up to 64 KB, is dropped because I didn't read
    its replies.
14. Connections, waiting or gone, never use up the memory that's kept for blanks.
15. A start that has too little memory to serve my runs says so, doesn't listen, and loses nothing. A
    server that filled its memory starts again with the same limit. A start judges by an estimate, and
    README.md gives the limit of that, under "Starting with less memory".

## Other rules
- A scan is a blank or a sample from the moment it's announced, and can't be marked afterward.
- Samples may arrive out of order, as long as none is earlier than the last blank. A blank releases
  the held samples up to its own time, and later ones stay held. The run's first blank flags the
  samples from before it.
- A sample with the same time as a blank is bracketed by that blank alone, whichever arrives first.
- Releasing a sample doesn't depend on anyone asking for it, and asking doesn't use the result up.
- A change that's wrong in several ways gets the first of `sample_exists`, `run_full`, `server_full`,
  `run_closed`, `wrong_channels`, `too_early`, `blank_exists`, `too_late`, `no_such_blank`,
  `blank_in_use` and `not_saved`. So a sample that's sent again gets `sample_exists` whatever its
  contents, and the first one stands.
- Closing a closed run succeeds and flags nothing, even on a full disk. `FORGET` needs room on the
  disk, like any other change.
- While a change is in doubt, changes to other runs get `not_saved`. Released results are still
  given, and so is `PENDING`, even if a restart then finds that the change had released the sample.
- A connection's requests are answered in order, so send the blank that ends a wait on another
  connection. A wait goes on, and counts toward the limit on waits, even if its client closes its
  sending side or has gone. A change that gets `not_saved` ends no wait.
- Commands are in upper case. A line ends in LF or CR LF, and an empty one gets no reply. A line
  that isn't UTF-8 is an `unknown_command`.
- A connection is closed after a day of silence, or if one line takes over 30 seconds to arrive, or
  if its client leaves replies unread until the server has been unable to send for a minute. Such a
  client counts as gone, so the lines that had arrived from it are then carried out, even a
  `WITHDRAW`.
- The log's line for a blank, a correction or a flag has the first 32 channels, and then `...` if
  there are more. A withdrawal's has the run and the time. If the log drops lines for a slow reader,
  even at a shutdown, it says how many.
- When memory is short, `BLANK` gets `server_full` a little later than `OPEN` and `SAMPLE` do. Results,
  lists, withdrawing, closing and forgetting still work, though a connection may be reset if many send
  wide scans at once. Lists of over 64 KB are then sent one at a time, so one may wait for another's
  client to read it. No run is ever forgotten automatically.
