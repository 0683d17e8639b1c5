# Notes

## Open questions about the spec
None.

## Rules that must always hold
1. My sample is corrected only by the nearest blank before it and the nearest blank after it.
2. Its correction is on the straight line between their drifts: the mean halfway, and exactly a
   blank's drift at that blank's own time.
3. A result that was released never changes. A scan from before the last blank is refused.
4. Every sample is released exactly once, either corrected or flagged.
5. A sample without a blank on each side is never passed off as corrected, and one that has both is
   never flagged or kept waiting.
6. A request that waits gets its result when the sample is released, or "pending" when its time is
   up. It holds up no other connection, and waits never take all the room for connections.
7. A command changes only the run that it names, and only as it asks. A refused one changes nothing.
8. A hang-up loses no sample and ends no wait.
9. A reading that's taken is within half a millionth of what I sent, and one with six decimal places
   or fewer is kept exactly.
10. If I gave my run a gap, none of its samples is corrected by two blanks that are further apart
    than that.
11. With `--data`, what the server has told anyone stays true through any stop, kill or power failure:
    no scan that it took is lost or altered, unless it's a blank that I withdrew, and no released
    result changes. README.md gives the limits.
12. A restart with `--data` releases no sample, and makes none be released twice.
13. `LIST` names each of my run's samples once, and agrees with `RESULT` about it.
14. A blank that I've withdrawn plays no part in any correction, even after a restart or a crash.
15. Withdrawing a blank loses no sample, and no other blank.
16. No line of a batch that reached the server whole, up to 64 KB, is dropped because I didn't read
    its replies.
17. Connections, waiting or gone, never use up the memory that's kept for blanks.
18. After a kill, sending again the lines whose replies weren't sent never brings back a blank that
    their connection withdrew. README.md gives the limits.
19. A start that has too little memory to serve my runs says so, doesn't listen, and loses nothing. A
    server that filled its memory starts again with the same limit.

## Other rules
- A blank's drift is its own reading, and is subtracted, channel by channel.
- A second blank at the same time is refused.
- A sample from before the run's first blank is flagged when that blank arrives.
- A scan is a blank or a sample from the moment it's announced, and can't be marked afterward.
- Without `--data`, no file is written.
- `not_saved` comes after every other reason to refuse a change, and ends no wait.
- While a change is in doubt, changes to other runs get `not_saved`. Released results are still
  given, and so is `PENDING`, even if a restart then finds that the change had released the sample.
- Closing a closed run saves nothing, so it succeeds on a full disk. `FORGET` needs room, like any
  other change.
- The log may drop lines for a slow reader, even at a shutdown, so long as it says how many.
- Waits may take three quarters of the connections. One counts until it ends, even if its client has
  gone.
- Samples may arrive out of order, as long as none is earlier than the last blank. A blank releases
  the held samples up to its own time, and later ones stay held.
- A sample with the same time as a blank is bracketed by that blank alone, whichever arrives first.
- A blank gets `blank_in_use` both if it has corrected a sample, and if it's the run's only blank and
  has flagged one from before it.
- A withdrawal that's wrong in several ways gets the first of `run_closed`, `no_such_blank` and
  `blank_in_use`.
- A sample that's sent again gets `sample_exists`, whatever its contents, and the first one stands.
- A scan that's wrong in several ways gets the first of `run_closed`, `wrong_channels`, `too_early`,
  `blank_exists` and `too_late`. `run_full` and `server_full` come before those.
- Releasing a sample doesn't depend on anyone asking for it, and asking doesn't use the result up.
- A correction is rounded to the nearest millionth, and a tie to the even one.
- Closing a closed run succeeds, and flags nothing.
- A connection's requests are answered in order, so a waiting `RESULT` holds up the lines after it.
  Send the blank on another connection. The wait goes on if the client closes its sending side.
- Commands are in upper case. A line ends in LF or CR LF, and an empty one gets no reply. A line
  that isn't UTF-8 is an `unknown_command`.
- A connection is closed after a day of silence, or if one line takes over 30 seconds to arrive, or
  if its client leaves replies unread until the server has been unable to send for a minute. Such a
  client counts as gone, so the lines that had arrived from it are then carried out, even a
  `WITHDRAW`.
- The log has a line for each blank, correction and flag, with the first 32 channels and then `...`
  if there are more. It has one for each withdrawal too, with the run and the time.
- When memory is short, `OPEN` and `SAMPLE` get `server_full`, and a little later so does `BLANK`.
  Results, lists, withdrawing, closing and forgetting still work, though a connection may be reset
  if many send wide scans at once. No run is ever forgotten automatically.
- When memory is short, lists of over 64 KB are sent one at a time, so one may wait for another's
  client to read it.
