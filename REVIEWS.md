# Reviews

## 2027-01-07, at efef659
**No bug found.** These were tried on the built server:
- 47,000 random requests on three runs, with withdrawals, stops, kills and rewrites. Every reply
  matched a separate model that uses exact fractions.
- Odd numbers and limits: huge exponents, 200,000 digits, ties, commas, Unicode, and times and waits
  that overflow 64 bits. Also CR LF, a half-closed connection and a last line with no ending.
- Each journal file removed, emptied, cut or altered, before and after rewrites. The folder reached
  through a link, used by a second server, and moved, removed, replaced or overwritten while in use.
- Memory filled with runs, samples or blanks at 64 MB to 1 GB, and then a restart. 60 waits for a
  result of 8,192 channels on a full server, and 10,000 waits at once.
- A stop with 4 million held samples, which were all logged, and a log that's unread or can't be
  written.

Power failures and failed syncs weren't tried, since only the project's simulations can make them.

### Gaps for the owner to decide, worst first
Each was seen. README.md or NOTES.md already names all but the fourth.

1. **The usual mistaken blank can't be withdrawn.** Send `OPEN r 1`, `BLANK r 1000 2`,
   `SAMPLE r a 1500 100`, and then `BLANK r 90000 900` by mistake. `WITHDRAW r 90000` gets
   `ERR blank_in_use`, `RESULT r a` stays `CORRECTED 1000 90000 92.955056`, and a sample at 2500 gets
   `ERR too_early`. Blanks are interleaved with samples, so most of them release one, and the ticket's
   contaminated blank is then still stuck. Should a result be recallable? It's NOTES.md's open question.
2. **A journal that's cut between two changes loses them with no warning.** After `BLANK r 3000 900`,
   `WITHDRAW r 3000` and a clean stop, cut `runs.0` just after the blank's record, as an unfinished copy
   might. The server starts with an empty log, and the withdrawn blank is back as the run's last. A cut
   inside a record is logged, but the server starts then too. Should either stop it?
3. **A full disk can't be relieved through the server.** `FORGET` of a closed run gets `ERR not_saved`,
   so room has to be made some other way before any instrument can go on.
4. **`FORGET` may free much less memory than its run took,** if another run's scans arrived among its
   own. With `STET_MEMORY=256M`, send 70,000 samples of 256 channels to runs `a` and `b` in turn, and
   close and forget `a`. A new run of 2,048 channels then gets `server_full` after 2,049 samples, and
   still does 10 seconds later. It takes 6,036 if all of `a` came before `b`, and 5,791 after a restart
   with `--data`. Nothing is lost, and a new run of the old width got all the room back in a like trial.
   README.md only says that `FORGET` "frees its memory".
5. **A run with very many blanks slows every start.** One with 100,000 samples and a blank before each
   took 17 seconds to load, during which no instrument can connect. That's for each such run that's kept.
6. **A repeated `WITHDRAW` can take the replacement blank.** In `BLANK p 5 1`, `WITHDRAW p 5`,
   `BLANK p 5 2`, `WITHDRAW p 5`, the last gets `OK` and leaves no blank. That can hurt if a script
   retries while someone else sends the good blank.

## 2027-01-07, at 17858e3
**One bug found.** This review looked where the one above didn't. These were tried on the built server:
- Failed syncs, writes, reads, truncations and opens, injected with strace, among 180,000 random
  changes and 2,000 stops and kills. Each reply, and the runs after each restart, matched a separate
  exact model, and changes were taken again once the faults ended.
- A disk that takes 20 ms to sync, with other clients during a long batch, and a stop or a kill in it.
- A server full of samples, at 64 MB to 4 GB and with many widths, and then the blank that they need:
  after a restart, after bursts of wide scans, results and lists, and among up to 1,500 connections.
- Limits of 32 to 1,024 open files, 3,000 wide requests sent at once, closed standard streams, other
  signals, odd and nested folder names, odd spaces and numbers, and a restart with less memory.

Power failures and a disk that really fills still weren't tried.

### The bug
**On a server that's full of samples, about 1,030 waiting requests lock out the blank that they're
waiting for, and it stays locked out after they've gone.**

Input, with `STET_MEMORY=3G` and 8,192 intensities of `1` in each scan:
1. Send `OPEN r 8192` and `BLANK r 0 …`. Send `SAMPLE r s0 1 …`, `SAMPLE r s1 2 …` and so on, until
   `ERR server_full`. That took 32,178 samples.
2. Open 1,100 more connections, and send `RESULT r sN 5000` on the Nth. None is refused.
3. A second later, send `BLANK r 1000000 …` on the first connection.
4. When the waits have ended, close those 1,100 connections, and send the blank again.

The right answer is `OK 32178` at step 3, with each wait ending in `CORRECTED`, as it does with 900
waits. README.md says that the limit on waits leaves room "for the blanks that they're waiting for",
and NOTES.md's rule 6 that a wait holds up no other connection. NOTES.md does let `BLANK` get
`server_full` a little later than `SAMPLE`, but nothing was stored in between, and by step 4 the runs
and the clients are just as they were after step 1.

The program gave `ERR server_full` at step 3, and all 1,100 waits ended in `PENDING`. At step 4 it gave
`ERR server_full` again, every 5 seconds for the 5 minutes that were tried. There's no closed run to
forget, so without `--data` the way out is `CLOSE r`, which flagged all 32,178 samples as unbracketed.
With `--data`, the blank was taken after a restart.

At 4 GB, about 1,020 idle connections that had each sent one `RESULT` with a wait of 0 did the same.
It wasn't seen at 2 GB or less, where there's no room for that many connections, or with 20,000
connections one after another.

### More gaps for the owner to decide, worst first
Each was seen.

1. **Sending unanswered changes again, as README.md advises, can bring a withdrawn blank back for
   good.** Send `OPEN q 1`, `BLANK q 1000 2`, `BLANK q 3000 900`, `WITHDRAW q 3000` and
   `SAMPLE q a 2500 100` at the start of a longer batch. On a slow disk, a kill half a second later left
   all five saved and none answered. Sent again, the bad blank gets `OK 1`, the withdrawal gets
   `ERR blank_in_use`, and `RESULT q a` is `CORRECTED 1000 3000 -575.5`. The server takes it for a new
   blank at the same time, which the ticket allows. Also, a repeat of any blank but the last gets
   `too_early`, which README.md doesn't list among the signs that a change had arrived.
2. **A script that sends a batch and closes without reading loses most of it.** Of 2,000 short samples,
   323 were taken, with or without `--data`. None of them had been seen to get `OK`. All were taken if
   the script closed only its sending side and read the replies, and so were batches of 50.
3. **A start with too little memory says that it's listening, and then answers nothing.** With 300 MB
   of runs saved and `STET_MEMORY=320M` or `256M`, `RUNS`, `CLOSE` and `FORGET` each got no reply in 8
   seconds, and the log said that tasks were being stopped. At 384M they worked. README.md asks for
   "the memory that it had before", but a server that exited with 1 would be easier to notice.
4. **Forgotten runs can fill the disk.** After the only run was forgotten, its 281 MB stayed through
   restarts. With runs of 6 MB then sent and forgotten in turn, the folder grew to 506 MB before it
   shrank. That's README.md's rule, but a disk that fills first is left as in gap 3 above, with almost
   nothing on it that's kept.
5. **A second Ctrl-C ends the server before it logs the held samples.** Without `--data`, they then
   leave no trace. It happened 0.2 seconds after the first with a request waiting, and a second after
   it with a line half sent. That looks like the server library's way of stopping.
