# Reviews

## 2027-01-07, at efef659
**No bug found.** These were tried on the built server:
- 47,000 random requests on three runs, with withdrawals, stops, kills and rewrites. Every reply
  matched a separate model that uses exact fractions.
- Odd numbers and limits: huge exponents, 200,000 digits, ties, commas, Unicode, and times and waits
  that overflow 64 bits. Also CR LF, a half-closed connection and a last line with no ending.
- Each journal file removed, emptied, cut or altered, before and after rewrites. The folder reached
  through a link, used by a second server, and moved, removed, replaced or overwritten while in use.
- Memory filled with runs, samples or blanks at 64 MB to 1 GB, and then a restart. 60 waits for a
  result of 8,192 channels on a full server, and 10,000 waits at once.
- A stop with 4 million held samples, which were all logged, and a log that's unread or can't be
  written.

Power failures and failed syncs weren't tried, since only the project's simulations can make them.

### Gaps for the owner to decide, worst first
Each was seen. README.md or NOTES.md already names all but the fourth.

1. **The usual mistaken blank can't be withdrawn.** Send `OPEN r 1`, `BLANK r 1000 2`,
   `SAMPLE r a 1500 100`, and then `BLANK r 90000 900` by mistake. `WITHDRAW r 90000` gets
   `ERR blank_in_use`, `RESULT r a` stays `CORRECTED 1000 90000 92.955056`, and a sample at 2500 gets
   `ERR too_early`. Blanks are interleaved with samples, so most of them release one, and the ticket's
   contaminated blank is then still stuck. Should a result be recallable? It's NOTES.md's open question.
2. **A journal that's cut between two changes loses them with no warning.** After `BLANK r 3000 900`,
   `WITHDRAW r 3000` and a clean stop, cut `runs.0` just after the blank's record, as an unfinished copy
   might. The server starts with an empty log, and the withdrawn blank is back as the run's last. A cut
   inside a record is logged, but the server starts then too. Should either stop it?
3. **A full disk can't be relieved through the server.** `FORGET` of a closed run gets `ERR not_saved`,
   so room has to be made some other way before any instrument can go on.
4. **`FORGET` may free much less memory than its run took,** if another run's scans arrived among its
   own. With `STET_MEMORY=256M`, send 70,000 samples of 256 channels to runs `a` and `b` in turn, and
   close and forget `a`. A new run of 2,048 channels then gets `server_full` after 2,049 samples, and
   still does 10 seconds later. It takes 6,036 if all of `a` came before `b`, and 5,791 after a restart
   with `--data`. Nothing is lost, and a new run of the old width got all the room back in a like trial.
   README.md only says that `FORGET` "frees its memory".
5. **A run with very many blanks slows every start.** One with 100,000 samples and a blank before each
   took 17 seconds to load, during which no instrument can connect. That's for each such run that's kept.
6. **A repeated `WITHDRAW` can take the replacement blank.** In `BLANK p 5 1`, `WITHDRAW p 5`,
   `BLANK p 5 2`, `WITHDRAW p 5`, the last gets `OK` and leaves no blank. That can hurt if a script
   retries while someone else sends the good blank.
