# Bracketed blank drift server

An emission spectrometer's lamp drifts during the day. This server corrects your readings for that
drift. Instruments and bench scripts send it their scans over TCP, as lines of text, and ask it for
the corrected results. Each scan has a time, and one intensity for each channel.

- A **blank** is a scan with nothing in it to measure, so whatever it reads is the drift at that time.
- A **sample** is a scan of something that you want measured, and you give it a name.
- A **run** is a named series of blanks and samples from one instrument, such as a day's work.

The server holds each sample until a later blank arrives, so that two blanks *bracket* it. It then
draws a straight line between the nearest blank on each side, and subtracts the drift at the sample's
time, channel by channel. A sample that can't get a blank on each side keeps its raw intensities, and
is flagged as *unbracketed*. Either way the sample is then *released*, and its result never changes.

## Correct your first sample
In this folder, build the server and start it:

    stet build
    tmp/main --listen 127.0.0.1:7000 --data data 2>> server.log

It prints `listening on 127.0.0.1:7000`. It keeps its runs in the folder `data`, and logs each blank
and result to `server.log`. There's no sign-in, so listen only where every client is trusted.

In a second terminal, connect to it. This script needs Python 3, and sends one line at a time:

    python3 - <<'END'
    import socket

    server = socket.create_connection(("127.0.0.1", 7000)).makefile("rw")
    for request in [
        "OPEN monday 2",                     # Start a run with two channels.
        "BLANK monday 1000 2 10",            # At 1000 ms, their drifts are 2 and 10.
        "SAMPLE monday ore-1 1500 100 200",  # At 1500 ms, ore-1 reads 100 and 200.
        "RESULT monday ore-1 0",             # Ask for its result, without waiting.
        "BLANK monday 2000 4 5",             # At 2000 ms, the drifts are 4 and 5.
        "RESULT monday ore-1",
    ]:
        print(request, file=server, flush=True)
        print(server.readline(), end="")
    END

It prints the server's reply to each line:

    OK
    OK 0
    OK
    PENDING
    OK 1
    CORRECTED 1000 2000 97 192.5

The result was `PENDING` until the second blank, whose `OK 1` says that it released one sample. That
sample is halfway between the blanks at 1000 and 2000, so its drifts are their means, 3 and 7.5. Taking
those from 100 and 200 leaves 97 and 192.5.

You can also type the lines into any TCP client, such as `nc 127.0.0.1 7000`. When a run is over,
`CLOSE monday` flags any samples that are still held. `FORGET monday` then discards the run, so that you
can try the example again. Ctrl-C in the first terminal stops the server.

## What you can rely on
Some of the server's rules are *proved*, which means that Stet has checked that they hold for every
possible input. The others are *only tested*, on many examples.

**These are proved** of a run in a running server, whatever scans you send, whichever blanks you take
back with `WITHDRAW`, and in whatever order:
- Your sample is corrected only by the nearest blank at or before its time and the nearest at or after
  it. If you gave the run a longest gap between blanks, those two are no further apart than that.
- Each corrected intensity is the raw one less the straight-line drift. That drift is rounded to the
  nearest millionth, and a tie to the even one. It's the mean halfway, is exact at a blank's own time,
  and is never outside the two blanks' drifts.
- A sample with a blank on each side is corrected. One that can no longer get both is flagged, and
  keeps its raw intensities. Any other is pending, and a closed run has none pending.
- Each sample is released at most once, and has been by the time the run is closed. Its result then
  stays the same until you forget the run.
- A withdrawal removes the last blank, and leaves every other blank, sample and result as it was. No
  result, earlier or later, comes from the withdrawn blank.

**These are only tested:**
- With `--data`, your runs come back unchanged after a stop, a kill or a power failure.
- The server reads the lines that you send correctly, and writes its replies and its log correctly.
  Two parts of that are proved: the rounding of an intensity, and the line that lists a run's samples.
- A reply reaches the client that asked for it, and one client's wait holds up no other.

The rest of this page has the finer points. It ends with [the rest of what's proved](#what-else-is-proved)
and [all that's only tested](#whats-only-tested).

## The requests
A request is one line of words, and gets one line back.

| Request | What it does | Reply |
|-|-|-|
| `OPEN run channels [gap]` | Starts a run whose scans each have that many intensities, and whose blanks are at most `gap` milliseconds apart | `OK` |
| `SAMPLE run sample time intensity…` | Announces a sample | `OK` |
| `BLANK run time intensity…` | Announces a blank, whose intensities are the drift | `OK` and how many samples it released |
| `WITHDRAW run time` | Takes back the run's last blank, if that's its time and no released result rests on it | `OK` |
| `RESULT run sample [wait]` | Waits up to `wait` milliseconds for the sample's release: 30 seconds by default, and at most an hour | One of the three below |
| `CLOSE run` | Flags the samples that are still held, and refuses any more scans | `OK` and how many it flagged |
| `FORGET run` | Discards a closed run and its results, which frees its name and [its memory](#memory) | `OK` |
| `RUNS` | Lists the runs, open or closed | `RUNS` and their names, in ASCII order |
| `LIST run` | Lists a run's samples | `LIST`, `open` or `closed`, the last blank's time or `-`, and each sample in order of arrival, as `name:held`, `name:corrected` or `name:unbracketed` |

- `CORRECTED before after intensity…` has the times of the two blanks, and the corrected intensities.
- `UNBRACKETED intensity…` has the raw intensities of a sample that lacks a blank on one side.
- `PENDING` means that the sample is still held, so ask again.

A refused request changes nothing, and gets `ERR`, a code and an explanation. After the example
above, `SAMPLE monday ore-2 1900 80 90` would get this:

    ERR too_early the scan is earlier than the run's last blank

src/refusal.stet lists the codes. The connection closes after `unknown_command`, and after two more:
`too_long`, for a line over 256 KiB, and `busy`, when there's no room for the connection.

### Names and numbers
A name is 1 to 64 ASCII letters, digits, dots, dashes or underscores. A time is a whole number of
milliseconds from 0 to 10^15, counted from any origin, such as 1970 or the start of the run. A run
has up to 8,192 channels and 100,000 samples.

An intensity may have an exponent and any number of decimal places, as in `1.234567E-03` or
`0.30000000000000004`. It's rounded once, to the nearest millionth, and a tie to the even one. The
rounded value is the reading from then on, and has to be from -10^12 to 10^12. **Anything up to half
a millionth reads as 0,** so scale very small units before you send them.

### A mistaken blank
A gap, from 1 to 10^15, catches a blank with a mistaken time. One that's more than the gap after the
run's last blank gets `ERR too_late`. The gap doesn't apply to samples or to the first blank, and a
run opened without one has no limit. A mistake in the first blank, or within the gap, isn't caught.
A lab that really overruns its gap has to close the run and open another.

`WITHDRAW` leaves an open run as if its last blank had never come. The one before it is the last
again, and can be withdrawn in turn. Held samples stay held, and waits go on. Any time but the last
blank's gets `ERR no_such_blank`, so sending the request twice doesn't lose two blanks. A new blank
may have the withdrawn one's time, and the same request would then withdraw that.

**A blank that has corrected or flagged a sample can't be withdrawn,** because a released result never
changes. It gets `ERR blank_in_use`. That's a blank that was answered with more than `OK 0`, or that
has since corrected a sample at its own time. To do without one, send the scans again as a new run.

### Waits and batches
Waiting requests may take up three quarters of the connections that the server has room for, which
leaves the rest for the blanks that they're waiting for. Past that, a `RESULT` that would have to wait
gets `ERR too_many_waits`. One with a wait of 0, or for a released sample, is still answered.

**Scripts should read their replies,** since nothing else says what was taken. If a batch of up to
64 KB (65,536 bytes) arrives in one go, every whole line of it is carried out, in order, even if its
sender has gone. `unknown_command` still ends it, a wait still holds up the lines after it, and a
stop or a kill still cuts it short. Nothing can be promised for lines that hadn't arrived, so a longer
batch whose replies aren't read may lose its end. When a connection is reset or its replies can't be
sent, the log gets one warning, such as `connection lost client="10.0.0.7:51234"`, after the last of
its lines. It has no warning for a client that closes before a reset can get back from it.

## Running the server
With `--data`, the runs are kept in that folder, and outlast a stop, a kill or a power failure.
Without it they're kept only in memory, and end with the process.

The log goes to standard error. Send that to a file, because a pipe loses lines if its reader falls
1 MB behind, which one blank that releases 2,000 samples can cause.

SIGTERM or SIGINT (Ctrl-C) stops the server, and ends each wait with `PENDING`. With `--data`, held
samples stay held, and the log says how many they are. Without it, they're logged as unbracketed,
but a second Ctrl-C during the shutdown can end the server before it logs them.

A hang-up (SIGHUP) changes nothing, so runs, connections and waits all go on when its terminal is
closed. If the log was going to that terminal, its later lines are lost.

### Memory
The memory limit is `STET_MEMORY`, as in `STET_MEMORY=2G`, or else the container's or the machine's.

When memory is short, `OPEN` and `SAMPLE` get `ERR server_full`. Another 8 MB is kept for blanks, which
is room for a hundred of the widest. Connections never use that up, however many there are or have
been. An `OPEN` may take from it on a server that has very many runs.

`FORGET` may free much less memory than its run took, if another run's scans arrived among its own.

## The data folder
The folder is made if need be. Each change is synced to it before it's answered, shown or logged, so
the disk sets the pace, and other requests wait meanwhile. A change that got no answer has happened
wholly or not at all. A crash may lose log lines, but none is repeated.

**Sending again.** Read replies as they come, up to the end of the connection. Then send again, in
order, just the lines that got none. Never start a batch again from the top. `run_exists`,
`sample_exists`, `blank_exists` or `no_such_blank` then means that the line had arrived. A repeated
blank may get `too_early` instead, if a later one had arrived too.

That never brings back a blank that you withdrew. A `WITHDRAW` is carried out only after the replies to
its connection's earlier lines have been sent, and its own reply is sent before the next line is
carried out. But the server can't tell a repeated blank from a new one, so there are two limits:
- A reply that's lost on the way. That includes any to a sender that has gone, which doesn't hold up a
  `WITHDRAW`, and one that's still waiting in the server's socket at a kill.
- A second client that sends or withdraws blanks in the same run.

In either case, check the run's last blank with `LIST` before you send a blank or a withdrawal again.

**Starting.** The server loads every run before it listens, in the memory that it had before. That
takes about a second for each GB, and longer for a run with very many samples and blanks: 2 seconds
for 100,000 samples among 10,000 blanks, and 15 among 100,000. Until the next rewrite, a withdrawn
blank counts as two. If the folder can't be used, another server is using it, its data is damaged or
memory is too short, the server says which and exits with 1, without listening. It leaves damaged data
as it was. A server from before `WITHDRAW` takes a saved withdrawal for damage.

**Starting with less memory.** A server that filled its memory starts again with the same limit.
With a lower one, it starts if it could have taken those runs itself, or if they leave room for
their longest list and the widest result. It may then refuse scans until a run is forgotten.
Otherwise it says `memory is too short`, and nothing that was saved is lost. Forgotten runs don't
count, but a start that has to leave them out reads the folder twice more.

A start judges memory by an estimate. With a very low limit it can listen, and then fail on a long
list. That was seen at 26 MB, with 60,000 samples whose names had 64 characters. A higher limit is
the cure.

**Space.** The data is rewritten without the forgotten runs each time it has grown by 4 MiB, or has
doubled if that's more. So `FORGET` doesn't free disk space at once. A rewrite needs room for a copy
of the runs that are kept, and holds up requests for about a second for each GB.

**A failing disk.** A change that can't be saved gets `ERR not_saved`, and changes nothing. While the
disk is full, results and lists are still answered. Once there's room, changes are taken again within
2 seconds. If the server can't tell whether a change was saved, it closes the connection with no reply.
Until the disk works again, it does the same for any other change to that run, a list that would show
the change, and a `RESULT` for a sample of that run that it doesn't have.

**A limit on a full disk.** A server that restarts after a crash, on a disk that's still full, answers
results and lists, though it can't make its fresh copy of the data until there's room. In one case a
power failure can then undo an answer: the disk had failed to sync the very last change, the server
was killed before it could erase that change, and the power fails before there's room. What the
restarted server showed of that one change may then be lost.

**Damage that looks like a crash.** Each change has a checksum, and a last write that a crash cut
short is dropped, with a line in the log and a copy in `runs.torn`. These can't be told from that, so
the server starts without the changes that they took, even ones that it had answered:
- A file that has lost its end, or is overwritten from some point to its end, as by a copy that didn't
  finish. That can take every change since the last rewrite. If it ends just between two changes, not
  even the log shows it.
- Damage to the last change alone, if the server was killed as it saved that, or lost power soon after.
- A folder whose files have all been emptied or removed, which looks new, or one that has been put
  back to an older copy.

**Backing up.** Stop the server, copy the whole folder, and start it again. No held sample is
affected. A copy that's made while it runs may be incomplete or damaged, unless it's from a snapshot
of the file system. To restore one, stop the server and replace the whole folder. Check that a copy
finished before you rely on it, and use `RUNS` and `LIST` to see what it has.

## What else is proved
These add to the rules for a run, under [What you can rely on](#what-you-can-rely-on). Like those,
they're about the runs in a running server's memory.

**An intensity** is rounded to the nearest millionth, and a tie to the even one, unless it's far out
of range. This trusts Stet's decimal library to read the digits.

**For each command** that changes a run, unless a failing disk has left an earlier change to that run
in doubt:
- It does what it asks to the run that it names, and nothing more: a sample adds no blank, a blank adds
  no sample, and neither closes the run. It leaves every other run alone.
- A refused command changes nothing.
- A valid command is only refused if saving it fails or memory is short. `WITHDRAW`, `CLOSE` and
  `FORGET` are never refused for memory. An invalid command is always refused, and never as `not_saved`.
- A blank that fits in the room that's kept for blanks is never refused for memory, and only a blank or
  an `OPEN` that's taken lowers that room. How large the room is, and that it's really there, are only
  tested.
- `OPEN` needs a free name, `CLOSE` a run, and `FORGET` a closed run. A scan needs an open run and the
  right number of channels, can't be earlier than the last blank, and can't repeat a sample's name or
  a blank's time. A blank can't be more than the run's gap after the last one. A run takes 100,000
  samples and no more.
- `WITHDRAW` needs an open run and its last blank's time, and that blank can't have corrected or
  flagged a sample. So a blank that releases nothing can be withdrawn straight away.
- No scan is lost or altered, unless it's a blank that's withdrawn, and no released result changes,
  until the run is forgotten. It can't be forgotten while it holds a sample that hasn't been released.
- The number that `BLANK` or `CLOSE` answers with is how many samples it released.

**For saving,** with `--data`:
- A change is only answered with `OK`, or logged, once Stet's journal says that it's on the disk, in a
  form that reads back as the same command. One that isn't saved leaves the runs as they were.
- A command that's invalid, or refused for memory, is never saved.
- When a start replays a valid command, it does just what the command asks. That it leaves out no
  command but a forgotten run's, or else exits, is only tested. Starting logs no blank, withdrawal or
  release.

**For a connection,** a `WITHDRAW` is only passed on once the earlier replies have been flushed, and its
own reply is flushed before the next request is, unless the client is lost. That flushing sends them,
and that sending again after a kill is then safe, are only tested.

**`LIST`'s line** has the run's state, its last blank's time, and each of its samples once, with the
status that `RESULT` goes by.

**For waits,** each time the server looks at the requests that are waiting:
- None is dropped, and any answer is the result of the sample that was asked for.
- None is left waiting if its sample has been released or its time is up. Only a shutdown makes one
  `PENDING` before its time is up.
- No more are waiting than the limit, and a request is only refused a wait when the limit is reached.
- It looks between any two commands, so a `FORGET` can't overtake a request that's already waiting.

**For the log and a shutdown:**
- Each blank, withdrawal and release is passed to the log once, though the log may still lose lines.
- A release's line is a warning if the sample was flagged. Otherwise it has the same correction as the
  sample's result, for the channels that are logged.
- Without `--data`, a shutdown closes every run, flags and logs each sample that's still held, and
  takes no more commands. With `--data`, it skips that closing.

The arithmetic of a correction can't panic, and the rest of the server's own code has no index or sum
that can. Two counts panic if they're more than memory could hold. Running out of memory isn't covered.

## What's only tested
- Reading requests and writing replies, getting each reply to its connection, and which code a refused
  command gets. That includes which words count as numbers, how the library reads or splits them, and
  that the range is checked after rounding.
- That a batch is carried out though its replies aren't read, and the warning about its connection.
- Keeping the waits from one look to the next, waking in time for a deadline, that a wait holds up no
  other connection, and that the limit on waits leaves room for other clients.
- The log line of a blank or a withdrawal, the other fields of a release's line, and how numbers are
  written.
- That SIGTERM and SIGINT begin a shutdown, and clients that race with a shutdown or with each other.
- That a hang-up changes nothing, whether the log goes to a file, a pipe or the closed terminal.
- That `--data` turns saving on, and that a working disk then takes every change, and just once.
- That a start gets every saved change back, in order, and that a rewrite of the folder keeps every
  run as it was, so that a withdrawn blank stays gone. They're tried with kills, power failures and a
  failing disk at each step.
- That a folder from before `WITHDRAW` still opens.
- That a change which got `not_saved` doesn't turn up after a restart, when a change counts as in
  doubt, what's answered meanwhile, and recovering from a full disk.
- Finding a folder damaged or in use, the folder's size, the memory that a start needs, and the count
  of held samples at a stop.
- `RUNS`, that `LIST`'s order is the order of arrival, and that a long list is sent whole.
- When memory counts as short, and the limits on lines, connections and silence.

A run, and the whole server's replies and log, are also compared with plain models, and the built
server with exact fractions at the largest sizes. `stet prove --thorough` checks the proofs, and
`stet test --thorough --scripts` runs the tests. `slow/run.sh` runs the checks that take minutes.

## What's checked at run time
Each name, time, intensity, number of channels, gap and wait is checked against its limits as it's
read.
A start checks that its runs leave enough memory to serve them.
Free memory is checked before each `OPEN`, new sample and long list, and before a blank that doesn't
fit in the room that's kept for blanks.
Each saved change is checked against its checksum, those limits and its run's rules as it's loaded.
