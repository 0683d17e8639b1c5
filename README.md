# Bracketed blank drift server

A TCP server that holds each spectrometer sample until a later blank brackets it. It then draws a
straight line between the nearest blank on each side, and subtracts the drift at the sample's time.

    stet build
    tmp/main --listen 127.0.0.1:7000

Runs are kept in memory, and end with the process. There's no sign-in, so listen only where every
client is trusted. The log goes to standard error.

## The protocol
A request is one line of words, and gets one line back. Here `>` is sent and `<` is received:

    > OPEN monday 2
    < OK
    > BLANK monday 1000 2 10
    < OK 0
    > SAMPLE monday ore-1 1500 100 200
    < OK
    > RESULT monday ore-1 250
    < PENDING
    > BLANK monday 2000 4 5
    < OK 1
    > RESULT monday ore-1
    < CORRECTED 1000 2000 97 192.5
    > SAMPLE monday ore-2 1900 80 90
    < ERR too_early the scan is earlier than the run's last blank
    > SAMPLE monday ore-2 2500 80 90
    < OK
    > CLOSE monday
    < OK 1
    > RESULT monday ore-2
    < UNBRACKETED 80 90

| Request | What it does | Reply |
|-|-|-|
| `OPEN run channels` | Starts a run whose scans each have that many intensities | `OK` |
| `SAMPLE run sample time intensity…` | Announces a sample | `OK` |
| `BLANK run time intensity…` | Announces a blank, whose intensities are the drift | `OK` and how many samples it released |
| `RESULT run sample [wait]` | Waits up to `wait` milliseconds for the sample's release: 30 seconds by default, and at most an hour | One of the three below |
| `CLOSE run` | Flags the samples that are still held, and refuses any more scans | `OK` and how many it flagged |
| `FORGET run` | Discards a closed run and its results, which frees its memory and its name | `OK` |

- `CORRECTED before after intensity…` has the times of the two blanks, and the corrected intensities.
- `UNBRACKETED intensity…` has the raw intensities of a sample that lacks a blank on one side.
- `PENDING` means that the sample is still held, so ask again.

A refused request changes nothing, and gets `ERR`, a code and an explanation. src/refusal.stet lists
the codes. The connection closes after `unknown_command`, and after two more: `too_long`, for a line
over 256 KiB, and `busy`, when there's no room for the connection.

A name is 1 to 64 ASCII letters, digits, dots, dashes or underscores. A time is a whole number of
milliseconds from 0 to 10^15, counted from any origin, such as 1970 or the start of the run. An
intensity is from -10^12 to 10^12, with up to six decimal places. A run has up to 8,192 channels and
100,000 samples.

## What's proved
These hold for a run, whatever scans it's given and in whatever order:
- A sample is corrected only by the nearest blank at or before its time and the nearest at or after it.
- Each corrected intensity is the raw one less the straight-line drift, to the nearest millionth. That
  drift is the mean halfway, is exact at a blank's own time, and is never outside the two blanks' drifts.
- A sample with a blank on each side is corrected. One that can no longer get both is flagged, and
  keeps its raw intensities. Any other is pending, and a closed run has none pending.
- Within the limits on samples and memory, a run takes a scan exactly when it's open, and the scan has
  the right number of channels, isn't earlier than the last blank, and doesn't repeat a sample's name
  or a blank's time.
- No scan is lost or altered and no released result changes, while the run is kept. Each sample is
  released at most once, and has been by the time the run is closed.
- A run can't be forgotten while it holds a sample that hasn't been released.

## What's only tested
Reading requests and writing replies, passing each to the right run, waits and timeouts, clients that
race, the log, shutdown, which way a rounding tie goes, and the limits on samples and memory. Runs are
also compared with a plain model, and the built server with exact fractions at the largest sizes.
