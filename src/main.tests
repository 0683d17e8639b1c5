// These tests run the real main on a simulated network and clock, so a wait takes no time and a
// race can be repeated.
import random
import tasks
import server/scenarios { checkpoint, send_sigterm, wait }
import ./scenes/helpers { expect_replies, hold_sample, receive, scan_lines, send, send_sighup }

with scenarios

pub fn with_server(scenario: fn()) {
  scenarios.run(main, settings: ["--listen", "127.0.0.1:8090"], scenario)
}

pub fn with_saving_server(scenario: fn()) {
  scenarios.run(main, settings: ["--listen", "127.0.0.1:8090", "--data", "lab/data"], scenario)
}

// This one rewrites its journal whenever that has doubled, however small it is.
pub fn with_compacting_server(scenario: fn()) {
  settings = ["--listen", "127.0.0.1:8090", "--data", "lab/data"]
  scenarios.run(compacting_main, settings: settings, scenario)
}

fn compacting_main() -> u8 {
  run(1) catch _ { return 1 }
  0
}

test "a shutdown doesn't wait for an idle client" {
  with_server(() => {
    expect send("a", "OPEN r 1") == "OK"
    since = checkpoint()
    send_sigterm()
    expect since.exit_codes() == [0]
    expect checkpoint().at - since.at < 1000
  })
}

// ## Lists

test "RUNS has every run, open or closed, in ASCII order" {
  with_server(() => {
    expect send("script", "RUNS") == "RUNS"
    for run in ["mon", "_", "a9", "Mon", "..", "gone", "a10", "-", "a"] {
      expect send("instrument", "OPEN {run} 1") == "OK"
    }

    expect send("chemist", "CLOSE Mon\nCLOSE gone\nFORGET gone") == "OK 0\nOK 0\nOK"
    expect send("script", "RUNS") == "RUNS - .. Mon _ a a10 a9 mon"
  })
}

test "LIST has a run's state, its last blank, and its samples in order of arrival" {
  with_server(() => {
    expect_replies([
      ("LIST r", "ERR no_such_run"),
      ("OPEN r 1", "OK"),
      ("LIST r", "LIST open -"),
      ("SAMPLE r z 30 1", "OK"),
      ("SAMPLE r a 5 1", "OK"),
      ("BLANK r 10 1", "OK 1"),
      ("SAMPLE r m 15 1", "OK"),
      ("BLANK r 20 1", "OK 1"),
      ("LIST r", "LIST open 20 z:held a:unbracketed m:corrected"),
      ("CLOSE r", "OK 1"),
      ("LIST r", "LIST closed 20 z:unbracketed a:unbracketed m:corrected"),
    ])
  })
}

test "without a folder, a stop flags what was listed as held, and nothing is written" {
  with_server(() => {
    expect_replies([
      ("RUNS", "RUNS"),
      ("OPEN r 1", "OK"),
      ("SAMPLE r a 5 10", "OK"),
      ("LIST r", "LIST open - a:held"),
    ])
    since = checkpoint()
    send_sigterm()
    expect since.was_logged(`unbracketed run="r" sample="a"`)
    expect scenarios.count_writes_containing("r") == 0
  })
}

test "a shutdown ends a wait as pending" {
  with_server(() => {
    hold_sample()
    expect send("script", "RESULT r s") == ""
    since = checkpoint()
    send_sigterm()
    expect since.exit_codes() == [0]
    expect receive("script") == "PENDING"
  })
}

test "however many hang-ups come, a wait ends just when it would have" (seed: u64) {
  with_server(() => {
    var rng = random.new(seed)
    hold_sample()
    expect send("patient", "RESULT r s 60000") == ""
    deadline = checkpoint().at + 30_000
    expect send("script", "RESULT r s") == ""
    for _ in 0..=rng.below(5) {
      wait(Duration.from_ms(rng.below(5_000)))
      send_sighup()
    }

    wait(Duration.from_ms(deadline - 50 - checkpoint().at))
    expect receive("script") == ""
    wait(50ms)
    expect receive("script") == "PENDING"
    expect send("instrument", "BLANK r 100 6") == "OK 1"
    expect receive("patient") == "CORRECTED 0 100 96"
  })
}

// ## The log

test "each blank, correction and flag is logged once, however often it's asked for" {
  with_server(() => {
    since = checkpoint()
    hold_sample()
    _ = send("instrument", "BLANK r 100 6\nBLANK r 100 7\nSAMPLE r t 100 9\nSAMPLE r u 101 8")
    _ = send("chemist", "CLOSE r\nCLOSE r\nRESULT r s\nRESULT r s\nRESULT r u")
    send_sigterm()
    expect scan_lines(since) == [
      `info: blank run="r" time=0 drift="2"`,
      `info: blank run="r" time=100 drift="6"`,
      `info: corrected run="r" sample="s" time=50 raw="100" before=0 after=100 correction="4"`,
      `info: corrected run="r" sample="t" time=100 raw="9" before=100 after=100 correction="6"`,
      `warn: unbracketed run="r" sample="u" time=101 raw="8"`,
    ]
  })
}

test "the log has a blank before the samples that it releases, and a withdrawal in its place" {
  with_saving_server(() => {
    since = checkpoint()
    expect_replies([
      ("OPEN c 1", "OK"),
      ("SAMPLE c a 1 9", "OK"),
      ("BLANK c 2 3", "OK 1"),
      ("SAMPLE c b 2 9", "OK"),
      ("BLANK c 4 1", "OK 0"),
      ("WITHDRAW c 4", "OK"),
      ("SAMPLE c d 3 9", "OK"),
      ("CLOSE c", "OK 1"),
      ("FORGET c", "OK"),
    ])
    expect scan_lines(since) == [
      `info: blank run="c" time=2 drift="3"`,
      `warn: unbracketed run="c" sample="a" time=1 raw="9"`,
      `info: corrected run="c" sample="b" time=2 raw="9" before=2 after=2 correction="3"`,
      `info: blank run="c" time=4 drift="1"`,
      `info: withdrawn run="c" time=4`,
      `warn: unbracketed run="c" sample="d" time=3 raw="9"`,
    ]
  })
}

test "the log has each channel's correction at the sample's own time, from its nearest blanks" {
  with_server(() => {
    expect send("instrument", "OPEN r 2\nBLANK r 0 90 90\nBLANK r 100 2 10") == "OK\nOK 0\nOK 0"
    expect send("instrument", "SAMPLE r late 190 7 8\nSAMPLE r early 125 5 6") == "OK\nOK"
    since = checkpoint()
    expect send("instrument", "BLANK r 200 6 0") == "OK 2"
    expect since.log_lines() == [
      `info: blank run="r" time=200 drift="6 0"`,
      `info: corrected run="r" sample="late" time=190 raw="7 8" before=100 after=200 correction="5.6 1"`,
      `info: corrected run="r" sample="early" time=125 raw="5 6" before=100 after=200 correction="3 7.5"`,
    ]
  })
}

test "a shutdown flags the samples that are still held" {
  with_server(() => {
    hold_sample()
    since = checkpoint()
    send_sigterm()
    expect since.was_logged(`unbracketed run="r" sample="s" time=50 raw="100"`)
  })
}

test "a shutdown ends every wait, and flags each held sample of every run once" {
  with_server(() => {
    expect send("instrument", "OPEN empty 1\nOPEN closed 1\nSAMPLE closed s 1 1\nCLOSE closed")
      == "OK\nOK\nOK\nOK 1"
    for run in ["a", "b", "c"] {
      expect send("instrument", "OPEN {run} 1\nBLANK {run} 0 2\nSAMPLE {run} corrected 0 7")
        == "OK\nOK 0\nOK"
      expect send("instrument", "SAMPLE {run} s 5 8\nSAMPLE {run} t 6 9") == "OK\nOK"
      expect send(run, "RESULT {run} t") == ""
    }

    since = checkpoint()
    send_sigterm()
    expect since.exit_codes() == [0]
    for run in ["a", "b", "c"] { expect receive(run) == "PENDING" }
    expect scan_lines(since) == [
      `warn: unbracketed run="a" sample="s" time=5 raw="8"`,
      `warn: unbracketed run="a" sample="t" time=6 raw="9"`,
      `warn: unbracketed run="b" sample="s" time=5 raw="8"`,
      `warn: unbracketed run="b" sample="t" time=6 raw="9"`,
      `warn: unbracketed run="c" sample="s" time=5 raw="8"`,
      `warn: unbracketed run="c" sample="t" time=6 raw="9"`,
    ]
  })
}

test "a sample that races with a shutdown is flagged if it was taken" {
  with_server(() => {
    hold_sample()
    since = checkpoint()
    replies = simulate(only: [], () => tasks.map_index(2, i => {
      if i == 0 { return send("instrument", "SAMPLE r t 60 9") }
      send_sigterm()
      ""
    }))

    expect since.exit_codes() == [0]
    expect replies[0] is "OK" | ""
    expect since.log_lines().count(line => line.contains(`unbracketed run="r" sample="t" `))
      == if replies[0] == "OK" { 1 } else { 0 }
  })
}

test "the log has a wide scan's first 32 channels in full, and says if there are more" {
  (channels, ending) = each((32, ""), (33, " ..."), (100, " ..."))
  longest = "-999999999999.999999"
  with_server(() => {
    since = checkpoint()
    values = " {longest}".repeat(channels)
    expect send("instrument", "OPEN r {channels}\nBLANK r 0{values}\nSAMPLE r s 0{values}")
      == "OK\nOK 0\nOK"

    shown = "{longest} ".repeat(31) + longest + ending
    for field in ["drift", "raw", "correction"] { expect since.was_logged("{field}=\"{shown}\"") }
  })
}
