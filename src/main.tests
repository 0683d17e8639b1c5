// These tests run the real main on a simulated network and clock, so a wait takes no time and a
// race can be repeated.
import random
import runtime
import tasks
import server/scenarios { checkpoint, close, send_sigterm, wait, write_bytes }
import ./scenes/helpers { expect_replies, hold_sample, receive, scan_lines, send, send_sighup }

with scenarios

pub fn with_server(scenario: fn()) {
  scenarios.run(main, settings: ["--listen", "127.0.0.1:8090"], scenario)
}

pub fn with_saving_server(scenario: fn()) {
  scenarios.run(main, settings: ["--listen", "127.0.0.1:8090", "--data", "lab/data"], scenario)
}

// This one rewrites its journal whenever that has doubled, however small it is.
pub fn with_compacting_server(scenario: fn()) {
  settings = ["--listen", "127.0.0.1:8090", "--data", "lab/data"]
  scenarios.run(compacting_main, settings: settings, scenario)
}

fn compacting_main() -> u8 {
  run(1) catch _ { return 1 }
  0
}

test "a script gets the corrections of an instrument's samples" {
  with_server(() => {
    expect send("instrument", "OPEN r 2") == "OK"
    expect send("instrument", "BLANK r 1000 2 10") == "OK 0"
    expect send("instrument", "SAMPLE r s 1500 100 200") == "OK"
    expect send("script", "RESULT r s 0") == "PENDING"
    expect send("instrument", "BLANK r 2000 4 5") == "OK 1"
    expect send("script", "RESULT r s") == "CORRECTED 1000 2000 97 192.5"

    expect send("instrument", "BLANK r 1600 9 9").starts_with("ERR too_early ")
    expect send("script", "RESULT r s") == "CORRECTED 1000 2000 97 192.5"
  })
}

test "a script's floats are rounded, and the rounded values are corrected and logged" {
  with_server(() => {
    since = checkpoint()
    expect_replies([
      ("OPEN f 4", "OK"),
      ("BLANK f 0 0 0 0 0", "OK 0"),
      ("SAMPLE f a 0 0.30000000000000004 1234.5677490234375 1.234567E-03 -5.55e-17", "OK"),
      ("RESULT f a", "CORRECTED 0 0 0.3 1234.567749 0.001235 0"),
      (
        "SAMPLE f b 0 0.0000005 0.0000015 -2.5e-6 0.00000050000000000000000000000000000000000001",
        "OK",
      ),
      ("RESULT f b", "CORRECTED 0 0 0 0.000002 -0.000002 0.000001"),
      ("SAMPLE f c 0 1000000000000.0000006 0 0 0", "ERR bad_intensity"),
      ("SAMPLE f c 0 0 0 0 nan", "ERR bad_intensity"),
      ("BLANK f 10 0 0 0.00000149 -1.999999999", "OK 0"),
      ("SAMPLE f c 10 1000000000000.0000004 1e-999999999 1 1", "OK"),
      ("RESULT f c", "CORRECTED 10 10 1000000000000 0 0.999999 3"),
    ])
    expect since.was_logged(`sample="a" time=0 raw="0.3 1234.567749 0.001235 0"`)
    expect since.was_logged(`blank run="f" time=10 drift="0 0 0.000001 -2"`)
  })
}

test "a blank that's more than the run's gap after the last is refused, and isn't logged" {
  with_server(() => {
    since = checkpoint()
    expect_replies([
      ("OPEN f 4", "OK"),
      ("BLANK f 10 0 0 0 0", "OK 0"),
      ("OPEN g 1 0", "ERR bad_gap"),
      ("OPEN g 1 1h", "ERR bad_gap"),
      ("OPEN g 1 5 5", "ERR bad_arguments"),
      ("OPEN g 1 3600000", "OK"),
      ("BLANK g 1799312400000 200", "OK 0"),
      ("SAMPLE g a 1799312700000 800", "OK"),
      ("BLANK g 17993130000000 400", "ERR too_late"),
      ("RESULT g a 0", "PENDING"),
      ("BLANK g 1799313000000 400", "OK 1"),
      ("RESULT g a", "CORRECTED 1799312400000 1799313000000 500"),
      ("SAMPLE g b 1799320000000 700", "OK"),
      ("BLANK g 1799316600001 400 400", "ERR wrong_channels"),
      ("BLANK g 1799316600001 400", "ERR too_late"),
      ("BLANK g 1799316600000 400", "OK 0"),
      ("CLOSE g", "OK 1"),
      ("RESULT g b", "UNBRACKETED 700"),
      ("BLANK g 17993130000000 400", "ERR run_closed"),
      ("BLANK f 1000000000000000 0 0 0 0", "OK 0"),
    ])
    send_sigterm()
    expect since.exit_codes() == [0]
    expect since.log_lines().filter(line => line.contains(`blank run="g"`)) == [
      `info: blank run="g" time=1799312400000 drift="200"`,
      `info: blank run="g" time=1799313000000 drift="400"`,
      `info: blank run="g" time=1799316600000 drift="400"`,
    ]
  })
}

test "a request that's wrong in several ways gets the first reason" {
  with_saving_server(() => {
    expect_replies([
      ("OPEN e 2 100", "OK"),
      ("BLANK e 50 1 1", "OK 0"),
      ("SAMPLE e a 60 5 5", "OK"),
      ("SAMPLE e a 10 5", "ERR sample_exists"),
      ("SAMPLE e b 10 5", "ERR wrong_channels"),
      ("BLANK e 50 1", "ERR wrong_channels"),
      ("FORGET e", "ERR run_open"),
      ("CLOSE e", "OK 1"),
      ("CLOSE e", "OK 0"),
      ("SAMPLE e a 70 5 5", "ERR sample_exists"),
      ("SAMPLE e b 10 5", "ERR run_closed"),
      ("RESULT e b", "ERR no_such_sample"),
      ("RESULT e a 3600001", "ERR bad_wait"),
    ])
  })
}

test "a blank only affects its own run" {
  with_server(() => {
    hold_sample()
    expect send("other", "BLANK q 100 4").starts_with("ERR no_such_run ")
    expect send("other", "OPEN q 1\nBLANK q 100 4") == "OK\nOK 0"
    expect send("other", "RESULT q s").starts_with("ERR no_such_sample ")
    expect send("other", "RESULT r s 0") == "PENDING"
  })
}

test "a sample that races with a later blank is either corrected by it or refused" {
  with_server(() => {
    hold_sample()
    replies = simulate(
      only: [],
      () => tasks.map_index(2, i => send("client-{i}", ["SAMPLE r t 25 100", "BLANK r 100 6"][i])),
    )
    if replies[0] == "OK" {
      expect replies[1] == "OK 2"
      expect send("script", "RESULT r t") == "CORRECTED 0 100 97"
    } else {
      expect replies[0].starts_with("ERR too_early ")
      expect replies[1] == "OK 1"
      expect send("script", "RESULT r t").starts_with("ERR no_such_sample ")
    }
  })
}

test "when a close races with a blank, just one of them releases the sample" {
  with_server(() => {
    hold_sample()
    replies = simulate(
      only: [],
      () => tasks.map_index(2, i => send("client-{i}", ["CLOSE r", "BLANK r 100 6"][i])),
    )
    result = send("script", "RESULT r s")
    if replies[0] == "OK 1" {
      expect replies[1].starts_with("ERR run_closed ") and result == "UNBRACKETED 100"
    } else {
      expect replies == ["OK 0", "OK 1"] and result == "CORRECTED 0 100 96"
    }
  })
}

test "only a closed run can be forgotten, and then its name is free" {
  with_server(() => {
    hold_sample()
    expect send("chemist", "FORGET r").starts_with("ERR run_open ")
    expect send("chemist", "CLOSE r\nFORGET r") == "OK 1\nOK"
    expect send("chemist", "RESULT r s").starts_with("ERR no_such_run ")
    hold_sample()
  })
}

test "closing or forgetting a run leaves the others alone, whether they're open or closed" {
  with_server(() => {
    hold_sample()
    for run in ["a", "b", "c"] {
      expect send("chemist", "OPEN {run} 1\nSAMPLE {run} s 5 7\nCLOSE {run}") == "OK\nOK\nOK 1"
    }

    expect send("chemist", "FORGET b") == "OK"
    expect send("chemist", "FORGET b").starts_with("ERR no_such_run ")
    expect send("script", "RESULT a s\nRESULT c s\nRESULT r s 0")
      == "UNBRACKETED 7\nUNBRACKETED 7\nPENDING"
  })
}

test "a scan whose line is cut off isn't taken" {
  with_server(() => {
    hold_sample()
    expect write_bytes("instrument", "BLANK r 100 6", 1s).bytes() == ""
    close("instrument")
    expect send("script", "\nRESULT r s 0") == "PENDING"
  })
}

test "of the clients that open the same run at once, one succeeds" {
  with_server(() => {
    replies = simulate(only: [], () => tasks.map_index(3, i => send("client-{i}", "OPEN r 2")))
    expect replies.count(reply => reply == "OK") == 1
    expect replies.count(reply => reply.starts_with("ERR run_exists ")) == 2
  })
}

test "a bad argument leaves the connection open, and a line that isn't a command closes it" {
  with_server(() => {
    expect send("a", "OPEN r 0") == "ERR bad_channels a run has 1 to 8192 channels"

    reply = write_bytes("a", "HELLO\nOPEN r 1\n", 1s)
    expect reply.bytes() == "ERR unknown_command that isn't a command\n"
    expect reply.is_closed()
    expect send("b", "OPEN r 1\r") == "OK"
  })
}

test "a tab separates words, and a command in lower case ends the connection" {
  with_saving_server(() => {
    reply = write_bytes("a", "OPEN\tt 1\r\n\r\nBLANK t 0 2\r\nruns\r\nCLOSE t\r\n", 1s)
    expect reply.bytes() == "OK\nOK 0\nERR unknown_command that isn't a command\n"
    expect reply.is_closed()
    expect send("b", "LIST t") == "LIST open 0"
  })
}

test "a line that's too long is refused whole" {
  with_server(() => {
    hold_sample()
    reply = write_bytes("instrument", "BLANK r 100 6{" ".repeat(256 << 10)}\n", 1s)
    expect reply.bytes().starts_with("ERR too_long ") and reply.is_closed()
    expect send("script", "RESULT r s 0") == "PENDING"
  })
}

test "a line may have 256 KiB, and not a byte more" {
  with_server(() => {
    hold_sample()
    expect send("a", "BLANK r 100 6".pad_end((256 << 10) + 1)).starts_with("ERR too_long ")
    expect send("b", "BLANK r 100 6".pad_end(256 << 10)) == "OK 1"
  })
}

test "an empty line gets no reply, and the connection goes on" {
  with_server(() => {
    expect write_bytes("a", "\n\r\n \t\nOPEN r 1\r\n\n", 1s).bytes() == "OK\n"
  })
}

test "a connection is closed after a day of silence, and its samples are still held" {
  with_server(() => {
    hold_sample()
    wait(24h - 1m)
    expect not write_bytes("instrument", "", 10ms).is_closed()
    wait(2m)
    expect write_bytes("instrument", "", 10ms).is_closed()
    expect send("script", "RESULT r s 0") == "PENDING"
  })
}

test "a line may take 30 seconds to arrive, and one that takes longer isn't taken" {
  (delay, result) = each((29s, "CORRECTED 0 100 96"), (31s, "PENDING"))
  with_server(() => {
    hold_sample()
    _ = write_bytes("instrument", "BLANK r 100 6", 10ms)
    wait(delay)
    expect write_bytes("instrument", "\n", 1s).is_closed() == (delay > 30s)
    expect send("script", "RESULT r s 0") == result
  })
}

test "a shutdown doesn't wait for an idle client" {
  with_server(() => {
    expect send("a", "OPEN r 1") == "OK"
    since = checkpoint()
    send_sigterm()
    expect since.exit_codes() == [0]
    expect checkpoint().at - since.at < 1000
  })
}

test "memory that the runs didn't take is never taken from their blanks, whose room has an end" {
  with_server(() => {
    values = " 1".repeat(8_192)
    expect send("instrument", "OPEN r 8192\nSAMPLE r s 0{values}") == "OK\nOK"
    runtime.simulate_memory_shortage(true)
    expect send("instrument", "SAMPLE r t 0{values}").starts_with("ERR server_full ")
    expect send("instrument", "BLANK r 0{values}") == "OK 1"

    var taken = 1
    while taken <= 128 and send("instrument", "BLANK r {taken}{values}") == "OK 0" { taken += 1 }
    expect 100 <= taken <= 128
    expect send("instrument", "BLANK r 200{values}").starts_with("ERR server_full ")
  })
}

// ## Lists

test "RUNS has every run, open or closed, in ASCII order" {
  with_server(() => {
    expect send("script", "RUNS") == "RUNS"
    for run in ["mon", "_", "a9", "Mon", "..", "gone", "a10", "-", "a"] {
      expect send("instrument", "OPEN {run} 1") == "OK"
    }

    expect send("chemist", "CLOSE Mon\nCLOSE gone\nFORGET gone") == "OK 0\nOK 0\nOK"
    expect send("script", "RUNS") == "RUNS - .. Mon _ a a10 a9 mon"
  })
}

test "LIST has a run's state, its last blank, and its samples in order of arrival" {
  with_server(() => {
    expect_replies([
      ("LIST r", "ERR no_such_run"),
      ("OPEN r 1", "OK"),
      ("LIST r", "LIST open -"),
      ("SAMPLE r z 30 1", "OK"),
      ("SAMPLE r a 5 1", "OK"),
      ("BLANK r 10 1", "OK 1"),
      ("SAMPLE r m 15 1", "OK"),
      ("BLANK r 20 1", "OK 1"),
      ("LIST r", "LIST open 20 z:held a:unbracketed m:corrected"),
      ("CLOSE r", "OK 1"),
      ("LIST r", "LIST closed 20 z:unbracketed a:unbracketed m:corrected"),
    ])
  })
}

test "without a folder, a stop flags what was listed as held, and nothing is written" {
  with_server(() => {
    expect_replies([
      ("RUNS", "RUNS"),
      ("OPEN r 1", "OK"),
      ("SAMPLE r a 5 10", "OK"),
      ("LIST r", "LIST open - a:held"),
    ])
    since = checkpoint()
    send_sigterm()
    expect since.was_logged(`unbracketed run="r" sample="a"`)
    expect scenarios.count_writes_containing("r") == 0
  })
}

test "a shutdown ends a wait as pending" {
  with_server(() => {
    hold_sample()
    expect send("script", "RESULT r s") == ""
    since = checkpoint()
    send_sigterm()
    expect since.exit_codes() == [0]
    expect receive("script") == "PENDING"
  })
}

test "however many hang-ups come, a wait ends just when it would have" (seed: u64) {
  with_server(() => {
    var rng = random.new(seed)
    hold_sample()
    expect send("patient", "RESULT r s 60000") == ""
    deadline = checkpoint().at + 30_000
    expect send("script", "RESULT r s") == ""
    for _ in 0..=rng.below(5) {
      wait(Duration.from_ms(rng.below(5_000)))
      send_sighup()
    }

    wait(Duration.from_ms(deadline - 50 - checkpoint().at))
    expect receive("script") == ""
    wait(50ms)
    expect receive("script") == "PENDING"
    expect send("instrument", "BLANK r 100 6") == "OK 1"
    expect receive("patient") == "CORRECTED 0 100 96"
  })
}

// ## The log

test "each blank, correction and flag is logged once, however often it's asked for" {
  with_server(() => {
    since = checkpoint()
    hold_sample()
    _ = send("instrument", "BLANK r 100 6\nBLANK r 100 7\nSAMPLE r t 100 9\nSAMPLE r u 101 8")
    _ = send("chemist", "CLOSE r\nCLOSE r\nRESULT r s\nRESULT r s\nRESULT r u")
    send_sigterm()
    expect scan_lines(since) == [
      `info: blank run="r" time=0 drift="2"`,
      `info: blank run="r" time=100 drift="6"`,
      `info: corrected run="r" sample="s" time=50 raw="100" before=0 after=100 correction="4"`,
      `info: corrected run="r" sample="t" time=100 raw="9" before=100 after=100 correction="6"`,
      `warn: unbracketed run="r" sample="u" time=101 raw="8"`,
    ]
  })
}

test "the log has a blank before the samples that it releases, and a withdrawal in its place" {
  with_saving_server(() => {
    since = checkpoint()
    expect_replies([
      ("OPEN c 1", "OK"),
      ("SAMPLE c a 1 9", "OK"),
      ("BLANK c 2 3", "OK 1"),
      ("SAMPLE c b 2 9", "OK"),
      ("BLANK c 4 1", "OK 0"),
      ("WITHDRAW c 4", "OK"),
      ("SAMPLE c d 3 9", "OK"),
      ("CLOSE c", "OK 1"),
      ("FORGET c", "OK"),
    ])
    expect scan_lines(since) == [
      `info: blank run="c" time=2 drift="3"`,
      `warn: unbracketed run="c" sample="a" time=1 raw="9"`,
      `info: corrected run="c" sample="b" time=2 raw="9" before=2 after=2 correction="3"`,
      `info: blank run="c" time=4 drift="1"`,
      `info: withdrawn run="c" time=4`,
      `warn: unbracketed run="c" sample="d" time=3 raw="9"`,
    ]
  })
}

test "the log has each channel's correction at the sample's own time, from its nearest blanks" {
  with_server(() => {
    expect send("instrument", "OPEN r 2\nBLANK r 0 90 90\nBLANK r 100 2 10") == "OK\nOK 0\nOK 0"
    expect send("instrument", "SAMPLE r late 190 7 8\nSAMPLE r early 125 5 6") == "OK\nOK"
    since = checkpoint()
    expect send("instrument", "BLANK r 200 6 0") == "OK 2"
    expect since.log_lines() == [
      `info: blank run="r" time=200 drift="6 0"`,
      `info: corrected run="r" sample="late" time=190 raw="7 8" before=100 after=200 correction="5.6 1"`,
      `info: corrected run="r" sample="early" time=125 raw="5 6" before=100 after=200 correction="3 7.5"`,
    ]
  })
}

test "a shutdown flags the samples that are still held" {
  with_server(() => {
    hold_sample()
    since = checkpoint()
    send_sigterm()
    expect since.was_logged(`unbracketed run="r" sample="s" time=50 raw="100"`)
  })
}

test "a shutdown ends every wait, and flags each held sample of every run once" {
  with_server(() => {
    expect send("instrument", "OPEN empty 1\nOPEN closed 1\nSAMPLE closed s 1 1\nCLOSE closed")
      == "OK\nOK\nOK\nOK 1"
    for run in ["a", "b", "c"] {
      expect send("instrument", "OPEN {run} 1\nBLANK {run} 0 2\nSAMPLE {run} corrected 0 7")
        == "OK\nOK 0\nOK"
      expect send("instrument", "SAMPLE {run} s 5 8\nSAMPLE {run} t 6 9") == "OK\nOK"
      expect send(run, "RESULT {run} t") == ""
    }

    since = checkpoint()
    send_sigterm()
    expect since.exit_codes() == [0]
    for run in ["a", "b", "c"] { expect receive(run) == "PENDING" }
    expect scan_lines(since) == [
      `warn: unbracketed run="a" sample="s" time=5 raw="8"`,
      `warn: unbracketed run="a" sample="t" time=6 raw="9"`,
      `warn: unbracketed run="b" sample="s" time=5 raw="8"`,
      `warn: unbracketed run="b" sample="t" time=6 raw="9"`,
      `warn: unbracketed run="c" sample="s" time=5 raw="8"`,
      `warn: unbracketed run="c" sample="t" time=6 raw="9"`,
    ]
  })
}

test "a sample that races with a shutdown is flagged if it was taken" {
  with_server(() => {
    hold_sample()
    since = checkpoint()
    replies = simulate(only: [], () => tasks.map_index(2, i => {
      if i == 0 { return send("instrument", "SAMPLE r t 60 9") }
      send_sigterm()
      ""
    }))

    expect since.exit_codes() == [0]
    expect replies[0] is "OK" | ""
    expect since.log_lines().count(line => line.contains(`unbracketed run="r" sample="t" `))
      == if replies[0] == "OK" { 1 } else { 0 }
  })
}

test "the log has a wide scan's first 32 channels in full, and says if there are more" {
  (channels, ending) = each((32, ""), (33, " ..."), (100, " ..."))
  longest = "-999999999999.999999"
  with_server(() => {
    since = checkpoint()
    values = " {longest}".repeat(channels)
    expect send("instrument", "OPEN r {channels}\nBLANK r 0{values}\nSAMPLE r s 0{values}")
      == "OK\nOK 0\nOK"

    shown = "{longest} ".repeat(31) + longest + ending
    for field in ["drift", "raw", "correction"] { expect since.was_logged("{field}=\"{shown}\"") }
  })
}
