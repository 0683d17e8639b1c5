// The ways to start the real main in a scene, and what signals do to it. The scenes on other
// subjects are in scenes/.
import random
import tasks
import server/scenarios { checkpoint, send_sigterm, wait }
import ./scenes/helpers { expect_replies, hold_sample, receive, scan_lines, send, send_sighup }

with scenarios

pub fn with_server(scenario: fn()) {
  scenarios.run(main, settings: ["--listen", "127.0.0.1:8090"], scenario)
}

pub fn with_saving_server(scenario: fn()) {
  scenarios.run(main, settings: ["--listen", "127.0.0.1:8090", "--data", "lab/data"], scenario)
}

// This one rewrites its journal whenever that has doubled, however small it is.
pub fn with_compacting_server(scenario: fn()) {
  settings = ["--listen", "127.0.0.1:8090", "--data", "lab/data"]
  scenarios.run(compacting_main, settings: settings, scenario)
}

fn compacting_main() -> u8 {
  run(1) catch _ { return 1 }
  0
}

// ## Signals

test "a shutdown doesn't wait for an idle client" {
  with_server(() => {
    expect send("a", "OPEN r 1") == "OK"
    since = checkpoint()
    send_sigterm()
    expect since.exit_codes() == [0]
    expect checkpoint().at - since.at < 1000
  })
}

test "without a folder, a stop flags what was listed as held, and nothing is written" {
  with_server(() => {
    expect_replies([
      ("RUNS", "RUNS"),
      ("OPEN r 1", "OK"),
      ("SAMPLE r a 5 10", "OK"),
      ("LIST r", "LIST open - a:held"),
    ])
    since = checkpoint()
    send_sigterm()
    expect since.was_logged(`unbracketed run="r" sample="a"`)
    expect scenarios.count_writes_containing("r") == 0
  })
}

test "a shutdown ends a wait as pending" {
  with_server(() => {
    hold_sample()
    expect send("script", "RESULT r s") == ""
    since = checkpoint()
    send_sigterm()
    expect since.exit_codes() == [0]
    expect receive("script") == "PENDING"
  })
}

test "however many hang-ups come, a wait ends just when it would have" (seed: u64) {
  with_server(() => {
    var rng = random.new(seed)
    hold_sample()
    expect send("patient", "RESULT r s 60000") == ""
    deadline = checkpoint().at + 30_000
    expect send("script", "RESULT r s") == ""
    for _ in 0..=rng.below(5) {
      wait(Duration.from_ms(rng.below(5_000)))
      send_sighup()
    }

    wait(Duration.from_ms(deadline - 50 - checkpoint().at))
    expect receive("script") == ""
    wait(50ms)
    expect receive("script") == "PENDING"
    expect send("instrument", "BLANK r 100 6") == "OK 1"
    expect receive("patient") == "CORRECTED 0 100 96"
  })
}

test "a shutdown flags the samples that are still held" {
  with_server(() => {
    hold_sample()
    since = checkpoint()
    send_sigterm()
    expect since.was_logged(`unbracketed run="r" sample="s" time=50 raw="100"`)
  })
}

test "a shutdown ends every wait, and flags each held sample of every run once" {
  with_server(() => {
    expect send("instrument", "OPEN empty 1\nOPEN closed 1\nSAMPLE closed s 1 1\nCLOSE closed")
      == "OK\nOK\nOK\nOK 1"
    for run in ["a", "b", "c"] {
      expect send("instrument", "OPEN {run} 1\nBLANK {run} 0 2\nSAMPLE {run} corrected 0 7")
        == "OK\nOK 0\nOK"
      expect send("instrument", "SAMPLE {run} s 5 8\nSAMPLE {run} t 6 9") == "OK\nOK"
      expect send(run, "RESULT {run} t") == ""
    }

    since = checkpoint()
    send_sigterm()
    expect since.exit_codes() == [0]
    for run in ["a", "b", "c"] { expect receive(run) == "PENDING" }
    expect scan_lines(since) == [
      `warn: unbracketed run="a" sample="s" time=5 raw="8"`,
      `warn: unbracketed run="a" sample="t" time=6 raw="9"`,
      `warn: unbracketed run="b" sample="s" time=5 raw="8"`,
      `warn: unbracketed run="b" sample="t" time=6 raw="9"`,
      `warn: unbracketed run="c" sample="s" time=5 raw="8"`,
      `warn: unbracketed run="c" sample="t" time=6 raw="9"`,
    ]
  })
}

test "a sample that races with a shutdown is flagged if it was taken" {
  with_server(() => {
    hold_sample()
    since = checkpoint()
    replies = simulate(only: [], () => tasks.map_index(2, i => {
      if i == 0 { return send("instrument", "SAMPLE r t 60 9") }
      send_sigterm()
      ""
    }))

    expect since.exit_codes() == [0]
    expect replies[0] is "OK" | ""
    expect since.log_lines().count(line => line.contains(`unbracketed run="r" sample="t" `))
      == if replies[0] == "OK" { 1 } else { 0 }
  })
}
