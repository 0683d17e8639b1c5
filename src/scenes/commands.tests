// Opening, measuring, closing and forgetting runs, by one client or by several at once.
import runtime
import tasks
import server/scenarios { checkpoint, send_sigterm }
import ../main { with_saving_server, with_server }
import ./helpers { expect_replies, hold_sample, send }

with scenarios

test "a script gets the corrections of an instrument's samples" {
  with_server(() => {
    expect send("instrument", "OPEN r 2") == "OK"
    expect send("instrument", "BLANK r 1000 2 10") == "OK 0"
    expect send("instrument", "SAMPLE r s 1500 100 200") == "OK"
    expect send("script", "RESULT r s 0") == "PENDING"
    expect send("instrument", "BLANK r 2000 4 5") == "OK 1"
    expect send("script", "RESULT r s") == "CORRECTED 1000 2000 97 192.5"

    expect send("instrument", "BLANK r 1600 9 9").starts_with("ERR too_early ")
    expect send("script", "RESULT r s") == "CORRECTED 1000 2000 97 192.5"
  })
}

test "a script's floats are rounded, and the rounded values are corrected and logged" {
  with_server(() => {
    since = checkpoint()
    expect_replies([
      ("OPEN f 4", "OK"),
      ("BLANK f 0 0 0 0 0", "OK 0"),
      ("SAMPLE f a 0 0.30000000000000004 1234.5677490234375 1.234567E-03 -5.55e-17", "OK"),
      ("RESULT f a", "CORRECTED 0 0 0.3 1234.567749 0.001235 0"),
      (
        "SAMPLE f b 0 0.0000005 0.0000015 -2.5e-6 0.00000050000000000000000000000000000000000001",
        "OK",
      ),
      ("RESULT f b", "CORRECTED 0 0 0 0.000002 -0.000002 0.000001"),
      ("SAMPLE f c 0 1000000000000.0000006 0 0 0", "ERR bad_intensity"),
      ("SAMPLE f c 0 0 0 0 nan", "ERR bad_intensity"),
      ("BLANK f 10 0 0 0.00000149 -1.999999999", "OK 0"),
      ("SAMPLE f c 10 1000000000000.0000004 1e-999999999 1 1", "OK"),
      ("RESULT f c", "CORRECTED 10 10 1000000000000 0 0.999999 3"),
    ])
    expect since.was_logged(`sample="a" time=0 raw="0.3 1234.567749 0.001235 0"`)
    expect since.was_logged(`blank run="f" time=10 drift="0 0 0.000001 -2"`)
  })
}

test "a blank that's more than the run's gap after the last is refused, and isn't logged" {
  with_server(() => {
    since = checkpoint()
    expect_replies([
      ("OPEN f 4", "OK"),
      ("BLANK f 10 0 0 0 0", "OK 0"),
      ("OPEN g 1 0", "ERR bad_gap"),
      ("OPEN g 1 1h", "ERR bad_gap"),
      ("OPEN g 1 5 5", "ERR bad_arguments"),
      ("OPEN g 1 3600000", "OK"),
      ("BLANK g 1799312400000 200", "OK 0"),
      ("SAMPLE g a 1799312700000 800", "OK"),
      ("BLANK g 17993130000000 400", "ERR too_late"),
      ("RESULT g a 0", "PENDING"),
      ("BLANK g 1799313000000 400", "OK 1"),
      ("RESULT g a", "CORRECTED 1799312400000 1799313000000 500"),
      ("SAMPLE g b 1799320000000 700", "OK"),
      ("BLANK g 1799316600001 400 400", "ERR wrong_channels"),
      ("BLANK g 1799316600001 400", "ERR too_late"),
      ("BLANK g 1799316600000 400", "OK 0"),
      ("CLOSE g", "OK 1"),
      ("RESULT g b", "UNBRACKETED 700"),
      ("BLANK g 17993130000000 400", "ERR run_closed"),
      ("BLANK f 1000000000000000 0 0 0 0", "OK 0"),
    ])
    send_sigterm()
    expect since.exit_codes() == [0]
    expect since.log_lines().filter(line => line.contains(`blank run="g"`)) == [
      `info: blank run="g" time=1799312400000 drift="200"`,
      `info: blank run="g" time=1799313000000 drift="400"`,
      `info: blank run="g" time=1799316600000 drift="400"`,
    ]
  })
}

test "a request that's wrong in several ways gets the first reason" {
  with_saving_server(() => {
    expect_replies([
      ("OPEN e 2 100", "OK"),
      ("BLANK e 50 1 1", "OK 0"),
      ("SAMPLE e a 60 5 5", "OK"),
      ("SAMPLE e a 10 5", "ERR sample_exists"),
      ("SAMPLE e b 10 5", "ERR wrong_channels"),
      ("BLANK e 50 1", "ERR wrong_channels"),
      ("FORGET e", "ERR run_open"),
      ("CLOSE e", "OK 1"),
      ("CLOSE e", "OK 0"),
      ("SAMPLE e a 70 5 5", "ERR sample_exists"),
      ("SAMPLE e b 10 5", "ERR run_closed"),
      ("RESULT e b", "ERR no_such_sample"),
      ("RESULT e a 3600001", "ERR bad_wait"),
    ])
  })
}

test "a blank only affects its own run" {
  with_server(() => {
    hold_sample()
    expect send("other", "BLANK q 100 4").starts_with("ERR no_such_run ")
    expect send("other", "OPEN q 1\nBLANK q 100 4") == "OK\nOK 0"
    expect send("other", "RESULT q s").starts_with("ERR no_such_sample ")
    expect send("other", "RESULT r s 0") == "PENDING"
  })
}

test "a sample that races with a later blank is either corrected by it or refused" {
  with_server(() => {
    hold_sample()
    replies = simulate(
      only: [],
      () => tasks.map_index(2, i => send("client-{i}", ["SAMPLE r t 25 100", "BLANK r 100 6"][i])),
    )
    if replies[0] == "OK" {
      expect replies[1] == "OK 2"
      expect send("script", "RESULT r t") == "CORRECTED 0 100 97"
    } else {
      expect replies[0].starts_with("ERR too_early ")
      expect replies[1] == "OK 1"
      expect send("script", "RESULT r t").starts_with("ERR no_such_sample ")
    }
  })
}

test "when a close races with a blank, just one of them releases the sample" {
  with_server(() => {
    hold_sample()
    replies = simulate(
      only: [],
      () => tasks.map_index(2, i => send("client-{i}", ["CLOSE r", "BLANK r 100 6"][i])),
    )
    result = send("script", "RESULT r s")
    if replies[0] == "OK 1" {
      expect replies[1].starts_with("ERR run_closed ") and result == "UNBRACKETED 100"
    } else {
      expect replies == ["OK 0", "OK 1"] and result == "CORRECTED 0 100 96"
    }
  })
}

test "only a closed run can be forgotten, and then its name is free" {
  with_server(() => {
    hold_sample()
    expect send("chemist", "FORGET r").starts_with("ERR run_open ")
    expect send("chemist", "CLOSE r\nFORGET r") == "OK 1\nOK"
    expect send("chemist", "RESULT r s").starts_with("ERR no_such_run ")
    hold_sample()
  })
}

test "closing or forgetting a run leaves the others alone, whether they're open or closed" {
  with_server(() => {
    hold_sample()
    for run in ["a", "b", "c"] {
      expect send("chemist", "OPEN {run} 1\nSAMPLE {run} s 5 7\nCLOSE {run}") == "OK\nOK\nOK 1"
    }

    expect send("chemist", "FORGET b") == "OK"
    expect send("chemist", "FORGET b").starts_with("ERR no_such_run ")
    expect send("script", "RESULT a s\nRESULT c s\nRESULT r s 0")
      == "UNBRACKETED 7\nUNBRACKETED 7\nPENDING"
  })
}

test "of the clients that open the same run at once, one succeeds" {
  with_server(() => {
    replies = simulate(only: [], () => tasks.map_index(3, i => send("client-{i}", "OPEN r 2")))
    expect replies.count(reply => reply == "OK") == 1
    expect replies.count(reply => reply.starts_with("ERR run_exists ")) == 2
  })
}

test "memory that the runs didn't take is never taken from their blanks, whose room has an end" {
  with_server(() => {
    values = " 1".repeat(8_192)
    expect send("instrument", "OPEN r 8192\nSAMPLE r s 0{values}") == "OK\nOK"
    runtime.simulate_memory_shortage(true)
    expect send("instrument", "SAMPLE r t 0{values}").starts_with("ERR server_full ")
    expect send("instrument", "BLANK r 0{values}") == "OK 1"

    var taken = 1
    while taken <= 128 and send("instrument", "BLANK r {taken}{values}") == "OK 0" { taken += 1 }
    expect 100 <= taken <= 128
    expect send("instrument", "BLANK r 200{values}").starts_with("ERR server_full ")
  })
}
