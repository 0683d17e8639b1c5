// Requests that wait for a held sample.
import tasks
import server/scenarios { checkpoint, close, wait, write_bytes }
import ../main { with_server }
import ./helpers { hold_sample, receive, send }

with scenarios

test "every request that waits for a sample is answered when the sample is released" {
  (line, result) = each(("BLANK r 100 6", "CORRECTED 0 100 96"), ("CLOSE r", "UNBRACKETED 100"))
  with_server(() => {
    hold_sample()
    for script in ["a", "b"] { expect send(script, "RESULT r s") == "" }
    expect send("instrument", line) == "OK 1"
    for script in ["a", "b"] { expect receive(script) == result }
  })
}

test "a blank from before the sample doesn't end a wait, however long it has been" {
  with_server(() => {
    hold_sample()
    expect send("script", "RESULT r s 3600000") == ""
    expect send("instrument", "BLANK r 40 4") == "OK 0"
    wait(59m)
    expect receive("script") == ""
    expect send("instrument", "BLANK r 60 8") == "OK 1"
    expect receive("script") == "CORRECTED 40 60 94"
  })
}

test "a wait ends as pending when its time is up, and the sample is still held" {
  (line, timeout) = each(("RESULT r s 2250", 2250ms), ("RESULT r s", 30s))
  with_server(() => {
    hold_sample()
    expect send("patient", "RESULT r s 60000") == ""
    expect send("script", line) == ""  // This takes a second.
    wait(timeout - 1s - 50ms)
    expect receive("script") == ""
    wait(50ms)
    expect receive("script") == "PENDING"

    expect send("instrument", "BLANK r 100 6") == "OK 1"
    expect receive("patient") == "CORRECTED 0 100 96"
    expect receive("script") == ""
  })
}

test "each wait ends at its own time or with its own sample, while other clients keep asking" {
  with_server(() => {
    hold_sample()
    expect send("instrument", "SAMPLE r t 80 100\nOPEN q 1\nSAMPLE q s 50 7") == "OK\nOK\nOK"
    for (run, sample) in [("r", "s"), ("r", "t"), ("q", "s")] {
      expect send("{run}-{sample}", "RESULT {run} {sample} 60000") == ""
    }

    started = checkpoint().at
    expect send("hasty", "RESULT r s 4000") == ""
    while checkpoint().at - started < 3_800 {
      expect receive("hasty") == ""
      expect send("busy", "RESULT r s 0") == "PENDING"
    }

    wait(Duration.from_ms(started + 4_000 - checkpoint().at))
    expect receive("hasty") == "PENDING"

    expect send("instrument", "BLANK r 50 6") == "OK 1"
    expect [receive("r-s"), receive("r-t"), receive("q-s")] == ["CORRECTED 50 50 94", "", ""]
    expect send("chemist", "CLOSE q") == "OK 1"
    expect [receive("r-s"), receive("r-t"), receive("q-s")] == ["", "", "UNBRACKETED 7"]
    expect send("instrument", "BLANK r 100 1") == "OK 1"
    expect [receive("r-s"), receive("r-t"), receive("q-s")] == ["", "CORRECTED 50 100 97", ""]
  })
}

test "the replies before a wait are sent at once, and those after it keep their order" {
  with_server(() => {
    hold_sample()
    expect send("script", "OPEN q 1\nRESULT r s\nCLOSE q") == "OK"
    expect send("instrument", "BLANK r 100 6") == "OK 1"
    expect receive("script") == "CORRECTED 0 100 96\nOK 0"
  })
}

test "the time that a wait takes doesn't count against a line that's arriving behind it" {
  with_server(() => {
    hold_sample()
    expect write_bytes("script", "RESULT r s 60000\nCLO", 1s).bytes() == ""
    wait(60s)
    expect receive("script") == "PENDING"
    expect send("script", "SE r") == "OK 1"
  })
}

test "a client that doesn't read its results holds up nobody else" {
  with_server(() => {
    values = " 123456789.123456".repeat(1_000)
    expect send("instrument", "OPEN wide 1000\nSAMPLE wide s 0{values}") == "OK\nOK"
    expect send("stalled", "RESULT wide s\n".repeat(50)) == ""
    expect send("instrument", "CLOSE wide") == "OK 1"
    wait(1s)
    hold_sample()
  })
}

test "a client that leaves while it waits doesn't take the result with it" {
  with_server(() => {
    hold_sample()
    expect send("gone", "RESULT r s") == ""
    close("gone")
    expect send("instrument", "BLANK r 100 6") == "OK 1"
    expect send("script", "RESULT r s") == "CORRECTED 0 100 96"
  })
}

test "requests that race with the blank don't miss it" {
  with_server(() => {
    hold_sample()
    lines = ["RESULT r s", "BLANK r 100 6", "RESULT r s"]
    replies = simulate(only: [], () => tasks.map_index(3, i => send("client-{i}", lines[i])))
    expect replies == ["CORRECTED 0 100 96", "OK 1", "CORRECTED 0 100 96"]
  })
}

test "a waiting request gets its result, even if the run is forgotten straight afterward" {
  with_server(() => {
    hold_sample()
    expect send("script", "RESULT r s") == ""
    expect simulate(only: [], () => send("chemist", "CLOSE r\nFORGET r")) == "OK 1\nOK"
    expect receive("script") == "UNBRACKETED 100"
  })
}
