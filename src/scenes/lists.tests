// RUNS and LIST.
import server/scenarios
import ../main { with_server }
import ./helpers { expect_replies, send }

with scenarios

test "RUNS has every run, open or closed, in ASCII order" {
  with_server(() => {
    expect send("script", "RUNS") == "RUNS"
    for run in ["mon", "_", "a9", "Mon", "..", "gone", "a10", "-", "a"] {
      expect send("instrument", "OPEN {run} 1") == "OK"
    }

    expect send("chemist", "CLOSE Mon\nCLOSE gone\nFORGET gone") == "OK 0\nOK 0\nOK"
    expect send("script", "RUNS") == "RUNS - .. Mon _ a a10 a9 mon"
  })
}

test "LIST has a run's state, its last blank, and its samples in order of arrival" {
  with_server(() => {
    expect_replies([
      ("LIST r", "ERR no_such_run"),
      ("OPEN r 1", "OK"),
      ("LIST r", "LIST open -"),
      ("SAMPLE r z 30 1", "OK"),
      ("SAMPLE r a 5 1", "OK"),
      ("BLANK r 10 1", "OK 1"),
      ("SAMPLE r m 15 1", "OK"),
      ("BLANK r 20 1", "OK 1"),
      ("LIST r", "LIST open 20 z:held a:unbracketed m:corrected"),
      ("CLOSE r", "OK 1"),
      ("LIST r", "LIST closed 20 z:unbracketed a:unbracketed m:corrected"),
    ])
  })
}
