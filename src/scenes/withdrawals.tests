// Withdrawing a blank.
import tasks
import server/scenarios { checkpoint, set_disk_fault, wait }
import ../main { with_saving_server, with_server }
import ./helpers {
  Stop, expect_replies, hold_sample, receive, restart, scan_lines, send, send_once,
}

with scenarios

// Opens the run r, which has a gap of 5000 and the sample a between blanks at 1000 and 2000.
fn correct_sample() {
  expect_replies([
    ("OPEN r 1 5000", "OK"),
    ("BLANK r 1000 2", "OK 0"),
    ("SAMPLE r a 1500 100", "OK"),
    ("BLANK r 2000 4", "OK 1"),
  ])
}

test "once a mistyped first blank is withdrawn, the run takes earlier scans" {
  with_saving_server(() => {
    expect_replies([
      ("OPEN r 1 5000", "OK"),
      ("BLANK r 90000 7", "OK 0"),
      ("SAMPLE r a 1500 100", "ERR too_early"),
    ])
    since = checkpoint()
    expect_replies([("WITHDRAW r 90000", "OK")])
    expect since.log_lines() == [`info: withdrawn run="r" time=90000`]
    expect_replies([
      ("LIST r", "LIST open -"),
      ("BLANK r 1000 2", "OK 0"),
      ("SAMPLE r a 1500 100", "OK"),
      ("BLANK r 2000 4", "OK 1"),
      ("RESULT r a", "CORRECTED 1000 2000 97"),
    ])
    restart(each(Stop.all))
    expect_replies([("LIST r", "LIST open 2000 a:corrected")])
  })
}

test "a wait goes on while a blank is withdrawn and replaced, and its result uses the new one" {
  with_saving_server(() => {
    correct_sample()
    expect_replies([("BLANK r 3000 900", "OK 0"), ("SAMPLE r b 3500 50", "OK")])
    expect send("script", "RESULT r b") == ""
    expect_replies([("WITHDRAW r 3000", "OK")])
    expect receive("script") == ""
    expect_replies([
      ("LIST r", "LIST open 2000 a:corrected b:held"),
      ("BLANK r 7001 6", "ERR too_late"),
      ("BLANK r 2000 6", "ERR blank_exists"),
      ("BLANK r 3000 6", "OK 0"),
      ("BLANK r 4000 8", "OK 1"),
    ])
    expect receive("script") == "CORRECTED 3000 4000 43"
    restart(each(Stop.all))
    expect_replies([("RESULT r b", "CORRECTED 3000 4000 43")])
  })
}

test "blanks are withdrawn last first, and stay gone after a restart" {
  with_saving_server(() => {
    correct_sample()
    expect_replies([
      ("SAMPLE r b 3500 50", "OK"),
      ("BLANK r 4000 8", "OK 1"),
      ("BLANK r 5000 1", "OK 0"),
      ("BLANK r 6000 1", "OK 0"),
      ("WITHDRAW r 5000", "ERR no_such_blank"),
      ("WITHDRAW r 6000", "OK"),
      ("WITHDRAW r 6000", "ERR no_such_blank"),
      ("WITHDRAW r 5000", "OK"),
      ("SAMPLE r c 4500 20", "OK"),
    ])
    since = checkpoint()
    restart(each(Stop.all))
    expect scan_lines(since) == []
    expect_replies([
      ("LIST r", "LIST open 4000 a:corrected b:corrected c:held"),
      ("BLANK r 6000 12", "OK 1"),
      ("RESULT r c", "CORRECTED 4000 6000 11"),
    ])
  })
}

test "a wrong withdrawal gets the first reason" {
  with_saving_server(() => {
    expect_replies([
      ("WITHDRAW r", "ERR bad_arguments"),
      ("WITHDRAW r 1 2", "ERR bad_arguments"),
      ("WITHDRAW a/b 1", "ERR bad_name"),
      ("WITHDRAW q x", "ERR bad_time"),
      ("WITHDRAW q 1", "ERR no_such_run"),
      ("OPEN q 1", "OK"),
      ("WITHDRAW q 0", "ERR no_such_blank"),
      ("BLANK q 5 1", "OK 0"),
      ("CLOSE q", "OK 0"),
      ("WITHDRAW q 5", "ERR run_closed"),
      ("WITHDRAW q 6", "ERR run_closed"),
    ])
  })
}

test "a restarted server whose disk fills keeps a blank until its withdrawal can be saved" {
  stop = each(Stop.all)
  with_saving_server(() => {
    correct_sample()
    expect_replies([("BLANK r 3000 900", "OK 0"), ("WITHDRAW r 3000", "OK")])
    restart(stop)
    expect_replies([
      ("SAMPLE r c 4500 20", "OK"),
      ("BLANK r 6000 12", "OK 1"),
      ("BLANK r 7000 3", "OK 0"),
    ])

    set_disk_fault(:full)
    expect_replies([
      ("WITHDRAW r 7000", "ERR not_saved"),
      ("WITHDRAW r 6999", "ERR no_such_blank"),
      ("LIST r", "LIST open 7000 a:corrected c:corrected"),
    ])

    set_disk_fault(:ok)
    wait(3s)
    expect_replies([("WITHDRAW r 7000", "OK")])
    restart(stop)
    expect_replies([("LIST r", "LIST open 6000 a:corrected c:corrected")])
  })
}

test "a blank that a released result rests on can't be withdrawn, whatever the disk does" {
  (scans, result) = each(
    ("BLANK r 0 2\nSAMPLE r s 50 100\nBLANK r 100 6", "CORRECTED 0 100 96"),
    ("BLANK r 100 6\nSAMPLE r s 100 100", "CORRECTED 100 100 94"),
    ("SAMPLE r s 50 100\nBLANK r 100 6", "UNBRACKETED 100"),
  )
  with_saving_server(() => {
    _ = send("instrument", "OPEN r 1\n{scans}")
    since = checkpoint()
    expect_replies([("WITHDRAW r 100", "ERR blank_in_use")])
    restart(:kill)
    set_disk_fault(:full)
    expect_replies([
      ("BLANK r 200 1", "ERR not_saved"),
      ("WITHDRAW r 100", "ERR blank_in_use"),
      ("RESULT r s", result),
    ])
    expect scan_lines(since) == []
  })
}

test "a sample that races with a withdrawal either keeps the blank or isn't corrected by it" {
  with_server(() => {
    hold_sample()
    lines = ["SAMPLE r t 0 9", "WITHDRAW r 0"]
    replies = simulate(only: [], () => tasks.map_index(2, i => send_once("client-{i}", lines[i])))
    result = send("script", "RESULT r t 0")
    expect (replies, result) == (["OK", "OK"], "PENDING")
      or (replies, result) == (["OK", "ERR blank_in_use"], "CORRECTED 0 0 7")
  })
}

test "of the clients that withdraw the same blank at once, one succeeds" {
  with_server(() => {
    hold_sample()
    expect send("instrument", "BLANK r 40 900") == "OK 0"
    replies =
      simulate(only: [], () => tasks.map_index(3, i => send_once("client-{i}", "WITHDRAW r 40")))
    expect replies.sorted() == ["ERR no_such_blank", "ERR no_such_blank", "OK"]
    expect_replies([("BLANK r 100 6", "OK 1"), ("RESULT r s", "CORRECTED 0 100 96")])
  })
}
