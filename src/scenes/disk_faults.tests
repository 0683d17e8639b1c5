// What's answered and what's kept when the disk is full or failing.
import tasks
import server/scenarios { checkpoint, close, power_loss, set_disk_fault, start, wait }
import ../main { with_compacting_server, with_saving_server }
import ./helpers {
  Stop, expect_replies, hold_sample, measure_monday, receive, restart, scan_lines, send, send_once,
}

with scenarios

// Sends the lines on a new connection, and returns what arrives before the server closes it.
fn send_until_closed(lines: Str) -> Text {
  reply = scenarios.write_bytes_until("doubter", "{lines}\n", 1s, reply => reply.is_closed())
  expect reply.is_closed()
  close("doubter")
  reply.bytes().utf8_lossy()
}

test "on a full disk, changes are refused and questions are answered, until there's room" {
  with_saving_server(() => {
    measure_monday()
    expect_replies([
      ("BLANK mon 3000 6 7", "OK 1"),
      ("SAMPLE mon d 3500 10 10", "OK"),
      ("OPEN done 1", "OK"),
      ("CLOSE done", "OK 0"),
    ])
    expect send("script", "RESULT mon d 60000") == ""

    since = checkpoint()
    set_disk_fault(:full)
    expect_replies([
      ("BLANK mon 4000 0 0", "ERR not_saved"),
      ("RESULT mon d 0", "PENDING"),
      ("BLANK mon 10 0 0", "ERR too_early"),
      ("SAMPLE mon e 3600 1 1", "ERR not_saved"),
      ("SAMPLE mon d 3600 1 1", "ERR sample_exists"),
      ("OPEN tue 1", "ERR not_saved"),
      ("CLOSE mon", "ERR not_saved"),
      ("FORGET mon", "ERR run_open"),
      ("FORGET done", "ERR not_saved"),
      ("CLOSE done", "OK 0"),
      ("RUNS", "RUNS done mon"),
      ("LIST mon", "LIST open 3000 early:unbracketed b:corrected a:corrected d:held"),
    ])
    expect receive("script") == "" and scan_lines(since) == []

    set_disk_fault(:ok)
    wait(3s)
    expect_replies([("BLANK mon 4000 8 9", "OK 1")])
    expect receive("script") == "CORRECTED 3000 4000 3 2"
    restart(each(Stop.all))
    expect_replies([("RESULT mon d", "CORRECTED 3000 4000 3 2"), ("RUNS", "RUNS done mon")])
  })
}

test "a server that starts on a full disk answers, and takes changes soon after there's room" {
  (stop, refusals) = (each(Stop.all), each(1, 8, 40))
  with_saving_server(() => {
    measure_monday()
    set_disk_fault(:full)
    restart(stop)
    expect_replies([("LIST mon", "LIST open 2000 early:unbracketed b:corrected a:held")])
    for _ in 0..refusals { expect_replies([("BLANK mon 3000 0 0", "ERR not_saved")]) }

    set_disk_fault(:ok)
    wait(3s)
    expect_replies([("BLANK mon 3000 6 7", "OK 1")])
    restart(:power_loss)
    expect_replies([("RESULT mon a", "CORRECTED 2000 3000 75 -5.7")])
  })
}

test "while a change may or may not be on the disk, nothing that depends on it is answered" {
  (change, question, reply) = each(
    ("BLANK mon 3000 6 7", "LIST mon", "LIST open 2000 early:unbracketed b:corrected a:held"),
    ("WITHDRAW spare 5", "LIST spare", "LIST open 5"),
    ("WITHDRAW spare 5", "SAMPLE spare s 4 1", "ERR too_early"),
    ("CLOSE mon", "FORGET mon", "ERR run_open"),
    ("SAMPLE mon c 2600 1 1", "RESULT mon c 0", "ERR no_such_sample"),
    ("OPEN tue 1", "RUNS", "RUNS done mon other spare"),
    ("FORGET done", "RUNS", "RUNS done mon other spare"),
  )
  with_saving_server(() => {
    measure_monday()
    expect_replies([("OPEN other 1", "OK"), ("OPEN done 1", "OK"), ("CLOSE done", "OK 0")])
    expect_replies([("OPEN spare 1", "OK"), ("BLANK spare 5 1", "OK 0")])
    expect send("script", "RESULT mon a 60000") == ""

    since = checkpoint()
    set_disk_fault(:error)
    expect send_until_closed("LIST other\n{change}\nLIST other") == "LIST open -\n"
    expect send_until_closed(change) == ""
    expect send_until_closed(question) == ""
    expect_replies([
      ("RESULT mon b", "CORRECTED 1000 2000 97 192.5"),
      ("LIST other", "LIST open -"),
      ("CLOSE other", "ERR not_saved"),
    ])
    expect receive("script") == "" and scan_lines(since) == []

    set_disk_fault(:ok)
    expect_replies([(question, reply)])
    restart(each(Stop.all))
    expect_replies([(question, reply)])
  })
}

test "whatever fails, a change is whole or absent, and what anyone was told stays true" {
  (change, reply, question, after) = each(
    ("OPEN q 1", "OK", "RUNS", "RUNS done q r"),
    ("SAMPLE r t 0 9", "OK", "LIST r", "LIST open 0 s:held t:corrected"),
    ("BLANK r 100 6", "OK 1", "LIST r", "LIST open 100 s:corrected"),
    ("WITHDRAW r 0", "OK", "LIST r", "LIST open - s:held"),
    ("CLOSE r", "OK 1", "LIST r", "LIST closed 0 s:unbracketed"),
    ("FORGET done", "OK", "RUNS", "RUNS r"),
  )
  with_compacting_server(() => {
    expect send_once("setup", "OPEN done 1\nCLOSE done") == "OK\nOK 0"
    hold_sample()
    before = send_once("setup", question)

    since = checkpoint()
    (answer, seen) = simulate(() => (send_once("changer", change), send_once("asker", question)))
    wait(3s)
    expect send_once("checker", "OPEN later 1\nCLOSE later\nFORGET later") == "OK\nOK 0\nOK"
    power_loss()
    start([])

    kept = send_once("checker", question)
    expect seen == "" or seen == kept
    if answer == "" {
      expect kept == before or kept == after
    } else {
      expect (answer, kept) == (reply, after) or (answer, kept) == ("ERR not_saved", before)
    }

    logged = scan_lines(since)
    expect Set.of(logged).size == logged.size and (logged.is_empty() or kept == after)
  })
}

test "whatever fails, instruments that send their scans again lose none, and none is logged twice" {
  with_compacting_server(() => {
    hold_sample()
    expect send("instrument", "OPEN q 1") == "OK"
    since = checkpoint()
    scripts = [["SAMPLE r t 25 9", "BLANK r 100 6"], ["SAMPLE q s 5 7", "CLOSE q"]]

    // An instrument stops at its first line that isn't answered with OK.
    taken = simulate(() => tasks.map_index(2, i => {
      scripts[i].find_where(line => not send_once("client-{i}", line).starts_with("OK")) else 2
    }))

    wait(3s)
    for i, script in scripts {
      for line in script[taken[i]..] {
        expect send_once("again", line) is "OK" | "OK 0" | "OK 1" | "OK 2" | "ERR sample_exists"
          | "ERR blank_exists"
      }
    }

    power_loss()
    start([])
    expect_replies([
      ("RESULT r s", "CORRECTED 0 100 96"),
      ("RESULT r t", "CORRECTED 0 100 6"),
      ("LIST q", "LIST closed - s:unbracketed"),
    ])
    logged = scan_lines(since)
    expect Set.of(logged).size == logged.size
  })
}
