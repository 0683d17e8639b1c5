// What comes back from the data folder after a restart, and the folders that stop a start.
import server/scenarios { checkpoint, close, send_sigterm, start }
import ../main { with_compacting_server, with_saving_server, with_server }
import ./helpers {
  Stop, expect_replies, measure_monday, receive, replies_to, restart, scan_lines, send,
}

with scenarios

const journal_files: List<Text> = ["lab/data/runs.0", "lab/data/runs.1"]

fn expect_no_start(data: Str, complaint: Str) {
  ended = scenarios.run_command("--listen 127.0.0.1:8091 --data {data}")
  expect ended.exit_code == 1 and ended.stdout == "" and ended.stderr.contains(complaint)
}

type Damage = overwritten | one_name_changed | file_removed

// ## Restarts

test "after a restart, each request is answered as if the server had never stopped" {
  stop = each(Stop.all)
  with_saving_server(() => {
    measure_monday()
    since = checkpoint()
    restart(stop)
    expect_replies([
      ("LIST mon", "LIST open 2000 early:unbracketed b:corrected a:held"),
      ("RESULT mon b", "CORRECTED 1000 2000 97 192.5"),
      ("RESULT mon early", "UNBRACKETED 7 8"),
      ("OPEN mon 2", "ERR run_exists"),
      ("SAMPLE mon a 2500 1 1", "ERR sample_exists"),
      ("SAMPLE mon c 1999 1 1", "ERR too_early"),
      ("SAMPLE mon c 2500 1", "ERR wrong_channels"),
      ("BLANK mon 2000 4 5", "ERR blank_exists"),
      ("BLANK mon 7001 6 6", "ERR too_late"),
      ("LIST tue", "ERR no_such_run"),
      ("LIST a/b", "ERR bad_name"),
      ("LIST", "ERR bad_arguments"),
      ("RUNS mon", "ERR bad_arguments"),
    ])
    expect scan_lines(since) == []
  })
}

test "a stop ends each wait and leaves the sample held, and a blank after the restart releases it" {
  with_saving_server(() => {
    measure_monday()
    expect send("script", "RESULT mon a") == ""
    stopping = checkpoint()
    send_sigterm()
    expect receive("script") == "PENDING"
    expect stopping.exit_codes() == [0]
    expect stopping.log_lines().filter(line => line.contains("held"))
      == ["info: samples still held count=1"]

    close("client")
    start([])
    expect_replies([
      ("BLANK mon 3000 6 7", "OK 1"),
      ("RESULT mon a", "CORRECTED 2000 3000 75 -5.7"),
    ])
    expect scan_lines(stopping) == [
      `info: blank run="mon" time=3000 drift="6 7"`,
      `info: corrected run="mon" sample="a" time=2500 raw="80 0.3" before=2000 after=3000 correction="5 6"`,
    ]
  })
}

test "a closed run stays closed, and a forgotten one stays forgotten, whatever their names" {
  stop = each(Stop.all)
  with_saving_server(() => {
    measure_monday()
    expect_replies([
      ("OPEN Mon 1", "OK"),
      ("OPEN .. 1", "OK"),
      ("SAMPLE .. x 5 9", "OK"),
      ("CLOSE ..", "OK 1"),
      ("SAMPLE Mon y 5 9", "OK"),
      ("CLOSE Mon", "OK 1"),
      ("FORGET Mon", "OK"),
    ])
    restart(stop)
    expect_replies([
      ("RUNS", "RUNS .. mon"),
      ("LIST ..", "LIST closed - x:unbracketed"),
      ("BLANK .. 9 1", "ERR run_closed"),
      ("OPEN Mon 3", "OK"),
    ])
    restart(stop)
    expect_replies([("RUNS", "RUNS .. Mon mon"), ("LIST Mon", "LIST open -")])
  })
}

test "however many runs come and go, and however often it restarts, the folder stays small" {
  stop = each(Stop.all)
  with_compacting_server(() => {
    measure_monday()
    for day in 0..30 {
      run = "day-{day}-of-the-year"
      expect replies_to(["OPEN {run} 1", "SAMPLE {run} s 5 9", "CLOSE {run}", "FORGET {run}"])
        == ["OK", "OK", "OK 1", "OK"]
      restart(stop)
      if day >= 5 {
        expect scenarios.count_files_containing("day-{day - 5}-of-the-year") == 0
      }
    }

    expect_replies([("LIST mon", "LIST open 2000 early:unbracketed b:corrected a:held")])
  })
}

// ## When the folder is wrong

test "a second server can't use the folder, and the first goes on" {
  with_saving_server(() => {
    measure_monday()
    expect_no_start("lab/data", "the folder is in use")
    expect_replies([("SAMPLE mon d 3500 10 10", "OK")])
    restart(:kill)
    expect_replies([("RESULT mon d 0", "PENDING")])
  })
}

test "a folder that can't be made stops the server" {
  with_server(() => {
    scenarios.write_file("notes", "a file")
    expect_no_start(each("notes", "notes/data"), "the folder can't be used")
  })
}

test "damaged data stops the server, and is left as it was found" {
  damage = each(Damage.all)
  with_saving_server(() => {
    measure_monday()
    send_sigterm()
    for file in journal_files {
      saved = scenarios.read_file_bytes(file) else panic("the server made this file")
      match damage {
        :overwritten => scenarios.write_file(file, "x".repeat(saved.size))
        :one_name_changed => scenarios.write_file(file, saved.replace("early", "eerly"))
        :file_removed => if saved.contains("early") { scenarios.remove_file(file) }
      }
    }

    found = journal_files.map(file => scenarios.read_file_bytes(file))
    expect_no_start("lab/data", "damaged")
    expect journal_files.map(file => scenarios.read_file_bytes(file)) == found
  })
}
