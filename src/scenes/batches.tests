// Batches whose sender doesn't read the replies, or whose server is killed.
import random
import server/scenarios { checkpoint, close, kill, set_disk_fault, start, wait, write_bytes }
import ../main { with_saving_server, with_server }
import ../model { Model }
import ./drawn { Script, random_script, run_names }
import ./helpers { expect_replies, hold_sample, replies_to, scan_lines, send }

with scenarios

type Sender = reads | leaves | stays_without_reading

// Sends a batch to a server with a slow disk, and kills that after `time`. Returns how many replies
// had been sent, once the server has started again.
fn kill_during(lines: [Text], time: Duration) -> Size {
  set_disk_fault(:slow(20ms))
  early = scenarios.write_bytes_until("client", "{lines.join("\n")}\n", time, _ => false)
  kill()
  late = write_bytes("client", "", 10ms)
  set_disk_fault(:ok)
  close("client")
  start([])
  concat([early.bytes(), late.bytes()]).count(byte => byte == '\n')
}

// Returns valid lines for the run ?. A blank of 900 is always withdrawn, and its time is often
// reused.
fn batch_with_mistakes(edit rng: random.Rng) -> List<Text> {
  var lines: List<Text> = ["OPEN ? 1", "BLANK ? 0 0"]
  for time in 10..=100 by 10 {
    mistakes = rng.below(3)
    for n in 0..mistakes { lines.push("BLANK ? {time + n} 900") }
    for n in reverse 0..mistakes { lines.push("WITHDRAW ? {time + n}") }
    if rng.below(2) == 0 { lines.push("SAMPLE ? s{time} {time - 5} 100") }
    lines.push("BLANK ? {time + rng.below(3)} {rng.below(9)}")
  }

  lines
}

test "a batch does what the model says, whether or not its replies are read" (
  seed: u64,
  sender: Sender,
) {
  with_server(() => {
    hold_sample()
    values = " 123456789.123456".repeat(1_000)
    expect send("instrument", "OPEN wide 1000\nSAMPLE wide s 0{values}\nCLOSE wide")
      == "OK\nOK\nOK 1"

    // The wait lets the sender stop reading first, and the wide results fill its socket.
    var rng = random.new(seed), lab = Model()
    Script { lines, log, .. } = random_script(edit rng, edit lab, 1 + rng.below(100))
    var batch = lines
    for _ in 0..20 { batch.insert(rng.below(batch.size), "RESULT wide s") }
    since = checkpoint()
    expect send("script", "RESULT r s 5000\n{batch.join("\n")}") == ""
    if sender is :leaves { close("script") }
    wait(3s)
    expect since.log_lines() == []

    if sender is :reads { _ = write_bytes("script", "", 5s) } else { wait(2m) }
    expect scan_lines(since) == log
    expect since.log_lines()
        .count(line => line.starts_with(`warn: connection lost client="127.0.0.1`))
      == if sender is :reads { 0 } else { 1 }
    if sender is :stays_without_reading { expect write_bytes("script", "", 1s).is_closed() }
    for run in run_names {
      expect replies_to(["LIST {run}"]) == [lab.take_step(run, :list).reply]
    }
  })
}

test "sending a killed batch again doesn't bring back the blank that it withdrew" {
  time = 10ms * each(1..20)
  with_saving_server(() => {
    var lines: List<Text> = [
      "OPEN q 1",
      "BLANK q 1000 2",
      "BLANK q 3000 900",
      "WITHDRAW q 3000",
      "SAMPLE q a 2500 100",
    ]
    for n in 4000..4050 { lines.push("SAMPLE q s{n} {n} 1") }

    answered = kill_during(lines, time)
    expect answered >= 4 or not send("script", "LIST q").contains(" a:")
    _ = replies_to(lines[answered..])
    expect_replies([
      ("RESULT q a 0", "PENDING"),
      ("BLANK q 3000 6", "OK 1"),
      ("RESULT q a", "CORRECTED 1000 3000 95"),
      ("WITHDRAW q 3000", "ERR blank_in_use"),
    ])
  })
}

test "whenever a batch is killed, sending its unanswered lines again does just what it would have" (
  seed: u64,
) {
  with_saving_server(() => {
    var rng = random.new(seed)
    lines = batch_with_mistakes(edit rng)
    _ = replies_to(lines.map(line => line.replace("?", "whole")))

    since = checkpoint()
    batch = lines.map(line => line.replace("?", "killed"))
    answered = kill_during(batch, 20ms * (1 + rng.below(batch.size)))
    _ = replies_to(batch[answered..])

    questions = ["LIST ?"] + List.filled_by(10, n => "RESULT ? s{10 * (n + 1)} 0")
    expect replies_to(questions.map(line => line.replace("?", "killed")))
      == replies_to(questions.map(line => line.replace("?", "whole")))
    expect scan_lines(since).count(line => line.contains("withdrawn"))
      <= lines.count(line => line.starts_with("WITHDRAW"))
  })
}
