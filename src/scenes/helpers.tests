// What the scenes share. They run the real main on a simulated network, disk and clock, so a wait
// takes no time and a race can be repeated. main.tests has the ways to start one.
import server/scenarios { close, kill, power_loss, send_sigterm, start, write_bytes }

// ## Talking to the server

// Sends a line on the named connection, which stays open, and returns what arrives within a second.
pub fn send(connection: Str, line: Str) -> Text {
  write_bytes(connection, "{line}\n", 1s).bytes().utf8_lossy().trim_end()
}

// Returns what has arrived on the named connection, or arrives within 10 ms.
pub fn receive(connection: Str) -> Text {
  write_bytes(connection, "", 10ms).bytes().utf8_lossy().trim_end()
}

// Sends a line on a connection of its own. Returns its short reply, or "" if it gets none.
pub fn send_once(connection: Str, line: Str) -> Text {
  reply = send(connection, line)
  close(connection)
  short_reply(reply)
}

// Sends the lines on the connection named "client", and returns their short replies.
pub fn replies_to(lines: [Text]) -> List<Text> {
  send("client", lines.join("\n")).lines().map(short_reply)
}

pub fn expect_replies(exchanges: [(Text, Text)]) {
  for (line, reply) in exchanges { expect (line, replies_to([line])) == (line, [reply]) }
}

// Cuts a refusal down to "ERR" and its code.
fn short_reply(reply: Str) -> Text {
  if reply.starts_with("ERR ") { reply.words().list()[..2].join(" ") } else { reply }
}

// ## The server's process

pub fn send_sighup() { scenarios.reload_config([]) }

pub type Stop = sigterm | kill | power_loss

pub fn restart(stop: Stop) {
  match stop {
    :sigterm => send_sigterm()
    :kill => kill()
    :power_loss => power_loss()
  }

  close("client")
  start([])
}

// Returns the log's lines about blanks, withdrawals and releases.
pub fn scan_lines(since: scenarios.Checkpoint) -> List<Text> {
  since.log_lines().filter(line => line.contains(" run="))
}

// ## Runs to start from

// Opens the run r, which has one channel, a blank at 0 and the held sample s at 50.
pub fn hold_sample() {
  expect send("instrument", "OPEN r 1\nBLANK r 0 2\nSAMPLE r s 50 100") == "OK\nOK 0\nOK"
}

// Opens the run mon, which has one sample that's flagged, one that's corrected and one that's held.
pub fn measure_monday() {
  expect_replies([
    ("RUNS", "RUNS"),
    ("OPEN mon 2 5000", "OK"),
    ("LIST mon", "LIST open -"),
    ("SAMPLE mon early 500 7 8", "OK"),
    ("BLANK mon 1000 2 10", "OK 1"),
    ("SAMPLE mon b 1500 100 200", "OK"),
    ("BLANK mon 2000 4 5", "OK 1"),
    ("SAMPLE mon a 2500 80 0.30000000000000004", "OK"),
  ])
}
