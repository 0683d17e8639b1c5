// These run the owner by itself, since a simulated server has room for thousands of waits.
import ./protocol

// Returns the line's reply, with a refusal cut down to "ERR" and its code.
fn send(line: Str) -> Text {
  :reply(reply) = ask(protocol.parse(line)) else panic("there's no disk to fail, and no long list")
  if reply is :refused(refusal) { "ERR {refusal.name}" } else { protocol.format(reply).trim_end() }
}

// Starts an owner with room for two waits. Its run r has s held at 50, and t corrected.
fn with_owner(scenario: fn()) {
  var state = State {}
  tasks.cancel_when_with(
    edit state,
    () => {
      for line in ["OPEN r 1", "BLANK r 0 2", "SAMPLE r s 50 100", "SAMPLE r t 0 9"] {
        _ = send(line)
      }

      scenario()
    },
    lent => serve(2, edit lent.lab, edit lent.folder),
  )
}

// Each line is sent by its own client, after its delay.
fn send_all(lines: [(Duration, Str)]) -> List<Text> {
  tasks.map(lines, ((delay, line)) => {
    _ = tasks.sleep(delay)
    send(line)
  })
}

with Requests = mailbox.new()

test "with no room to wait, only a request that would have to wait is refused" {
  (line, reply) = each(
    ("RESULT r s", "ERR too_many_waits"),
    ("RESULT r s 1", "ERR too_many_waits"),
    ("RESULT r s 0", "PENDING"),
    ("RESULT r t", "CORRECTED 0 0 7"),
    ("RESULT r u", "ERR no_such_sample"),
    ("SAMPLE r u 200 1", "OK"),
  )
  with_owner(() => {
    expect send_all([(0s, "RESULT r s"), (0s, "RESULT r s"), (1s, line), (2s, "CLOSE r")])[..3]
      == ["UNBRACKETED 100", "UNBRACKETED 100", reply]
  })
}

test "a wait that ends makes room for another" {
  with_owner(() => {
    expect send_all([
      (0s, "RESULT r s 1000"),
      (0s, "RESULT r s"),
      (2s, "RESULT r s"),
      (3s, "CLOSE r"),
    ]) == ["PENDING", "UNBRACKETED 100", "UNBRACKETED 100", "OK 1"]
  })
}

test "of the clients that ask to wait at once, as many do as there's room for" {
  with_owner(() => {
    lines = List.filled(5, (0s, "RESULT r s 3600000")) + [(10m, "BLANK r 100 6")]
    replies = simulate(only: [], () => send_all(lines))
    expect replies.count(reply => reply == "CORRECTED 0 100 96") == 2
    expect replies.count(reply => reply == "ERR too_many_waits") == 3
  })
}
