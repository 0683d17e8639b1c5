// These tests run the real main on a simulated network and clock, so a wait takes no time and a
// race can be repeated.
import tasks
import server/scenarios { checkpoint, send_sigterm, write_bytes }

with scenarios

fn with_server(scenario: fn()) {
  scenarios.run(main, settings: ["--listen", "127.0.0.1:8090"], scenario)
}

// Sends a line on the named connection, which stays open, and returns what arrives within a second.
fn send(connection: Str, line: Str) -> Text {
  write_bytes(connection, "{line}\n", 1s).bytes().utf8_lossy().trim_end()
}

test "of the clients that open the same run at once, one succeeds" {
  with_server(() => {
    replies = simulate(only: [], () => tasks.map_index(3, i => send("client-{i}", "OPEN r 2")))
    expect replies.count(reply => reply == "OK") == 1
    expect replies.count(reply => reply.starts_with("ERR run_exists ")) == 2
  })
}

test "a bad argument leaves the connection open, and a line that isn't a command closes it" {
  with_server(() => {
    expect send("a", "OPEN r 0") == "ERR bad_channels a run has 1 to 8192 channels"

    reply = write_bytes("a", "HELLO\nOPEN r 1\n", 1s)
    expect reply.bytes() == "ERR unknown_command that isn't a command\n"
    expect reply.is_closed()
    expect send("b", "OPEN r 1\r") == "OK"
  })
}

test "a shutdown doesn't wait for an idle client" {
  with_server(() => {
    expect send("a", "OPEN r 1") == "OK"
    since = checkpoint()
    send_sigterm()
    expect since.exit_codes() == [0]
    expect checkpoint().at - since.at < 1000
  })
}
