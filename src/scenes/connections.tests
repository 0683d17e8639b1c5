// How lines are read, and what ends a connection.
import server/scenarios { close, wait, write_bytes }
import ../main { with_saving_server, with_server }
import ./helpers { hold_sample, send }

with scenarios

test "a scan whose line is cut off isn't taken" {
  with_server(() => {
    hold_sample()
    expect write_bytes("instrument", "BLANK r 100 6", 1s).bytes() == ""
    close("instrument")
    expect send("script", "\nRESULT r s 0") == "PENDING"
  })
}

test "a bad argument leaves the connection open, and a line that isn't a command closes it" {
  with_server(() => {
    expect send("a", "OPEN r 0") == "ERR bad_channels a run has 1 to 8192 channels"

    reply = write_bytes("a", "HELLO\nOPEN r 1\n", 1s)
    expect reply.bytes() == "ERR unknown_command that isn't a command\n"
    expect reply.is_closed()
    expect send("b", "OPEN r 1\r") == "OK"
  })
}

test "a tab separates words, and a command in lower case ends the connection" {
  with_saving_server(() => {
    reply = write_bytes("a", "OPEN\tt 1\r\n\r\nBLANK t 0 2\r\nruns\r\nCLOSE t\r\n", 1s)
    expect reply.bytes() == "OK\nOK 0\nERR unknown_command that isn't a command\n"
    expect reply.is_closed()
    expect send("b", "LIST t") == "LIST open 0"
  })
}

test "a line that's too long is refused whole" {
  with_server(() => {
    hold_sample()
    reply = write_bytes("instrument", "BLANK r 100 6{" ".repeat(256 << 10)}\n", 1s)
    expect reply.bytes().starts_with("ERR too_long ") and reply.is_closed()
    expect send("script", "RESULT r s 0") == "PENDING"
  })
}

test "a line may have 256 KiB, and not a byte more" {
  with_server(() => {
    hold_sample()
    expect send("a", "BLANK r 100 6".pad_end((256 << 10) + 1)).starts_with("ERR too_long ")
    expect send("b", "BLANK r 100 6".pad_end(256 << 10)) == "OK 1"
  })
}

test "an empty line gets no reply, and the connection goes on" {
  with_server(() => {
    expect write_bytes("a", "\n\r\n \t\nOPEN r 1\r\n\n", 1s).bytes() == "OK\n"
  })
}

test "a connection is closed after a day of silence, and its samples are still held" {
  with_server(() => {
    hold_sample()
    wait(24h - 1m)
    expect not write_bytes("instrument", "", 10ms).is_closed()
    wait(2m)
    expect write_bytes("instrument", "", 10ms).is_closed()
    expect send("script", "RESULT r s 0") == "PENDING"
  })
}

test "a line may take 30 seconds to arrive, and one that takes longer isn't taken" {
  (delay, result) = each((29s, "CORRECTED 0 100 96"), (31s, "PENDING"))
  with_server(() => {
    hold_sample()
    _ = write_bytes("instrument", "BLANK r 100 6", 10ms)
    wait(delay)
    expect write_bytes("instrument", "\n", 1s).is_closed() == (delay > 30s)
    expect send("script", "RESULT r s 0") == result
  })
}
