// The log's lines about blanks, withdrawals and releases.
import server/scenarios { checkpoint, send_sigterm }
import ../main { with_saving_server, with_server }
import ./helpers { expect_replies, hold_sample, scan_lines, send }

with scenarios

test "each blank, correction and flag is logged once, however often it's asked for" {
  with_server(() => {
    since = checkpoint()
    hold_sample()
    _ = send("instrument", "BLANK r 100 6\nBLANK r 100 7\nSAMPLE r t 100 9\nSAMPLE r u 101 8")
    _ = send("chemist", "CLOSE r\nCLOSE r\nRESULT r s\nRESULT r s\nRESULT r u")
    send_sigterm()
    expect scan_lines(since) == [
      `info: blank run="r" time=0 drift="2"`,
      `info: blank run="r" time=100 drift="6"`,
      `info: corrected run="r" sample="s" time=50 raw="100" before=0 after=100 correction="4"`,
      `info: corrected run="r" sample="t" time=100 raw="9" before=100 after=100 correction="6"`,
      `warn: unbracketed run="r" sample="u" time=101 raw="8"`,
    ]
  })
}

test "the log has a blank before the samples that it releases, and a withdrawal in its place" {
  with_saving_server(() => {
    since = checkpoint()
    expect_replies([
      ("OPEN c 1", "OK"),
      ("SAMPLE c a 1 9", "OK"),
      ("BLANK c 2 3", "OK 1"),
      ("SAMPLE c b 2 9", "OK"),
      ("BLANK c 4 1", "OK 0"),
      ("WITHDRAW c 4", "OK"),
      ("SAMPLE c d 3 9", "OK"),
      ("CLOSE c", "OK 1"),
      ("FORGET c", "OK"),
    ])
    expect scan_lines(since) == [
      `info: blank run="c" time=2 drift="3"`,
      `warn: unbracketed run="c" sample="a" time=1 raw="9"`,
      `info: corrected run="c" sample="b" time=2 raw="9" before=2 after=2 correction="3"`,
      `info: blank run="c" time=4 drift="1"`,
      `info: withdrawn run="c" time=4`,
      `warn: unbracketed run="c" sample="d" time=3 raw="9"`,
    ]
  })
}

test "the log has each channel's correction at the sample's own time, from its nearest blanks" {
  with_server(() => {
    expect send("instrument", "OPEN r 2\nBLANK r 0 90 90\nBLANK r 100 2 10") == "OK\nOK 0\nOK 0"
    expect send("instrument", "SAMPLE r late 190 7 8\nSAMPLE r early 125 5 6") == "OK\nOK"
    since = checkpoint()
    expect send("instrument", "BLANK r 200 6 0") == "OK 2"
    expect since.log_lines() == [
      `info: blank run="r" time=200 drift="6 0"`,
      `info: corrected run="r" sample="late" time=190 raw="7 8" before=100 after=200 correction="5.6 1"`,
      `info: corrected run="r" sample="early" time=125 raw="5 6" before=100 after=200 correction="3 7.5"`,
    ]
  })
}

test "the log has a wide scan's first 32 channels in full, and says if there are more" {
  (channels, ending) = each((32, ""), (33, " ..."), (100, " ..."))
  longest = "-999999999999.999999"
  with_server(() => {
    since = checkpoint()
    values = " {longest}".repeat(channels)
    expect send("instrument", "OPEN r {channels}\nBLANK r 0{values}\nSAMPLE r s 0{values}")
      == "OK\nOK 0\nOK"

    shown = "{longest} ".repeat(31) + longest + ending
    for field in ["drift", "raw", "correction"] { expect since.was_logged("{field}=\"{shown}\"") }
  })
}
