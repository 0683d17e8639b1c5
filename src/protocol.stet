// Turns a line into a request, and a reply into a line. README.md lists the commands.
import ./command { Command }
import ./owner { Request }
import ./refusal { Refusal }
import ./reply { Reply }
import ./rounding
import ./scan { ChannelCount, Gap, Intensity, Name, Scan, Time }

const default_wait = 30s
const max_wait = 1h

pub fn parse(line: [u8]) -> Request {
  text = line.utf8() else fail Refusal.unknown_command
  words = text.words().list()
  match words[..] {
    ["RESULT", run, sample] => :result(parse_name(run), parse_name(sample), default_wait)
    ["RESULT", run, sample, wait] => :result(parse_name(run), parse_name(sample), parse_wait(wait))
    ["RUNS"] => :list(:runs)
    ["LIST", run] => :list(:samples(parse_name(run)))
    ["RESULT" | "RUNS" | "LIST", ..] => fail Refusal.bad_arguments
    else => :command(parse_command(words))
  }
}

fn parse_command(words: [Str]) -> Command {
  match words {
    ["OPEN", run, channels] => :open(parse_name(run), parse_channels(channels), none)
    ["OPEN", run, channels, gap] => :open(parse_name(run), parse_channels(channels), parse_gap(gap))
    ["SAMPLE", run, sample, time, ..] =>
      :sample(parse_name(run), parse_name(sample), parse_scan(time, words[4..]))
    ["BLANK", run, time, ..] => :blank(parse_name(run), parse_scan(time, words[3..]))
    ["WITHDRAW", run, time] => :withdraw(parse_name(run), parse_time(time))
    ["CLOSE", run] => :close(parse_name(run))
    ["FORGET", run] => :forget(parse_name(run))
    ["OPEN" | "SAMPLE" | "BLANK" | "WITHDRAW" | "CLOSE" | "FORGET", ..] =>
      fail Refusal.bad_arguments
    else => fail Refusal.unknown_command
  }
}

fn parse_name(word: Str) -> Name { Name.of(word) else fail Refusal.bad_name }

fn parse_channels(word: Str) -> ChannelCount {
  number = word.parse_digits(10) else fail Refusal.bad_channels
  ChannelCount.of(number) else fail Refusal.bad_channels
}

fn parse_gap(word: Str) -> Gap {
  number = word.parse_digits(10) else fail Refusal.bad_gap
  Gap.of(number) else fail Refusal.bad_gap
}

fn parse_scan(time: Str, intensities: [Str]) -> Scan {
  Scan { time: parse_time(time), intensities: intensities.map(parse_intensity) }
}

fn parse_time(word: Str) -> Time {
  number = word.parse_digits(10) else fail Refusal.bad_time
  Time.of(number) else fail Refusal.bad_time
}

fn parse_intensity(word: Str) -> Intensity {
  level = rounding.read(word) else fail Refusal.bad_intensity
  Intensity.of(level) else fail Refusal.bad_intensity
}

fn parse_wait(word: Str) -> Duration {
  wait = Duration.from_ms(word.parse_digits(10) else fail Refusal.bad_wait)
  if wait > max_wait { fail Refusal.bad_wait }
  wait
}

pub fn format(reply: Reply) -> Text {
  match reply {
    :done => "OK\n"
    :released(count) => "OK {count}\n"
    :outcome(:pending) => "PENDING\n"
    :outcome(:corrected(before, after, intensities)) =>
      "CORRECTED {before} {after} {scan.format_levels(intensities)}\n"
    :outcome(:unbracketed(raw)) => "UNBRACKETED {scan.format_levels(raw)}\n"
    :listed(line) => line.value
    :refused(refusal) => "ERR {refusal.name} {refusal.explanation}\n"
  }
}
