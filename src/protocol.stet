// Turns a line into a request, and a reply into a line. README.md lists the commands.
import ./lab { Reply, Request }
import ./refusal { Refusal }
import ./scan { ChannelCount, Name }

pub fn parse(line: [u8]) -> Request {
  text = line.utf8() else fail Refusal.unknown_command
  match text.words().list()[..] {
    ["OPEN", run, channels] => :open(parse_name(run), parse_channels(channels))
    ["OPEN", ..] => fail Refusal.bad_arguments
    else => fail Refusal.unknown_command
  }
}

fn parse_name(word: Str) -> Name { Name.of(word) else fail Refusal.bad_name }

fn parse_channels(word: Str) -> ChannelCount {
  number = word.parse_digits(10) else fail Refusal.bad_channels
  ChannelCount.of(number) else fail Refusal.bad_channels
}

pub fn format(reply: Reply) -> Text {
  match reply {
    :done => "OK\n"
    :refused(refusal) => "ERR {refusal.name} {refusal.explanation}\n"
  }
}
