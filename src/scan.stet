// What instruments send. Each range is part of a type, so it's checked once, where it's read.

pub const max_channels = 8_192

pub type Name = Text where is_name(it)  // The name of a run or of a sample.
pub type ChannelCount = Int where 1 <= it <= max_channels

fn is_name(text: Str) -> Bool {
  1 <= text.size <= 64
    and text.bytes.all(c => c is 'a'..='z' | 'A'..='Z' | '0'..='9' | '-' | '_' | '.')
}
