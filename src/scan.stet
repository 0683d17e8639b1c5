// What instruments send. Each range is part of a type, so it's checked once, where it's read.

// These limits are generous, and keep the arithmetic of a correction from overflowing.
pub const max_channels = 8_192
pub const max_time = 1_000_000_000_000_000

pub type Name = Text where is_name(it)  // The name of a run or of a sample.
pub type ChannelCount = Int where 1 <= it <= max_channels
pub type Time = Int where 0 <= it <= max_time  // In milliseconds, on the instrument's clock.
pub type Gap = Int where 1 <= it <= max_time   // The most milliseconds from one blank to the next.

// Decimals are exact, so a correction doesn't depend on how a machine rounds floats.
pub type Level = Decimal(6)
pub type Intensity = Level where -1_000_000_000_000 <= it <= 1_000_000_000_000

// A sample or a blank. It has one intensity for each of its run's channels.
pub data Scan { time: Time, intensities: List<Intensity> }

fn is_name(text: Str) -> Bool {
  1 <= text.size <= 64
    and text.bytes.all(c => c is 'a'..='z' | 'A'..='Z' | '0'..='9' | '-' | '_' | '.')
}

pub fn format_levels(levels: [Level]) -> Text {
  levels.map(level => level.text().without_trailing_zeros()).join(" ")
}
