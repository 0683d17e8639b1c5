// One run of one instrument.
import ./scan { ChannelCount }

pub type Run { pub readonly channels: ChannelCount }

pub fn Run.new(channels: ChannelCount) -> Run { Run { channels } }
