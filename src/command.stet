// The requests that change a run. The journal holds these, so old ones must still read as they did.
import bytes { Bytes }
import ./scan { ChannelCount, Gap, Name, Scan, Time }

pub type Command =
  | open(run: Name, channels: ChannelCount, gap: Gap?)
  | sample(run: Name, sample: Name, scan: Scan)
  | blank(run: Name, scan: Scan)
  | close(run: Name)
  | forget(run: Name)
  | withdraw(run: Name, time: Time)

pub Command is Bytes

pub fn Command.target(self) -> Name {
  match self {
    :open(name, _, _) | :sample(name, _, _) | :blank(name, _) => name
    :close(name) | :forget(name) | :withdraw(name, _) => name
  }
}

// This is kept apart from `target`, so that a slip there can't change the claims too.
pub spec fn Command.run_name(self) -> Name {
  match self {
    :open(name, _, _) | :sample(name, _, _) | :blank(name, _) => name
    :close(name) | :forget(name) | :withdraw(name, _) => name
  }
}
