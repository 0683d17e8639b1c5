// What a request gets back. protocol.stet turns a reply into a line.
import ./refusal { Refusal }
import ./run { Outcome }

pub type Reply =
  | done
  | released(count: Size)
  | outcome(Outcome)
  | listed(line: Frozen<Text>)
  | refused(Refusal)
  | in_doubt  // No reply would be truthful, since the disk may or may not have a change.
