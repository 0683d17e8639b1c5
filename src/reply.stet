// What a request gets back. protocol.stet turns a reply into a line.
import ./refusal { Refusal }
import ./run { Outcome }

pub type Reply =
  | done
  | released(count: Size)
  | outcome(Outcome)
  | listed(line: Frozen<Text>)
  | refused(Refusal)

// Why the owner has nothing for a connection to send.
pub type NoReply =
  | in_doubt     // No reply would be truthful, since the disk may or may not have a change.
  | ask_in_turn  // The list would crowd out scans, unless it takes turns with other long lists.

// What the owner tells a connection.
pub type Answer = reply(Reply) | no_reply(NoReply)
