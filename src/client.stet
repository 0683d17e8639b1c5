// One client's lines and replies. Losing the client ends its replies, but not the lines that had
// arrived from it.
import net
import tasks
import server/listener { Connection }

// The most channels take 217 KiB when each is a float printed in full, as by "%.18e".
pub const max_line_size = 256 << 10

const max_batch_size = 64 << 10
const max_backlog_size = 4 * max_batch_size  // The most that's taken from a lost client's socket.

// A batch's replies are sent as it goes, after this much of it.
const max_unanswered_size = 4 << 10

// A client that has gone answers a reply with a reset, which takes a moment to show.
const reset_delay = 5ms

pub type Client {
  leftovers: List<u8>? = none,  // Once the client is lost, this has the input that had arrived.
  next_line_at: Size = 0,
  buffered_at_flush: Size = 0,
}

pub fn Client.new() -> Client { Client {} }

// Fails with `:aborted` after a lost client's last whole line.
pub fn Client.read_line(edit self, edit connection: Connection) -> List<u8> {
  if @leftovers is none {
    { return @read_new_line(edit connection) } catch :aborted { @lose(connection) }
  }

  @next_leftover_line() else fail listener.EndReason.aborted
}

fn Client.read_new_line(edit self, edit connection: Connection) -> List<u8> {
  connection.mark_idle()  // A shutdown doesn't wait for a connection that is between requests.
  if connection.buffered().has('\n') {
    if connection.buffered_size() <= @buffered_at_flush - max_unanswered_size {
      @buffered_at_flush = connection.buffered_size()
      connection.flush()
    }

    return connection.read_line(max_line_size)
  }

  // The rest of a batch is read before any of it is answered. A reply to a client that has gone
  // brings a reset, and some systems then discard what hasn't been read.
  line = connection.read_line(max_line_size)
  while line.size + connection.buffered_size() < max_batch_size
      and Net.peek(connection.socket) is :has_input {
    connection.fill_buffer() catch _ { break }  // A later read meets the same end.
  }

  @buffered_at_flush = connection.buffered_size()
  line
}

// These two can't fail, so no reply can keep a later line from being carried out.
pub fn Client.send(edit self, edit connection: Connection, reply: Str) {
  if @leftovers is none {
    connection.send(reply) catch _ { @lose(connection) }
  }
}

pub fn Client.flush(edit self, edit connection: Connection) {
  if @leftovers is none {
    connection.flush() catch _ { @lose(connection) }
  }
}

pub fn Client.takes_replies(self) -> Bool { @leftovers is none }

// Whether the connection was reset, or a reply couldn't be sent.
pub fn Client.is_lost(self, connection: Connection) -> Bool {
  if @leftovers is not none { return true }
  if Net.unacked_bytes(connection.socket) > 0 { _ = tasks.sleep(reset_delay) }
  Net.peek(connection.socket) is :broken
}

// A connection that has failed won't read, though its socket still does.
fn Client.lose(edit self, connection: Connection) {
  var backlog = List<u8>()
  while Net.read_some(connection.socket, edit backlog, max_backlog_size - backlog.size) is :ok(size)
    and size > 0 {}

  @leftovers = concat([connection.buffered(), backlog])
  net.reset(connection.socket)  // This tells a client that has only stopped reading.
}

fn Client.next_leftover_line(edit self) -> List<u8>? {
  leftovers = try @leftovers
  (line, rest) = (try leftovers.slice(@next_line_at, leftovers.size)).cut('\n')
  if line.size > max_line_size { return none }
  @next_line_at = leftovers.size - (try rest).size
  copy line
}
