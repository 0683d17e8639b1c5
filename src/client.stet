// One client's lines and replies. A client is lost once its connection is reset or a reply can't be
// sent. That ends its replies, but not the lines that had arrived from it.
import net
import tasks
import server/listener { Connection }

// The most channels take 217 KiB when each is a float printed in full, as by "%.18e".
pub const max_line_size = 256 << 10

const max_batch_size = 64 << 10
const max_backlog_size = 4 * max_batch_size  // The most that's taken from a lost client's socket.

// A batch's replies are sent as it goes, after this much of it.
const max_unanswered_size = 4 << 10

// A client that has gone answers a reply with a reset, which takes a moment to show.
const reset_delay = 5ms

type State = connected | lost(Leftovers)

pub type Client {
  state: State = :connected,

  // How much input was buffered at the start of this batch, or at `flush_if_due`'s last flush.
  buffered_at_flush: Size = 0,
}

pub fn Client.new() -> Client { Client {} }

pub fn Client.is_lost(self) -> Bool { @state is :lost(_) }

// ## Reading

// Fails with `:aborted` after a lost client's last whole line.
pub fn Client.read_line(edit self, edit connection: Connection) -> List<u8> {
  if not @is_lost() {
    { return @read_new_line(edit connection) } catch :aborted { @lose(connection) }
  }

  if edit @state is :lost(leftovers) and leftovers.next_line() is some(line) { return line }
  fail listener.EndReason.aborted
}

fn Client.read_new_line(edit self, edit connection: Connection) -> List<u8> {
  connection.mark_idle()  // A shutdown doesn't wait for a connection that is between requests.
  is_within_batch = connection.buffered().has('\n')
  if is_within_batch {
    @flush_if_due(edit connection)
    return connection.read_line(max_line_size)
  }

  line = connection.read_line(max_line_size)
  read_ahead(edit connection, max_batch_size - line.size)
  @buffered_at_flush = connection.buffered_size()
  line
}

// The connection holds replies back while it has more lines. Nothing is added to its input during a
// batch, so the amount by which that has shrunk is the size of the lines that have been taken.
fn Client.flush_if_due(edit self, edit connection: Connection) {
  unanswered_size = @buffered_at_flush - connection.buffered_size()
  if unanswered_size >= max_unanswered_size {
    @buffered_at_flush = connection.buffered_size()
    connection.flush()
  }
}

// Buffers the rest of a batch, before any of it is answered. A reply to a client that has gone
// brings a reset, and some systems then discard what hasn't been read.
fn read_ahead(edit connection: Connection, wanted_size: Int) {
  while connection.buffered_size() < wanted_size and Net.peek(connection.socket) is :has_input {
    connection.fill_buffer() catch _ { return }  // A later read meets the same end.
  }
}

// ## Replying

// These two can't fail, so no reply can keep a later line from being carried out.
pub fn Client.send(edit self, edit connection: Connection, reply: Str) {
  if @is_lost() { return }
  connection.send(reply) catch _ { @lose(connection) }
}

pub fn Client.flush(edit self, edit connection: Connection) {
  if @is_lost() { return }
  connection.flush() catch _ { @lose(connection) }
}

// ## Losing a client

// Returns whether the connection has been reset. It first sleeps for a moment if replies are still
// on their way, since they may bring a reset.
pub fn wait_for_reset(connection: Connection) -> Bool {
  if Net.unacked_bytes(connection.socket) > 0 { _ = tasks.sleep(reset_delay) }
  Net.peek(connection.socket) is :broken
}

// A connection that has failed won't read, though its socket still does.
fn Client.lose(edit self, connection: Connection) {
  var backlog = List<u8>()
  while Net.read_some(connection.socket, edit backlog, max_backlog_size - backlog.size) is :ok(size)
    and size > 0 {}

  @state = :lost(Leftovers { input: concat([connection.buffered(), backlog]) })
  net.reset(connection.socket)  // This tells a client that has only stopped reading.
}

// What had arrived from a client when it was lost.
type Leftovers { input: List<u8>, next_line_at: Size = 0 }

fn Leftovers.next_line(edit self) -> List<u8>? {
  (line, rest) = (try @input.slice(@next_line_at, @input.size)).cut('\n')
  if line.size > max_line_size { return none }
  @next_line_at = @input.size - (try rest).size
  copy line
}
