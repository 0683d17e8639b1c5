// Handles one connection: it reads each line, passes the request to the owner, and sends the reply.
import logging
import net
import semaphore
import sockets
import tasks
import server/listener { Connection }
import ./client { Client, max_line_size, wait_for_reset }
import ./listing { Listing }
import ./owner { Request }
import ./protocol
import ./reply { NoReply, Reply }

pub const options: listener.Options = listener.Options {
  idle_timeout: 24h,  // An instrument may stay connected between scans, and overnight.
  request_read_timeout: 30s,
  shutdown_timeout: 4s,
  files_per_connection: 0,
  memory_per_connection: 4 * max_line_size,
  limits: tasks.Limits { cpu: :per_slice(10s), memory: 64 * max_line_size },
}

// A waiting request holds its connection's place even if the client has gone, since that looks the
// same as closing only its sending side. So a quarter of the places are kept from them, or the
// blank that they're waiting for could be turned away.
pub fn max_waiters() -> Size { options.effective_max_connections() * 3 / 4 }

// When memory is short, long lists are written and sent one at a time.
pub shared port ListTurns = semaphore.Semaphore

// It's logged as it's dropped, even if a limit stops the connection's task.
unique type LossWarning { address: Text } cleanup warn_of_loss(address)

fn warn_of_loss(address: Str) { logging.warn("connection lost", [("client", "{address}")]) }

pub fn handle_connection(edit connection: Connection) {
  // A reply that can't be sent mustn't drop the lines behind it, and only a Client sees to that.
  claim never uses Connection.send except [Client.send]
  claim never uses Connection.flush except [Client.flush, Client.send, Client.read_line]

  // A socket that has been reset no longer knows its address.
  address = Sockets.peer_address(connection.socket)?.text() else "unknown"
  warning = LossWarning { address }

  var client = Client()
  var failure: listener.EndReason? = none
  {
    answer_lines(edit client, edit connection)
    client.flush(edit connection)
  } catch reason {
    failure = reason
  }

  if failure is some(:aborted) or client.is_lost() or wait_for_reset(connection) {
    fail listener.EndReason.aborted  // This drops the warning, which logs it.
  }

  warning.cancel_cleanup()
  if failure is some(reason) { fail reason }
}

// Returns after a line that has to be the last, or else fails with the reason that reading ended.
fn answer_lines(edit client: Client, edit connection: Connection) {
  // Whatever a kill leaves unanswered can be sent again. A withdrawal is never carried out while an
  // earlier reply is held back, and its own is sent before anything more is.
  claim before ask(request) {
    if request is :command(:withdraw(_, _)) {
      after Client.send returned _ { Client.flush called }
    }
  }

  claim before ask(_) {
    after ask(earlier) returned _ {
      if earlier is :command(:withdraw(_, _)) { Client.flush called }
    }
  }

  claim before Client.flush(_, _) {
    after ask(earlier) returned _ {
      if earlier is :command(:withdraw(_, _)) { Client.send called or Client.is_lost returned true }
    }
  }

  // Nothing more is asked once a request is in doubt.
  claim before ask(_) { not ask failed :in_doubt }

  loop {
    line = client.read_line(edit connection)
    if line.trim().is_empty() { continue }

    request = protocol.parse(line) catch refusal {
      client.send(edit connection, protocol.format(:refused(refusal)))

      // The client may be speaking another protocol, so its later lines mustn't run as commands.
      if refusal is :unknown_command { return }
      continue
    }

    // The replies to the client's earlier lines mustn't be held back while this one waits.
    may_wait = request is :result(_, _, wait) and wait > 0s
    is_withdrawal = request is :command(:withdraw(_, _))
    if may_wait or is_withdrawal { client.flush(edit connection) }
    match take request {
      :list(wanted) => send_list(edit client, edit connection, wanted)
      other => send_reply(edit client, edit connection, ask(other))
    } catch NoReply(_) {
      return  // This still sends the replies to the earlier lines, which failing wouldn't.
    }

    if is_withdrawal { client.flush(edit connection) }
  }
}

fn send_list(edit client: Client, edit connection: Connection, wanted: Listing) {
  if client.is_lost() { return }  // A batch could ask for minutes of useless work.

  send_reply(edit client, edit connection, ask(:list(wanted))) catch NoReply.ask_in_turn {
    send_list_in_turn(edit client, edit connection, wanted)
  }
}

fn send_list_in_turn(edit client: Client, edit connection: Connection, wanted: Listing) {
  client.flush(edit connection)
  semaphore.with_permit(ListTurns, () => {
    send_reply(edit client, edit connection, ask(:list_in_turn(wanted)))
  }) catch tasks.CancelReason(_) {
    fail listener.EndReason.aborted
  }
}

// Fails with a `NoReply` if the owner gives one.
fn ask(take request: Request) -> Reply {
  answer = owner.ask(request) catch failure {
    // The request may have been carried out, so no reply would be truthful.
    logging.error("a request got no answer", [("cause", "{failure}")])
    fail listener.EndReason.aborted
  }

  match take answer {
    :reply(reply) => reply
    :no_reply(reason) => fail reason
  }
}

fn send_reply(edit client: Client, edit connection: Connection, take reply: Reply) {
  if client.is_lost() { return }
  match take reply {
    // A copy might not fit in a connection's memory.
    :listed(line) => client.send(edit connection, line.value)
    other => client.send(edit connection, compact_line(other))
  }
}

// A connection holds this for as long as its client doesn't read. If many held more, memory could
// run so short that the connection which brings a blank would be stopped.
fn compact_line(take reply: Reply) -> Text {
  var line = protocol.format(reply)
  line.shrink_to_fit()
  line
}

// The listener calls this whenever a connection ends, unless handle_connection returned normally.
pub fn send_goodbye(socket: net.Conn, reason: listener.EndReason) {
  match reason {
    :full => _ = Net.write(socket, "ERR busy the server has no room for this connection\n")
    :too_long => _ = Net.write(socket, "ERR too_long a line has at most {max_line_size} bytes\n")
    :draining | :idle | :stopped(_) | :closed | :aborted => {}
  }
}
