// drift-server --listen HOST:PORT [--data FOLDER]
//
// Holds a spectrometer's samples until blanks bracket them, and corrects them for the lamp's drift.
// README.md describes the protocol.

// A panic in the owner task would end the process, and every run with it.
must only panic explicitly

import cli
import net
import semaphore
import tasks
import server/listener
import server/mailbox
import ./change
import ./folder { Folder, usual_min_growth }
import ./lab { Lab }
import ./owner
import ./run_log
import ./talk

// These two prove what they give the log, so nothing else may give it these lines.
claim never uses run_log.blank except [Lab.carry_out]
claim never uses run_log.withdrawal except [Lab.carry_out]
claim never uses run_log.releases except [Lab.carry_out, Lab.close_all]

// Only a start may change the runs without saving or logging the change.
claim never uses Lab.carry_out except [change.handle]
claim never uses Lab.restore except [Folder.open]

data Options is cli.Cli {
  listen: net.Address,  // where instruments and bench scripts connect
  data: cli.File?,      // the folder that keeps the runs through a restart
}

fn serve_connections(address: net.Address) -> Bool {
  listener.serve(
    address.host,
    address.port,
    talk.options,
    port => Console.line("listening on {address.line_with_port(port)}"),
    connection => talk.handle_connection(edit connection),
    talk.send_goodbye,
    background: ignore_hang_ups,
  )
}

// SIGHUP ends a program that doesn't wait for it. Once it's caught it stays caught, so it can't cut
// a shutdown short after this has been canceled.
fn ignore_hang_ups() {
  var seen = 0
  while net.Reload.wait(seen) is :again(total) { seen = total }
}

// The exit code is 2 for a bad option, and 1 for any other failure.
fn main() { run(usual_min_growth) }

// Tests pass a small `min_growth`, so that the journal is rewritten often.
fn run(min_growth: Size) {
  _ = net.Reload.wait(-1)  // This catches SIGHUP while the runs load, which can take a while.
  options = cli.read<Options>("drift-server")
  var state = owner.State {}
  if options.data is some(data) {
    state.folder = Folder.open(data.path(), min_growth, edit state.lab)
  }

  with owner.Requests = mailbox.new(), talk.ListTurns = semaphore.Semaphore.new(1) {
    has_listened = tasks.cancel_when_with(
      edit state,
      () => serve_connections(options.listen),
      lent => owner.serve(talk.max_waiters(), edit lent.lab, edit lent.folder),
    )
    if not has_listened { tasks.quit(1) }
  }
}
