// The one task that owns the runs. It takes the connections' requests in order of arrival, and
// keeps a request for a held sample until the sample is released or the wait is over.
import tasks
import server/listener
import server/mailbox
import ./change
import ./command { Command }
import ./folder { Folder }
import ./lab { Lab }
import ./listing { Listing }
import ./memory
import ./reply { Answer }
import ./run_log
import ./scan { Name }

// SIGTERM doesn't wake this task, so it looks this often while anyone is waiting.
const shutdown_check_interval = 500ms

pub type Request =
  | command(Command)
  | result(run: Name, sample: Name, wait: Duration)
  | list(Listing)          // This gets `ask_in_turn` if the list would crowd out scans.
  | list_in_turn(Listing)  // This doesn't, so only one connection at a time may ask it.

pub shared port Requests = mailbox.Mailbox<Request, Answer>

pub data State { lab: Lab = Lab(), folder: Folder? = none }

data Waiter { ticket: mailbox.Ticket, run: Name, sample: Name, deadline: MonotonicTime }

pub fn ask(take request: Request) -> Answer { mailbox.call(Requests, request) }

// Answers requests until it's canceled. At most `max_waiters` of them wait at once.
pub fn serve(max_waiters: Size, edit lab: Lab, edit folder: Folder?) {
  claim Lab.new never called  // Starting again with an empty lab would lose every run.

  // Each request is passed on as it was received.
  claim before change.handle(command, _, _) {
    last mailbox.receive<Request, Answer> returned some((_, request))
      and request == :command(command)
  }

  claim before Lab.list(_, wanted) {
    last mailbox.receive<Request, Answer> returned some((_, request))
      and (request == :list(wanted) or request == :list_in_turn(wanted))
  }

  claim before answer_or_keep(_, limit, _, ticket, run, sample, wait) {
    limit == max_waiters
      and last mailbox.receive<Request, Answer> returned some(received)
      and received == (ticket, :result(run, sample, wait))
  }

  // Unless the runs are saved, it ends by flagging what's held, and takes no command after that.
  claim if old folder is none { Lab.close_all called } else { Lab.close_all never called }
  claim before change.handle(_, _, _) { not Lab.close_all called }

  // No command, such as one that forgets the run, comes between a release and its waiters.
  claim before change.handle(_, _, _) {
    after change.handle(_, _, _) returned _ { answer_waiters called }
  }

  claim before answer_waiters(waiting, _) { waiting.size <= max_waiters }

  var waiters = List<Waiter>()
  while not tasks.is_canceled() {
    invariant (folder is none) == (old folder is none)

    lab.top_up_blank_room()
    call = tasks.limit_waits(time_to_next_check(waiters), () => mailbox.receive(Requests))
    if take call is some((ticket, request)) {
      is_unanswerable = is_in_doubt(request, lab, edit folder)
      match take request {
        _ if is_unanswerable => Requests.reply(ticket, :no_reply(:in_doubt))
        :command(command) => Requests.reply(ticket, change.handle(command, edit lab, edit folder))
        :result(run, sample, wait) =>
          answer_or_keep(edit waiters, max_waiters, lab, ticket, run, sample, wait)
        :list(wanted) if not memory.has_room_for_list(listing.size_of(lab.runs, wanted)) =>
          Requests.reply(ticket, :no_reply(:ask_in_turn))
        :list(wanted) | :list_in_turn(wanted) => Requests.reply(ticket, :reply(lab.list(wanted)))
      }
    }

    answer_waiters(edit waiters, lab)
    if edit folder is some(open_folder) { open_folder.compact_if_due(lab) }
  }

  Requests.close()

  // Runs that aren't saved end with the process, so the log has to account for what's held.
  if folder is none { lab.close_all() } else { run_log.still_held(lab.held_count()) }
}

// Whether the reply depends on a command that may or may not be on the disk.
fn is_in_doubt(request: Request, lab: Lab, edit folder: Folder?) -> Bool {
  edit open_folder = folder else return false
  unsettled = open_folder.unsettled_command() else return false
  match request {
    :command(command) => command.target() == unsettled.target()
    :list(wanted) | :list_in_turn(wanted) => match wanted {
      :runs => unsettled is :open(_, _, _) | :forget(_)
      :samples(run) => run == unsettled.target()
    }

    // A released result stays true either way, and "pending" only says to ask again.
    :result(run, sample, _) => run == unsettled.target() and lab.result(run, sample) is :refused(_)
  }
}

fn answer_or_keep(
  edit waiters: List<Waiter>,
  max_waiters: Size,
  lab: Lab,
  ticket: mailbox.Ticket,
  run: Name,
  sample: Name,
  wait: Duration,
) {
  // A request is answered at once unless it has to wait, and only refused if there's no room to.
  claim if wait <= 0s or lab.result(run, sample) is not :outcome(:pending) {
    Requests.reply(ticket, :reply(lab.result(run, sample))) called and waiters == old waiters
  } else if (old waiters).size >= max_waiters {
    Requests.reply(ticket, :reply(:refused(:too_many_waits))) called and waiters == old waiters
  } else {
    Requests.reply never called
      and last Clock.monotonic returned now
      and waiters == old waiters + [Waiter { ticket, run, sample, deadline: now + wait }]
  }

  claim Requests.reply.calls.size <= 1

  reply = lab.result(run, sample)
  if reply is not :outcome(:pending) or wait <= 0s {
    Requests.reply(ticket, :reply(reply))
  } else if waiters.size >= max_waiters {
    Requests.reply(ticket, :reply(:refused(:too_many_waits)))
  } else {
    waiters.push(Waiter { ticket, run, sample, deadline: Clock.monotonic() + wait })
  }
}

fn time_to_next_check(waiters: [Waiter]) -> Duration {
  // The owner never plans to sleep past anyone's deadline.
  claim every waiter in waiters {
    last Clock.monotonic returned now and result <= waiter.deadline - now
  }

  first = waiters.min_by(waiter => waiter.deadline) else return forever
  min(first.deadline - Clock.monotonic(), shutdown_check_interval)
}

fn answer_waiters(edit waiters: List<Waiter>, lab: Lab) {
  // No request is dropped: it either goes on waiting, or is answered.
  claim every waiter in old waiters { waiters.has(waiter) or Requests.reply(waiter.ticket) called }

  claim waiters.size <= (old waiters).size

  // Nobody is kept waiting for a sample that has been released, or once their time is up.
  claim every waiter in waiters {
    lab.result(waiter.run, waiter.sample) is :outcome(:pending)
      and last Clock.monotonic returned time
      and time < waiter.deadline
  }

  // An answer is its own sample's result, and only a shutdown makes it "pending" early.
  claim before Requests.reply(ticket, given) {
    any waiter in old waiters {
      ticket == waiter.ticket
        and given == :reply(lab.result(waiter.run, waiter.sample))
        and (given is not :reply(:outcome(:pending))
          or listener.is_draining returned true
          or (last Clock.monotonic returned time and time >= waiter.deadline))
    }
  }

  now = Clock.monotonic()
  is_draining = listener.is_draining()

  // This is `retain`, written out so that the proof can follow the replies.
  var kept = 0
  for at in 0..waiters.size {
    invariant every i in at..waiters.size { waiters[i] == (old waiters)[i] }

    waiter = waiters[at]
    reply = lab.result(waiter.run, waiter.sample)
    if reply is :outcome(:pending) and now < waiter.deadline and not is_draining {
      if kept < at { waiters.swap(kept, at) }
      kept += 1
    } else {
      Requests.reply(waiter.ticket, :reply(reply))
    }
  }

  waiters.truncate(kept)
}
