// The one task that owns the runs. It takes the connections' requests in order of arrival, and
// keeps a request for a held sample until the sample is released or the wait is over.
import tasks
import server/listener
import server/mailbox
import ./lab { Command, Lab, Reply }
import ./scan { Name }

// SIGTERM doesn't wake this task, so it looks this often while anyone is waiting.
const shutdown_check_interval = 500ms

pub type Request = command(Command) | result(run: Name, sample: Name, wait: Duration)

pub shared port Requests = mailbox.Mailbox<Request, Reply>

data Waiter { ticket: mailbox.Ticket, run: Name, sample: Name, deadline: MonotonicTime }

pub fn ask(take request: Request) -> Reply { mailbox.call(Requests, request) }

// Answers requests until it's canceled.
pub fn serve() {
  // It ends by flagging what's held, and takes no command after that.
  claim Lab.close_all called
  claim before Lab.handle(_, _) { not Lab.close_all called }

  var lab = Lab.new(), waiters = List<Waiter>()
  while not tasks.is_canceled() {
    call = tasks.limit_waits(time_to_next_check(waiters), () => mailbox.receive(Requests))
    if take call is some((ticket, request)) {
      match take request {
        :command(command) => Requests.reply(ticket, lab.handle(command))
        :result(run, sample, wait) =>
          waiters.push(Waiter { ticket, run, sample, deadline: Clock.monotonic() + wait })
      }
    }

    // This follows every request, so a later one can't come between a release and its waiters.
    answer_waiters(edit waiters, lab)
  }

  Requests.close()
  lab.close_all()  // The runs end with the process, so the log has to account for what's held.
}

fn time_to_next_check(waiters: [Waiter]) -> Duration {
  first = waiters.min_by(waiter => waiter.deadline) else return forever
  min(first.deadline - Clock.monotonic(), shutdown_check_interval)
}

fn answer_waiters(edit waiters: List<Waiter>, lab: Lab) {
  now = Clock.monotonic()
  is_draining = listener.is_draining()
  waiters.retain(waiter => {
    reply = lab.result(waiter.run, waiter.sample)
    keeps_waiting = reply is :outcome(:pending) and now < waiter.deadline and not is_draining
    if not keeps_waiting { Requests.reply(waiter.ticket, reply) }
    keeps_waiting
  })
}
