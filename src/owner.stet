// The one task that owns the runs. It takes the connections' requests in order of arrival.
import server/mailbox
import ./lab { Lab, Reply, Request }

pub shared port Requests = mailbox.Mailbox<Request, Reply>

// Answers requests until it's canceled.
pub fn serve() {
  var lab = Lab.new()
  mailbox.serve(Requests, request => lab.handle(request))
}

pub fn ask(take request: Request) -> Reply { mailbox.call(Requests, request) }
