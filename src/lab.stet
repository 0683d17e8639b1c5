// All of the server's runs, and what each request does to them. Nothing here waits.
import ./refusal { Refusal }
import ./run { Run }
import ./scan { ChannelCount, Name }

pub type Request = open(run: Name, channels: ChannelCount)
pub type Reply = done | refused(Refusal)

pub type Lab { runs: Map<Name, Run> = Map() }

pub fn Lab.new() -> Lab { Lab {} }

pub fn Lab.handle(edit self, take request: Request) -> Reply {
  @apply(request) catch refusal { :refused(refusal) }
}

fn Lab.apply(edit self, take request: Request) -> Reply {
  match take request {
    :open(name, channels) => {
      if @runs.has(name) { fail Refusal.run_exists }
      @runs[name] = Run(channels)
      :done
    }
  }
}
