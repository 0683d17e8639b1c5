// All of the server's runs, and what each command does to them. Nothing here waits.
must only panic explicitly

import ./refusal { Refusal }
import ./run { Outcome, Run }
import ./scan { ChannelCount, Name, Scan }

pub type Command =
  | open(run: Name, channels: ChannelCount)
  | sample(run: Name, sample: Name, scan: Scan)
  | blank(run: Name, scan: Scan)
  | close(run: Name)

pub type Reply = done | released(count: Size) | outcome(Outcome) | refused(Refusal)

pub type Lab { runs: Map<Name, Run> = Map() }

pub fn Lab.new() -> Lab { Lab {} }

pub fn Lab.result(self, name: Name, sample: Name) -> Reply {
  run = @runs.get(name) else return :refused(:no_such_run)
  outcome = run.outcome(sample) catch refusal { return :refused(refusal) }
  :outcome(outcome)
}

pub fn Lab.handle(edit self, take command: Command) -> Reply {
  @apply(command) catch refusal { :refused(refusal) }
}

fn Lab.apply(edit self, take command: Command) -> Reply {
  match take command {
    :open(name, channels) => {
      if @runs.has(name) { fail Refusal.run_exists }
      @runs[name] = Run(channels)
      :done
    }
    :sample(name, sample, scan) => {
      _ = @run_to_edit(name).add_sample(sample, scan)
      :done
    }
    :blank(name, scan) => :released(@run_to_edit(name).add_blank(scan).size)
    :close(name) => :released(@run_to_edit(name).close().size)
  }
}

fn Lab.run_to_edit(edit self, name: Name) -> edit Run fails Refusal {
  edit run = @runs.get(name) else fail Refusal.no_such_run
  run
}
