// All of the server's runs, and what each command does to them. Nothing here waits.
must only panic explicitly

import server/config
import ./refusal { Refusal }
import ./run { Outcome, Run }
import ./run_log
import ./scan { ChannelCount, Name, Scan }

// This bounds how long one blank or close can keep the other connections waiting.
const max_samples = 100_000

// Blanks may use this much more memory than samples, so that what's held can still be corrected
// once the server has stopped taking samples.
const memory_kept_for_blanks = 8 << 20

pub type Command =
  | open(run: Name, channels: ChannelCount)
  | sample(run: Name, sample: Name, scan: Scan)
  | blank(run: Name, scan: Scan)
  | close(run: Name)
  | forget(run: Name)

pub type Reply = done | released(count: Size) | outcome(Outcome) | refused(Refusal)

pub type Lab { runs: Map<Name, Run> = Map() }

pub fn Lab.new() -> Lab { Lab {} }

pub fn Lab.result(self, name: Name, sample: Name) -> Reply {
  run = @runs.get(name) else return :refused(:no_such_run)
  outcome = run.outcome(sample) catch refusal { return :refused(refusal) }
  :outcome(outcome)
}

pub fn Lab.handle(edit self, take command: Command) -> Reply {
  @apply(command) catch refusal { :refused(refusal) }
}

fn Lab.apply(edit self, take command: Command) -> Reply {
  match take command {
    :open(name, channels) => {
      if @runs.has(name) { fail Refusal.run_exists }
      check_memory(memory_kept_for_blanks)
      @runs[name] = Run(channels)
      :done
    }
    :sample(name, sample, scan) => {
      edit run = @run_to_edit(name)
      if not run.samples.has(sample) {
        if run.samples.size >= max_samples { fail Refusal.run_full }
        check_memory(memory_kept_for_blanks)
      }

      released = run.add_sample(sample, scan)
      run_log.releases(name, run, released)
      :done
    }
    :blank(name, scan) => {
      edit run = @run_to_edit(name)
      check_memory(0)
      released = run.add_blank(scan)
      run_log.blank(name, scan)
      run_log.releases(name, run, released)
      :released(released.size)
    }
    :close(name) => :released(close_run(name, edit @run_to_edit(name)))
    :forget(name) => {
      @forget(name)
      :done
    }
  }
}

fn check_memory(spare_bytes: Size) {
  if not config.has_memory_for_growth(spare_bytes) { fail Refusal.server_full }
}

fn Lab.forget(edit self, name: Name) {
  claim succeeds == ((old @runs).get(name) is some(run) and run.is_closed)
  claim if succeeds { not @runs.has(name) }

  // No sample is discarded before it has been released.
  claim every other, run in old @runs {
    @runs.has(other) or every _, sample in run.samples { sample.status is not :held }
  }

  run = @runs.get(name) else fail Refusal.no_such_run
  if not run.is_closed { fail Refusal.run_open }
  @runs.swap_remove(name)
}

pub fn Lab.close_all(edit self) {
  for name, edit run in @runs { _ = close_run(name, edit run) }
}

// Returns the number of samples that it flagged.
fn close_run(name: Name, edit run: Run) -> Size {
  released = run.close()
  run_log.releases(name, run, released)
  released.size
}

fn Lab.run_to_edit(edit self, name: Name) -> edit Run fails Refusal {
  edit run = @runs.get(name) else fail Refusal.no_such_run
  run
}
