// What a rewritten journal holds: just the commands that it takes to rebuild the runs.
import ./command { Command }
import ./run { Run }
import ./scan { Name, Time }

// Passes on commands that give an empty lab these runs, one at a time so as to need little memory.
pub fn each_command(runs: Map<Name, Run>, give: fn(Command)) {
  for name, run in runs {
    give(:open(name, run.channels, run.gap))

    // A blank goes as soon as it would make no later sample too early. It takes longer the more
    // samples it follows, and this way it follows no more than it first did.
    var given = 0
    for at, earliest in earliest_times(run) {
      while given < run.blanks.size and run.blanks[given].time <= earliest {
        give(:blank(name, run.blanks[given]))
        given += 1
      }

      give(:sample(name, run.samples.key_at(at), run.samples.value_at(at).scan))
    }

    for blank in run.blanks[given..] { give(:blank(name, blank)) }
    if run.is_closed { give(:close(name)) }
  }
}

// Returns, for each sample, the earliest time of it and those that arrived after it.
fn earliest_times(run: Run) -> List<Time> {
  claim result.size == run.samples.size

  var times = List.filled_by(run.samples.size, at => run.samples.value_at(at).scan.time)
  for at in reverse 1..times.size { times[at - 1] = min(times[at - 1], times[at]) }
  times
}
