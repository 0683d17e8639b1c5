// All of the server's runs, and what each command does to them. Saving is left to change.stet.
must only panic explicitly

import server/config
import ./command { Command }
import ./listing { Listing }
import ./memory { BlankRoom }
import ./refusal { Refusal }
import ./reply { Reply }
import ./run {
  Run, adds_blank, adds_sample, closes, keeps_blanks, keeps_history, lists_releases, reports,
  withdraws_blank,
}
import ./run_log
import ./scan { Name }

// This bounds how long one blank or close can keep the other connections waiting.
const max_samples = 100_000

pub type Lab { pub readonly runs: Map<Name, Run> = Map(), blank_room: BlankRoom = BlankRoom() }
  // Whatever is done to the lab, a run keeps its history until it's closed and forgotten.
  claim every method {
    every name, was in old @runs {
      if @runs.get(name) is some(now) { keeps_history(was, now) } else { was.is_closed }
    }
  }

  // No sample is discarded before it has been released.
  claim every method {
    every name, was in old @runs {
      @runs.has(name) or every _, sample in was.samples { sample.status is not :held }
    }
  }

  // Only a command can use up the room for blanks.
  claim every method except [carry_out] { @blank_room.bytes >= old @blank_room.bytes }

  // Only a command can take a blank away, and `carries_out` says which.
  claim every method except [carry_out, restore, apply_and_log_releases, apply] {
    every name, was in old @runs {
      if @runs.get(name) is some(now) { keeps_blanks(was, now) }
    }
  }

pub fn Lab.new() -> Lab {
  claim result.runs.is_empty()

  Lab {}
}

pub fn Lab.top_up_blank_room(edit self) {
  claim identical(@runs, old @runs)

  @blank_room.top_up()
}

// ## Questions

pub fn Lab.result(self, name: Name, sample: Name) -> Reply {
  claim match @runs.get(name) {
    none => result is :refused(:no_such_run)
    some(run) => match run.samples.get(sample) {
      none => result is :refused(:no_such_sample)
      some(found) => result is :outcome(outcome) and reports(outcome, found, run.blanks)
    }
  }

  run = @runs.get(name) else return :refused(:no_such_run)
  outcome = run.outcome(sample) catch refusal { return :refused(refusal) }
  :outcome(outcome)
}

pub fn Lab.list(self, wanted: Listing) -> Reply {
  claim if wanted is :samples(name) {
    match @runs.get(name) {
      none => result is :refused(:no_such_run)
      some(run) => result is :listed(line) and listing.lists_samples(line.value, run)
    }
  }

  match wanted {
    :runs => :listed(Frozen.of(listing.runs_line(@runs)))
    :samples(name) => {
      run = @runs.get(name) else return :refused(:no_such_run)
      :listed(Frozen.of(listing.samples_line(run)))
    }
  }
}

pub fn Lab.held_count(self) -> Int {
  var count = 0
  for _, run in @runs {
    held = run.samples.count((_, sample) => sample.status is :held)
    count = count.checked_add(held) else panic("the samples all fit in memory")
  }

  count
}

// ## Checking a command

// The limit is README.md's, and is written out so that a slip in `max_samples` can't move it.
spec fn Lab.allows(self, command: Command) -> Bool {
  run = @runs.get(command.run_name()) else return command is :open(_, _, _)
  match command {
    :open(_, _, _) => false
    :sample(_, sample, scan) =>
      run.can_take(scan) and not run.samples.has(sample) and run.samples.size < 100_000
    :blank(_, scan) => run.can_take_blank(scan)
    :withdraw(_, time) => run.can_withdraw(time)
    :close(_) => true
    :forget(_) => run.is_closed
  }
}

// `OPEN` needs a free name, `FORGET` a closed run, and the others a run.
spec fn Lab.has_target(self, command: Command) -> Bool {
  match command {
    :open(name, _, _) => not @runs.has(name)
    :forget(name) => @runs.get(name) is some(run) and run.is_closed
    else => @runs.has(command.run_name())
  }
}

// Fails with the first reason to refuse the command.
pub fn Lab.check(self, command: Command) {
  claim fails == (not @allows(command) or config.has_memory_for_growth returned false)

  // Closing, forgetting and withdrawing don't depend on memory, so a full server can be emptied.
  claim if command is :close(_) | :forget(_) | :withdraw(_, _) {
    config.has_memory_for_growth never called
  }

  // Nor does a blank that fits in the room that's kept for it.
  claim if command is :blank(_, scan) and @blank_room.fits(scan) {
    config.has_memory_for_growth never called
  }

  @check_target(command)
  @check_room(command)
  match command {
    :sample(name, sample, scan) => @runs[name].check_sample(sample, scan)
    :blank(name, scan) => @runs[name].check_blank(scan)
    :withdraw(name, time) => @runs[name].check_withdrawal(time)
    :open(_, _, _) | :close(_) | :forget(_) => {}
  }
}

fn Lab.check_target(self, command: Command) {
  claim succeeds == @has_target(command)

  match @runs.get(command.target()) {
    none => if command is not :open(_, _, _) { fail Refusal.no_such_run }
    some(run) => {
      if command is :open(_, _, _) { fail Refusal.run_exists }
      if command is :forget(_) and not run.is_closed { fail Refusal.run_open }
    }
  }
}

fn Lab.check_room(self, command: Command) {
  if command is :sample(name, sample, _) and @runs.get(name) is some(run) {
    if run.samples.has(sample) { return }  // It has to get `sample_exists`, even with no room.
    if run.samples.size >= max_samples { fail Refusal.run_full }
  }

  if not @blank_room.admits(command) { fail Refusal.server_full }
}

// ## Changing the runs

// Whether the run that the command names was changed as it asks, and in no other way.
pub spec fn carries_out(command: Command, before: Lab, after: Lab) -> Bool {
  name = command.run_name()
  now = after.runs.get(name) else return command is :forget(_)
  was = before.runs.get(name)
    else return command is :open(_, channels, gap) and now.is_new(channels, gap)
  match command {
    :sample(_, sample, scan) => adds_sample(was, now, sample, scan)
    :blank(_, scan) => adds_blank(was, now, scan)
    :withdraw(_, time) => withdraws_blank(was, now, time)
    :close(_) => closes(was, now)
    :open(_, _, _) | :forget(_) => false
  }
}

spec fn leaves_other_runs_alone(command: Command, before: Lab, after: Lab) -> Bool {
  every other: Name {
    other == command.run_name() or identical(after.runs.get(other), before.runs.get(other))
  }
}

// Whether the log was given the command's blank or withdrawal once, and no other.
spec fn logs_blank_or_withdrawal(command: Command) -> Bool {
  run_log.blank.calls.size == (if command is :blank(_, _) { 1 } else { 0 })
    and run_log.withdrawal.calls.size == (if command is :withdraw(_, _) { 1 } else { 0 })
    and (if command is :blank(name, scan) { run_log.blank(name, scan) called })
    and (if command is :withdraw(name, time) { run_log.withdrawal(name, time) called })
}

// Makes and logs a change that has passed `check`, and returns its reply.
pub fn Lab.carry_out(edit self, take command: Command) -> Reply {
  proved require @allows(command)

  claim carries_out(old command, old self, self)
  claim leaves_other_runs_alone(old command, old self, self)
  claim old command is :blank(_, _) | :open(_, _, _) or @blank_room == old @blank_room
  claim logs_blank_or_withdrawal(old command)

  // The log is given just the samples that this releases, and a reply's count is how many they are.
  claim run_log.releases.calls.size
    == if old command is :open(_, _, _) | :forget(_) | :withdraw(_, _) { 0 } else { 1 }
  claim old command is :blank(_, _) | :close(_) or result is :done
  claim every run_log.releases(name, run, released) returned _ {
    name == (old command).run_name()
      and ((old @runs).get(name) is some(was) and lists_releases(released, was, run))
      and (@runs.get(name) is some(now) and identical(now, run))
      and (old command is :sample(_, _, _) or result == :released(released.size))
  }

  @blank_room.charge(command)
  match command {
    :open(_, _, _) | :forget(_) => {
      _ = @apply(command)
      :done
    }
    :sample(_, _, _) => {
      _ = @apply_and_log_releases(command)
      :done
    }
    :blank(name, scan) => {
      run_log.blank(name, scan)
      :released(@apply_and_log_releases(command))
    }
    :withdraw(name, time) => {
      run_log.withdrawal(name, time)
      _ = @apply(command)
      :done
    }
    :close(_) => :released(@apply_and_log_releases(command))
  } catch _ {
    never  // `check` has ruled out every refusal.
  }
}

// Applies a command that was saved. It was logged when it was taken, and there was memory for it.
pub fn Lab.restore(edit self, take command: Command) {
  // It does just what it did then, and however short memory is now.
  claim if (old self).allows(old command) { succeeds }
  claim if succeeds { carries_out(old command, old self, self) }
  claim leaves_other_runs_alone(old command, old self, self)

  @check_target(command)
  _ = @apply(command)
}

// Returns how many samples the command released.
fn Lab.apply_and_log_releases(edit self, take command: Command) -> Size {
  proved require @has_target(command) and command is not :forget(_)

  name = copy command.target()
  released = @apply(command)
  run_log.releases(name, @runs[name], released)
  released.size
}

// Returns the names of the samples that the command releases. Fails if it breaks a rule of its run.
fn Lab.apply(edit self, take command: Command) -> List<Name> {
  proved require @has_target(command)

  match take command {
    :open(name, channels, gap) => @runs[name] = Run(channels, gap)
    :sample(name, sample, scan) => return @runs[name].add_sample(sample, scan)
    :blank(name, scan) => return @runs[name].add_blank(scan)
    :withdraw(name, time) => @runs[name].withdraw_blank(time)
    :close(name) => return @runs[name].close()
    :forget(name) => _ = @runs.swap_remove(name)
  }

  []
}

pub fn Lab.close_all(edit self) {
  claim every name, was in old @runs { @runs.get(name) is some(now) and closes(was, now) }
  claim every _, run in @runs {
    every _, sample in run.samples { sample.status is not :held }
  }

  // The log is given all that this flags, once.
  claim run_log.releases.calls.size == (old @runs).size
  claim every name, was in old @runs {
    any run_log.releases(logged, run, released) returned _ {
      logged == name and closes(was, run) and lists_releases(released, was, run)
    }
  }

  for name, edit run in @runs {
    released = run.close()
    run_log.releases(name, run, released)
  }
}
