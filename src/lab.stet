// All of the server's runs, and what each command does to them. Nothing here waits.
must only panic explicitly

import server/config
import ./command { Command }
import ./folder { Folder }
import ./listing { Listing }
import ./memory { BlankRoom }
import ./refusal { Refusal }
import ./run {
  Outcome, Run, adds_blank, adds_sample, closes, keeps_blanks, keeps_history, lists_releases,
  reports, withdraws_blank,
}
import ./run_log
import ./scan { Name }

// This bounds how long one blank or close can keep the other connections waiting.
const max_samples = 100_000

pub type Reply =
  | done
  | released(count: Size)
  | outcome(Outcome)
  | listed(line: Frozen<Text>)
  | refused(Refusal)
  | in_doubt  // No reply would be truthful, since the disk may or may not have a change.

spec fn Reply.is_taken(self) -> Bool { self is not :refused(_) | :in_doubt }

pub type Lab { pub readonly runs: Map<Name, Run> = Map(), blank_room: BlankRoom = BlankRoom() }
  // Whatever is done to the lab, a run keeps its history until it's closed and forgotten.
  claim every method {
    every name, was in old @runs {
      if @runs.get(name) is some(now) { keeps_history(was, now) } else { was.is_closed }
    }
  }

  // No sample is discarded before it has been released.
  claim every method {
    every name, was in old @runs {
      @runs.has(name) or every _, sample in was.samples { sample.status is not :held }
    }
  }

  // Only a command can use up the room for blanks.
  claim every method except [handle] { @blank_room.bytes >= old @blank_room.bytes }

  // Only a command can take a blank away, and `carries_out` says which.
  claim every method except [handle, restore, apply_and_log, apply] {
    every name, was in old @runs {
      if @runs.get(name) is some(now) { keeps_blanks(was, now) }
    }
  }

pub fn Lab.new() -> Lab {
  claim result.runs.is_empty()

  Lab {}
}

pub fn Lab.top_up_blank_room(edit self) {
  claim identical(@runs, old @runs)

  @blank_room.top_up()
}

pub fn Lab.result(self, name: Name, sample: Name) -> Reply {
  claim match @runs.get(name) {
    none => result is :refused(:no_such_run)
    some(run) => match run.samples.get(sample) {
      none => result is :refused(:no_such_sample)
      some(found) => result is :outcome(outcome) and reports(outcome, found, run.blanks)
    }
  }

  run = @runs.get(name) else return :refused(:no_such_run)
  outcome = run.outcome(sample) catch refusal { return :refused(refusal) }
  :outcome(outcome)
}

pub fn Lab.list(self, wanted: Listing) -> Reply {
  claim if wanted is :samples(name) {
    match @runs.get(name) {
      none => result is :refused(:no_such_run)
      some(run) => result is :listed(line) and listing.lists_samples(line.value, run)
    }
  }

  match wanted {
    :runs => :listed(Frozen.of(listing.runs_line(@runs)))
    :samples(name) => {
      run = @runs.get(name) else return :refused(:no_such_run)
      :listed(Frozen.of(listing.samples_line(run)))
    }
  }
}

pub fn Lab.handle(edit self, take command: Command, edit folder: Folder?) -> Reply {
  // A command leaves the other runs alone, and one that's refused changes nothing.
  claim every other: Name {
    other == (old command).run_name() or identical(@runs.get(other), (old @runs).get(other))
  }

  claim result.is_taken() or identical(self, old self)

  // It's carried out exactly when it's valid, there's memory for it and saving it doesn't fail.
  // A failure to save is the last reason to refuse it.
  claim (result is :refused(refusal) and refusal is not :not_saved)
    == (not (old self).allows(old command) or config.has_memory_for_growth returned false)
  claim (result is :refused(:not_saved) | :in_doubt)
    == (Folder.save called and not Folder.save returned _)
  claim if result.is_taken() { carries_out(old command, old self, self) }

  // With a folder, a change is saved before it's made or logged. Nothing else is saved.
  claim if old folder is not none and result.is_taken() {
    Folder.save(_, old command) returned _
      or (old command is :close(name) and (old @runs).get(name) is some(run) and run.is_closed)
  }

  claim before Folder.save(_, saved) {
    saved == old command
      and (old self).allows(saved)
      and not config.has_memory_for_growth returned false
      and Folder.save never called
      and run_log.blank never called
      and run_log.withdrawal never called
      and run_log.releases never called
  }

  claim (folder is none) == (old folder is none)

  // Closing, forgetting and withdrawing don't depend on memory, so a full server can be emptied.
  claim if old command is :close(_) | :forget(_) | :withdraw(_, _) {
    config.has_memory_for_growth never called
  }

  // Nor does a blank that fits in the room that's kept for it, which only a blank or a new run
  // lowers.
  claim if old command is :blank(_, scan) and (old @blank_room).fits(scan) {
    config.has_memory_for_growth never called
  }

  claim (old command is :blank(_, _) | :open(_, _, _) and result.is_taken())
    or @blank_room == old @blank_room

  // The log is given just the samples that this releases, and a reply's count is how many they are.
  claim run_log.releases.calls.size
    == if not result.is_taken() or old command is :open(_, _, _) | :forget(_) | :withdraw(_, _) {
      0
    } else {
      1
    }

  claim every run_log.releases(name, run, released) returned _ {
    name == (old command).run_name()
      and ((old @runs).get(name) is some(was) and lists_releases(released, was, run))
      and (@runs.get(name) is some(now) and identical(now, run))
      and if old command is :sample(_, _, _) {
        result is :done
      } else {
        result == :released(released.size)
      }
  }

  claim if old command is :open(_, _, _) | :forget(_) | :withdraw(_, _) {
    result is :done or not result.is_taken()
  }

  // The log is given each blank that's taken, and no other.
  claim if old command is :blank(name, scan) and result.is_taken() {
    run_log.blank(name, scan) called and run_log.blank.calls.size == 1
  } else {
    run_log.blank never called
  }

  // It's given each withdrawal that's made, and no other.
  claim if old command is :withdraw(name, time) and result.is_taken() {
    run_log.withdrawal(name, time) called and run_log.withdrawal.calls.size == 1
  } else {
    run_log.withdrawal never called
  }

  @check(command) catch refusal { return :refused(refusal) }
  if edit folder is some(open_folder) and not @is_already_done(command) {
    open_folder.save(command) catch failure {
      return if failure is :in_doubt { :in_doubt } else { :refused(:not_saved) }
    }
  }

  @blank_room.charge(command)
  if command is :blank(name, scan) { run_log.blank(name, scan) }
  if command is :withdraw(name, time) { run_log.withdrawal(name, time) }
  @apply_and_log(command)
}

// Applies a command that was saved. It was logged when it was taken, and there was memory for it.
pub fn Lab.restore(edit self, take command: Command) {
  // It does just what it did then, and however short memory is now.
  claim if (old self).allows(old command) { succeeds }
  claim if succeeds { carries_out(old command, old self, self) }
  claim every other: Name {
    other == (old command).run_name() or identical(@runs.get(other), (old @runs).get(other))
  }

  @check_target(command)
  _ = @apply(command)
}

// Closing a closed run has nothing to save, so it succeeds even on a full disk.
fn Lab.is_already_done(self, command: Command) -> Bool {
  command is :close(name) and @runs.get(name) is some(run) and run.is_closed
}

// The limit is README.md's, and is written out so that a slip in `max_samples` can't move it.
spec fn Lab.allows(self, command: Command) -> Bool {
  run = @runs.get(command.run_name()) else return command is :open(_, _, _)
  match command {
    :open(_, _, _) => false
    :sample(_, sample, scan) =>
      run.can_take(scan) and not run.samples.has(sample) and run.samples.size < 100_000
    :blank(_, scan) => run.can_take_blank(scan)
    :withdraw(_, time) => run.can_withdraw(time)
    :close(_) => true
    :forget(_) => run.is_closed
  }
}

// `OPEN` needs a free name, `FORGET` a closed run, and the others a run.
spec fn Lab.has_target(self, command: Command) -> Bool {
  match command {
    :open(name, _, _) => not @runs.has(name)
    :forget(name) => @runs.get(name) is some(run) and run.is_closed
    else => @runs.has(command.run_name())
  }
}

// Whether the run that the command names was changed as it asks, and in no other way.
spec fn carries_out(command: Command, before: Lab, after: Lab) -> Bool {
  name = command.run_name()
  now = after.runs.get(name) else return command is :forget(_)
  was = before.runs.get(name)
    else return command is :open(_, channels, gap) and now.is_new(channels, gap)
  match command {
    :sample(_, sample, scan) => adds_sample(was, now, sample, scan)
    :blank(_, scan) => adds_blank(was, now, scan)
    :withdraw(_, time) => withdraws_blank(was, now, time)
    :close(_) => closes(was, now)
    :open(_, _, _) | :forget(_) => false
  }
}

// Fails with the first reason to refuse the command.
fn Lab.check(self, command: Command) {
  claim fails == (not @allows(command) or config.has_memory_for_growth returned false)

  @check_target(command)
  @check_room(command)
  match command {
    :sample(name, sample, scan) => @runs[name].check_sample(sample, scan)
    :blank(name, scan) => @runs[name].check_blank(scan)
    :withdraw(name, time) => @runs[name].check_withdrawal(time)
    :open(_, _, _) | :close(_) | :forget(_) => {}
  }
}

fn Lab.check_target(self, command: Command) {
  claim succeeds == @has_target(command)

  match @runs.get(command.target()) {
    none => if command is not :open(_, _, _) { fail Refusal.no_such_run }
    some(run) => {
      if command is :open(_, _, _) { fail Refusal.run_exists }
      if command is :forget(_) and not run.is_closed { fail Refusal.run_open }
    }
  }
}

fn Lab.check_room(self, command: Command) {
  if command is :sample(name, sample, _) and @runs.get(name) is some(run) {
    if run.samples.has(sample) { return }  // It has to get `sample_exists`, even with no room.
    if run.samples.size >= max_samples { fail Refusal.run_full }
  }

  if not @blank_room.admits(command) { fail Refusal.server_full }
}

fn Lab.apply_and_log(edit self, take command: Command) -> Reply {
  proved require @allows(command)

  name = copy command.target()
  can_release = command is not :open(_, _, _) | :forget(_) | :withdraw(_, _)
  has_count = command is :blank(_, _) | :close(_)
  released = @apply(command) catch _ { never }
  if can_release { run_log.releases(name, @runs[name], released) }
  if has_count { :released(released.size) } else { :done }
}

// Returns the names of the samples that the command releases. Fails if it breaks a rule of its run.
fn Lab.apply(edit self, take command: Command) -> List<Name> {
  proved require @has_target(command)

  match take command {
    :open(name, channels, gap) => @runs[name] = Run(channels, gap)
    :sample(name, sample, scan) => return @runs[name].add_sample(sample, scan)
    :blank(name, scan) => return @runs[name].add_blank(scan)
    :withdraw(name, time) => @runs[name].withdraw_blank(time)
    :close(name) => return @runs[name].close()
    :forget(name) => _ = @runs.swap_remove(name)
  }

  []
}

pub fn Lab.close_all(edit self) {
  claim every name, was in old @runs { @runs.get(name) is some(now) and closes(was, now) }
  claim every _, run in @runs {
    every _, sample in run.samples { sample.status is not :held }
  }

  // The log is given all that this flags, once.
  claim run_log.releases.calls.size == (old @runs).size
  claim every name, was in old @runs {
    any run_log.releases(logged, run, released) returned _ {
      logged == name and closes(was, run) and lists_releases(released, was, run)
    }
  }

  for name, edit run in @runs {
    released = run.close()
    run_log.releases(name, run, released)
  }
}

pub fn Lab.held_count(self) -> Int {
  var count = 0
  for _, run in @runs {
    held = run.samples.count((_, sample) => sample.status is :held)
    count = count.checked_add(held) else panic("the samples all fit in memory")
  }

  count
}
