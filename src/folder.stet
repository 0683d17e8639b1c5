// The folder that --data names. It has a journal of the commands that were taken, and a start
// applies them again.
import bytes
import io
import logging
import server/wal
import ./command { Command }
import ./lab { Lab }
import ./listing
import ./memory { Gauge }
import ./rewrite
import ./run_log
import ./scan { Name }

const journal_name = "runs"
const journal_files: List<Text> = ["{journal_name}.0", "{journal_name}.1"]

// The journal is rewritten once it has grown by this much, or has doubled if that's more.
pub const usual_min_growth = 4 << 20

// A start after a crash may have to copy the journal before it can be added to. If there's no room
// for that, it's tried again this often, as changes arrive.
const copy_interval = 2s
const max_skipped_repairs = 32  // The journal ignores this many calls after a failed copy.

pub unique type Folder {
  journal: wal.BlockingLog,
  next_copy: MonotonicTime,
  doubt: Command? = none,  // It wasn't applied, but couldn't be taken off the disk again.
}

pub type OpenFailure = in_use | damaged | short_of_memory | unusable(cause: LogLine)

pub OpenFailure is Shown {
  fn text(self) -> LogLine {
    match self {
      :in_use => "the folder is in use by another server"
      :damaged => "the data in the folder is damaged, and has been left as it was found"
      :short_of_memory => "memory is too short for the saved runs, so start with a higher limit"
      :unusable(cause) => "the folder can't be used: {cause}"
    }
  }
}

pub type SaveFailure = not_saved | in_doubt

// Gives `lab` the runs that were saved, and keeps other servers out until the process ends.
pub fn Folder.open(path: Path, min_growth: Size, edit lab: Lab) -> Folder {
  claim never uses run_log.blank
  claim never uses run_log.withdrawal
  claim never uses run_log.releases

  missing = journal_files.filter(file => {
    not (io.exists("{path}/{file}") catch e { fail OpenFailure.unusable("{e}") })
  })

  var loader = Loader {}
  var journal = wal.open_blocking(
    path,
    journal_name,
    record => loader.restore(edit lab, record),
  ) catch e {
    if e.cause is :busy { fail OpenFailure.in_use }
    if e.cause is not :damaged { fail OpenFailure.unusable("{e}") }

    // Opening has put an empty file in the place of any that was lost, which would hide the loss.
    for file in missing {
      (if io.stat("{path}/{file}")?.size == 0 { io.remove("{path}/{file}") }) catch _ {}
    }

    fail OpenFailure.damaged
  }

  // The journal may still have runs that were forgotten, and the others may fit without them.
  if not loader.has_succeeded(lab) {
    lab = Lab()
    loader = load_kept_runs(path, edit lab) catch e { fail OpenFailure.unusable("{e}") }
    if not loader.has_succeeded(lab) { fail OpenFailure.short_of_memory }
  }

  journal.set_checkpoint_size(min_growth)
  Folder { journal, next_copy: Clock.monotonic() }
}

// Gives a lab the journal's commands, until memory runs out.
type Loader {
  to_skip: Map<Name, Int> = Map(),  // How many more runs with each name to pass over.
  gauge: Gauge = Gauge(),
  has_run_out: Bool = false,
}

fn Loader.has_succeeded(self, lab: Lab) -> Bool {
  not @has_run_out and @gauge.can_serve(listing.longest_size(lab.runs))
}

fn load_kept_runs(path: Path, edit lab: Lab) -> Loader {
  var loader = Loader {}
  wal.read(path, journal_name, record => {
    if bytes.try_decode<Command>(record) is some(:forget(run)) { loader.to_skip.increment(run) }
    true
  })

  wal.read(path, journal_name, record => loader.restore(edit lab, record))
  loader
}

// Returns false if the record is damaged.
fn Loader.restore(edit self, edit lab: Lab, record: [u8]) -> Bool {
  var command = bytes.try_decode<Command>(record) else return false
  if edit @to_skip.get(command.target()) is some(count) and count > 0 {
    if command is :forget(_) { count -= 1 }
    return true
  }

  // Nothing else stops a start from going past its limit, where a container would kill it.
  if @has_run_out { return true }

  // A list that's read back has room to spare, so the runs could need twice the memory they had.
  if edit command is :sample(_, _, scan) | :blank(_, scan) { scan.intensities.shrink_to_fit() }
  @gauge.note(command)
  lab.restore(command) catch _ { return false }
  @has_run_out = memory.has_run_out()
  true
}

// Returns once the command is on the disk.
pub fn Folder.save(edit self, command: Command) {
  // It succeeds exactly when the journal has synced a record that reads back as this command.
  claim succeeds == wal.BlockingLog.append returned _
  claim before wal.BlockingLog.append(_, record) { bytes.try_decode<Command>(record) == command }

  if not @repair() { fail SaveFailure.not_saved }
  @journal.append(bytes.encode(command)) catch e {
    logging.error("a change couldn't be saved", [("cause", "{e}")])
    if e.had_no_effect() { fail SaveFailure.not_saved }
    @doubt = command
    fail SaveFailure.in_doubt
  }
}

// Rewrites the journal without the forgotten runs, if it has grown enough. `lab` must have applied
// every command that has been saved.
pub fn Folder.compact_if_due(edit self, lab: Lab) {
  if not @journal.is_ok() { return }
  @journal.checkpoint_if_due(put => {
    rewrite.each_command(lab.runs, command => put(bytes.encode(command)))
  })
}

// Returns the command that a restart might apply though the lab hasn't, if it still can't be
// erased.
pub fn Folder.unsettled_command(edit self) -> Command? {
  if @doubt is not none { _ = @repair() }
  @doubt
}

// Returns whether a restart would find just the commands that the lab has applied.
fn Folder.repair(edit self) -> Bool {
  if @journal.is_ok() or @journal.repair() {
    @doubt = none
    return true
  }

  if @doubt is not none or Clock.monotonic() < @next_copy { return false }
  for _ in 0..max_skipped_repairs { _ = @journal.repair() }
  @next_copy = Clock.monotonic() + copy_interval
  @journal.is_ok()
}
