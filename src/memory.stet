// How the memory limit is shared out among commands, lists and a start.
import runtime
import server/config
import ./command { Command }
import ./scan { Scan }

// ## Commands

// Blanks may use this much more memory than samples, so that what's held can still be corrected
// once the server has stopped taking samples.
const kept_for_blanks = 8 << 20

const measuring_step = 64 << 10

// How much of what's kept for blanks is left. The process's own count includes what connections
// hold or have left behind, so it may add to this, but only the runs take from it.
//
// A server that filled its memory has to start again, so a running server and a start's `Gauge`
// must judge a command alike. Both call `top_up`, then `admits`, and then `charge`.
pub type BlankRoom { pub readonly bytes: Size = 0 }
  claim every method except [charge] { @bytes >= old @bytes }

pub fn BlankRoom.new() -> BlankRoom { BlankRoom {} }

// Claims whatever memory is free, up to what's kept for blanks.
pub fn BlankRoom.top_up(edit self) {
  if @bytes == 0 and config.has_memory_for_growth(kept_for_blanks) { @bytes = kept_for_blanks }
  while @bytes < kept_for_blanks {
    more = min(@bytes + measuring_step, kept_for_blanks)
    if not config.has_memory_for_growth(more) { return }
    @bytes = more
  }
}

// Whether there's memory for the command. A new run or sample has to leave `keep_free` for blanks.
pub fn BlankRoom.admits(self, command: Command, keep_free: Size = kept_for_blanks) -> Bool {
  match command {
    :open(_, _, _) | :sample(_, _, _) => config.has_memory_for_growth(keep_free)
    :blank(_, scan) => @fits(scan) or config.has_memory_for_growth(0)
    :close(_) | :forget(_) | :withdraw(_, _) => true
  }
}

// Accounts for a command that's taken.
pub fn BlankRoom.charge(edit self, command: Command) {
  match command {
    // A new run can make the table of runs grow by megabytes, so the room has to be measured
    // afresh. `admits` has just found all of it free, whatever the connections hold.
    :open(_, _, _) => @bytes = 0
    :blank(_, scan) => @bytes = max(@bytes - scan_cost(scan), 0)
    :sample(_, _, _) | :close(_) | :forget(_) | :withdraw(_, _) => {}
  }
}

pub fn BlankRoom.fits(self, blank: Scan) -> Bool { scan_cost(blank) <= @bytes }

// An intensity has 8 bytes, and the allocator may add a quarter.
fn scan_cost(scan: Scan) -> Int { 10 * scan.intensities.size + 64 }

// ## Lists

// A list of up to this many bytes fits in the memory that's allowed for its connection.
const max_short_list_size = 64 << 10

// Whether scans would still have room while a list of this size waits for its client to read it,
// and one more does too.
pub fn has_room_for_list(size: Size) -> Bool {
  size <= max_short_list_size or config.has_memory_for_growth(kept_for_blanks + 3 * size)
}

// ## Starting

const needed_for_the_widest_result = 3 << 20
const needed_beside_a_list = 1 << 20
const cost_of_a_name = 256  // That's with the rest of its run or sample.

// A start doesn't use exactly the memory that the server before it did.
const allowed_excess = 256 << 10

// Follows a start's commands, to tell whether a server with this limit could have taken them all.
pub type Gauge {
  blank_room: BlankRoom = BlankRoom(),

  // What's kept for blanks, less the cost of those so far. A rewritten journal may have a blank
  // before samples that came first, and they needn't leave room for it a second time.
  keep_free: Size = kept_for_blanks,

  // The cost of the commands that such a server would have refused, until that's too much.
  excess: Int = 0,
}

pub fn Gauge.new() -> Gauge { Gauge {} }

// Call this before the command is applied.
pub fn Gauge.note(edit self, command: Command) {
  @blank_room.top_up()
  if @could_have_taken_all() and not @blank_room.admits(command, @keep_free) {
    @excess += cost(command)
  }

  @blank_room.charge(command)
  if command is :blank(_, _) { @keep_free = max(@keep_free - cost(command), 0) }
}

fn Gauge.could_have_taken_all(self) -> Bool { @excess <= allowed_excess }

// Returns about how many bytes the command adds to the runs.
fn cost(command: Command) -> Int {
  match command {
    :open(_, _, _) => cost_of_a_name
    :sample(_, _, scan) => cost_of_a_name + scan_cost(scan)
    :blank(_, scan) => scan_cost(scan)
    :close(_) | :forget(_) | :withdraw(_, _) => 0
  }
}

// Whether what was loaded leaves room to answer, if a list may have this many bytes. A server that
// filled up under this very limit has to start again, however little room that leaves.
pub fn Gauge.can_serve(self, longest_list: Size) -> Bool {
  needed = max(longest_list + needed_beside_a_list, needed_for_the_widest_result)
  @could_have_taken_all()
    or (Size.of(needed) is some(size) and runtime.reserve(size, is_lasting: false) is not none)
}

// Whether memory is too full for any server to have filled it, or to serve from it.
pub fn has_run_out() -> Bool { runtime.reserve(0) is none }
