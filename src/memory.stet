// How the memory limit is shared out.
import runtime
import server/config
import ./command { Command }
import ./scan { Scan }

// Blanks may use this much more memory than samples, so that what's held can still be corrected
// once the server has stopped taking samples.
pub const kept_for_blanks = 8 << 20

const measuring_step = 64 << 10

// How much of what's kept for blanks is left. The process's own count includes what connections
// hold or have left behind, so it may add to this, but only the runs take from it.
pub type BlankRoom { pub readonly bytes: Size = 0 }
  claim every method except [spend] { @bytes >= old @bytes }

pub fn BlankRoom.new() -> BlankRoom { BlankRoom {} }

// Claims whatever memory is free, up to what's kept for blanks.
pub fn BlankRoom.top_up(edit self) {
  if @bytes == 0 and config.has_memory_for_growth(kept_for_blanks) { @bytes = kept_for_blanks }
  while @bytes < kept_for_blanks {
    more = min(@bytes + measuring_step, kept_for_blanks)
    if not config.has_memory_for_growth(more) { return }
    @bytes = more
  }
}

pub fn BlankRoom.fits(self, blank: Scan) -> Bool { cost(blank) <= @bytes }

pub fn BlankRoom.spend(edit self, blank: Scan) { @bytes = max(@bytes - cost(blank), 0) }

// An intensity has 8 bytes, and the allocator may add a quarter.
fn cost(scan: Scan) -> Int { 10 * scan.intensities.size + 64 }

// ## Starting

const needed_for_the_widest_result = 3 << 20
const needed_beside_a_list = 1 << 20
const cost_of_a_name = 256  // That's with the rest of its run or sample.

// A start doesn't use exactly the memory that the server before it did.
const allowed_excess = 256 << 10

// Follows a start's commands, to tell whether a server with this limit could have taken them all.
pub type Gauge {
  blank_room: BlankRoom = BlankRoom(),
  spent_on_blanks: Size = 0,          // Up to what's kept for them.
  allowance: Size? = allowed_excess,  // What it would have refused comes out of this.
}

pub fn Gauge.new() -> Gauge { Gauge {} }

// Call this before the command is applied.
pub fn Gauge.note(edit self, command: Command) {
  @blank_room.top_up()

  // A rewritten journal may have a blank before samples that came first.
  spare = kept_for_blanks - @spent_on_blanks
  match command {
    :open(_, _, _) => {
      @admit(cost_of_a_name, spare)
      @blank_room = BlankRoom()
    }
    :sample(_, _, scan) => @admit(cost_of_a_name + cost(scan), spare)
    :blank(_, scan) => {
      if not @blank_room.fits(scan) { @admit(cost(scan), 0) }
      @blank_room.spend(scan)
      @spent_on_blanks = min(@spent_on_blanks + cost(scan), kept_for_blanks)
    }
    :close(_) | :forget(_) | :withdraw(_, _) => {}
  }
}

fn Gauge.admit(edit self, size: Int, spare: Int) {
  require size >= 0

  if @allowance is some(left) and not config.has_memory_for_growth(spare) {
    @allowance = Size.of(left - size)
  }
}

// Whether what was loaded leaves room to answer, if a list may have this many bytes. A server that
// filled up under this very limit has to start again, however little room that leaves.
pub fn Gauge.can_serve(self, longest_list: Size) -> Bool {
  needed = max(longest_list + needed_beside_a_list, needed_for_the_widest_result)
  @allowance is not none
    or (Size.of(needed) is some(size) and runtime.reserve(size, is_lasting: false) is not none)
}

// Whether memory is too full for any server to have filled it, or to serve from it.
pub fn has_run_out() -> Bool { runtime.reserve(0) is none }
