// How the memory limit is shared out.
import server/config
import ./scan { Scan }

// Blanks may use this much more memory than samples, so that what's held can still be corrected
// once the server has stopped taking samples.
pub const kept_for_blanks = 8 << 20

const measuring_step = 64 << 10

// How much of that memory is left. The process's own count includes what connections hold or have
// left behind, so it may add to this, but only a blank takes from it.
pub type BlankRoom { pub readonly bytes: Size = 0 }
  claim every method except [spend] { @bytes >= old @bytes }

pub fn BlankRoom.new() -> BlankRoom { BlankRoom {} }

// Claims whatever memory is free, up to what's kept for blanks.
pub fn BlankRoom.top_up(edit self) {
  while @bytes < kept_for_blanks {
    more = min(@bytes + measuring_step, kept_for_blanks)
    if not config.has_memory_for_growth(more) { return }
    @bytes = more
  }
}

pub fn BlankRoom.fits(self, blank: Scan) -> Bool { cost(blank) <= @bytes }

pub fn BlankRoom.spend(edit self, blank: Scan) { @bytes = max(@bytes - cost(blank), 0) }

// An intensity has 8 bytes, and the allocator may add a quarter.
fn cost(blank: Scan) -> Int { 10 * blank.intensities.size + 64 }
