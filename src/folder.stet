// The folder that --data names. It has a journal of the commands that were taken, and a start
// applies them again.
import bytes
import server/wal
import ./lab { Command, Lab }

const journal_name = "runs"

pub unique type Folder { journal: wal.BlockingLog }

pub type OpenFailure = in_use | damaged | unusable(cause: Text)

pub OpenFailure is Shown {
  fn text(self) -> LogLine {
    match self {
      :in_use => "the folder is in use by another server"
      :damaged => "the data in the folder is damaged, and has been left as it was found"
      :unusable(cause) => "the folder can't be used: {cause}"
    }
  }
}

pub type SaveFailure = not_saved | in_doubt

// Gives `lab` the runs that were saved, and keeps other servers out until the process ends.
pub fn Folder.open(path: Path, edit lab: Lab) -> Folder {
  journal = wal.open_blocking(path, journal_name, record => restore(edit lab, record)) catch e {
    fail match e.cause {
      :busy => OpenFailure.in_use
      :damaged => OpenFailure.damaged
      else => OpenFailure.unusable("{e}")
    }
  }

  Folder { journal }
}

fn restore(edit lab: Lab, record: [u8]) -> Bool {
  command = bytes.try_decode<Command>(record) else return false
  lab.restore(command) catch _ { return false }
  true
}

// Returns once the command is on the disk.
pub fn Folder.save(edit self, command: Command) {
  @journal.append(bytes.encode(command)) catch e {
    fail if e.had_no_effect() { SaveFailure.not_saved } else { SaveFailure.in_doubt }
  }
}
