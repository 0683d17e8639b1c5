// The replies to RUNS and LIST. One can take megabytes, so it's written straight from the runs into
// a line of about the right size, which its connection then shares.
import ./run { Run, Status }
import ./scan { Name }

// What RUNS and LIST ask for.
pub type Listing = runs | samples(run: Name)

pub fn runs_line(runs: Map<Name, Run>) -> Text {
  var positions = List.filled_by(runs.size, at => at)
  positions.sort_with((a, b) => runs.key_at(a) < runs.key_at(b))

  var line = "RUNS"
  line.reserve(runs_size(runs))
  for at in positions { line.add(" {runs.key_at(at)}") }
  line.add("\n")
  line
}

// Whether `line` has the run's state, the time of its last blank, and then each sample once.
pub spec fn lists_samples(line: Str, run: Run) -> Bool {
  line.bytes == heading(run) + entries(run, run.samples.size) + "\n".bytes
}

spec fn heading(run: Run) -> [u8] {
  (if run.is_closed { "LIST closed ".bytes } else { "LIST open ".bytes })
    + if run.blanks.last() is some(blank) { "{blank.time}".bytes } else { "-".bytes }
}

// The entries of the first `count` samples to arrive.
spec fn entries(run: Run, count: Int) -> [u8] {
  if not (0 < count <= run.samples.size) { return [] }
  ending = match run.samples.value_at(count - 1).status {
    :held => ":held"
    :corrected(_, _) => ":corrected"
    :unbracketed => ":unbracketed"
  }

  entries(run, count - 1) + " ".bytes + run.samples.key_at(count - 1).bytes + ending.bytes
}

pub fn samples_line(run: Run) -> Text {
  claim lists_samples(result, run)

  state = if run.is_closed { "closed" } else { "open" }
  last_blank = if run.blanks.last() is some(blank) { "{blank.time}" } else { "-" }

  var line = "LIST {state} {last_blank}"
  line.reserve(samples_size(run))
  for at in 0..run.samples.size {
    invariant line.bytes == heading(run) + entries(run, at)

    line.add(" {run.samples.key_at(at)}:{word(run.samples.value_at(at).status)}")
  }

  line.add("\n")
  line
}

table word(status: Status) -> Str {
  :held            => "held"
  :corrected(_, _) => "corrected"
  :unbracketed     => "unbracketed"
}

// Returns about the most bytes that the list can have, which is 0 if there's no such run.
pub fn size_of(runs: Map<Name, Run>, wanted: Listing) -> Size {
  match wanted {
    :runs => runs_size(runs)
    :samples(name) => samples_size(runs.get(name) else return 0)
  }
}

// Returns about the most bytes that any of the lists can have.
pub fn longest_size(runs: Map<Name, Run>) -> Size {
  var most = runs_size(runs)
  for _, run in runs { most = max(most, samples_size(run)) }
  most
}

// These two return the most bytes that can follow a line's first words.
fn runs_size(runs: Map<Name, Run>) -> Size { size_of_names(runs, " ".size) }

fn samples_size(run: Run) -> Size { size_of_names(run.samples, " :unbracketed".size) }

fn size_of_names<T>(named: Map<Name, T>, bytes_beside_each: Size) -> Size {
  var size: Size = "\n".size
  for name, _ in named {
    size = Size.of(size + name.size + bytes_beside_each) else panic("the names all fit in memory")
  }

  size
}
