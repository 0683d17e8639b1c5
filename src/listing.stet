// The replies to RUNS and LIST. One can take megabytes, so it's written straight from the runs into
// a line of about the right size, which its connection then shares.
import ./run { Run, Status }
import ./scan { Name }

pub fn runs_line(runs: Map<Name, Run>) -> Text {
  var positions = List.filled_by(runs.size, at => at)
  positions.sort_with((a, b) => runs.key_at(a) < runs.key_at(b))

  var line = "RUNS"
  line.reserve(runs_size(runs))
  for at in positions { line.add(" {runs.key_at(at)}") }
  line.add("\n")
  line
}

pub fn samples_line(run: Run) -> Text {
  state = if run.is_closed { "closed" } else { "open" }
  last_blank = if run.blanks.last() is some(blank) { "{blank.time}" } else { "-" }

  var line = "LIST {state} {last_blank}"
  line.reserve(samples_size(run))
  for name, sample in run.samples { line.add(" {name}:{word(sample.status)}") }
  line.add("\n")
  line
}

table word(status: Status) -> Str {
  :held            => "held"
  :corrected(_, _) => "corrected"
  :unbracketed     => "unbracketed"
}

// These two return the most bytes that can follow a line's first words.
pub fn runs_size(runs: Map<Name, Run>) -> Int { size_of_names(runs, " ".size) }

pub fn samples_size(run: Run) -> Int { size_of_names(run.samples, " :unbracketed".size) }

fn size_of_names<T>(named: Map<Name, T>, bytes_beside_each: Int) -> Int {
  var size = "\n".size
  for name, _ in named { size += name.size + bytes_beside_each }
  size
}
