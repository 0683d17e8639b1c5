// A plain model of the whole server, written from SPEC.md, NOTES.md and README.md. It shares no
// code with the server, and says what each line's reply is and what the log then gains.

pub data Reading { time: Int, values: List<Int> }

pub type Step =
  | open(channels: Int, gap: Int?)
  | sample(name: Text, reading: Reading)
  | blank(Reading)
  | withdraw(time: Int)
  | result(name: Text)
  | list
  | runs
  | close
  | forget

// A refusal's reply is just "ERR" and its code.
pub data Effect { reply: Text, log: List<Text> = [] }

data ModelRun {
  channels: Int,
  gap: Int?,
  blanks: List<Reading> = [],
  samples: Map<Text, Reading> = Map(),
  is_closed: Bool = false,
}

pub type Model { runs: Map<Text, ModelRun> = Map() }

pub fn Model.new() -> Model { Model {} }

pub fn line(run: Str, step: Step) -> Text {
  match step {
    :open(channels, none) => "OPEN {run} {channels}"
    :open(channels, some(gap)) => "OPEN {run} {channels} {gap}"
    :sample(name, reading) => "SAMPLE {run} {name} {reading.time} {words(reading.values)}"
    :blank(reading) => "BLANK {run} {reading.time} {words(reading.values)}"
    :withdraw(time) => "WITHDRAW {run} {time}"
    :result(name) => "RESULT {run} {name} 0"
    :list => "LIST {run}"
    :runs => "RUNS"
    :close => "CLOSE {run}"
    :forget => "FORGET {run}"
  }
}

pub fn Model.last_blank_time(self, run: Str) -> Int? { @runs.get(run)?.blanks.last()?.time }

pub fn Model.take_step(edit self, name: Str, step: Step) -> Effect {
  if @refusal(name, step) is some(code) { return Effect { reply: "ERR {code}" } }
  match step {
    :open(channels, gap) => {
      @runs[name] = ModelRun { channels, gap }
      Effect { reply: "OK" }
    }
    :sample(sample, reading) => {
      was = copy @runs[name]
      @runs[name].samples[sample] = reading
      Effect { reply: "OK", log: releases(name, was, @runs[name]) }
    }
    :blank(reading) => {
      was = copy @runs[name]
      @runs[name].blanks.push(reading)
      released = releases(name, was, @runs[name])
      logged: Text =
        "info: blank run=\"{name}\" time={reading.time} drift=\"{words(reading.values)}\""
      Effect { reply: "OK {released.size}", log: [logged] + released }
    }
    :withdraw(time) => {
      @runs[name] = @runs[name].without_blank(time)
      Effect { reply: "OK", log: ["info: withdrawn run=\"{name}\" time={time}"] }
    }
    :result(sample) => Effect { reply: @runs[name].release(sample)?.reply else "PENDING" }
    :list => Effect { reply: @runs[name].list() }
    :runs => Effect { reply: (["RUNS"] + @runs.keys().sorted()).join(" ") }
    :close => {
      was = copy @runs[name]
      @runs[name].is_closed = true
      released = releases(name, was, @runs[name])
      Effect { reply: "OK {released.size}", log: released }
    }
    :forget => {
      @runs.swap_remove(name)
      Effect { reply: "OK" }
    }
  }
}

fn Model.refusal(self, name: Str, step: Step) -> Text? {
  if step is :runs { return none }
  if step is :open(_, _) {
    return if @runs.has(name) { "run_exists" } else { none }
  }

  run = @runs.get(name) else return "no_such_run"
  match step {
    :sample(sample, _) if run.samples.has(sample) => "sample_exists"
    :sample(_, _) | :blank(_) | :withdraw(_) if run.is_closed => "run_closed"
    :sample(_, scan) | :blank(scan) if scan.values.size != run.channels => "wrong_channels"
    :sample(_, scan) | :blank(scan) if run.blanks.any(blank => blank.time > scan.time) =>
      "too_early"
    :blank(scan) if run.blanks.any(blank => blank.time == scan.time) => "blank_exists"
    :blank(scan) if run.is_past_gap(scan.time) => "too_late"
    :withdraw(time) if @last_blank_time(name) != time => "no_such_blank"
    :withdraw(time) if run.needs_blank(time) => "blank_in_use"
    :result(sample) if not run.samples.has(sample) => "no_such_sample"
    :forget if not run.is_closed => "run_open"
    else => none
  }
}

fn ModelRun.is_past_gap(self, time: Int) -> Bool {
  gap = @gap else return false
  not @blanks.is_empty() and @blanks.all(blank => blank.time + gap < time)
}

fn ModelRun.without_blank(self, time: Int) -> ModelRun {
  ModelRun { ..self, blanks: @blanks.filter(blank => blank.time != time) }
}

// Whether any result would be different without it.
fn ModelRun.needs_blank(self, time: Int) -> Bool {
  @samples.any((name, _) => @without_blank(time).release(name) != @release(name))
}

// Each sample's word is taken from the reply to RESULT.
fn ModelRun.list(self) -> Text {
  state = if @is_closed { "closed" } else { "open" }
  last = @blanks.max_by(blank => blank.time).map(blank => "{blank.time}") else "-"
  samples = @samples.map((name, _) => {
    " {name}:{(@release(name)?.reply else "HELD").cut(' ').0.lower_ascii()}"
  })

  "LIST {state} {last}{samples.join("")}"
}

// What's said of a released sample: its reply, and how its log line begins and ends.
data Release { reply: Text, kind: Text, fields: Text }

fn ModelRun.release(self, name: Str) -> Release? {
  Reading { time, values } = @samples[name]
  earlier = @blanks.filter(blank => blank.time <= time)
  later = @blanks.filter(blank => blank.time >= time)
  if later.is_empty() and not @is_closed { return none }

  fields = "sample=\"{name}\" time={time} raw=\"{words(values)}\""
  flagged = Release { reply: "UNBRACKETED {words(values)}", kind: "warn: unbracketed", fields }
  before = earlier.max_by(blank => blank.time) else return flagged
  after = later.min_by(blank => blank.time) else return flagged

  drifts = List.filled_by(values.size, channel => {
    rise = (after.values[channel] - before.values[channel]) * (time - before.time)
    span = max(after.time - before.time, 1)
    if rise % span != 0 {
      panic("the model doesn't round, so choose values that divide exactly")
    }

    before.values[channel] + rise / span
  })

  corrected = List.filled_by(values.size, channel => values[channel] - drifts[channel])
  Release {
    reply: "CORRECTED {before.time} {after.time} {words(corrected)}",
    kind: "info: corrected",
    fields: "{fields} before={before.time} after={after.time} correction=\"{words(drifts)}\"",
  }
}

// Returns the log's lines for the samples that were released between the two states.
fn releases(run: Str, was: ModelRun, now: ModelRun) -> List<Text> {
  var lines = List<Text>()
  for name, _ in now.samples {
    if was.samples.has(name) and was.release(name) is not none { continue }
    if now.release(name) is some(release) {
      lines.push("{release.kind} run=\"{run}\" {release.fields}")
    }
  }

  lines
}

fn words(values: [Int]) -> Text { values.map(value => "{value}").join(" ") }
