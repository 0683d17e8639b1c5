import ./scan { Intensity }

fn at(time: Time, intensity: Intensity) -> Scan { Scan { time, intensities: [intensity] } }

test "a sample is held until a later blank, and then only its nearest blanks count" {
  var run = Run(1)
  expect run.add_blank(at(0, 90)) == []
  expect run.add_blank(at(100, 2)) == []
  expect run.add_sample("s", at(150, 50)) == []
  expect run.outcome("s") == :pending

  expect run.add_blank(at(200, 6)) == ["s"]
  expect run.outcome("s") == :corrected(100, 200, [46])

  expect run.add_blank(at(201, 90)) == []
  expect run.outcome("s") == :corrected(100, 200, [46])
}

test "a blank goes by the samples' times, and not by when they arrived" {
  var run = Run(1)
  _ = run.add_blank(at(0, 0))
  expect run.add_sample("late", at(30, 50)) == []
  expect run.add_sample("early", at(10, 50)) == []
  expect run.add_blank(at(20, 4)) == ["early"]
  expect run.outcome("late") == :pending
  expect run.add_blank(at(40, 8)) == ["late"]
  expect run.outcome("late") == :corrected(20, 40, [44])
}

test "a sample at a blank's own time gets that blank's drift, whichever arrives first" {
  var run = Run(1)
  expect run.add_sample("first", at(10, 50)) == []
  expect run.add_blank(at(10, 3)) == ["first"]
  expect run.add_sample("second", at(10, 50)) == ["second"]
  expect run.outcome(each("first", "second")) == :corrected(10, 10, [47])
}

test "a sample from before the first blank is flagged" {
  var run = Run(1)
  _ = run.add_sample("before", at(5, 50))
  _ = run.add_sample("after", at(15, 50))
  expect run.add_blank(at(10, 3)) == ["before"]
  expect run.outcome("before") == :unbracketed([50])
  expect run.add_blank(at(20, 5)) == ["after"]
  expect run.outcome("after") == :corrected(10, 20, [46])
}

test "a scan that's refused is told why" {
  var run = Run(1)
  _ = run.add_sample("s", at(5, 50))
  _ = run.add_blank(at(10, 3))
  expect run.add_sample("t", at(9, 50)) fails :too_early
  expect run.add_blank(at(9, 3)) fails :too_early
  expect run.add_blank(at(10, 4)) fails :blank_exists
  expect run.add_sample("s", at(5, 50)) fails :sample_exists
  expect run.add_sample("t", Scan { time: 20, intensities: [1, 2] }) fails :wrong_channels
  expect run.add_blank(Scan { time: 20, intensities: [] }) fails :wrong_channels
  expect run.outcome("t") fails :no_such_sample
}

test "closing a run flags only the samples that are held, and no scan can follow" {
  var run = Run(1)
  _ = run.add_blank(at(0, 2))
  _ = run.add_sample("bracketed", at(5, 50))
  _ = run.add_blank(at(10, 4))
  _ = run.add_sample("left", at(15, 50))
  expect run.close() == ["left"]
  expect run.close() == []
  expect run.add_blank(at(20, 6)) fails :run_closed
  expect run.add_sample("late", at(20, 50)) fails :run_closed
  expect run.outcome("bracketed") == :corrected(0, 10, [47])
  expect run.outcome("left") == :unbracketed([50])
}

test "a run stays open however many blanks it takes, with or without samples" {
  has_samples = each(false, true)
  var run = Run(1)
  for time in 0..2_000 {
    if has_samples and time % 100 == 0 { _ = run.add_sample("s{time}", at(time, 50)) }
    _ = run.add_blank(at(time, 2))
  }

  expect run.blanks.size == 2_000 and not run.is_closed
}

// ## Withdrawing a blank

test "a withdrawal leaves the run as if the blank had never come" {
  var run = Run(1, 100)
  _ = run.add_sample("flagged", at(5, 50))
  _ = run.add_blank(at(10, 2))
  _ = run.add_sample("corrected", at(20, 50))
  _ = run.add_blank(at(20, 4))
  _ = run.add_sample("held", at(41, 50))

  was = copy run
  for time in [30, 40] { _ = run.add_blank(at(time, 900)) }
  expect run.withdraw_blank(30) fails :no_such_blank
  run.withdraw_blank(40)
  expect run.withdraw_blank(40) fails :no_such_blank
  run.withdraw_blank(30)
  expect run == was
}

test "a blank that has corrected a sample stays, even if the sample came after it" {
  (time, is_sample_first) = each((15, true), (20, true), (20, false))
  var run = Run(1)
  _ = run.add_blank(at(10, 2))
  if is_sample_first { _ = run.add_sample("s", at(time, 50)) }
  _ = run.add_blank(at(20, 4))
  if not is_sample_first { _ = run.add_sample("s", at(time, 50)) }

  was = copy run
  expect run.withdraw_blank(20) fails :blank_in_use
  expect run == was
}

test "a first blank that has flagged a sample stays, and a later one can still go" {
  var run = Run(1)
  _ = run.add_sample("s", at(5, 50))
  for time in [10, 20] { _ = run.add_blank(at(time, 2)) }
  run.withdraw_blank(20)
  expect run.withdraw_blank(10) fails :blank_in_use
  expect run.outcome("s") == :unbracketed([50])
}

test "a withdrawal that's wrong in several ways is told the first" {
  var run = Run(1)
  expect run.withdraw_blank(0) fails :no_such_blank
  _ = run.add_blank(at(10, 2))
  _ = run.add_sample("s", at(10, 50))
  expect run.withdraw_blank(each(9, 11)) fails :no_such_blank
  _ = run.close()
  expect run.withdraw_blank(each(10, 11)) fails :run_closed
}

// ## A plain model, written from the spec

// With so few times, steps often tie or come out of order.
type SmallTime = Int where 0 <= it <= 6

type Step =
  | sample(time: SmallTime, value: i8)
  | blank(time: SmallTime, value: i8)
  | withdraw(time: SmallTime)
  | close

data Reading { time: SmallTime, value: i8 }
type Model { blanks: List<Reading> = [], samples: List<Reading> = [], is_closed: Bool = false }

fn Model.accepts(self, step: Step) -> Bool {
  match step {
    :sample(time, _) => not @is_closed and @blanks.all(blank => blank.time <= time)
    :blank(time, _) => not @is_closed and @blanks.all(blank => blank.time < time)
    :withdraw(time) => not @is_closed and @blanks.last()?.time == time and not @needs_last_blank()
    :close => true
  }
}

// Whether any result would be different without it.
fn Model.needs_last_blank(self) -> Bool {
  without = Model { ..self, blanks: @blanks[..@blanks.size - 1] }
  @samples.any(sample => without.outcome(sample) != @outcome(sample))
}

fn Model.record(edit self, step: Step) {
  match step {
    :sample(time, value) => @samples.push(Reading { time, value })
    :blank(time, value) => @blanks.push(Reading { time, value })
    :withdraw(time) => @blanks.retain(blank => blank.time != time)
    :close => @is_closed = true
  }
}

fn Model.outcome(self, sample: Reading) -> Outcome {
  earlier = @blanks.filter(blank => blank.time <= sample.time)
  later = @blanks.filter(blank => blank.time >= sample.time)
  if later.is_empty() and not @is_closed { return :pending }
  flagged: Outcome = :unbracketed([Level(sample.value)])
  before = earlier.max_by(blank => blank.time) else return flagged
  after = later.min_by(blank => blank.time) else return flagged

  // No span here puts a drift near a tie, so floats round it the same way.
  span = after.time - before.time
  share = if span == 0 { 0.0 } else { F64(sample.time - before.time) / F64(span) }
  level = F64(sample.value) - (F64(before.value) * (1.0 - share) + F64(after.value) * share)
  corrected = Level.from_float(level, :half_even) else panic("the values are small")
  :corrected(before.time, after.time, [corrected])
}

fn take_step(edit run: Run, step: Step) -> List<Name> {
  match step {
    :sample(time, value) => run.add_sample("s{run.samples.size}", at(time, Level(value)))
    :blank(time, value) => run.add_blank(at(time, Level(value)))
    :withdraw(time) => {
      run.withdraw_blank(time)
      []
    }
    :close => run.close()
  }
}

test "a run agrees with the model, and releases each sample once" (steps: List<Step>) {
  var run = Run(1), model = Model {}, released = List<Name>()
  for step in steps + [:close] {
    if model.accepts(step) {
      model.record(step)
      released.append(take_step(edit run, step))
    } else {
      expect take_step(edit run, step) fails _
    }

    expect run.is_closed == model.is_closed
    expect run.blanks == model.blanks.map(blank => at(blank.time, Level(blank.value)))
    expect run.samples.size == model.samples.size
    for i, sample in model.samples {
      outcome = model.outcome(sample)
      expect run.outcome("s{i}") == outcome
      expect released.count(name => name == "s{i}") == if outcome is :pending { 0 } else { 1 }
    }
  }
}
