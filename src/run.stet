// One run of one instrument: its blanks, its samples, and when each sample is released.
must only panic explicitly

import ./drift
import ./refusal { Refusal }
import ./scan { ChannelCount, Gap, Level, Name, Scan, Time }

// `before` and `after` are positions among the run's blanks. They're the same for a sample that was
// taken at a blank's own time.
pub type Status = held | corrected(before: Size, after: Size) | unbracketed

pub data Sample { scan: Scan, status: Status }

pub type Run {
  pub readonly channels: ChannelCount,
  pub readonly gap: Gap?,
  pub readonly blanks: List<Scan> = [],
  pub readonly samples: Map<Name, Sample> = Map(),  // In order of arrival.
  pub readonly is_closed: Bool = false,
}
  claim every blank in @blanks { blank.intensities.size == @channels }
  claim every _, sample in @samples { sample.scan.intensities.size == @channels }
  claim every i in 0..@blanks.size, j in 0..i { @blanks[j].time < @blanks[i].time }
  claim if @gap is some(gap) {
    every i in 1..@blanks.size { @blanks[i].time - @blanks[i - 1].time <= gap }
  }

  // Every sample's status is right for all of the blanks, including those that came after it.
  claim every _, sample in @samples {
    is_right(sample.status, sample.scan.time, @blanks, @is_closed)
  }

  // No sample is corrected by two blanks that are further apart than the gap.
  claim every _, sample in @samples {
    if @gap is some(gap) and sample.status is :corrected(before, after) {
      @blanks[after].time - @blanks[before].time <= gap
    }
  }

  claim every method { keeps_history(old self, self) }
  claim every method except [withdraw_blank] { keeps_blanks(old self, self) }

// No scan is lost or altered, but for a last blank that no result rests on. Nor is the status of a
// sample that has been released.
pub spec fn keeps_history(before: Run, after: Run) -> Bool {
  after.channels == before.channels
    and after.gap == before.gap
    and (after.is_closed or not before.is_closed)
    and (keeps_blanks(before, after)
      or (before.blanks.last() is some(last)
        and before.can_withdraw(last.time)
        and before.blanks == after.blanks + [last]))
    and every name, was in before.samples {
      after.samples.get(name) is some(now)
        and now.scan == was.scan
        and (was.status is :held or now.status == was.status)
    }
}

pub spec fn keeps_blanks(before: Run, after: Run) -> Bool {
  after.blanks.size >= before.blanks.size
    and every i, blank in before.blanks { after.blanks[i] == blank }
}

spec fn is_right(status: Status, time: Int, blanks: [Scan], is_closed: Bool) -> Bool {
  match status {
    :held => not is_closed and every blank in blanks { blank.time < time }
    :corrected(before, after) => before < blanks.size
      and after < blanks.size
      and blanks[before].time <= time <= blanks[after].time
      and (every blank in blanks { blank.time > time or blank.time <= blanks[before].time })
      and (every blank in blanks { blank.time < time or blank.time >= blanks[after].time })
    :unbracketed => (blanks.size > 0 and every blank in blanks { blank.time > time })
      or (is_closed and every blank in blanks { blank.time < time })
  }
}

pub proof fn only_one_status_is_right(run: Run, time: Time, a: Status, b: Status) {
  require is_right(a, time, run.blanks, run.is_closed), is_right(b, time, run.blanks, run.is_closed)

  claim a == b
}

pub spec fn Run.is_new(self, channels: Int, gap: Gap?) -> Bool {
  @channels == channels
    and @gap == gap
    and @blanks.is_empty()
    and @samples.is_empty()
    and not @is_closed
}

pub fn Run.new(channels: ChannelCount, gap: Gap? = none) -> Run {
  claim result.is_new(channels, gap)

  Run { channels, gap }
}

// ## What each change does

// These say all that a change does to a run. They can leave out the samples' statuses, since only
// one status is right for each.

pub spec fn adds_sample(before: Run, after: Run, name: Name, scan: Scan) -> Bool {
  after.channels == before.channels
    and after.gap == before.gap
    and after.is_closed == before.is_closed
    and after.blanks == before.blanks
    and (after.samples.get(name) is some(sample) and sample.scan == scan)
    and every other: Name {
      other == name or after.samples.get(other) == before.samples.get(other)
    }
}

pub spec fn adds_blank(before: Run, after: Run, blank: Scan) -> Bool {
  after.channels == before.channels
    and after.gap == before.gap
    and after.is_closed == before.is_closed
    and after.blanks == before.blanks + [blank]
    and has_same_samples(before, after)
}

pub spec fn withdraws_blank(before: Run, after: Run, time: Time) -> Bool {
  after.channels == before.channels
    and after.gap == before.gap
    and after.is_closed == before.is_closed
    and (before.blanks.last() is some(last)
      and last.time == time
      and before.blanks == after.blanks + [last])
    and identical(after.samples, before.samples)
}

pub spec fn closes(before: Run, after: Run) -> Bool {
  after.channels == before.channels
    and after.gap == before.gap
    and after.is_closed
    and after.blanks == before.blanks
    and has_same_samples(before, after)
}

spec fn has_same_samples(before: Run, after: Run) -> Bool {
  (every name, _ in after.samples { before.samples.has(name) })
    and every name, was in before.samples {
      after.samples.get(name) is some(now) and now.scan == was.scan
    }
}

// ## Taking scans

// Whether a sample or a blank can follow the blanks so far.
pub spec fn Run.can_take(self, scan: Scan) -> Bool {
  not @is_closed
    and scan.intensities.size == @channels
    and every blank in @blanks { blank.time <= scan.time }
}

// A blank also needs a time of its own, which is within any gap unless it's the first.
pub spec fn Run.can_take_blank(self, blank: Scan) -> Bool {
  @can_take(blank)
    and (every other in @blanks { other.time != blank.time })
    and if @gap is some(gap) and @blanks.last() is some(last) { blank.time <= last.time + gap }
}

fn Run.check_can_take(self, scan: Scan) {
  if @is_closed { fail Refusal.run_closed }
  if scan.intensities.size != @channels { fail Refusal.wrong_channels }
  if @blanks.last() is some(last) and scan.time < last.time { fail Refusal.too_early }
}

pub fn Run.check_sample(self, name: Name, scan: Scan) {
  claim succeeds == (@can_take(scan) and not @samples.has(name))

  // This comes first, so that an instrument that sends a sample again learns that it had arrived.
  if @samples.has(name) { fail Refusal.sample_exists }
  @check_can_take(scan)
}

pub fn Run.check_blank(self, blank: Scan) {
  claim succeeds == @can_take_blank(blank)

  @check_can_take(blank)
  if @blanks.last() is some(last) {
    if blank.time == last.time { fail Refusal.blank_exists }
    if @gap is some(gap) and blank.time - last.time > gap { fail Refusal.too_late }
  }
}

// Returns the names of the samples that this releases, which is this one if it has the same time as
// the last blank, and otherwise none.
pub fn Run.add_sample(edit self, name: Name, take scan: Scan) -> List<Name> {
  claim succeeds == ((old self).can_take(old scan) and not (old @samples).has(name))
  claim if succeeds { adds_sample(old self, self, name, old scan) }
  claim if succeeds { lists_releases(result, old self, self) }
  claim if fails { identical(self, old self) }

  @check_sample(name, scan)
  status = status_at(scan.time, @blanks)
  @samples[name] = Sample { scan, status }
  if status is :held { [] } else { [name] }
}

// Returns the names of the samples that this releases, in order of arrival.
pub fn Run.add_blank(edit self, take blank: Scan) -> List<Name> {
  claim succeeds == (old self).can_take_blank(old blank)
  claim if succeeds { adds_blank(old self, self, old blank) }
  claim if succeeds { lists_releases(result, old self, self) }
  claim if fails { identical(self, old self) }

  @check_blank(blank)
  @blanks.push(blank)
  release_held(edit @samples, time => status_at(time, @blanks))
}

// ## Withdrawing a blank

// Only the last blank can go, and only if it isn't any sample's nearest at or after its time.
pub spec fn Run.can_withdraw(self, time: Time) -> Bool {
  not @is_closed
    and (@blanks.last() is some(last) and last.time == time)
    and every _, sample in @samples {
      sample.scan.time > time
        or (@blanks.size > 1 and sample.scan.time <= @blanks[@blanks.size - 2].time)
    }
}

pub fn Run.check_withdrawal(self, time: Time) {
  claim succeeds == @can_withdraw(time)

  if @is_closed { fail Refusal.run_closed }
  if @blanks.last()?.time != time { fail Refusal.no_such_blank }
  last = @blanks.size - 1
  if @samples.any((_, sample) => rests_on(sample.status, last)) { fail Refusal.blank_in_use }
}

// Whether a sample of an open run was released by the blank at this position. A flag rests on the
// first blank, since without it new blanks could come on both sides of the sample.
fn rests_on(status: Status, blank: Size) -> Bool {
  match status {
    :held => false
    :corrected(_, after) => after == blank
    :unbracketed => blank == 0
  }
}

pub fn Run.withdraw_blank(edit self, time: Time) {
  claim succeeds == (old self).can_withdraw(time)
  claim if succeeds { withdraws_blank(old self, self, time) }
  claim if fails { identical(self, old self) }

  @check_withdrawal(time)
  _ = @blanks.pop()
}

// A blank that releases nothing can be withdrawn at once.
pub proof fn idle_blank_can_be_withdrawn(before: Run, after: Run, blank: Scan) {
  require not before.is_closed, adds_blank(before, after, blank), lists_releases([], before, after)

  claim after.can_withdraw(blank.time)
}

// ## Releasing samples

// Flags the samples that are still held, and returns their names in order of arrival.
pub fn Run.close(edit self) -> List<Name> {
  claim closes(old self, self)
  claim every _, sample in @samples { sample.status is not :held }
  claim lists_releases(result, old self, self)

  @is_closed = true
  release_held(edit @samples, _ => :unbracketed)
}

spec fn is_released(samples: Map<Name, Sample>, name: Name) -> Bool {
  samples.get(name) is some(sample) and sample.status is not :held
}

// Whether `names` has each sample that was released between the two states once, and no others.
pub spec fn lists_releases(names: [Name], before: Run, after: Run) -> Bool {
  (every i in 0..names.size, j in 0..i { names[j] != names[i] }) and every name: Name {
    names.has(name) == (is_released(after.samples, name) and not is_released(before.samples, name))
  }
}

// Returns the status of a sample that no blank but the last can have released, so the last two are
// all that matter.
fn status_at(time: Time, blanks: [Scan]) -> Status {
  last = blanks.size - 1
  if last < 0 or time > blanks[last].time { return :held }
  if time == blanks[last].time { return :corrected(last, last) }
  if last == 0 { :unbracketed } else { :corrected(last - 1, last) }
}

// Gives each held sample a new status, and returns the names of those that are no longer held.
fn release_held(edit samples: Map<Name, Sample>, new_status: fn(Time) -> Status) -> List<Name> {
  var released = List<Name>()
  for name, edit sample in samples {
    if sample.status is not :held { continue }
    sample.status = new_status(sample.scan.time)
    if sample.status is not :held { released.push(name) }
  }

  released
}

// ## Results

// A corrected sample comes with the times of its two blanks.
pub type Outcome =
  | pending
  | corrected(before: Time, after: Time, intensities: List<Level>)
  | unbracketed(raw: List<Level>)

// This is worked out on each call, so that a blank doesn't hold up the server for as long as it
// would take to correct every channel of every sample that it releases.
pub fn Run.outcome(self, name: Name) -> Outcome {
  claim succeeds == @samples.has(name)
  claim if succeeds { reports(result, @samples[name], @blanks) }
  claim if succeeds and @gap is some(gap) and result is :corrected(before, after, _) {
    after - before <= gap
  }

  Sample { scan, status } = @samples.get(name) else fail Refusal.no_such_sample
  match status {
    :held => :pending
    :unbracketed => :unbracketed(scan.intensities.map(raw => Level(raw)))
    :corrected(before, after) => {
      correction = drift.correction(@blanks[before], @blanks[after], scan.time)
      corrected =
        List.filled_by(@channels, channel => scan.intensities[channel] - correction[channel])
      :corrected(@blanks[before].time, @blanks[after].time, corrected)
    }
  }
}

// An outcome is worked out afresh each time, so this says that it comes out the same.
pub proof fn released_outcome_never_changes(before: Run, after: Run, name: Name) {
  require keeps_history(before, after), before.samples.has(name)

  claim before.outcome(name) is :pending or after.outcome(name) == before.outcome(name)
}

// A withdrawal changes no result, and none of them came from the blank.
pub proof fn no_outcome_has_a_withdrawn_blank(before: Run, after: Run, time: Time, name: Name) {
  require withdraws_blank(before, after, time), before.samples.has(name)

  claim after.outcome(name) == before.outcome(name)
  claim if before.outcome(name) is :corrected(from, to, _) { from != time and to != time }
}

pub spec fn reports(outcome: Outcome, sample: Sample, blanks: [Scan]) -> Bool {
  raw = sample.scan.intensities
  match sample.status {
    :held => outcome is :pending
    :unbracketed => outcome is :unbracketed(values)
      and values.size == raw.size
      and every channel, value in values { value == raw[channel] }
    :corrected(before, after) => outcome is :corrected(from, to, values)
      and from == blanks[before].time
      and to == blanks[after].time
      and values.size == raw.size
      and every channel, value in values {
        value
          == raw[channel] - drift.interpolate(
            drift.Point { time: from, drift: blanks[before].intensities[channel] },
            drift.Point { time: to, drift: blanks[after].intensities[channel] },
            sample.scan.time,
          )
      }
  }
}
