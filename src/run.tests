import ./scan { Intensity }

fn at(time: Time, intensity: Intensity) -> Scan { Scan { time, intensities: [intensity] } }

test "a sample is held until a later blank, and then only its nearest blanks count" {
  var run = Run(1)
  expect run.add_blank(at(0, 90)) == []
  expect run.add_blank(at(100, 2)) == []
  expect run.add_sample("s", at(150, 50)) == []
  expect run.outcome("s") == :pending

  expect run.add_blank(at(200, 6)) == ["s"]
  expect run.outcome("s") == :corrected(100, 200, [46])

  expect run.add_blank(at(201, 90)) == []
  expect run.outcome("s") == :corrected(100, 200, [46])
}

test "a blank goes by the samples' times, and not by when they arrived" {
  var run = Run(1)
  _ = run.add_blank(at(0, 0))
  expect run.add_sample("late", at(30, 50)) == []
  expect run.add_sample("early", at(10, 50)) == []
  expect run.add_blank(at(20, 4)) == ["early"]
  expect run.outcome("late") == :pending
  expect run.add_blank(at(40, 8)) == ["late"]
  expect run.outcome("late") == :corrected(20, 40, [44])
}

test "a sample at a blank's own time gets that blank's drift, whichever arrives first" {
  var run = Run(1)
  expect run.add_sample("first", at(10, 50)) == []
  expect run.add_blank(at(10, 3)) == ["first"]
  expect run.add_sample("second", at(10, 50)) == ["second"]
  expect run.outcome(each("first", "second")) == :corrected(10, 10, [47])
}

test "a sample from before the first blank is flagged" {
  var run = Run(1)
  _ = run.add_sample("before", at(5, 50))
  _ = run.add_sample("after", at(15, 50))
  expect run.add_blank(at(10, 3)) == ["before"]
  expect run.outcome("before") == :unbracketed([50])
  expect run.add_blank(at(20, 5)) == ["after"]
  expect run.outcome("after") == :corrected(10, 20, [46])
}

test "a scan that's refused is told why" {
  var run = Run(1)
  _ = run.add_sample("s", at(5, 50))
  _ = run.add_blank(at(10, 3))
  expect run.add_sample("t", at(9, 50)) fails :too_early
  expect run.add_blank(at(9, 3)) fails :too_early
  expect run.add_blank(at(10, 4)) fails :blank_exists
  expect run.add_sample("s", at(5, 50)) fails :sample_exists
  expect run.add_sample("t", Scan { time: 20, intensities: [1, 2] }) fails :wrong_channels
  expect run.add_blank(Scan { time: 20, intensities: [] }) fails :wrong_channels
  expect run.outcome("t") fails :no_such_sample
}
