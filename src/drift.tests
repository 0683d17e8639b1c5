import ./scan { max_time }

fn between(first: Intensity, last: Intensity, span: Time, time: Time) -> Intensity {
  interpolate(Point { time: 0, drift: first }, Point { time: span, drift: last }, time)
}

test "the drift follows the straight line between two blanks" {
  expect between(2, 6, 100, 0) == 2
  expect between(2, 6, 100, 25) == 3
  expect between(2, 6, 100, 50) == 4
  expect between(2, 6, 100, 100) == 6
  expect between(1, -2, 100, 50) == -0.5
}

test "the drift is rounded to the nearest millionth, and a tie to the even one" {
  expect between(0, 1, 3, 1) == 0.333333
  expect between(0, -1, 3, 2) == -0.666667
  expect between(0, 0.000001, 2, 1) == 0
  expect between(0.000001, 0.000002, 2, 1) == 0.000002
  expect between(-0.000001, -0.000002, 2, 1) == -0.000002
}

test "the largest intensities and times lose no precision" {
  expect between(-1_000_000_000_000, 1_000_000_000_000, max_time, max_time - 1)
    == 999_999_999_999.998
}

test "each channel has its own line" {
  before = Scan { time: 10, intensities: [1, 8] }
  after = Scan { time: 50, intensities: [5, 0] }
  expect correction(before, after, 20) == [2, 6]
}
