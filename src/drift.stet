// The arithmetic of a correction. A blank should read zero, so what it does read is the drift.
must not panic

import ./scan { Intensity, Level, Scan, Time }

// The drift that one blank measured on one channel.
pub data Point { time: Time, drift: Intensity }

// Whether `drift` is within half a millionth of the straight line through the two points.
// If it's exactly half a millionth away, it has to be even.
spec fn is_on_line(before: Point, after: Point, time: Int, drift: Level) -> Bool {
  span = after.time - before.time
  weighted = before.drift.units * (after.time - time) + after.drift.units * (time - before.time)
  error = 2 * (drift.units * span - weighted)
  -span <= error <= span and (span == 0 or -span < error < span or drift.units % 2 == 0)
}

// Returns the drift at `time`, to the nearest millionth. A tie goes to the even one.
pub fn interpolate(before: Point, after: Point, time: Time) -> Intensity {
  require before.time <= time <= after.time

  claim is_on_line(before, after, time, result)

  // At a blank's own time, it's exactly that blank's drift.
  claim if time == before.time { result == before.drift }
  claim if before.time < time == after.time { result == after.drift }

  // Halfway, it's their mean, which is only rounded if it needs a seventh decimal place.
  claim if before.time < time and time - before.time == after.time - time {
    -1 <= 2 * result.units - (before.drift.units + after.drift.units) <= 1
  }

  // No sample is corrected by more, or by less, than a blank really measured.
  claim min(before.drift, after.drift) <= result <= max(before.drift, after.drift)

  if time == before.time { return before.drift }
  weighted =
    i128(before.drift.units) * (after.time - time) + i128(after.drift.units) * (time - before.time)
  units = weighted.div_round(after.time - before.time, :half_even) else never
  Level.units(Int(units))
}

// Returns the correction for each channel of a sample that was taken at `time`.
pub fn correction(before: Scan, after: Scan, time: Time) -> List<Intensity> {
  require before.time <= time <= after.time
  require before.intensities.size == after.intensities.size

  claim result.size == before.intensities.size
  claim every channel, drift in result {
    drift == interpolate(
      Point { time: before.time, drift: before.intensities[channel] },
      Point { time: after.time, drift: after.intensities[channel] },
      time,
    )
  }

  List.filled_by(
    before.intensities.size,
    channel => interpolate(point(before, channel), point(after, channel), time),
  )
}

fn point(blank: Scan, channel: Size) -> Point {
  require channel < blank.intensities.size

  Point { time: blank.time, drift: blank.intensities[channel] }
}
