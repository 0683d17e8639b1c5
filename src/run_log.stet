// The log's line for each blank, withdrawal, released correction and unbracketed flag.
import logging
import ./drift
import ./run { Run }
import ./scan { Intensity, Level, Name, Scan, Time }

// The log cuts a field off at 1,000 bytes, which could be in the middle of a number.
const max_logged_channels = 32

pub fn blank(run_name: Name, scan: Scan) {
  logging.info("blank", [
    ("run", "{run_name}"),
    ("time", "{scan.time}"),
    ("drift", levels_field(scan.intensities)),
  ])
}

pub fn withdrawal(run_name: Name, time: Time) {
  logging.info("withdrawn", [("run", "{run_name}"), ("time", "{time}")])
}

pub fn still_held(count: Int) { logging.info("samples still held", [("count", "{count}")]) }

pub fn releases(run_name: Name, run: Run, released: [Name]) {
  proved require every name in released {
    run.samples.get(name) is some(sample) and sample.status is not :held
  }

  // Each of them gets a line, and there are no other lines.
  claim every name in released { release(run_name, run, name) called }
  claim release.calls.size == released.size

  for name in released { release(run_name, run, name) }
}

fn release(run_name: Name, run: Run, name: Name) {
  proved require run.samples.get(name) is some(sample) and sample.status is not :held

  // A corrected sample gets one line of information, and a flagged one gets one warning.
  claim logging.info.calls.size == if run.samples[name].status is :unbracketed { 0 } else { 1 }
  claim logging.warn.calls.size == if run.samples[name].status is :unbracketed { 1 } else { 0 }

  // The line ends with the correction that a client's result has.
  claim before logging.info(_, logged) {
    any drift.correction(_, _, _) returned correction {
      is_start_of_correction(correction, run, name)
        and logged.last() is some((_, text))
        and text == levels_field(correction)
    }
  }

  sample = run.samples[name]
  var fields: List<(LogLine, LogLine)> = [
    ("run", "{run_name}"),
    ("sample", "{name}"),
    ("time", "{sample.scan.time}"),
    ("raw", levels_field(sample.scan.intensities)),
  ]

  match sample.status {
    :held => never
    :unbracketed => logging.warn("unbracketed", fields)
    :corrected(before, after) => {
      (first, last) = (logged_part(run.blanks[before]), logged_part(run.blanks[after]))
      correction = drift.correction(first, last, sample.scan.time)
      fields.push(("before", "{first.time}"))
      fields.push(("after", "{last.time}"))
      fields.push(("correction", levels_field(correction)))
      logging.info("corrected", fields)
    }
  }
}

// Whether `correction` is what the sample's result subtracts from each channel that's logged.
spec fn is_start_of_correction(correction: [Intensity], run: Run, name: Name) -> Bool {
  run.samples.get(name) is some(sample)
    and sample.status is :corrected(before, after)
    and correction.size == min(run.channels, max_logged_channels + 1)
    and every channel, value in correction {
      value == drift.interpolate(
        drift.Point {
          time: run.blanks[before].time,
          drift: run.blanks[before].intensities[channel],
        },
        drift.Point { time: run.blanks[after].time, drift: run.blanks[after].intensities[channel] },
        sample.scan.time,
      )
    }
}

// The one extra channel lets `summary` see that there are more.
fn logged_part(blank: Scan) -> Scan {
  Scan { time: blank.time, intensities: blank.intensities.first_items(max_logged_channels + 1) }
}

fn summary(levels: [Level]) -> Text {
  text = scan.format_levels(levels.first_items(max_logged_channels))
  if levels.size > max_logged_channels { "{text} ..." } else { text }
}

fn levels_field(levels: [Level]) -> LogLine { "{summary(levels)}" }
