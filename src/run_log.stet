// The log's line for each blank, each released correction and each unbracketed flag.
import logging
import ./drift
import ./run { Run }
import ./scan { Level, Name, Scan }

// The log cuts a field off at 1,000 bytes, which could be in the middle of a number.
const max_logged_channels = 32

pub fn blank(run_name: Name, scan: Scan) {
  logging.info("blank", [
    ("run", "{run_name}"),
    ("time", "{scan.time}"),
    ("drift", "{summary(scan.intensities)}"),
  ])
}

pub fn releases(run_name: Name, run: Run, released: [Name]) {
  proved require every name in released {
    run.samples.get(name) is some(sample) and sample.status is not :held
  }

  for name in released {
    sample = run.samples[name]
    var fields: List<(LogLine, LogLine)> = [
      ("run", "{run_name}"),
      ("sample", "{name}"),
      ("time", "{sample.scan.time}"),
      ("raw", "{summary(sample.scan.intensities)}"),
    ]

    match sample.status {
      :held => never
      :unbracketed => logging.warn("unbracketed", fields)
      :corrected(before, after) => {
        (first, last) = (logged_part(run.blanks[before]), logged_part(run.blanks[after]))
        correction = drift.correction(first, last, sample.scan.time)
        fields.push(("before", "{first.time}"))
        fields.push(("after", "{last.time}"))
        fields.push(("correction", "{summary(correction)}"))
        logging.info("corrected", fields)
      }
    }
  }
}

// The one extra channel lets `summary` see that there are more.
fn logged_part(blank: Scan) -> Scan {
  Scan { time: blank.time, intensities: blank.intensities.first_items(max_logged_channels + 1) }
}

fn summary(levels: [Level]) -> Text {
  text = scan.format_levels(levels.first_items(max_logged_channels))
  if levels.size > max_logged_channels { "{text} ..." } else { text }
}
