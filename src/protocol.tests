test "a malformed request is told what's wrong" {
  expect parse("open r 1") fails :unknown_command
  expect parse([0xff]) fails :unknown_command
  expect parse(
    each("OPEN r", "OPEN r 1 1", "SAMPLE r s", "BLANK r", "RESULT r")
  ) fails :bad_arguments
  expect parse("OPEN {each("a/b", "é", "a".repeat(65))} 1") fails :bad_name
  expect parse("OPEN r {each("0", "8193", "-1", "two")}") fails :bad_channels
  expect parse("BLANK r {each("-1", "1.5", "1000000000000001", "9".repeat(30))} 1") fails :bad_time
  expect parse("RESULT r s {each("-1", "1s", "3600001", "9223372036854775807")}") fails :bad_wait
}

test "a command with a word too many or too few isn't carried out" {
  expect parse(
    each("CLOSE", "CLOSE r q", "FORGET", "FORGET r q", "RESULT r s 1 1")
  ) fails :bad_arguments
}

test "every name in a request is checked" {
  line = each(
    "SAMPLE * s 0 1",
    "SAMPLE r * 0 1",
    "BLANK * 0 1",
    "RESULT * s",
    "RESULT r * 0",
    "CLOSE *",
    "FORGET *",
  )
  expect parse(line) fails :bad_name
}

test "each limit's own value is allowed" {
  name = each("r", "azAZ09.-_", "R".repeat(64))
  expect parse("OPEN {name} 8192") is :command(:open(run, 8192)) and run == name
  expect parse("RESULT r s 3600000") == :result("r", "s", 1h)
  expect parse("SAMPLE r s 1000000000000000 -1000000000000") == :command(:sample("r", "s", Scan {
    time: 1_000_000_000_000_000,
    intensities: [-1_000_000_000_000],
  }))
}

test "a scan is read as it was written" (run: Name, sample: Name, sent: Scan) {
  fields = "{sent.time} {scan.format_levels(sent.intensities)}"
  expect parse("SAMPLE {run} {sample} {fields}") == :command(:sample(run, sample, sent))
  expect parse("BLANK {run} {fields}") == :command(:blank(run, sent))
}

test "an intensity that can't be kept exactly is refused, and not rounded" {
  word = each("nan", "inf", "1,5", "0.0000001", "1000000000000.000001", "-1e13", "1e999")
  expect parse("BLANK r 0 1 {word}") fails :bad_intensity
}

test "an intensity may have a sign, a fraction and an exponent" {
  expect parse("BLANK r 7  -1.5 +2\t1e-06 1e12")
    == :command(:blank("r", Scan { time: 7, intensities: [-1.5, 2, 0.000001, 1_000_000_000_000] }))
}

test "a reply's numbers have no trailing zeros" {
  expect format(:outcome(:corrected(0, 10, [100, 0, -0.25]))) == "CORRECTED 0 10 100 0 -0.25\n"
}

test "what's written reads back the same" (intensity: Intensity) {
  expect parse_intensity(scan.format_levels([intensity])) == intensity
}

test "no line makes the parser panic" (line: List<u8>) {
  prefix = each("", "OPEN ", "SAMPLE r s ", "BLANK r 1 ", "RESULT r ")
  _ = parse(concat([prefix, line])) catch _ {}
}
