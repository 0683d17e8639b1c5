test "a malformed request is told what's wrong" {
  expect parse("open r 1") fails :unknown_command
  expect parse([0xff]) fails :unknown_command
  expect parse(
    each("OPEN r", "OPEN r 1 1 1", "SAMPLE r s", "BLANK r", "RESULT r")
  ) fails :bad_arguments
  expect parse("OPEN {each("a/b", "é", "a".repeat(65))} 1") fails :bad_name
  expect parse("OPEN r {each("0", "8193", "-1", "two")}") fails :bad_channels
  expect parse(
    "OPEN r 1 {each("0", "-1", "1.5", "1e3", "1000000000000001", "9".repeat(30))}"
  ) fails :bad_gap
  expect parse("BLANK r {each("-1", "1.5", "1000000000000001", "9".repeat(30))} 1") fails :bad_time
  expect parse("WITHDRAW r {each("-1", "1.5", "1000000000000001")}") fails :bad_time
  expect parse("RESULT r s {each("-1", "1s", "3600001", "9223372036854775807")}") fails :bad_wait
}

test "a command with a word too many or too few isn't carried out" {
  expect parse(
    each(
      "WITHDRAW",
      "WITHDRAW r",
      "WITHDRAW r 1 2",
      "CLOSE",
      "CLOSE r q",
      "FORGET",
      "FORGET r q",
      "RESULT r s 1 1",
      "RUNS r",
      "LIST",
      "LIST r q",
    )
  ) fails :bad_arguments
}

test "every name in a request is checked" {
  line = each(
    "SAMPLE * s 0 1",
    "SAMPLE r * 0 1",
    "BLANK * 0 1",
    "RESULT * s",
    "RESULT r * 0",
    "WITHDRAW * x",
    "CLOSE *",
    "FORGET *",
    "LIST *",
  )
  expect parse(line) fails :bad_name
}

test "each limit's own value is allowed" {
  name = each("r", "azAZ09.-_", "R".repeat(64))
  expect parse("OPEN {name} 8192") is :command(:open(run, 8192, none)) and run == name
  expect parse("OPEN r 2 1") == :command(:open("r", 2, 1))
  expect parse("OPEN r 2 1000000000000000") == :command(:open("r", 2, 1_000_000_000_000_000))
  expect parse("WITHDRAW r 1000000000000000") == :command(:withdraw("r", 1_000_000_000_000_000))
  expect parse("RESULT r s 3600000") == :result("r", "s", 1h)
  expect parse("SAMPLE r s 1000000000000000 -1000000000000") == :command(:sample("r", "s", Scan {
    time: 1_000_000_000_000_000,
    intensities: [-1_000_000_000_000],
  }))
}

test "a scan is read as it was written" (run: Name, sample: Name, sent: Scan) {
  fields = "{sent.time} {scan.format_levels(sent.intensities)}"
  expect parse("SAMPLE {run} {sample} {fields}") == :command(:sample(run, sample, sent))
  expect parse("BLANK {run} {fields}") == :command(:blank(run, sent))
}

test "an intensity that isn't a number is refused" {
  word =
    each("nan", "inf", "-inf", "1,5", ".", "-", "e5", "1e", "1e-", "0.0000001x", "1.2.3", "0x1")
  expect parse("BLANK r 0 1 {word}") fails :bad_intensity
}

test "an intensity has to be in range once it's rounded" {
  sign = each("", "-")
  expect parse_intensity("{sign}1000000000000.0000005") == parse_intensity("{sign}1e12")
  word = each(
    "1000000000000.00000050001",
    "1000000000000.000001",
    "1e13",
    "1e999",
    "1e{"9".repeat(30)}",
    "9223372036854.7758075",
    "18446744073709.551616",
    "9".repeat(30) + ".0000001",
  )
  expect parse("BLANK r 0 1 {sign}{word}") fails :bad_intensity
}

test "an intensity is rounded once, to the nearest millionth, and a tie to the even one" {
  zeros = "0".repeat(1_000)
  (word, level) = each<(Text, Intensity)>(
    ("0.0000001", 0),
    ("0.0000005", 0),
    ("5e-7", 0),
    ("6e-7", 0.000001),
    ("9e-8", 0),
    (".0000015", 0.000002),
    ("0.00000149", 0.000001),
    ("0.0000025{zeros}", 0.000002),
    ("0.0000025{zeros}1", 0.000003),
    ("0.0000014{"9".repeat(1_000)}", 0.000001),
    ("999999999999.9999995", 1_000_000_000_000),
    ("0.{zeros}15e1001", 1.5),
    ("{zeros}15{zeros}e-1001", 1.5),
    ("0e{"9".repeat(30)}", 0),
    ("1e-{"9".repeat(30)}", 0),
  )
  expect parse_intensity(word) == level
  expect parse_intensity("-{word}") == -level
}

test "an intensity may have a sign, a fraction and an exponent" {
  expect parse("BLANK r 7  -1.5 +2\t1e-06 1e12")
    == :command(:blank("r", Scan { time: 7, intensities: [-1.5, 2, 0.000001, 1_000_000_000_000] }))
}

test "a reply's numbers have no trailing zeros" {
  expect format(:outcome(:corrected(0, 10, [100, 0, -0.25]))) == "CORRECTED 0 10 100 0 -0.25\n"
}

test "what's written reads back the same" (intensity: Intensity) {
  expect parse_intensity(scan.format_levels([intensity])) == intensity
}

test "no line makes the parser panic" (line: List<u8>) {
  prefix = each("", "OPEN ", "SAMPLE r s ", "BLANK r 1 ", "WITHDRAW r ", "RESULT r ")
  _ = parse(concat([prefix, line])) catch _ {}
}
