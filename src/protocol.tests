test "a malformed request is told what's wrong" {
  expect parse("open r 1") fails :unknown_command
  expect parse([0xff]) fails :unknown_command
  expect parse(
    each("OPEN r", "OPEN r 1 1", "SAMPLE r s", "BLANK r", "RESULT r")
  ) fails :bad_arguments
  expect parse("OPEN {each("a/b", "é", "a".repeat(65))} 1") fails :bad_name
  expect parse("OPEN r {each("0", "8193", "-1", "two")}") fails :bad_channels
  expect parse("BLANK r {each("-1", "1.5", "1000000000000001", "9".repeat(30))} 1") fails :bad_time
  expect parse("RESULT r s {each("-1", "1s", "3600001", "9223372036854775807")}") fails :bad_wait
}

test "an intensity that can't be kept exactly is refused, and not rounded" {
  word = each("nan", "inf", "1,5", "0.0000001", "1000000000000.000001", "-1e13", "1e999")
  expect parse("BLANK r 0 1 {word}") fails :bad_intensity
}

test "an intensity may have a sign, a fraction and an exponent" {
  expect parse("BLANK r 7  -1.5 +2\t1e-06 1e12")
    == :command(:blank("r", Scan { time: 7, intensities: [-1.5, 2, 0.000001, 1_000_000_000_000] }))
}

test "a reply's numbers have no trailing zeros" {
  expect format(:outcome(:corrected(0, 10, [100, 0, -0.25]))) == "CORRECTED 0 10 100 0 -0.25\n"
}

test "what's written reads back the same" (intensity: Intensity) {
  expect parse_intensity(scan.format_levels([intensity])) == intensity
}

test "no line makes the parser panic" (line: List<u8>) {
  prefix = each("", "OPEN ", "SAMPLE r s ", "BLANK r 1 ", "RESULT r ")
  _ = parse(concat([prefix, line])) catch _ {}
}
