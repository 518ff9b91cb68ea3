test "an argument that's missing, malformed or out of range is refused" {
  line = each(
    "STATUS",
    "STATUS ann now",
    "STATUS {"a".repeat(65)}",
    "ENROLL ann 1.3 50",
    "ENROLL ann 1.3 -1 50",
    "ENROLL ann 1.3 NaN 50",
    "CAP ann 0",
    "CAP ann -1.3",
    "CAP ann 1.305",
    "CAP ann 100.01",
    "PLAN ann",
    "PLAN ann someday rest",
    "PLAN ann mon 600 0 240 110 180 600 1200",
    "PLAN ann mon 600 5 0 110 180 600 1200",
    "PLAN ann mon 600 5 240 110 180 600 0",
    "PLAN ann mon 600 5 240 110 180 600 3121",
    "PLAN ann mon 86400 1000 86400 500 86400 86400 1",
    "NEXT ann",
    "NEXT ann -1",
    "SKIP ann today",
    "RIDE ann 0 2027-01-04 50",
    "RIDE ann 1 2027-02-29 50",
    "RIDE ann 1 2027-01-04 100001",
    "RIDE ann 99999999999999999999 2027-01-04 50",
  )
  expect parse_request(line) fails :bad
}

expect parse_request("") fails :unknown
expect parse_request([0xff]) fails :unknown

test "no line makes a parser panic" (line: List<u8>) {
  _ = parse_login(line)
  _ = parse_request(concat([each("", "PLAN ann mon ", "RIDE ann ", "CAP ann "), line])) catch _ {}
}
