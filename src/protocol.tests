test "an argument that's missing, malformed or out of range is refused" {
  line = each(
    "STATUS",
    "STATUS ann now",
    "STATUS {"a".repeat(65)}",
    "ENROLL ann 1.3 50",
    "ENROLL ann 1.3 -1 50",
    "ENROLL ann 1.3 NaN 50",
    "CAP ann 0",
    "CAP ann -1.3",
    "CAP ann 1.305",
    "CAP ann 100.01",
    "PLAN ann",
    "PLAN ann someday rest",
    "PLAN ann mon 600 0 240 110 180 600 1200",
    "PLAN ann mon 600 5 0 110 180 600 1200",
    "PLAN ann mon 600 5 240 110 180 600 0",
    "PLAN ann mon 600 5 240 110 180 600 3121",
    "PLAN ann mon 86400 1000 86400 500 86400 86400 1",
    "PLAN ann mon 0 1001 1 100 0 0 1",
    "PLAN ann mon 0 1 60 501 0 0 1",
    "PLAN ann mon 0 1 60 0 0 0 1",
    "PLAN ann mon 600 5 240 110 180 600 step 30",
    "PLAN ann mon 600 5 240 110 180 600 3121 step 30",
    "PLAN ann mon 600 5 240 110 180 600 2400 STEP 30",
    "PLAN ann mon 600 5 240 110 180 600 2400 step -30",
    "PLAN ann mon 600 5 240 110 180 600 2400 step 7.5",
    "PLAN ann mon 600 5 240 110 180 600 2400 step 99999999999999999999",
    "PLAN ann mon 600 5 240 110 180 600 2400 step 30 step 30",
    "PLAN ann mon step 30",
    "NEXT ann",
    "NEXT ann -1",
    "NEXT ann 72057594037927937",
    "RECOUNT ann",
    "RECOUNT ann -1",
    "RECOUNT ann 72057594037927937",
    "SKIP ann today",
    "RIDE ann 0 2027-01-04 50",
    "RIDE ann",
    "RIDE ann x 2027-01-04 50.5",
    "RIDE {"a".repeat(65)} 1 2027-01-04 50.5",
    "RIDE ann 99999999999999999999 2027-01-04 50",
    "AMEND ann",
    "AMEND ann 1",
    "AMEND ann 0 void",
    "AMEND ann 1 void 50",
    "AMEND ann 1 2027-01-04",
    "AMEND ann 1 2027-02-29 50",
    "AMEND ann 1 2027-01-04 100001",
    "AMEND ann 1 2027-01-04 50 50",
    "BASELINE",
    "BASELINE ann 2027-01-04 60",
    "BASELINE ann 2027-02-29 60 50",
    "BASELINE ann 2027-01-04 60.5 50",
    "BASELINE ann 2027-01-04 60 -1",
    "BASELINE ann 2027-01-04 100001 50",
    "BASELINE ann 2027-01-04 60 50 40",
  )
  expect parse_request(line) fails :bad
}

test "a malformed upload keeps its number" {
  figures = each("", "2027-01-04", "2027-02-29 50", "2027-01-04 100001", "2027-01-04 50 50")
  expect parse_request("RIDE ann 7 {figures}")
    == Request { rider: "ann", action: :change(:malformed_upload(7)) }
}

expect parse_request("") fails :unknown
expect parse_request([0xff]) fails :unknown

test "no line makes a parser panic" (line: List<u8>) {
  _ = parse_login(line)
  prefix = each("", "PLAN ann mon ", "RIDE ann ", "CAP ann ", "AMEND ann ", "BASELINE ann ")
  _ = parse_request(concat([prefix, line])) catch _ {}
}

test "each word of a request reaches its own field" (
  cap: Cap,
  first: Stress,
  second: Stress,
  number: RideNumber,
  finished_rides: Size,
  weekday: Weekday,
) {
  date = Date { year: 2027, month: 2, day: 3 }
  cases: List<(Text, Action)> = [
    (
      "ENROLL bob {cap} {first} {second}",
      :change(:enroll(cap, Load { fitness: F64(first), fatigue: F64(second) })),
    ),
    ("CAP bob {cap}", :change(:set_cap(cap))),
    ("PLAN bob {weekday.name} rest", :change(:set_plan(weekday, :rest))),
    (
      "RIDE bob {number} 2027-02-03 {first}",
      :change(:record(number, Ride { date, stress: first })),
    ),
    (
      "AMEND bob {number} 2027-02-03 {first}",
      :change(:amend(number, :ridden(Ride { date, stress: first }))),
    ),
    ("AMEND bob {number} void", :change(:amend(number, :void))),
    (
      "BASELINE bob 2027-02-03 {first} {second}",
      :change(:set_baseline(Baseline { date, fitness: first, fatigue: second })),
    ),
    ("BASELINE bob", :ask(:baseline)),
    ("SKIP bob 2027-02-03", :change(:skip(date))),
    ("NEXT bob {finished_rides}", :change(:next(finished_rides))),
    ("RECOUNT bob {finished_rides}", :change(:recount(finished_rides))),
    ("STATUS bob", :ask(:status)),
    ("PLAN bob {weekday.name}", :ask(:plan(weekday))),
    ("RIDES bob {number}", :ask(:rides(number))),
    ("PRESCRIBED bob 2027-02-03", :ask(:prescription(date))),
  ]
  for (line, action) in cases {
    expect parse_request(line) == Request { rider: "bob", action }
  }
}

test "a session is read and sent in the order that README.md gives" (
  given: Session,
  minimum: PositiveSeconds,
) {
  Session { warm_up, repeats, work, intensity, recovery, cool_down } = given
  words = "{warm_up} {repeats} {work} {intensity} {recovery} {cool_down}"
  planned = Planned { session: given, minimum }
  line = "PLAN ann sat {words} {minimum}"
  if minimum <= given.length() <= 86_400 {
    expect parse_request(line).action == :change(:set_plan(:sat, :workout(planned)))
  } else {
    expect parse_request(line) fails :bad
  }

  workout = Prescription { date: Date { year: 2027, month: 2, day: 3 }, advice: :workout(given) }
  expect format_reply(:plan(:workout(planned))) == "PLAN {words} {minimum}"
  expect format_reply(:next(:prescribed(workout))) == "WORKOUT 2027-02-03 {words} {given.stress()}"
}

test "a step is read and shown just when it's no longer than the work" (
  work: PositiveSeconds,
  step: PositiveSeconds,
) {
  words = "0 1 {work} 100 0 0 1 step {step}"
  given = Session { warm_up: 0, repeats: 1, work, intensity: 100, recovery: 0, cool_down: 0 }
  planned = Planned { session: given, minimum: 1, step }
  if step <= work {
    expect parse_request("PLAN ann sat {words}").action
      == :change(:set_plan(:sat, :workout(planned)))
    expect format_reply(:plan(:workout(planned))) == "PLAN {words}"
  } else {
    expect parse_request("PLAN ann sat {words}") fails :bad
  }
}

test "the values at each end of a range are accepted" {
  line = each(
    "STATUS {"a".repeat(64)}",
    "ENROLL ann 0.01 0 0",
    "ENROLL ann 100 100000 100000",
    "RIDE ann 1 2028-02-29 100000",
    "AMEND ann 1 2028-02-29 100000",
    "NEXT ann 72057594037927936",
    "RECOUNT ann 72057594037927936",
    "BASELINE ann 0000-01-01 0 100000",
    "PLAN ann mon 0 1 1 1 0 0 1",
    "PLAN ann mon 0 1 86400 500 0 0 86400",
    "PLAN ann mon 0 1000 1 100 0 0 1",
    "PLAN ann mon 0 1 1 1 0 0 1 step 1",
    "PLAN ann mon 0 1 86400 500 0 0 86400 step 86400",
  )
  expect parse_request(line) succeeds
}
