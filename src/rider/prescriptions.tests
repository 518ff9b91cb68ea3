test "a day that has no plan doesn't borrow another day's" {
  number = each(0..7)
  var ann = new_rider()
  for index, weekday in [Weekday.mon, :tue, :wed, :thu, :fri, :sat, :sun] {
    if index != number { ann.set_plan(weekday, :rest) }
  }

  expect ann.next(day(number), 0) == :wait(:plan)
}

test "the next workout waits for the last one's ride, and is sized with it" {
  var ann = rider_with_plan()
  expect ann.next(monday, 0) == prescribed(0, :workout(hour))
  expect ann.next(day(1), 0) == :wait(:workout(monday))
  expect ann.next(day(1), 1) == :wait(:ride(1))

  // Tuesday begins with 52.30 and 61.22, which leaves room for 60 points.
  ann.record(1, Ride { date: monday, stress: 150 }, day(1))
  expect ann.next(day(1), 1) == prescribed(1, :workout(hour.with_work(60 * 36)))
}

test "asking again gets the same workout, whatever the plan now says" {
  var ann = rider_with_plan()
  first = ann.next(monday, 0)
  ann.set_plan(:mon, :rest)
  expect ann.next(monday, 0) == first and ann.prescriptions.size == 1
}

test "a workout isn't sent again once it's closed, or no longer fits" {
  var ann = rider_with_plan()
  _ = ann.next(monday, 0)
  match each("ridden", "skipped", "late ride", "lower cap") {
    "ridden" => ann.record(1, Ride { date: monday, stress: 1 }, monday)
    "skipped" => ann.skip(monday)
    "late ride" => ann.record(1, Ride { date: day(-1), stress: 200 }, monday)
    else => ann.set_cap(1.1)
  }

  expect ann.next(monday, 0) == :wait(:tomorrow)
}

test "a rest day is the day's one prescription, and has no ride to wait for" {
  var ann = rider_with_plan()
  ann.set_cap(1.05)
  expect ann.next(monday, 0) == prescribed(0, :capped_rest)

  ann.set_cap(2)
  ann.set_plan(:tue, :rest)
  expect ann.next(monday, 0) == prescribed(0, :capped_rest)
  expect ann.next(day(1), 0) == prescribed(1, :planned_rest)
}

test "a clock that's set back gets no day a second prescription" {
  var ann = rider_with_plan()
  for number in 0..2 {
    _ = ann.next(day(number), 0)
    ann.skip(day(number))
  }

  expect ann.next(day(each(-1, 0)), 0) == :wait(:tomorrow)
}
