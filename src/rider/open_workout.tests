test "a workout is closed by a skip, but not by an earlier ride or another day's" {
  var ann = rider_with_plan()
  ann.record(1, Ride { date: monday, stress: 1 }, monday)
  _ = ann.next(monday, 1)
  ann.record(1, Ride { date: monday, stress: 1 }, monday)
  ann.record(2, Ride { date: day(1), stress: 1 }, day(1))
  expect ann.skip(day(1)) fails :missing
  expect ann.next(day(1), 2) == :wait(:workout(monday))

  ann.skip(monday)
  expect ann.next(day(1), 2) == prescribed(1, :workout(hour))

  ann.skip(monday)  // A retry leaves Tuesday's open.
  expect ann.open_workout() == day(1)
}

test "a workout stays open for a month, and its late ride counts for what's left of it" {
  var ann = rider_with_plan()
  expect ann.next(monday, 0) == prescribed(0, :workout(hour))
  expect ann.next(day(30), 0) == :wait(:workout(monday))

  // A month's rest leaves 24.27 and 0.49, and Monday's ride 1.16 and 0.14. That's room for 289.
  ann.record(1, Ride { date: monday, stress: 100 }, day(30))
  ann.set_plan(:wed, :workout(Planned { session: hour.with_work(4 * 3_600), minimum: 1_800 }))
  expect ann.next(day(30), 1) == prescribed(30, :workout(hour.with_work(289 * 36)))
}

test "changing only a ride's stress doesn't close a workout, but moving it back does" {
  var ann = rider_with_plan()
  ann.record(1, Ride { date: monday, stress: 2 }, monday)
  _ = ann.next(monday, 1)
  ann.amend(1, ridden(0, 3), monday)
  expect ann.open_workout() == monday

  ann.amend(1, each(Standing.void, ridden(-1, 3)), monday)
  expect ann.open_workout() == monday
  ann.amend(1, ridden(0, 3), monday)
  expect ann.open_workout() is none
}

test "a workout is open again only once no ride is left on its date" {
  var ann = rider_with_plan()
  _ = ann.next(monday, 0)
  for number in [1, 2] { ann.record(number, Ride { date: monday, stress: 2 }, monday) }

  ann.amend(1, :void, day(1))
  ann.record(1, Ride { date: monday, stress: 2 }, day(1))
  expect ann.open_workout() is none
  ann.amend(2, ridden(1, 2), day(1))
  expect ann.open_workout() == monday
  ann.record(2, Ride { date: monday, stress: 2 }, day(1))
  expect ann.open_workout() == monday
}

test "an earlier workout stays closed, and a rest day never opens" {
  var ann = rider_with_plan()
  if each(false, true) { ann.set_plan(:tue, :rest) }
  for number in 0..2 {
    _ = ann.next(day(number), 0)
    ann.record(number + 1, Ride { date: day(number), stress: 2 }, day(number))
  }

  ann.amend(1, :void, day(1))
  expect ann.open_workout() is none
  ann.amend(2, :void, day(1))
  expect (ann.open_workout() == day(1)) == (ann.plan[:tue] is :workout(_))
  expect ann.awaits_ride == (ann.plan[:tue] is :workout(_))
}

test "skipping an earlier workout doesn't keep the latest one closed" {
  var ann = rider_with_plan()
  _ = ann.next(monday, 0)
  ann.skip(monday)
  _ = ann.next(day(1), 0)
  ann.record(1, Ride { date: day(1), stress: 2 }, day(1))
  ann.skip(monday)

  ann.amend(1, :void, day(1))
  expect ann.open_workout() == day(1)
}

test "a baseline opens and closes nothing, and a ride that it replaces still does" {
  var ann = rider_with_plan()
  baseline = Baseline { date: monday, fitness: 42, fatigue: 49 }
  _ = ann.next(monday, 0)
  ann.set_baseline(baseline, day(1))
  expect ann.open_workout() == monday

  ann.record(1, Ride { date: monday, stress: 500 }, day(1))
  ann.set_baseline(baseline, day(1))
  expect ann.open_workout() is none
  expect_near(ann.load_on(day(1)), Load { fitness: 41.0, fatigue: 42.0 })

  ann.amend(1, :void, day(1))
  expect ann.open_workout() == monday
}
