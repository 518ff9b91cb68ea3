test "an upgrade keeps the load, and finds what's left of the starting load" (
  fitness: Stress,
  fatigue: Stress,
  rides: List<(DayNumber, Stress)>,
) {
  newcomer = Rider.new(1.3, Load { fitness: F64(fitness), fatigue: F64(fatigue) }, day(10))
  var ann = copy newcomer
  for index, (number, stress) in rides {
    ann.record(index + 1, Ride { date: day(number), stress }, day(60))
  }

  reopened = saved_and_upgraded(ann)
  expect Rider { ..reopened, start: ann.start } == ann

  :enrolled(left, date) = reopened.start else panic("old data has no baseline")
  expect date == ann.load_date and left.fitness >= 0.0 and left.fatigue >= 0.0
  expect_near(left, newcomer.load_on(date))
}

test "an upgrade takes a workout as skipped just when it's closed and has no ride" {
  (is_ridden, is_skipped) = (each(false, true), each(false, true))
  var ann = rider_with_plan()
  ann.record(1, Ride { date: day(-1), stress: 1 }, monday)
  _ = ann.next(monday, 0)
  if is_ridden { ann.record(2, Ride { date: monday, stress: 1 }, monday) }
  if is_skipped { ann.skip(monday) }

  expect ann.was_skipped == is_skipped
  expect saved_and_upgraded(ann).was_skipped == (is_skipped and not is_ridden)
}

test "after an upgrade, a ride that was far ahead holds the rider up until there's a baseline too" {
  var ann = rider_with_plan()
  ann.record(1, Ride { date: day(400), stress: 90 }, day(400))
  ann = saved_and_upgraded(ann)

  ann.amend(1, :void, monday)
  expect ann.next(monday, 1) == :wait(:tomorrow)
  ann.set_baseline(Baseline { date: day(-1), fitness: 60, fatigue: 50 }, monday)
  expect ann.next(monday, 1) == prescribed(0, :workout(hour))
}
