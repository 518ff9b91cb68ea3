test "the load is the textbook average, in whatever order rides arrive" (
  rides: List<(DayNumber, Stress)>,
) {
  var ann = new_rider()
  for index, (number, stress) in rides {
    ann.record(index + 1, Ride { date: day(number), stress }, day(60))
  }

  var fitness = 50.0, fatigue = 50.0
  for today in 0..=60 {
    stress = F64(rides.filter(ride => ride.0 == today).sum(ride => Int(ride.1)))
    if today == 0 {
      fitness += stress / 42.0
      fatigue += stress / 7.0
    } else {
      fitness += (stress - fitness) / 42.0
      fatigue += (stress - fatigue) / 7.0
    }
  }

  actual = ann.load_on(day(60))
  expect (actual.fitness - fitness).abs() < 1e-8 and (actual.fatigue - fatigue).abs() < 1e-8
}

test "a ride from the first day of the calendar leaves no trace on its last" {
  var ann = new_rider()
  ann.record(1, Ride { date: Date { year: 0, month: 1, day: 1 }, stress: 100_000 }, monday)
  expect ann.load == new_rider().load
  expect ann.load_on(Date { year: 9999, month: 12, day: 31 }) == Load { fitness: 0.0, fatigue: 0.0 }
}

test "nothing but a new ride changes the load" {
  var ann = rider_with_plan()
  ride = Ride { date: monday, stress: 70 }
  ann.record(1, ride, monday)

  _ = ann.next(day(1), 1)
  ann.skip(day(1))
  ann.record(1, ride, day(2))
  expect ann.record(3, ride, day(2)) fails :gap
  ann.set_cap(1.1)
  ann.set_plan(:wed, :rest)
  _ = ann.next(day(2), 1)
  expect ann.load_date == monday
  expect ann.load == Load { fitness: 50.0 + 70.0 / 42.0, fatigue: 60.0 }
}
