const monday = Date { year: 2027, month: 1, day: 4 }

// Counts days from that Monday.
fn day(number: Int) -> Date { monday.plus_days(number) else panic("that's a date") }

fn new_rider() -> Rider {
  Rider.new(1.3, Load { fitness: 50.0, fatigue: 50.0 }, monday)
}

test "rides are recorded in order, once each, and not before they happen" {
  var ann = new_rider()
  ride = Ride { date: monday, stress: 70 }
  expect ann.record(2, ride, monday) fails :gap
  expect ann.record(1, ride, day(-1)) fails :future

  ann.record(1, ride, monday)
  ann.record(1, ride, monday)
  expect ann.record(1, Ride { date: monday, stress: 71 }, monday) fails :conflict
  expect ann.rides == [ride] and ann.load.fatigue == 60.0
}

type DayNumber = Int where 0 <= it <= 60

test "the load is the textbook average, in whatever order rides arrive" (
  rides: List<(DayNumber, Stress)>,
) {
  var ann = new_rider()
  for index, (number, stress) in rides {
    ann.record(index + 1, Ride { date: day(number), stress }, day(60))
  }

  var fitness = 50.0, fatigue = 50.0
  for today in 0..=60 {
    stress = F64(rides.filter(ride => ride.0 == today).sum(ride => Int(ride.1)))
    if today == 0 {
      fitness += stress / 42.0
      fatigue += stress / 7.0
    } else {
      fitness += (stress - fitness) / 42.0
      fatigue += (stress - fatigue) / 7.0
    }
  }

  actual = ann.load_on(day(60))
  expect (actual.fitness - fitness).abs() < 1e-8 and (actual.fatigue - fatigue).abs() < 1e-8
}

test "a ride from the first day of the calendar leaves no trace on its last" {
  var ann = new_rider()
  ann.record(1, Ride { date: Date { year: 0, month: 1, day: 1 }, stress: 100_000 }, monday)
  expect ann.load == new_rider().load
  expect ann.load_on(Date { year: 9999, month: 12, day: 31 }) == Load { fitness: 0.0, fatigue: 0.0 }
}
