test "rides are recorded in order, once each, and not before they happen" {
  var ann = new_rider()
  ride = Ride { date: monday, stress: 70 }
  expect ann.record(2, ride, monday) fails :gap
  expect ann.record(1, ride, day(-1)) fails :future

  ann.record(1, ride, monday)
  ann.record(1, ride, monday)
  expect ann.record(1, Ride { date: monday, stress: 71 }, monday) fails :conflict
  expect ann.rides == [ride] and ann.load.fatigue == 60.0
}

test "a full history refuses a new ride, and still confirms a retry" {
  var ann = new_rider()
  ride = Ride { date: monday, stress: 0 }
  for number in 1..=50_000 { ann.record(number, ride, monday) }
  expect ann.record(50_001, ride, monday) fails :full
  expect ann.record(50_001, ride, day(366), checks_age: true) fails :past
  ann.record(50_000, ride, monday)
  expect ann.rides.size == 50_000
}
