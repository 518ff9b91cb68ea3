// What the tests of the parts in rider/ share.

const monday = Date { year: 2027, month: 1, day: 4 }

// Counts days from that Monday.
fn day(number: Int) -> Date { monday.plus_days(number) else panic("that's a date") }

fn new_rider() -> Rider {
  Rider.new(1.3, Load { fitness: 50.0, fatigue: 50.0 }, monday)
}

type DayNumber = Int where 0 <= it <= 60

// An hour at threshold is 100 points, and the minimum of half an hour is 50.
const hour = Session {
  warm_up: 0,
  repeats: 1,
  work: 3_600,
  intensity: 100,
  recovery: 0,
  cool_down: 0,
}

fn rider_with_plan() -> Rider {
  var ann = new_rider()
  for weekday in Weekday.all {
    ann.set_plan(weekday, :workout(Planned { session: hour, minimum: 1_800 }))
  }

  ann
}

fn prescribed(number: Int, advice: Advice) -> Answer {
  :prescribed(Prescription { date: day(number), advice })
}

fn ridden(number: Int, stress: Stress) -> Standing { :ridden(Ride { date: day(number), stress }) }

// The rider as they'd be read back, had a build from before corrections saved them.
fn saved_and_upgraded(subject: Rider) -> Rider {
  Rider { cap, plan, load, load_date, rides, prescriptions, awaits_ride, counted_rides, .. } =
    subject
  saved = RiderV1 { cap, plan, load, load_date, rides, prescriptions, awaits_ride, counted_rides }
  bytes.try_decode<Rider>(bytes.encode(saved)) else panic("an old rider can be read")
}

fn expect_near(actual: Load, expected: Load) {
  expect (actual.fitness - expected.fitness).abs() < 1e-8
  expect (actual.fatigue - expected.fatigue).abs() < 1e-8
}
