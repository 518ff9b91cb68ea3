const monday = Date { year: 2027, month: 1, day: 4 }

// Counts days from that Monday.
fn day(number: Int) -> Date { monday.plus_days(number) else panic("that's a date") }

fn new_rider() -> Rider {
  Rider.new(1.3, Load { fitness: 50.0, fatigue: 50.0 }, monday)
}

type DayNumber = Int where 0 <= it <= 60

// ## Prescriptions

// An hour at threshold is 100 points, and the minimum of half an hour is 50.
const hour = Session {
  warm_up: 0,
  repeats: 1,
  work: 3_600,
  intensity: 100,
  recovery: 0,
  cool_down: 0,
}

fn rider_with_plan() -> Rider {
  var ann = new_rider()
  for weekday in Weekday.all {
    ann.set_plan(weekday, :workout(Planned { session: hour, minimum: 1_800 }))
  }

  ann
}

fn prescribed(number: Int, advice: Advice) -> Answer {
  :prescribed(Prescription { date: day(number), advice })
}

test "a day that has no plan doesn't borrow another day's" {
  number = each(0..7)
  var ann = new_rider()
  for index, weekday in [Weekday.mon, :tue, :wed, :thu, :fri, :sat, :sun] {
    if index != number { ann.set_plan(weekday, :rest) }
  }

  expect ann.next(day(number), 0) == :wait(:plan)
}

test "the next workout waits for the last one's ride, and is sized with it" {
  var ann = rider_with_plan()
  expect ann.next(monday, 0) == prescribed(0, :workout(hour))
  expect ann.next(day(1), 0) == :wait(:workout(monday))
  expect ann.next(day(1), 1) == :wait(:ride(1))

  // Tuesday begins with 52.30 and 61.22, which leaves room for 60 points.
  ann.record(1, Ride { date: monday, stress: 150 }, day(1))
  expect ann.next(day(1), 1) == prescribed(1, :workout(hour.with_work(60 * 36)))
}

test "a workout is closed by a skip, but not by an earlier ride or another day's" {
  var ann = rider_with_plan()
  ann.record(1, Ride { date: monday, stress: 1 }, monday)
  _ = ann.next(monday, 1)
  ann.record(1, Ride { date: monday, stress: 1 }, monday)
  ann.record(2, Ride { date: day(1), stress: 1 }, day(1))
  expect ann.skip(day(1)) fails :missing
  expect ann.next(day(1), 2) == :wait(:workout(monday))

  ann.skip(monday)
  expect ann.next(day(1), 2) == prescribed(1, :workout(hour))

  ann.skip(monday)  // A retry leaves Tuesday's open.
  expect ann.open_workout() == day(1)
}

test "asking again gets the same workout, whatever the plan now says" {
  var ann = rider_with_plan()
  first = ann.next(monday, 0)
  ann.set_plan(:mon, :rest)
  expect ann.next(monday, 0) == first and ann.prescriptions.size == 1
}

test "a workout isn't sent again once it's closed, or no longer fits" {
  var ann = rider_with_plan()
  _ = ann.next(monday, 0)
  match each("ridden", "skipped", "late ride", "lower cap") {
    "ridden" => ann.record(1, Ride { date: monday, stress: 1 }, monday)
    "skipped" => ann.skip(monday)
    "late ride" => ann.record(1, Ride { date: day(-1), stress: 200 }, monday)
    else => ann.set_cap(1.1)
  }

  expect ann.next(monday, 0) == :wait(:tomorrow)
}

test "a rest day is the day's one prescription, and has no ride to wait for" {
  var ann = rider_with_plan()
  ann.set_cap(1.05)
  expect ann.next(monday, 0) == prescribed(0, :capped_rest)

  ann.set_cap(2)
  ann.set_plan(:tue, :rest)
  expect ann.next(monday, 0) == prescribed(0, :capped_rest)
  expect ann.next(day(1), 0) == prescribed(1, :planned_rest)
}

test "a clock that's set back gets no day a second prescription" {
  var ann = rider_with_plan()
  for number in 0..2 {
    _ = ann.next(day(number), 0)
    ann.skip(day(number))
  }

  expect ann.next(day(each(-1, 0)), 0) == :wait(:tomorrow)
}

test "a workout stays open for a month, and its late ride counts for what's left of it" {
  var ann = rider_with_plan()
  expect ann.next(monday, 0) == prescribed(0, :workout(hour))
  expect ann.next(day(30), 0) == :wait(:workout(monday))

  // A month's rest leaves 24.27 and 0.49, and Monday's ride 1.16 and 0.14. That's room for 289.
  ann.record(1, Ride { date: monday, stress: 100 }, day(30))
  ann.set_plan(:wed, :workout(Planned { session: hour.with_work(4 * 3_600), minimum: 1_800 }))
  expect ann.next(day(30), 1) == prescribed(30, :workout(hour.with_work(289 * 36)))
}

// ## Corrections

fn ridden(number: Int, stress: Stress) -> Standing { :ridden(Ride { date: day(number), stress }) }

test "changing only a ride's stress doesn't close a workout, but moving it back does" {
  var ann = rider_with_plan()
  ann.record(1, Ride { date: monday, stress: 2 }, monday)
  _ = ann.next(monday, 1)
  ann.amend(1, ridden(0, 3), monday)
  expect ann.open_workout() == monday

  ann.amend(1, each(Standing.void, ridden(-1, 3)), monday)
  expect ann.open_workout() == monday
  ann.amend(1, ridden(0, 3), monday)
  expect ann.open_workout() is none
}

test "a workout is open again only once no ride is left on its date" {
  var ann = rider_with_plan()
  _ = ann.next(monday, 0)
  for number in [1, 2] { ann.record(number, Ride { date: monday, stress: 2 }, monday) }

  ann.amend(1, :void, day(1))
  ann.record(1, Ride { date: monday, stress: 2 }, day(1))
  expect ann.open_workout() is none
  ann.amend(2, ridden(1, 2), day(1))
  expect ann.open_workout() == monday
  ann.record(2, Ride { date: monday, stress: 2 }, day(1))
  expect ann.open_workout() == monday
}

test "an earlier workout stays closed, and a rest day never opens" {
  var ann = rider_with_plan()
  if each(false, true) { ann.set_plan(:tue, :rest) }
  for number in 0..2 {
    _ = ann.next(day(number), 0)
    ann.record(number + 1, Ride { date: day(number), stress: 2 }, day(number))
  }

  ann.amend(1, :void, day(1))
  expect ann.open_workout() is none
  ann.amend(2, :void, day(1))
  expect (ann.open_workout() == day(1)) == (ann.plan[:tue] is :workout(_))
  expect ann.awaits_ride == (ann.plan[:tue] is :workout(_))
}

test "skipping an earlier workout doesn't keep the latest one closed" {
  var ann = rider_with_plan()
  _ = ann.next(monday, 0)
  ann.skip(monday)
  _ = ann.next(day(1), 0)
  ann.record(1, Ride { date: day(1), stress: 2 }, day(1))
  ann.skip(monday)

  ann.amend(1, :void, day(1))
  expect ann.open_workout() == day(1)
}

type Correction = amend(Size, (DayNumber, Stress)?) | baseline(DayNumber, Stress, Stress)

fn correct(edit subject: Rider, correction: Correction) {
  match correction {
    :amend(choice, figures) => if not subject.rides.is_empty() {
      amended = if figures is some((number, stress)) { ridden(number, stress) } else { :void }
      subject.amend(choice % subject.rides.size + 1, amended, day(61))
    }
    :baseline(number, fitness, fatigue) =>
      subject.set_baseline(Baseline { date: day(number), fitness, fatigue }, day(61))
  }
}

test "corrections leave the load of a rider who never needed any, and it's never negative" (
  fitness: Stress,
  rides: List<(DayNumber, Stress)>,
  corrections: List<Correction>,
  is_old_data: Bool,
) {
  var fresh = Rider.new(1.3, Load { fitness: F64(fitness), fatigue: 0.0 }, day(10))
  var ann = copy fresh
  for index, (number, stress) in rides {
    ann.record(index + 1, Ride { date: day(number), stress }, day(60))
  }

  if is_old_data { ann = saved_and_upgraded(ann) }
  for correction in corrections {
    correct(edit ann, correction)
    expect ann.load.fitness >= 0.0 and ann.load.fatigue >= 0.0

    once = copy ann
    correct(edit ann, correction)
    expect ann == once
  }

  if ann.start is :baseline(given) { fresh.set_baseline(given, day(61)) }
  for number in 1..=rides.size {
    if ann.standing(number) is some(:ridden(ride)) {
      fresh.record(fresh.rides.size + 1, ride, day(60))
    }
  }

  expect_near(ann.load_on(day(61)), fresh.load_on(day(61)))
  if not is_old_data {
    expect ann.load == fresh.load and ann.load_date == fresh.load_date
  }
}

test "a baseline opens and closes nothing, and a ride that it replaces still does" {
  var ann = rider_with_plan()
  baseline = Baseline { date: monday, fitness: 42, fatigue: 49 }
  _ = ann.next(monday, 0)
  ann.set_baseline(baseline, day(1))
  expect ann.open_workout() == monday

  ann.record(1, Ride { date: monday, stress: 500 }, day(1))
  ann.set_baseline(baseline, day(1))
  expect ann.open_workout() is none
  expect_near(ann.load_on(day(1)), Load { fitness: 41.0, fatigue: 42.0 })

  ann.amend(1, :void, day(1))
  expect ann.open_workout() == monday
}

test "a baseline can have any date in the calendar but its last" {
  var ann = new_rider()
  last_day = Date { year: 9999, month: 12, day: 31 }
  baseline = Baseline { date: last_day, fitness: 42, fatigue: 49 }
  expect ann.set_baseline(baseline, last_day) fails :future

  ann.set_baseline(Baseline { ..baseline, date: last_day.with_day(30) }, last_day)
  expect_near(ann.load_on(last_day), Load { fitness: 41.0, fatigue: 42.0 })
  ann.set_baseline(Baseline { ..baseline, date: Date { year: 0, month: 1, day: 1 } }, monday)
  expect ann.load_on(monday) == Load { fitness: 0.0, fatigue: 0.0 }
}

// ## Riders who were saved before rides could be corrected

fn saved_and_upgraded(subject: Rider) -> Rider {
  Rider { cap, plan, load, load_date, rides, prescriptions, awaits_ride, counted_rides, .. } =
    subject
  saved = RiderV1 { cap, plan, load, load_date, rides, prescriptions, awaits_ride, counted_rides }
  bytes.try_decode<Rider>(bytes.encode(saved)) else panic("an old rider can be read")
}

fn expect_near(actual: Load, expected: Load) {
  expect (actual.fitness - expected.fitness).abs() < 1e-8
  expect (actual.fatigue - expected.fatigue).abs() < 1e-8
}
