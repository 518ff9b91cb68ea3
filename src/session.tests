// Five times four minutes at 110%, which takes 52 minutes and has a stress of 53.7.
const intervals = Session {
  warm_up: 600,
  repeats: 5,
  work: 240,
  intensity: 110,
  recovery: 180,
  cool_down: 600,
}

const planned = Planned { session: intervals, minimum: 2_400 }

expect intervals.length() == 3_120
expect intervals.stress() == 54

test "an hour at threshold is 100 points" {
  hour = Session {
    warm_up: 0,
    repeats: 1,
    work: 3_600,
    intensity: 100,
    recovery: 999,
    cool_down: 0,
  }

  expect hour.length() == 3_600 and hour.stress() == 100
}

test "the slightest session counts for a point, and a second more than an hour for a whole one" {
  steady = Session { warm_up: 0, repeats: 1, work: 1, intensity: 1, recovery: 0, cool_down: 0 }
  expect steady.stress() == 1
  expect Session { ..steady, work: 3_601, intensity: 100 }.stress() == 101
}

test "a session's length and stress are those of riding it" (session: Session) {
  var easy_seconds = Int(session.warm_up), hard_seconds = 0
  for interval in 0..session.repeats {
    if interval > 0 { easy_seconds += session.recovery }
    hard_seconds += session.work
  }

  easy_seconds += session.cool_down
  expect session.length() == easy_seconds + hard_seconds

  intensity = F64(session.intensity) / 100.0
  points = (F64(easy_seconds) * 0.25 + F64(hard_seconds) * intensity * intensity) / 3_600.0 * 100.0

  // The exact figure is a multiple of 1/360,000, and 1e-6 only allows for this test's rounding.
  expect F64(session.stress()) == (points - 1e-6).ceil()
}

test "a plan has to fit in a day, and meet its own minimum" {
  expect Planned.checked(intervals, 3_120) is not none
  expect Planned.checked(intervals, 3_121) is none
  expect Planned.checked(intervals.with_work(16_896), 1) is not none
  expect Planned.checked(intervals.with_work(16_897), 1) is none
}

test "a fresh rider gets the whole session, a tired one less, and a worn-out one none" {
  expect planned.sized_for(Load { fitness: 50.0, fatigue: 50.0 }, 1.3) == intervals
  expect planned.sized_for(Load { fitness: 50.0, fatigue: 60.0 }, 1.3) == intervals.with_work(182)
  expect planned.sized_for(Load { fitness: 50.0, fatigue: 62.0 }, 1.3) is none
  expect planned.sized_for(Load { fitness: 50.0, fatigue: 90.0 }, 1.3) is none
}

test "a rider with no fitness rests" {
  expect planned.sized_for(Load { fitness: 0.0, fatigue: 0.0 }, 1.5) is none
}

test "a session may reach the cap, and may be exactly the minimum length" {
  steady = Session {
    warm_up: 0,
    repeats: 1,
    work: 3_600,
    intensity: 100,
    recovery: 0,
    cool_down: 0,
  }

  // 42 points take 1,512 seconds, and make the ratio (54 + 6) / (39 + 1).
  today_load = Load { fitness: 39.0, fatigue: 54.0 }
  expect Planned { session: steady, minimum: 1_512 }.sized_for(today_load, 1.5)
    == steady.with_work(1_512)
  expect Planned { session: steady, minimum: 1_513 }.sized_for(today_load, 1.5) is none
}

// ## Steps

// At a cap of 1.3, this leaves room for intervals of 218 seconds.
const tired = Load { fitness: 42.0, fatigue: 49.0 }

test "intervals are rounded down, even when the multiple above is nearer" {
  (step, work) = each((20, 200), (60, 180), (73, 146), (109, 218), (218, 218))
  expect Planned { ..planned, step }.sized_for(tired, 1.3) == intervals.with_work(work)
}

test "intervals aren't rounded to below the minimum, and that's no reason to rest" {
  // Intervals of 210 seconds make a session of 2,970, and those of 218 one of 3,010.
  (minimum, work) = each((2_970, 210), (2_971, 218), (3_010, 218))
  expect Planned { ..planned, minimum, step: 30 }.sized_for(tired, 1.3) == intervals.with_work(work)
  expect Planned { ..planned, minimum: 3_011, step: 30 }.sized_for(tired, 1.3) is none
}

test "intervals that are shorter than the step aren't rounded to nothing" {
  stepped = Planned { ..planned, minimum: 1, step: each(219, 240) }
  expect stepped.sized_for(tired, 1.3) == intervals.with_work(218)
}

test "a whole session isn't rounded, even where a longer one would lower the ratio" {
  stepped = Planned { ..planned, step: 70 }
  expect stepped.sized_for(Load { fitness: 1.0, fatigue: 8.0 }, 7) == intervals
}
