// The prover can't look inside `powi`, so what decay does to the numbers is tested here.

type Days = Int where 0 <= it <= 3_650

test "decay matches resting a day at a time, for up to ten years" (
  start_fitness: Stress,
  start_fatigue: Stress,
  days: Days,
) {
  start = Load { fitness: F64(start_fitness), fatigue: F64(start_fatigue) }
  var fitness = start.fitness, fatigue = start.fatigue
  for _ in 0..days {
    fitness -= fitness / 42.0
    fatigue -= fatigue / 7.0
  }

  actual = start.decayed(days)
  expect (actual.fitness - fitness).abs() <= fitness * 1e-11
  expect (actual.fatigue - fatigue).abs() <= fatigue * 1e-11
  expect start.decayed(0) == start
}

// No two dates are further apart than this.
type AnyDays = Int where 0 <= it <= 7_000_000

// A negative load would be under every cap.
test "no amount of rest raises a load, or takes it below zero" (stress: Stress, days: AnyDays) {
  start = Load.of_ride(stress)
  rested = start.decayed(days)
  expect 0.0 <= rested.fitness <= start.fitness and 0.0 <= rested.fatigue <= start.fatigue
}
