type Correction = amend(Size, (DayNumber, Stress)?) | baseline(DayNumber, Stress, Stress)

fn correct(edit subject: Rider, correction: Correction) {
  match correction {
    :amend(choice, figures) => if not subject.rides.is_empty() {
      amended = if figures is some((number, stress)) { ridden(number, stress) } else { :void }
      subject.amend(choice % subject.rides.size + 1, amended, day(61))
    }
    :baseline(number, fitness, fatigue) =>
      subject.set_baseline(Baseline { date: day(number), fitness, fatigue }, day(61))
  }
}

test "corrections leave the load of a rider who never needed any, and it's never negative" (
  fitness: Stress,
  rides: List<(DayNumber, Stress)>,
  corrections: List<Correction>,
  is_old_data: Bool,
) {
  var fresh = Rider.new(1.3, Load { fitness: F64(fitness), fatigue: 0.0 }, day(10))
  var ann = copy fresh
  for index, (number, stress) in rides {
    ann.record(index + 1, Ride { date: day(number), stress }, day(60))
  }

  if is_old_data { ann = saved_and_upgraded(ann) }
  for correction in corrections {
    correct(edit ann, correction)
    expect ann.load.fitness >= 0.0 and ann.load.fatigue >= 0.0

    once = copy ann
    correct(edit ann, correction)
    expect ann == once
  }

  if ann.start is :baseline(given) { fresh.set_baseline(given, day(61)) }
  for number in 1..=rides.size {
    if ann.standing(number) is some(:ridden(ride)) {
      fresh.record(fresh.rides.size + 1, ride, day(60))
    }
  }

  expect_near(ann.load_on(day(61)), fresh.load_on(day(61)))
  if not is_old_data {
    expect ann.load == fresh.load and ann.load_date == fresh.load_date
  }
}

test "a baseline can have any date in the calendar but its last" {
  var ann = new_rider()
  last_day = Date { year: 9999, month: 12, day: 31 }
  baseline = Baseline { date: last_day, fitness: 42, fatigue: 49 }
  expect ann.set_baseline(baseline, last_day) fails :future

  ann.set_baseline(Baseline { ..baseline, date: last_day.with_day(30) }, last_day)
  expect_near(ann.load_on(last_day), Load { fitness: 41.0, fatigue: 42.0 })
  ann.set_baseline(Baseline { ..baseline, date: Date { year: 0, month: 1, day: 1 } }, monday)
  expect ann.load_on(monday) == Load { fitness: 0.0, fatigue: 0.0 }
}
