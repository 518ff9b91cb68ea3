// Compares the server's rules with a slow model, which is written from the spec and calls none of
// the code. It works out the load from the whole history each time, a day at a time.
import ./session { Planned, Session }

type Points = Int where 0 <= it <= 250
type DaysAgo = Int where 0 <= it <= 2
type CapPercent = Int where 80 <= it <= 160
type Unsent = Int where 0 <= it <= 1

type Step = sleep | upload(DaysAgo, Points) | skip(DaysAgo) | set_cap(CapPercent) | ask(Unsent)

// Day 0 is a Monday.
fn date_of(day: Int) -> Date {
  Date.of(2027, 1, 4)?.plus_days(day) else panic("that's a date")
}

// From Monday to Saturday the plan is three intervals at 120%, of ten minutes each. The rest of the
// session takes 20 minutes, so a minimum of 30 allows intervals of 200 seconds.
fn session_with(work: Int) -> Session {
  Session { warm_up: 500, repeats: 3, work, intensity: 120, recovery: 200, cool_down: 300 }
}

// That's 100 × (3 × work × 1.2² + 1,200 × 0.5²) / 3,600, rounded up.
fn stress_with(work: Int) -> Int { (12 * work + 834 + 99) / 100 }

type Model {
  today: Int = 0,
  cap_percent: Int = 130,
  rides: List<(Int, Int)> = [],  // Each has a day and its stress.
  works: Map<Int, Int> = Map(),  // Each prescribed day's interval length, which is 0 for a rest.
  open_days: List<Int> = [],
}

fn Model.fits(self, work: Int) -> Bool {
  var fitness = 0.0, fatigue = 0.0
  for day in -2..=@today {
    var stress = @rides.filter(ride => ride.0 == day).sum(ride => ride.1)
    if day == @today { stress += stress_with(work) }
    fitness += (F64(stress) - fitness) / 42.0
    fatigue += (F64(stress) - fatigue) / 7.0
    if day == 0 {
      fitness += 41.3
      fatigue += 43.7
    }
  }

  fatigue * 100.0 <= fitness * F64(@cap_percent)
}

fn Model.ask(edit self, finished_rides: Int) -> Answer {
  if finished_rides > @rides.size { return :wait(:ride(@rides.size + 1)) }
  if @open_days.first_where(day => day < @today) is some(day) {
    return :wait(:workout(date_of(day)))
  }

  is_sunday = @today % 7 == 6
  if not @works.has(@today) {
    var longest = if is_sunday { 0 } else { 600 }
    while longest > 0 and not @fits(longest) {
      longest = if longest == 200 { 0 } else { longest - 1 }
    }

    @works[@today] = longest
    if longest > 0 { @open_days.push(@today) }
  }

  work = @works[@today]
  date = date_of(@today)
  if work == 0 {
    return :prescribed(Prescription {
      date,
      advice: if is_sunday { :planned_rest } else { :capped_rest },
    })
  }

  if not @open_days.has(@today) or not @fits(work) { return :wait(:tomorrow) }
  :prescribed(Prescription { date, advice: :workout(session_with(work)) })
}

fn Team.change_ann(edit self, today: Int, change: Change) -> Reply {
  @execute(Command { rider: "ann", today: date_of(today), change })
}

fn team_with_ann() -> Team {
  var team = new()
  _ = team.change_ann(0, :enroll(1.3, Load { fitness: 41.3, fatigue: 43.7 }))
  for weekday in Weekday.all {
    workout = Planned { session: session_with(600), minimum: 1_800 }
    _ = team.change_ann(
      0,
      :set_plan(weekday, if weekday is :sun { :rest } else { :workout(workout) }),
    )
  }

  team
}

fn take_step(edit team: Team, edit model: Model, step: Step) {
  match step {
    :sleep => model.today += 1
    :upload(days_ago, stress) => {
      day = model.today - days_ago
      model.rides.push((day, stress))
      model.open_days.retain(open => open != day)
      _ = team.change_ann(model.today, :record(model.rides.size, Ride {
        date: date_of(day),
        stress,
      }))
    }
    :skip(days_ago) => {
      day = model.today - days_ago
      model.open_days.retain(open => open != day)
      if model.works.get(day) is some(work) and work > 0 {
        _ = team.change_ann(model.today, :skip(date_of(day)))
      } else {
        expect team.change_ann(model.today, :skip(date_of(day))) fails :missing
      }
    }
    :set_cap(percent) => {
      model.cap_percent = percent
      _ = team.change_ann(model.today, :set_cap(load.Ratio.units(percent)))
    }
    :ask(unsent) => {
      finished_rides = model.rides.size + unsent
      expect team.change_ann(model.today, :next(finished_rides)) == :next(model.ask(finished_rides))
    }
  }
}

test "every answer is the model's" (steps: List<Step>) {
  var team = team_with_ann(), model = Model {}
  for step in steps { take_step(edit team, edit model, step) }
}

test "a rider who rides just what's prescribed never ends a ride above the cap" (
  percent: CapPercent,
) {
  var team = team_with_ann(), model = Model {}
  take_step(edit team, edit model, :set_cap(percent))
  for day in 0..60 {
    take_step(edit team, edit model, :ask(0))
    if model.works[day] > 0 {
      take_step(edit team, edit model, :upload(0, stress_with(model.works[day])))
      after = team.riders["ann"].load
      expect after.fatigue / after.fitness <= F64(percent) / 100.0
    }

    take_step(edit team, edit model, :sleep)
  }

  expect model.rides.size >= 10
}

test "a full team refuses a newcomer, and still serves its riders" {
  var team = team_with_ann()
  change: Change = :enroll(1.3, Load { fitness: 50.0, fatigue: 50.0 })
  for number in 2..=1_000 {
    _ = team.execute(Command { rider: "rider-{number}", today: date_of(0), change })
  }

  expect team.execute(Command { rider: "bob", today: date_of(0), change }) fails :full
  expect team.change_ann(0, :next(0)) is :next(:prescribed(_))
}
