// Compares the server's rules with a slow model, which is written from the spec and calls none of
// the code. It works out the load from the whole history each time, a day at a time.
import ./protocol
import ./session { Planned, Session }

type Points = Int where 0 <= it <= 250
type DaysAgo = Int where 0 <= it <= 2
type CapPercent = Int where 80 <= it <= 160
type UnsentRides = Int where 0 <= it <= 1
type RidesAgo = Int where 0 <= it <= 2
type DayOfWeek = Int where 0 <= it <= 6
type Work = Int where 200 <= it <= 900
type Step = Int where 1 <= it <= 900

type Figures = given(DaysAgo, Points) | as_uploaded(RidesAgo) | as_it_stands(RidesAgo)

type Action =
  | sleep
  | upload(DaysAgo, Points)
  | upload_again
  | upload_ahead(is_from_rider: Bool, skipped: UnsentRides)
  | upload_as_first(is_from_rider: Bool, Figures)
  | skip(DaysAgo)
  | set_cap(CapPercent)
  | set_plan(DayOfWeek, Work?, Step?)
  | ask(UnsentRides)
  | recount(UnsentRides)
  | amend(RidesAgo, (DaysAgo, Points)?)
  | upload_as_amended
  | set_baseline(DaysAgo, fitness: Points, fatigue: Points)

// ## The model

// Day 0 is a Monday.
fn date_of(day: Int) -> Date {
  Date.of(2027, 1, 4)?.plus_days(day) else panic("that's a date")
}

// Every session is three intervals at 120%. The rest of it takes 20 minutes, so a minimum of 30
// allows intervals of 200 seconds.
fn session_with(work: Int) -> Session {
  Session { warm_up: 500, repeats: 3, work, intensity: 120, recovery: 200, cool_down: 300 }
}

// That's 100 × (3 × work × 1.2² + 1,200 × 0.5²) / 3,600, rounded up.
fn stress_with(work: Int) -> Int { (12 * work + 834 + 99) / 100 }

// One rider, who knows nothing of the others.
type Model {
  name: Name,
  today: Int = 0,
  cap_percent: Int = 130,
  plan: List<Int> = [600, 600, 600, 600, 600, 600, 0],  // Interval lengths, from Monday. 0 is rest.
  steps: List<Step?> = [none, 30, none, 140, none, 450, none],
  planned_rests: List<Int> = [],
  uploads: List<(Int, Int)> = [],     // Each has a day and its stress.
  rides: List<(Int, Int)?> = [],      // The same rides as they now stand, or none if they're void.
  baseline: (Int, Int, Int)? = none,  // A day, and the fitness and fatigue at its end.
  skipped_days: List<Int> = [],
  works: Map<Int, Int> = Map(),  // Each prescribed day's interval length, which is 0 for a rest.
  open_days: List<Int> = [],
  counts: List<Int> = [],  // Every number of finished rides that's been given and still stands.
}

fn Model.stresses_on(self, day: Int) -> List<Int> {
  @rides.filter_map(ride => if ride is some((on, stress)) and on == day { stress } else { none })
}

// Today's fitness and fatigue, after one more ride.
fn Model.load_after(self, extra_stress: Int) -> (F64, F64) {
  var fitness = 0.0, fatigue = 0.0
  for day in -3..=@today {
    var stress = @stresses_on(day).sum()
    if day == @today { stress += extra_stress }
    fitness += (F64(stress) - fitness) / 42.0
    fatigue += (F64(stress) - fatigue) / 7.0
    if @baseline is some((on, given_fitness, given_fatigue)) {
      if day == on {
        (fitness, fatigue) = (F64(given_fitness), F64(given_fatigue))
      }
    } else if day == 0 {
      fitness += 41.3
      fatigue += 43.7
    }
  }

  (fitness, fatigue)
}

fn Model.fits(self, work: Int) -> Bool {
  (fitness, fatigue) = @load_after(stress_with(work))
  fatigue * 100.0 <= fitness * F64(@cap_percent)
}

// A session that lands exactly on the cap may go either way. A baseline's whole points allow that.
fn Model.may_tie(self) -> Bool {
  if @baseline is none { return false }

  for stress in stress_with(200)..=stress_with(900) {
    (fitness, fatigue) = @load_after(stress)
    if (fatigue * 100.0 - fitness * F64(@cap_percent)).abs() < 1e-9 { return true }
  }

  false
}

// The longest multiple of today's step that makes a session, or else the shortened length.
fn Model.rounded(self, shortened: Int) -> Int {
  step = @steps[@today % 7] else return shortened
  var choices = List<Int>()
  for work in 200..=@plan[@today % 7] {
    if work % step == 0 and @fits(work) { choices.push(work) }
  }

  choices.max() else shortened
}

fn Model.amend(edit self, index: Int, figures: (Int, Int)?) {
  latest = @works.keys().max()
  had_ride = latest is some(day) and not @stresses_on(day).is_empty()
  if figures is some((day, _)) and @rides[index]?.0 != day {
    @open_days.retain(open => open != day)
  }

  @rides[index] = figures

  if latest is some(day) and @works[day] > 0 and not @skipped_days.has(day) {
    if had_ride and @stresses_on(day).is_empty() { @open_days.push_unique(day) }
  }
}

fn Model.ask(edit self, finished_rides: Int) -> Answer {
  @counts.push(finished_rides)
  if @counts.any(count => count > @rides.size) { return :wait(:ride(@rides.size + 1)) }
  if @open_days.first_where(day => day < @today) is some(day) {
    return :wait(:workout(date_of(day)))
  }

  if not @works.has(@today) {
    var longest = @plan[@today % 7]
    if longest == 0 { @planned_rests.push(@today) }
    while longest > 0 and not @fits(longest) {
      longest = if longest == 200 { 0 } else { longest - 1 }
    }

    if 0 < longest < @plan[@today % 7] { longest = @rounded(longest) }
    @works[@today] = longest
    if longest > 0 { @open_days.push(@today) }
  }

  work = @works[@today]
  date = date_of(@today)
  if work == 0 {
    return :prescribed(Prescription {
      date,
      advice: if @planned_rests.has(@today) { :planned_rest } else { :capped_rest },
    })
  }

  if not @open_days.has(@today) or not @fits(work) { return :wait(:tomorrow) }
  :prescribed(Prescription { date, advice: :workout(session_with(work)) })
}

// ## Sending to the team, and reading it back

fn Team.send(edit self, model: Model, change: Change, is_from_rider: Bool = false) -> Reply {
  today = date_of(model.today)
  @execute(Command {
    rider: model.name,
    today,
    change,
    is_from_rider,
    checks_age_and_conflicts: true,
  })
}

fn Team.send_plan(edit self, model: Model, day_of_week: Int) {
  weekdays = [Weekday.mon, :tue, :wed, :thu, :fri, :sat, :sun]
  work = model.plan[day_of_week]
  day_plan: DayPlan = if work == 0 {
    :rest
  } else {
    step = model.steps[day_of_week]
    :workout(Planned { session: session_with(work), minimum: 1_800, step })
  }

  _ = @send(model, :set_plan(weekdays[day_of_week], day_plan))
}

fn Team.send_last_ride(edit self, model: Model) {
  (day, stress) = model.uploads.last() else return
  _ = @send(model, :record(model.rides.size, Ride { date: date_of(day), stress }))
}

fn team_of(models: [Model]) -> Team {
  var team = new()
  for model in models {
    _ = team.send(model, :enroll(1.3, Load { fitness: 41.3, fatigue: 43.7 }))
    for day_of_week in 0..7 { team.send_plan(model, day_of_week) }
  }

  team
}

fn expect_status(team: Team, model: Model) {
  query = Query { rider: model.name, today: date_of(model.today), question: :status }
  :answered(:status(status)) = team.look_up(query) else panic("that rider is enrolled")
  expect status.cap.units == model.cap_percent and status.ride_count == model.rides.size

  (fitness, fatigue) = model.load_after(0)
  expect (status.load.fitness - fitness).abs() < 1e-9
    and (status.load.fatigue - fatigue).abs() < 1e-9
}

// Yesterday's and today's prescriptions are shown as they were made. Only today's can be over.
fn expect_prescribed(team: Team, model: Model) {
  for day in model.today - 1..=model.today {
    work = model.works.get(day) else continue
    date = date_of(day)
    query = Query { rider: model.name, today: date_of(model.today), question: :prescription(date) }
    :answered(reply) = team.look_up(query) else panic("that day has a prescription")
    shown = protocol.format_reply(reply)
    if work == 0 {
      reason = if model.planned_rests.has(day) { "planned" } else { "cap" }
      expect shown == "PRESCRIBED REST {date} {reason}"
    } else if not model.may_tie() {
      is_over = day == model.today and model.open_days.has(day) and not model.fits(work)
      workout = "WORKOUT {date} 500 3 {work} 120 200 300 {stress_with(work)}"
      expect shown == "PRESCRIBED {workout}{if is_over { " over" } else { "" }}"
    }
  }
}

// ## Actions, each of which is done to both the team and the model

fn act(edit team: Team, edit model: Model, action: Action) {
  match action {
    :sleep => model.today += 1
    :upload(days_ago, stress) => upload(edit team, edit model, model.today - days_ago, stress)
    :upload_again => team.send_last_ride(model)
    :upload_as_amended => upload_as_amended(edit team, model)
    :upload_ahead(is_from_rider, skipped) =>
      upload_ahead(edit team, edit model, is_from_rider, skipped)
    :upload_as_first(is_from_rider, figures) =>
      upload_as_first(edit team, edit model, is_from_rider, figures)
    :skip(days_ago) => skip(edit team, edit model, model.today - days_ago)
    :set_cap(percent) => set_cap(edit team, edit model, percent)
    :set_plan(day_of_week, work, step) => set_plan(edit team, edit model, day_of_week, work, step)
    :recount(unsent) => recount(edit team, edit model, unsent)
    :amend(rides_ago, given) => amend(edit team, edit model, rides_ago, given)
    :set_baseline(days_ago, fitness, fatigue) =>
      set_baseline(edit team, edit model, days_ago, fitness, fatigue)
    :ask(unsent) => ask(edit team, edit model, unsent)
  }
}

fn upload(edit team: Team, edit model: Model, day: Int, stress: Points) {
  model.uploads.push((day, stress))
  model.rides.push((day, stress))
  model.open_days.retain(open => open != day)
  team.send_last_ride(model)
}

// Repeats the last ride as it now stands, unless it's void.
fn upload_as_amended(edit team: Team, model: Model) {
  if model.rides.last() is some(some((day, stress))) {
    _ = team.send(model, :record(model.rides.size, Ride { date: date_of(day), stress }))
  }
}

// The upload either skips a ride's number, or is dated tomorrow.
fn upload_ahead(edit team: Team, edit model: Model, is_from_rider: Bool, skipped: UnsentRides) {
  number = model.rides.size + skipped + 1
  if is_from_rider { model.counts.push(number) }
  ride = Ride { date: date_of(model.today + 1 - skipped), stress: 90 }
  expect team.send(model, :record(number, ride), is_from_rider) fails reason
    and reason == if skipped == 0 { Refusal.future } else { Refusal.gap }
}

// The upload has the number 1, which is taken.
fn upload_as_first(edit team: Team, edit model: Model, is_from_rider: Bool, figures: Figures) {
  if model.rides.is_empty() { return }

  sent: (Int, Int) = match figures {
    :given(days_ago, stress) => (model.today - days_ago, stress)
    :as_uploaded(rides_ago) => model.uploads[max(model.rides.size - 1 - rides_ago, 0)]
    :as_it_stands(rides_ago) => model.rides[max(model.rides.size - 1 - rides_ago, 0)] else return
  }

  change: Change = :record(1, Ride { date: date_of(sent.0), stress: sent.1 })
  if model.uploads[0] == sent or model.rides[0] == sent {
    _ = team.send(model, change, is_from_rider)
  } else {
    expect team.send(model, change, is_from_rider) fails :conflict
  }

  if is_from_rider and not model.uploads.has(sent) and not model.rides.has(sent) {
    model.counts.push(model.rides.size + 1)
  }
}

fn skip(edit team: Team, edit model: Model, day: Int) {
  model.open_days.retain(open => open != day)
  if model.works.get(day) is some(work) and work > 0 {
    model.skipped_days.push(day)
    _ = team.send(model, :skip(date_of(day)))
  } else {
    expect team.send(model, :skip(date_of(day))) fails :missing
  }
}

fn set_cap(edit team: Team, edit model: Model, percent: CapPercent) {
  model.cap_percent = percent
  _ = team.send(model, :set_cap(load.Ratio.units(percent)))
}

// With no work, it's a rest day. A step that's too long stands for one of the whole work.
fn set_plan(edit team: Team, edit model: Model, day_of_week: DayOfWeek, work: Work?, step: Step?) {
  model.plan[day_of_week] = work else 0
  model.steps[day_of_week] = step.map(given => min(given, work else given))
  team.send_plan(model, day_of_week)
}

fn recount(edit team: Team, edit model: Model, unsent: UnsentRides) {
  finished_rides = model.rides.size + unsent
  model.counts = [finished_rides]
  _ = team.send(model, :recount(finished_rides))
}

// With no figures, it voids the ride.
fn amend(edit team: Team, edit model: Model, rides_ago: RidesAgo, given: (DaysAgo, Points)?) {
  number = max(model.rides.size - rides_ago, 1)
  figures = given.map(((days_ago, stress)) => (model.today - days_ago, Int(stress)))
  amended: Standing = match figures {
    some((day, stress)) => :ridden(Ride { date: date_of(day), stress })
    none => :void
  }

  if model.rides.is_empty() {
    expect team.send(model, :amend(number, amended)) fails :missing
  } else {
    model.amend(number - 1, figures)
    _ = team.send(model, :amend(number, amended))
  }
}

fn set_baseline(
  edit team: Team,
  edit model: Model,
  days_before_yesterday: DaysAgo,
  fitness: Points,
  fatigue: Points,
) {
  day = model.today - 1 - days_before_yesterday
  model.baseline = (day, fitness, fatigue)
  _ = team.send(model, :set_baseline(Baseline { date: date_of(day), fitness, fatigue }))
}

fn ask(edit team: Team, edit model: Model, unsent: UnsentRides) {
  if model.may_tie() { return }

  finished_rides = model.rides.size + unsent
  expect team.send(model, :next(finished_rides)) == :next(model.ask(finished_rides))
}

// ## Tests

test "every answer is the model's" (actions: List<Action>) {
  var model = Model { name: "ann" }
  var team = team_of([model])
  for action in actions { act(edit team, edit model, action) }
}

type FewActions = List<Action> where it.size <= 6

test "whatever follows a workout, it's shown as over just when the model's is" (
  actions: FewActions,
) {
  var model = Model { name: "ann" }
  var team = team_of([model])
  for action in [Action.ask(0)] + actions {
    act(edit team, edit model, action)
    expect_prescribed(team, model)
  }
}

// Each day, either rider does a few things, and then both catch up and ask. So runs get through
// many prescriptions, where actions alone often stop at the first open workout.
type DayActions = List<(Bool, Action)> where it.size <= 4
type Fortnight = List<DayActions> where it.size <= 14

test "two riders on one team each get their own model's answers and load" (days: Fortnight) {
  var models = [Model { name: "ann" }, Model { name: "bob" }]
  var team = team_of(models)
  for actions in days {
    for (is_bob, action) in actions {
      act(edit team, edit models[if is_bob { 1 } else { 0 }], action)
      for model in models { expect_status(team, model) }
    }

    for edit model in models {
      while model.counts.any(count => count > model.rides.size) {
        act(edit team, edit model, :upload(1, 40))
      }

      if model.open_days.first() is some(day) and day < model.today {
        model.open_days.clear()
        model.skipped_days.push(day)
        _ = team.send(model, :skip(date_of(day)))
      }

      for action in [Action.ask(0), :sleep] { act(edit team, edit model, action) }
    }
  }
}

type UpToADayAgo = Int where 0 <= it <= 1

// These actions crowd around one workout, which actions of every kind seldom close and open again.
type WorkoutAction =
  | ask
  | upload(UpToADayAgo)
  | amend(RidesAgo, UpToADayAgo?)
  | skip(UpToADayAgo)
  | sleep

test "a workout is open just when the model's is" (actions: List<WorkoutAction>) {
  var model = Model { name: "ann" }
  var team = team_of([model])
  for action in [WorkoutAction.ask] + actions {
    act(edit team, edit model, match action {
      :ask => :ask(0)
      :upload(days_ago) => :upload(days_ago, 3)
      :amend(rides_ago, none) => :amend(rides_ago, none)
      :amend(rides_ago, some(days_ago)) => :amend(rides_ago, (days_ago, 5))
      :skip(days_ago) => :skip(days_ago)
      :sleep => :sleep
    })

    expect team.riders["ann"].open_workout() == model.open_days.first().map(day => date_of(day))
  }
}

type TwoRides = List<(DaysAgo, Points)?> where it.size <= 2

test "a conflict is waited for just when the model's is, however the rides were amended" (
  amendments: TwoRides,
  figures: Figures,
) {
  var model = Model { name: "ann" }
  var team = team_of([model])
  for stress in [10, 20, 30] { act(edit team, edit model, :upload(1, stress)) }
  for rides_ago, amended in amendments { act(edit team, edit model, :amend(rides_ago, amended)) }

  for action in [Action.upload_as_first(true, figures), :ask(0)] {
    act(edit team, edit model, action)
  }
}

// The cap decides whether Monday's session is sent whole, shortened or not at all.
test "a shortened workout is rounded as the model's is" (step: Step, percent: CapPercent) {
  var model = Model { name: "ann" }
  var team = team_of([model])
  for action in [Action.set_plan(0, 900, step), :set_cap(percent), :ask(0)] {
    act(edit team, edit model, action)
  }
}

test "a rider who rides just what's prescribed never ends a ride above the cap" (
  percent: CapPercent,
) {
  var model = Model { name: "ann" }
  var team = team_of([model])
  act(edit team, edit model, :set_cap(percent))
  for day in 0..60 {
    act(edit team, edit model, :ask(0))
    if model.works[day] > 0 {
      act(edit team, edit model, :upload(0, stress_with(model.works[day])))
      after = team.riders["ann"].load
      expect after.fatigue / after.fitness <= F64(percent) / 100.0
    }

    act(edit team, edit model, :sleep)
  }

  expect model.rides.size >= 10
}

test "a full team refuses a newcomer, and still serves its riders" {
  ann = Model { name: "ann" }
  var team = team_of([ann])
  change: Change = :enroll(1.3, Load { fitness: 50.0, fatigue: 50.0 })
  for number in 2..=1_000 {
    _ = team.execute(Command { rider: "rider-{number}", today: date_of(0), change })
  }

  expect team.execute(Command { rider: "bob", today: date_of(0), change }) fails :full
  expect team.send(ann, :next(0)) is :next(:prescribed(_))
}
