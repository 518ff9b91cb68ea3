// A session of intervals, and how it's scaled down to fit under a cap.
must only panic explicitly

import ./load { Cap, Load }

const seconds_per_day = 86_400

// A session's warm-up, recoveries and cool-down are all ridden at this intensity.
const easy_intensity = 50

pub type Seconds = Int where 0 <= it <= seconds_per_day
pub type PositiveSeconds = Int where 1 <= it <= seconds_per_day
pub type Repeats = Int where 1 <= it <= 1_000
pub type Intensity = Int where 1 <= it <= 500  // A percentage of the rider's threshold power.

// A warm-up, then intervals of work with a recovery between each two, and then a cool-down.
pub data Session {
  warm_up: Seconds,
  repeats: Repeats,
  work: PositiveSeconds,
  intensity: Intensity,
  recovery: Seconds,
  cool_down: Seconds,
}

// What a coach asks for. The minimum is for the whole session's length.
pub data Planned {
  session: Session,
  minimum: PositiveSeconds,
  step: PositiveSeconds? = none,  // What shortened intervals should be a multiple of.
}

// A stretch of a session that's ridden at one intensity.
pub spec data Part { seconds: Int, percent: Int }

// The session as it's ridden, which is what the claims on its length and its stress add up.
pub spec fn Session.parts(self) -> [Part] {
  [Part { seconds: @warm_up, percent: 50 }]
    + @intervals(@repeats)
    + [Part { seconds: @cool_down, percent: 50 }]
}

// The first intervals, with the recoveries between them.
spec fn Session.intervals(self, count: Int) -> [Part] {
  work = Part { seconds: @work, percent: @intensity }
  if count <= 1 { return [work] }
  @intervals(count - 1) + [Part { seconds: @recovery, percent: 50 }, work]
}

proof fn intervals_add_up(session: Session, count: Int) {
  require count >= 1

  claim session.intervals(count).sum(part => part.seconds)
    == count * session.work + (count - 1) * session.recovery
  claim session.intervals(count).sum(part => part.seconds * part.percent * part.percent)
    == count * session.work * session.intensity * session.intensity
      + (count - 1) * session.recovery * 2_500

  if count > 1 { intervals_add_up(session, count - 1) }
}

pub fn Session.length(self) -> Int {
  claim result >= 1
  claim result == @parts().sum(part => part.seconds)

  proof intervals_add_up(self, @repeats)

  @easy_seconds() + @repeats * @work
}

fn Session.easy_seconds(self) -> Int { @warm_up + (@repeats - 1) * @recovery + @cool_down }

// Stress is hours times the square of intensity. It's rounded up, so it's never underestimated.
pub fn Session.stress(self) -> Int {
  claim result >= 1

  // **Never underestimated,** and over by less than a point. An hour at 100% is 100 points.
  spec effort = @parts().sum(part => part.seconds * part.percent * part.percent)
  spec hour_at_threshold = 3_600 * 100 * 100
  claim (result - 1) * hour_at_threshold < 100 * effort <= result * hour_at_threshold

  proof intervals_add_up(self, @repeats)
  hard = @repeats * @work * @intensity * @intensity
  easy = @easy_seconds() * easy_intensity * easy_intensity
  (hard + easy).ceil_div(3_600 * 100)
}

pub fn Session.with_work(self, work: PositiveSeconds) -> Session {
  claim result.work == work and Session { ..result, work: @work } == self

  Session { ..self, work }
}

// Returns none unless the session fits in a day and meets its own minimum, and any step fits in one
// of its intervals.
pub fn Planned.checked(
  session: Session,
  minimum: PositiveSeconds,
  step: PositiveSeconds? = none,
) -> Planned? {
  spec is_step_valid = if step is some(seconds) { 1 <= seconds <= session.work } else { true }
  claim (result is not none) == (minimum <= session.length() <= 24 * 3_600 and is_step_valid)
  claim if result is some(planned) {
    planned.session == session and planned.minimum == minimum and planned.step == step
  }

  if step is some(seconds) and seconds > session.work { return none }
  if minimum <= session.length() <= seconds_per_day {
    Planned { session, minimum, step }
  } else {
    none
  }
}

// Shortens the intervals as little as possible, and then rounds them down to a multiple of any
// step, if one would do. Returns none if no session is both long enough and within the cap.
pub fn Planned.sized_for(self, today_load: Load, cap: Cap) -> Session? {
  // Only the intervals' length changes, and it never grows.
  claim if result is some(sized) {
    sized == @session.with_work(sized.work) and sized.work <= @session.work
  }

  // **Safe and worthwhile.** The session is within the cap, and at least the minimum length.
  claim if result is some(sized) {
    today_load.has_room_for(sized.stress(), cap) and sized.length() >= @minimum
  }

  // A session that fits whole is sent as planned.
  spec fits_whole = @would_do(@session.work, today_load, cap)
  claim if fits_whole { result == @session }

  // **Round where it can be.** Otherwise it's the longest multiple of the step that would do.
  claim if not fits_whole and @step is some(step) {
    every work in 1..=@session.work {
      if work % step == 0 and @would_do(work, today_load, cap) {
        result is some(sized) and sized.work % step == 0 and sized.work >= work
      }
    }
  }

  // **No needless rest.** If any scaling would do, the rider gets that one or a longer one, unless
  // it's rounded to a step.
  claim every work in 1..=@session.work {
    if @would_do(work, today_load, cap) {
      result is some(sized)
        and (sized.work >= work or (@step is some(step) and sized.work % step == 0))
    }
  }

  longest = try @longest_multiple(1, @session.work, today_load, cap)
  step = @step else return longest
  if longest == @session { return longest }

  // Rounding up is never a choice, since nothing longer would do.
  @longest_multiple(step, longest.work, today_load, cap) else longest
}

// Whether intervals of this length make a session that's long enough and within the cap.
pub spec fn Planned.would_do(self, work: PositiveSeconds, today_load: Load, cap: Cap) -> Bool {
  scaled = @session.with_work(work)
  scaled.length() >= @minimum and today_load.has_room_for(scaled.stress(), cap)
}

// The longest session that would do, of those whose work is a multiple of `step`, up to `most`.
fn Planned.longest_multiple(
  self,
  step: PositiveSeconds,
  most: PositiveSeconds,
  today_load: Load,
  cap: Cap,
) -> Session? {
  claim if result is some(found) {
    found == @session.with_work(found.work)
      and found.work <= most
      and found.work % step == 0
      and @would_do(found.work, today_load, cap)
  }

  claim every work in 1..=most {
    if work % step == 0 and @would_do(work, today_load, cap) {
      result is some(found) and found.work >= work
    }
  }

  // This isn't a binary search, because a longer ride can also lower a ratio that's above 6.
  for work in reverse 1..most + 1 {
    if work % step != 0 { continue }

    candidate = @session.with_work(work)
    if candidate.length() >= @minimum and today_load.has_room_for(candidate.stress(), cap) {
      return candidate
    }
  }

  none
}

// Compares what a rider gets from a plan that has a step with what they'd get without it.
pub proof fn step_only_rounds_down(
  plan: Planned,
  step: PositiveSeconds,
  today_load: Load,
  cap: Cap,
) {
  spec plain = Planned { ..plan, step: none }.sized_for(today_load, cap)
  spec stepped = Planned { ..plan, step }.sized_for(today_load, cap)

  // It never causes a rest day or prevents one, and never touches a whole session.
  claim (stepped is none) == (plain is none)
  claim if plain == plan.session { stepped == plain }

  // Only the intervals' length can differ, and only to be a multiple of the step.
  claim if plain is some(exact) and stepped is some(sent) {
    sent == exact.with_work(sent.work) and (sent == exact or sent.work % step == 0)
  }

  // They're never made longer, and never shorter than a multiple that would do.
  claim if plain is some(exact) and stepped is some(sent) {
    sent.work <= exact.work and every work in 1..=plan.session.work {
      if work % step == 0 and plan.would_do(work, today_load, cap) { work <= sent.work }
    }
  }
}
