// The latest workout is open while its ride is awaited. `next` opens it, `record` and `skip` close
// it, and `amend` can do either.
part of rider

// The date of the workout whose ride is awaited.
pub fn Rider.open_workout(self) -> Date? {
  claim (result is not none) == (@awaits_ride and not @prescriptions.is_empty())
  claim if result is some(date) { date == @prescriptions[@prescriptions.size - 1].date }

  if @awaits_ride { @prescriptions.last()?.date } else { none }
}

// Says that a day's workout won't be ridden, so there's no ride to wait for. It may be repeated.
pub fn Rider.skip(edit self, date: Date) fails Refusal {
  claim if fails { identical(self, old self) }
  claim if @awaits_ride != old @awaits_ride { (old self).open_workout() == date }

  // Any day that had a workout can be skipped, and that closes it if it's open.
  claim succeeds == @prescriptions.any(given => given.date == date and given.advice is :workout(_))
  claim if succeeds { @open_workout() != date }
  claim if succeeds {
    @was_skipped == (old @was_skipped or @prescriptions.last()?.date == date)
  }

  if @prescription_on(date)?.advice is not some(:workout(_)) { fail Refusal.missing }
  if @prescriptions.last()?.date == date {
    @awaits_ride = false
    @was_skipped = true
  }
}

fn Rider.can_reopen(self, last: Prescription) -> Bool {
  last.advice is :workout(_) and not @was_skipped and not @has_ride_on(last.date)
}

// Moving a ride onto the open workout's date closes it. Moving or voiding the only ride of the
// latest workout's date opens it, unless it has been skipped. No other amendment does either.
pub spec fn amends_open_workout(before: Rider, after: Rider, number: RideNumber) -> Bool {
  last = before.prescriptions.last() else return after.awaits_ride == before.awaits_ride
  was_on_its_date = before.standing(number)?.date() == last.date
  is_on_its_date = after.standing(number)?.date() == last.date
  after.awaits_ride
    == if before.awaits_ride {
      was_on_its_date or not is_on_its_date
    } else {
      last.advice is :workout(_)
        and not before.was_skipped
        and was_on_its_date
        and not after.has_ride_on(last.date)
    }
}
