// A coach's corrections: amending or voiding a ride, and setting a baseline.
part of rider

// Replaces a recorded ride's figures, or voids it. It may be repeated.
pub fn Rider.amend(edit self, number: RideNumber, amended: Standing, today: Date) fails Refusal {
  claim if fails { identical(self, old self) }
  claim (fails Refusal(:missing)) == (number > old @rides.size)
  claim (fails Refusal(:future))
    == (number <= old @rides.size and amended is :ridden(ride) and ride.date > today)
  claim succeeds or fails Refusal(:missing | :future)

  // That ride now stands as amended, and the others as they did.
  claim @rides == old @rides
  claim if succeeds { @standing(number) == amended }
  claim every other: RideNumber {
    other == number or @amendments.get(other) == (old @amendments).get(other)
  }

  // **No trace.** The load depends only on the start and on how the rides now stand.
  claim if succeeds { @has_load_from(@start.opening()) }

  claim if succeeds { amends_open_workout(old self, self, number) }

  previous = @standing(number) else fail Refusal.missing
  if amended is :ridden(ride) and ride.date > today { fail Refusal.future }

  @amendments[number] = amended
  (@load, @load_date) = load_from(@start, @rides, @amendments)

  last = @prescriptions.last() else return
  if amended.date() == previous.date() { return }
  if amended.date() == last.date {
    @awaits_ride = false
  } else if previous.date() == last.date and @can_reopen(last) {
    @awaits_ride = true
  }
}

// Wholly replaces the starting load or the last baseline, whatever their dates.
pub fn Rider.set_baseline(edit self, baseline: Baseline, today: Date) fails Refusal {
  claim if baseline.date < today { succeeds } else { fails Refusal(:future) }
  claim if fails { identical(self, old self) }
  claim if succeeds {
    identical(@start, :baseline(baseline)) and @has_load_from(@start.opening())
  }

  claim @rides == old @rides

  if baseline.date >= today { fail Refusal.future }

  @start = :baseline(baseline)
  (@load, @load_date) = load_from(@start, @rides, @amendments)
}
