// What a device that asks is given: the day's one prescription, or a reason to wait.
part of rider

// Answers a device that has finished this many rides. It records that count, since the rider's
// other devices may not know of those rides, and the prescription if it's new.
pub fn Rider.next(edit self, today: Date, finished_rides: RideCount) -> Answer {
  // The device gets the answer that `preview_next` has claims about, and nothing else is recorded.
  claim result == (old self).preview_next(today, finished_rides)
  claim @counted_rides == max(old @counted_rides, finished_rides)
  claim if result is :prescribed(prescription) and (old self).is_new(prescription) {
    @prescriptions == old @prescriptions + [prescription]
      and @awaits_ride == (prescription.advice is :workout(_))
      and not @was_skipped
  } else {
    differs_only_in_count(old self, self)
  }

  // Whatever is sent is on record, so a day can't have two different ones.
  claim if result is :prescribed(prescription) { @prescriptions.last() == prescription }

  answer = @preview_next(today, finished_rides)
  @raise_count(finished_rides)
  if answer is :prescribed(prescription) and @is_new(prescription) {
    @prescriptions.push(prescription)
    @awaits_ride = prescription.advice is :workout(_)
    @was_skipped = false
  }

  answer
}

pub fn Rider.is_new(self, prescription: Prescription) -> Bool {
  claim result
    == (@prescriptions.is_empty() or @prescriptions[@prescriptions.size - 1] != prescription)

  @prescriptions.last() != prescription
}

// What `next` would answer, without recording anything.
pub fn Rider.preview_next(self, today: Date, finished_rides: RideCount) -> Answer {
  spec has_counted_rides = @rides.size >= finished_rides and @rides.size >= @counted_rides

  // **Every earlier ride first.** None that this device or another has counted is missing, and no
  // earlier day's workout is still open.
  claim if result is :prescribed(prescription) {
    prescription.date == today
      and has_counted_rides
      and (not @awaits_ride or @prescriptions.is_empty() or @prescriptions.last()?.date == today)
  }

  // **Within the cap.** That goes for a workout that's sent again too, by today's load and cap.
  claim if result is :prescribed(Prescription { advice: :workout(sent), .. }) {
    today >= @load_date and @load_on(today).has_room_for(sent.stress(), @cap)
  }

  // A new prescription is what the day's plan calls for.
  claim if result is :prescribed(prescription) and @is_new(prescription) {
    today >= @load_date
      and @plan.get(weekday_of(today)) is some(day_plan)
      and prescription.advice == advise(day_plan, @load_on(today), @cap)
  }

  // When nothing is outstanding, a new day that has a plan gets its prescription without a wait.
  claim if has_counted_rides
      and not @awaits_ride
      and today >= @load_date
      and (@prescriptions.is_empty() or @prescriptions[@prescriptions.size - 1].date < today)
      and @plan.get(weekday_of(today)) is not none {
    result is :prescribed(_)
  }

  // A device that lost its reply gets it again, unless it's a workout that's closed or doesn't fit.
  claim if has_counted_rides
      and today >= @load_date
      and @prescriptions.last() is some(last)
      and last.date == today {
    if last.advice is :workout(sent)
        and not (@awaits_ride and @load_on(today).has_room_for(sent.stress(), @cap)) {
      result is :wait(:tomorrow)
    } else {
      result == :prescribed(last)
    }
  }

  if @rides.size < max(@counted_rides, finished_rides) { return :wait(:ride(@rides.size + 1)) }
  if @open_workout() is some(date) and date < today { return :wait(:workout(date)) }
  if today < @load_date { return :wait(:tomorrow) }  // The clock was set back.

  if @prescriptions.last() is some(last) and last.date >= today {
    return if last.date == today and @can_repeat(last) {
      :prescribed(last)
    } else {
      :wait(:tomorrow)
    }
  }

  day_plan = @plan.get(weekday_of(today)) else return :wait(:plan)
  :prescribed(Prescription { date: today, advice: advise(day_plan, @load_on(today), @cap) })
}

fn advise(day_plan: DayPlan, today_load: Load, cap: Cap) -> Advice {
  claim (result is :planned_rest) == (day_plan is :rest)
  claim if day_plan is :workout(planned) {
    if planned.sized_for(today_load, cap) is some(sized) {
      result == :workout(sized)
    } else {
      result is :capped_rest
    }
  }

  :workout(planned) = day_plan else return :planned_rest
  :workout(planned.sized_for(today_load, cap) else return :capped_rest)
}

fn weekday_of(date: Date) -> Weekday {
  // **Each day's own plan.** January 1, 1970 was a Thursday, and the week has repeated ever since.
  claim date.day_number().floor_mod(7) == match result {
    :thu => 0
    :fri => 1
    :sat => 2
    :sun => 3
    :mon => 4
    :tue => 5
    :wed => 6
  }

  Weekday.all[date.weekday() - 1]
}

// ## A prescription that was already made

pub fn Rider.prescription_on(self, date: Date) -> Prescription? {
  claim if result is some(found) { found.date == date and @prescriptions.has(found) }

  // No date has two prescriptions, since each one for that date is the one that's found.
  claim every given in @prescriptions { given.date != date or result == given }

  @prescriptions.last_where(prescription => prescription.date == date)
}

// A device may have lost its reply, so it can have today's prescription again. But a workout may
// since have been ridden, or been made unsafe by a late ride or a lower cap.
fn Rider.can_repeat(self, prescription: Prescription) -> Bool {
  match prescription.advice {
    :workout(sent) => @awaits_ride and @still_fits(sent, prescription.date)
    :planned_rest | :capped_rest => true
  }
}

// Whether a prescription is today's open workout, and no longer fits.
pub fn Rider.is_over_cap(self, prescription: Prescription, today: Date) -> Bool {
  // A coach isn't warned off a workout that a device would be sent, and is warned off an open one
  // that's being withheld from it.
  claim if @prescriptions.last() == prescription
      and @preview_next(today, 0) == :prescribed(prescription) {
    not result
  }

  claim if @prescriptions.last() == prescription
      and @open_workout() == today
      and today >= @load_date
      and @preview_next(today, 0) is :wait(:tomorrow) {
    result
  }

  prescription.date == today
    and @open_workout() == today
    and prescription.advice is :workout(sent)
    and not @still_fits(sent, today)
}

// Whether a workout that was sent today is within the cap, by the load that a status now shows.
fn Rider.still_fits(self, sent: Session, today: Date) -> Bool {
  @load_on(@load_date_for(today)).has_room_for(sent.stress(), @cap)
}
