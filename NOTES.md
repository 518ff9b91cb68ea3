# Notes

## Open questions about the spec
There are none.

## Rules that must always hold
1. My workout never takes my ratio of fatigue to fitness above my cap.
2. My workout is never shorter than its minimum length, and never empty. If nothing that long fits, I get a rest day, and if something does, I get it.
3. I get at most one prescription for a calendar day, even across a restart.
4. My workout is sized only after all my earlier rides are recorded. Once any of my devices has told the server of a ride, by a count or by a refused upload that raised my count, I get no prescription until that many rides are recorded or the count is corrected.
5. A ride that the server confirmed is never lost, and never counted twice.
6. Only a coach sets my plan and my cap, and no other rider can read or change my records.
7. I never have more than 16 signed-in connections, and I'm never refused for that limit while I have fewer.
8. My load is always my starting load or latest baseline, plus each ride that counts, once, as it now stands. A corrected figure leaves no trace in it beyond rounding, and it's never negative.
9. Only a coach corrects my records. What I first uploaded is never lost, and uploading it again never undoes a correction.
10. A step changes nothing about my prescription but the length of intervals that had to be shortened anyway, and the stress that follows from it.
11. A plan without a step is never rounded: my intervals are as long as the cap allows, to the second.
12. The team's time zone changes only when a start names another.

Rules 3, 4, 5, 9 and 12 can't cover what a restore or a damaged log loses, which README.md describes.

## Other rules
- Every coach may manage every rider.
- The calendar day is the team's, in one time zone that the operator chooses. The default of UTC is saved like any other, so a later `--zone` is reported as a change. With no saved zone, nothing is reported.
- The server doesn't start if it can't save a new zone, or if the saved one is damaged and `--zone` isn't given.
- The coach sets a minimum length for each planned session, and it counts the whole session.
- A session that would land exactly on the cap may be refused.
- A planned session may have a step, from 1 second to its `work`. It belongs to that weekday's plan, so a new plan replaces or removes it. A session that fits whole is sent as planned, even if its `work` isn't a multiple.
- Shortened intervals are rounded down to a multiple of the step, even when the multiple above is nearer, since that one would break the cap (rule 1) or be longer than planned.
- If no multiple of the step both fits and meets the minimum, the intervals keep the length that they'd have without a step (rules 2 and 10).
- The coach gives a new rider a starting fitness and fatigue, since with no fitness no session would ever fit. That load stands for rides that won't be uploaded. A ride from before the enrollment is accepted, and adds to it.
- A baseline replaces the starting load or the last baseline, and every ride dated on or before it, whenever uploaded. Those rides add nothing, but still open and close workouts.
- The server waits for a missing ride on either of two signs. One is that any of the rider's devices has told of it (rule 4). The other is an open workout, which stays open until a ride of its date is uploaded, a ride is moved onto its date, or it's skipped. A ride that shows neither sign isn't waited for.
- Any ride of a workout's date that's uploaded after it was prescribed closes it, however small. So after a 2-point commute, the workout's own ride is waited for only if a device tells of it.
- Moving a ride onto the open workout's date, from another date or from void, closes it. Changing only a ride's stress doesn't.
- The latest prescription, if it's a workout that has never been skipped, is open again once an amendment moves or voids the last ride of its date. Any ride left on that date keeps it closed, even one from before it was prescribed. Earlier workouts stay closed, and a baseline opens and closes nothing.
- A ride can't be dated after today, and a baseline must be dated before today. A ride over 365 days old has to come from a coach, even if its date is right. If a counted ride is lost, upload an estimate under its number.
- A coach can amend or void a recorded ride any number of times. A void ride has no date and adds no load, but keeps its number and still counts as recorded. Neither an amendment nor a baseline changes the count of finished rides.
- A repeated upload is confirmed if it matches the ride as first uploaded or as it now stands. The figures of an amendment that was itself replaced aren't kept, so uploading them is a conflict that counts one more ride.
- A rider's own malformed upload gets `ERR down` in place of `ERR bad` if its number can't be saved. From a rider who isn't enrolled, it gets `ERR bad` and counts nothing.
- After a `RECOUNT`, a device that's already waiting still waits for the rides that it counted itself. If it asks again with the wrong count, or is refused the same upload again, that's kept again.
- A device that's already waiting also waits for an upload that's refused meanwhile, but gets no extra `WAIT` line for it.
- A workout that's ridden on a later day needs a `SKIP` too.
- A day on which no device asks has no prescription, and leaves nothing open.
- A change of plan or cap, an amendment or a baseline doesn't replace a prescription that was already made, even a rest day.
- A workout that stops fitting, after a lower cap, a late ride or a correction, isn't sent again until it fits, and isn't replaced, shortened or withdrawn. `PRESCRIBED` still shows it, with ` over` on its own day, and it holds up the next day until it's ridden or skipped.
- ` over` goes by the load that `STATUS` shows. That leaves out a ride that's counted but not recorded, and is a later day's load if the clock or the zone was set back behind the rider's records.
- A waiting device notices a new day within a minute of midnight.
- If the clock is set back before a rider's enrollment, latest ride or latest prescription, that rider's device waits until the date has caught up, even if it's a year off. Rides count at their corrected dates, and the day after a baseline takes the place of the enrollment date. Nothing undoes a prescription that was made under a wrong clock.
- After months without a ride, fitness can be too low for any planned session to fit. The coach then sets a baseline, raises the cap or lowers the minimum, or the rider uploads rides of their own.
- A rider's 16 connections are counted by name, whichever tokens they use, and whether or not the rider is enrolled.
- A connection that isn't waiting is closed after a minute of silence.
- There's room for 1,000 riders, with 50,000 rides each, which takes about 3 GB of memory, and more for each ride that's amended. A name has up to 64 bytes, a cap is from 0.01 to 100, and a ride's stress, a starting load or a baseline is a whole number up to 100,000. A session has up to 1,000 repeats at up to 500%, and must last from its own minimum to 24 hours.
