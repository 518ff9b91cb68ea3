# Notes

## Open questions about the spec
There are none.

## Rules that must always hold
1. My workout never takes my ratio of fatigue to fitness above my cap.
2. My workout is never shorter than its minimum length, and never empty. If nothing that long fits, I get a rest day, and if something does, I get it.
3. I get at most one prescription for a calendar day, even across a restart.
4. My workout is sized only after all my earlier rides are recorded. Once any of my devices has told the server of a ride, by a count or by a refused upload that raised my count, I get no prescription until that many rides are recorded or the count is corrected.
5. A ride that the server confirmed is never lost, and never counted twice.
6. Only a coach sets my plan and my cap, and no other rider can read or change my records.
7. I never have more than 16 signed-in connections, and I'm never refused for that limit while I have fewer.
8. My load is always my starting load or latest baseline, plus each ride that counts, once, as it now stands. A corrected figure leaves no trace in it beyond rounding, and it's never negative.
9. Only a coach corrects my records. What I first uploaded is never lost, and uploading it again never undoes a correction.
10. My intervals are as long as the cap allows, to the second, unless my plan has a step. A step changes nothing but the length of intervals that had to be shortened anyway, and the stress that follows from it.
11. The team's time zone changes only when a start names another.

Rules 3, 4, 5, 9 and 11 can't cover what a restore or a damaged log loses, which README.md describes.

## Other rules
These are the ones that neither SPEC.md nor README.md gives.

### Workouts
- Any new ride of a workout's date closes it, however small, and even if a baseline replaces it. So does moving a ride onto that date, but not changing only its stress. A workout that's ridden on a later day needs a `SKIP`. The latest prescription, if it's a workout that has never been skipped, opens again once an amendment leaves no ride on its date. Earlier workouts stay closed, and a baseline opens and closes nothing.
- A workout that stops fitting isn't sent again until it fits, and holds up the next day until it's ridden or skipped. Its ` over` goes by the load that `STATUS` shows, which leaves out a ride that's counted but not recorded.
- A day on which no device asks has no prescription, and leaves nothing open.

### Rides and loads
- A ride is waited for only if it's counted or its workout is open. If a counted ride is lost, upload an estimate under its number.
- A starting load stands for rides that won't be uploaded. A ride from before the enrollment is accepted, and adds to it.
- After months without a ride, fitness can be too low for any planned session to fit. The coach then sets a baseline, raises the cap or lowers the minimum, or the rider uploads rides of their own.
- The figures of an amendment that was itself replaced aren't kept, so uploading them is a conflict that counts one more ride.
- A rider's own malformed upload gets `ERR down` in place of `ERR bad` if its number can't be saved. From a rider who isn't enrolled, it gets `ERR bad` and counts nothing.
- A device that's already waiting also waits for an upload that's refused meanwhile, but gets no extra `WAIT` line for it. After a `RECOUNT`, it still waits for the rides that it counted itself. A wrong count is kept again if a device asks with it again, or is refused the same upload again.

### The calendar
- A waiting device notices a new day within a minute of midnight.
- If the clock or the zone is set back before a rider's enrollment, latest ride or latest prescription, that rider's device waits until the date has caught up. `STATUS` meanwhile shows the load on the date of the enrollment or the latest ride, if that's after today. Rides count at their corrected dates, and the day after a baseline takes the place of the enrollment date.
- The default zone of UTC is saved like any other, so a later `--zone` is reported as a change. With no saved zone, nothing is reported.
- The server doesn't start if it can't save a new zone, or if the saved one is damaged and `--zone` isn't given.

### Limits
- A rider's 16 connections are counted by name, whichever tokens they use, and whether or not the rider is enrolled.
- A name has up to 64 bytes, a cap is from 0.01 to 100, and a ride's stress, a starting load or a baseline is a whole number up to 100,000. A session has up to 1,000 repeats at up to 500%, and must last from its own minimum to 24 hours.
- A full team with full histories takes about 3 GB of memory, and more for each ride that's amended.
