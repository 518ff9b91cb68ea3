# Notes

## Open questions about the spec
- **How does the server know that a ride is missing?** It uses two signs, and waits on either. A device says how many rides its rider has finished, which holds for all of that rider's devices, and a prescribed workout stays open until a ride of that date is uploaded or it's reported as skipped. A ride that shows neither sign can't be waited for.
- **Whose calendar day is it?** The team's, in one time zone that the operator chooses.
- **What's the minimum length?** The coach sets one for each planned session, and it counts the whole session.
- **How does a new rider start?** With no fitness, any session has a ratio of 6, so the rider would rest forever. The coach therefore gives a starting fitness and fatigue.
- **What if the cap is lowered, or a late ride arrives, after the day's workout was sent?** The rider gets no second prescription. The first is sent again only while it still fits.

## Rules that must always hold
1. My workout never takes my ratio of fatigue to fitness above my cap.
2. My workout is never shorter than its minimum length, and never empty. If nothing that long fits, I get a rest day, and if something does, I get it.
3. I get at most one prescription for a calendar day, even across a restart.
4. My workout is sized only after all my earlier rides are recorded.
5. A ride that the server confirmed is never lost, and never counted twice.
6. Only a coach sets my plan and my cap, and no other rider can read or change my records.

## Other rules
- Every coach may manage every rider.
- The starting load stands for rides that won't be uploaded. A ride from before the enrollment is accepted, and adds to it.
- A ride can't be dated after today. It can't be corrected or deleted, and neither can a starting load. If a counted ride is lost, upload an estimate under its number.
- After a `RECOUNT`, a device that's already waiting still waits for the rides that it counted itself. If it asks again with the wrong count, that's kept again.
- Only a ride that's uploaded after a workout was prescribed, and has its date, closes it. A workout that's ridden on a later day needs a `SKIP` too.
- A day on which no device asks has no prescription, and leaves nothing open.
- A change of plan or cap doesn't replace a prescription that was already made, even a rest day. A workout that no longer fits stays open until it's ridden or skipped, and `PRESCRIBED` still shows it.
- A waiting device notices a new day within a minute of midnight.
- If the clock is set back before a rider's enrollment, latest ride or latest prescription, that rider's device waits until the date has caught up.
- After months without a ride, fitness can be too low for any planned session to fit. The coach then raises the cap or lowers the minimum, or the rider uploads rides of their own.
- A connection that isn't waiting is closed after a minute of silence.
- There's room for 1,000 riders, with 50,000 rides each. A name has up to 64 bytes, a cap is from 0.01 to 100, and a ride's stress or a starting load is a whole number up to 100,000. A session has up to 1,000 repeats at up to 500%, and must last from its own minimum to 24 hours.
