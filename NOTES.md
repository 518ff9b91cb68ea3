# Notes

## Open questions about the spec
- **How does the server know that a ride is missing?** It uses two signs, and waits on either. A device says how many rides its rider has finished, and a prescribed workout stays open until a ride of that date is uploaded or it's reported as skipped. A ride that shows neither sign can't be waited for.
- **Whose calendar day is it?** The team's, in one time zone that the operator chooses.
- **What's the minimum length?** The coach sets one for each planned session, and it counts the whole session.
- **How does a new rider start?** With no fitness, any session has a ratio of 6, so the rider would rest forever. The coach therefore gives a starting fitness and fatigue.
- **What if the cap is lowered, or a late ride arrives, after the day's workout was sent?** The rider gets no second prescription. The first is sent again only while it still fits.

## Rules that must always hold
1. My workout never takes my ratio of fatigue to fitness above my cap.
2. My workout is never shorter than its minimum length, and never empty. If nothing that long fits, I get a rest day, and if something does, I get it.
3. I get at most one prescription for a calendar day, even across a restart.
4. My workout is sized only after all my earlier rides are recorded.
5. A ride that the server confirmed is never lost, and never counted twice.
6. Only a coach sets my plan and my cap, and no other rider can read or change my records.
