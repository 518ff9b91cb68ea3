# Reviews

## 2027-01-07, at c725920
**No bug found.**

### What I tried
All of it ran on the built server, apart from the season.
- **Answers.** A model written for this review agreed on 54,000 random requests for 900 riders, over two days and five restarts, and on a simulated season of 150 riding days that crossed a leap day. They mixed steps, caps, late and refused uploads, amendments, baselines, skips and recounts.
- **Edges.** A workout that lands exactly on the cap, a step whose multiples all fall under the minimum, the largest numbers, odd caps, dates and names, a 512-byte line, and an upload cut off before its newline.
- **Callers.** Another rider's name, malformed token lists, 1,200 strangers who never finish signing in, 16 waiting devices that hang up with requests queued, and a device that waits through a real midnight.
- **Saved data.** 20 kills and stops while 20 riders uploaded, data from three earlier builds after a stop and after a kill, a second server on the same folder and through a link, and files that were cut short, changed or removed.
- **The full size.** 1,000 riders with 50,000 rides each peaked at about 3.5 GB. A restart took 5 seconds, a stop 8, and a correction 7 ms.

### For the owner to decide
Each of these keeps to README.md and NOTES.md, but could hurt a rider. The worst is first. Each starts on Thursday 2027-01-07, after `ENROLL ann 1.3 42 49`, with `600 5 240 110 180 600 2400` planned for Thursday and Friday.

1. **Should an upload that gets `ERR conflict` or `ERR bad` be waited for?** One device sends `RIDE ann 1 2027-01-06 10`. Another, which missed that, sends `RIDE ann 1 2027-01-06 200`, gets `ERR conflict`, and asks `NEXT ann 1`. It gets a 41-point workout at once, which takes Ann's real ratio to 1.68. A stress of `200.5` gets `ERR bad`, and another device's `NEXT ann 0` isn't held up either.
2. **Should two devices share one numbering of rides?** If each records a different 10-point ride of the same date as ride 1, both get `OK` and only one counts. Ann gets 41 points, where 33 fit.
3. **Should a small ride close a workout?** After Thursday's 50-point workout is sent, a 2-point commute closes it. On Friday, a device that knows only of the commute gets the whole session, sized without Thursday's workout.
4. **Should a baseline replace a ride that the coach hadn't seen?** After `BASELINE ann 2027-01-06 42 49`, a late `RIDE ann 1 2027-01-06 300` gets a plain `OK` and adds nothing, and Ann gets the whole session.
5. **Should `PRESCRIBED` say that a workout no longer fits?** After the 50-point workout and a late `RIDE ann 1 2027-01-06 200`, `NEXT` withholds it, but `PRESCRIBED` shows it as before.
6. **Should a coach be able to undo a prescription made under a clock that was ahead?** I had one made a day early, and even after a `SKIP`, Ann's device gets `WAIT tomorrow`. The wait is as long as the clock was wrong.
7. **Should there be a limit on how much a step may cut?** With `step 120`, Ann's 218 seconds become 120, and her 50 points become 34. With `step 240`, she gets the 218.
8. **Does the data folder need a backup?** README.md mentions none. A damaged snapshot stops the server from starting. But when I cut the last quarter off the log, the server took it for a torn write, said so on standard error, and started with 74 of 100 confirmed rides.
