# Reviews
Gaps 1, 5, 8, 10, 15 and 16 have since been settled, as README.md describes. It gives 2 and 11 as limits.

## 2027-01-07, at c725920
**No bug found.**

### What I tried
All of it ran on the built server, apart from the season.
- **Answers.** A model written for this review agreed on 54,000 random requests for 900 riders, over two days and five restarts, and on a simulated season of 150 riding days that crossed a leap day. They mixed steps, caps, late and refused uploads, amendments, baselines, skips and recounts.
- **Edges.** A workout that lands exactly on the cap, a step whose multiples all fall under the minimum, the largest numbers, odd caps, dates and names, a 512-byte line, and an upload cut off before its newline.
- **Callers.** Another rider's name, malformed token lists, 1,200 strangers who never finish signing in, 16 waiting devices that hang up with requests queued, and a device that waits through a real midnight.
- **Saved data.** 20 kills and stops while 20 riders uploaded, data from three earlier builds after a stop and after a kill, a second server on the same folder and through a link, and files that were cut short, changed or removed.
- **The full size.** 1,000 riders with 50,000 rides each peaked at about 3.5 GB. A restart took 5 seconds, a stop 8, and a correction 7 ms.

### For the owner to decide
Each of these keeps to README.md and NOTES.md, but could hurt a rider. The worst is first. Each starts on Thursday 2027-01-07, after `ENROLL ann 1.3 42 49`, with `600 5 240 110 180 600 2400` planned for Thursday and Friday.

1. **Should an upload that gets `ERR conflict` or `ERR bad` be waited for?** One device sends `RIDE ann 1 2027-01-06 10`. Another, which missed that, sends `RIDE ann 1 2027-01-06 200`, gets `ERR conflict`, and asks `NEXT ann 1`. It gets a 41-point workout at once, which takes Ann's real ratio to 1.68. A stress of `200.5` gets `ERR bad`, and another device's `NEXT ann 0` isn't held up either.
2. **Should two devices share one numbering of rides?** If each records a different 10-point ride of the same date as ride 1, both get `OK` and only one counts. Ann gets 41 points, where 33 fit.
3. **Should a small ride close a workout?** After Thursday's 50-point workout is sent, a 2-point commute closes it. On Friday, a device that knows only of the commute gets the whole session, sized without Thursday's workout.
4. **Should a baseline replace a ride that the coach hadn't seen?** After `BASELINE ann 2027-01-06 42 49`, a late `RIDE ann 1 2027-01-06 300` gets a plain `OK` and adds nothing, and Ann gets the whole session.
5. **Should `PRESCRIBED` say that a workout no longer fits?** After the 50-point workout and a late `RIDE ann 1 2027-01-06 200`, `NEXT` withholds it, but `PRESCRIBED` shows it as before.
6. **Should a coach be able to undo a prescription made under a clock that was ahead?** I had one made a day early, and even after a `SKIP`, Ann's device gets `WAIT tomorrow`. The wait is as long as the clock was wrong.
7. **Should there be a limit on how much a step may cut?** With `step 120`, Ann's 218 seconds become 120, and her 50 points become 34. With `step 240`, she gets the 218.
8. **Does the data folder need a backup?** README.md mentions none. A damaged snapshot stops the server from starting. But when I cut the last quarter off the log, the server took it for a torn write, said so on standard error, and started with 74 of 100 confirmed rides.

## 2027-01-07, at 41d6411
**No bug found.** This review looked where the one above didn't.

### What I tried
All of it ran on the built server, apart from the time zones.
- **Connections that die without a hang-up,** made by a client socket that drops every packet. Also idle and half-sent requests, a request queued behind a three-minute wait, and 300 uploaders who reset at once, each of whom still woke the waiting device.
- **Other clients.** CRLF, tabs, a blank line, a half-close, HTTP, a proxy's header, accented names, and 5,000 requests sent ahead. While one rider flooded 12 connections, reading the replies or not, another's requests took 2 ms at most, and the server stayed under 7 MB.
- **The calendar.** At a real midnight, 2,940 devices waited and 60 kept asking, and each rider got one new workout. A stop with those devices waiting took a second. The library call that finds today's date agreed with Python's at every midnight of three years, in all 598 zones, given the same zone data.
- **The disk.** Writes that fail and then work again, by a limit on file size. A data folder that was removed, moved, replaced or emptied while in use, and one inside another. 150 copies made while 40 riders uploaded all opened, with every ride confirmed before the copy.
- **Builds.** 200 riders were carried through five builds in turn, and read the same after each upgrade. An earlier build either read the later data correctly, or refused it and left it usable.

I didn't try running out of memory.

### For the owner to decide
These go on from the list above, and start in the same way. The worst is first.

9. **Should a repeated `RECOUNT` erase a ride that was told of in between?** README.md says that any request whose reply was lost is safe to repeat, which is true of this one only if no ride was counted meanwhile. One device sends `RECOUNT ann 0`. Another, with a 200-point ride from Wednesday, sends `NEXT ann 1` and hangs up. The first repeats its `RECOUNT`, and its `NEXT ann 0` gets the 50-point workout, which takes Ann's real ratio to 1.69.
10. **Should a ride with an impossible date be accepted?** A head unit whose clock was reset uploads Wednesday's ride as `RIDE ann 1 1970-01-01 200`. It gets a plain `OK`, adds nothing, and settles the count. Unless Wednesday had a workout that's still open, `NEXT ann 1` gets 50 points, for the same 1.69.
11. **Should an upload that gets `ERR down` be waited for?** With the disk full, `RIDE ann 1 2027-01-06 200` and `NEXT ann 1` both get it. Once there's room, another device's `NEXT ann 0` gets 50 points, again for 1.69. README.md names only `conflict` and `bad` as uploads that aren't waited for.
12. **Should a dead connection be prescribed for?** After Thursday's workout is uploaded, a device waits at `WAIT tomorrow`, and loses its signal three minutes before midnight. The server makes Friday's 54-point workout for it anyway. Ann then uploads a 30-point ride from Thursday evening, and gets only `WAIT tomorrow`, so Friday has a workout that she never saw and has to `SKIP`. A rider whose device had hung up got 35 points. Dead waiting connections also kept their places for about 17 minutes, so with 16 of them Ann got `ERR busy` for that long.
13. **Should a coach be able to replace a workout that came from a typo?** A device is at `WAIT plan` when the coach sends `600 5 24 410 180 600 1800` for Thursday. It gets 5 × 15 seconds at 410% at once, and still does after the plan is mended.
14. **Should intervals have a minimum of their own?** With that Thursday's usual session and a minimum of 1800, the easy parts alone are long enough. After `RIDE ann 1 2027-01-06 39`, Ann gets 5 × 21 seconds in place of 5 × 240, and not a rest day.
15. **Should README.md say how to guard the data folder?** With a wrong or missing folder, the server starts with no riders, and warns only on standard error. `DATA_THERE=1` makes it refuse, but README.md doesn't mention it. If the folder is swapped for a copy while the server runs, uploads are still confirmed for a moment before `ERR down` begins. I lost 10 confirmed rides that way.
16. **Should the time zone be saved with the data?** A restart with another `--zone`, or without it, gives no warning. After one from UTC to Pacific/Kiritimati, Ann got Friday's workout seconds after Thursday's.
