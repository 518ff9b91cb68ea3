# Training load workout server

A cyclist's head unit connects over TCP, and waits for the day's workout. The server keeps each rider's rides, tracks fitness and fatigue from them, and shortens the planned intervals until the ratio of fatigue to fitness stays within the cap that the coach set. If no session is long enough, the rider rests.

## Running it
Build it with `stet build`. Give each person a token of at least 16 random bytes. A rider's name is the one that the coach enrolls.

    export COACH_TOKENS=kim:change-this-coach-token
    export RIDER_TOKENS=ann:change-this-rider-token,bob:change-this-other-token
    tmp/main --listen 127.0.0.1:7000 --data data --zone Europe/Paris

`--zone` sets the team's calendar, and is saved with the data before any request is served. A start without it uses the saved zone, or UTC if there's none. A start with another zone uses and saves that one, and names both on standard error. An unknown zone is refused, and changes nothing. **Data from before the zone was saved** has none, so give `--zone` at its first start.

Tokens are read at startup. Nothing is encrypted, so put a VPN or a TLS proxy in front of a server on the Internet.

**Keep the server's clock right.** A clock that's set far ahead holds up every rider who is prescribed for meanwhile, until that date really comes, and nothing undoes it. It also holds up a rider who uploads a ride of that date, until the coach amends it, and one who is enrolled or given a baseline meanwhile, until the coach sets a baseline under the right clock.

Here a coach enrolls Ann and plans her Thursdays, and on a Thursday her device asks. Her intervals are cut from 240 seconds to 218.

    > LOGIN coach change-this-coach-token
    OK
    > ENROLL ann 1.3 42 49
    OK
    > PLAN ann thu 600 5 240 110 180 600 2400
    OK

    > LOGIN rider change-this-rider-token
    OK
    > NEXT ann 0
    WORKOUT 2027-01-07 600 5 218 110 180 600 50
    > RIDE ann 1 2027-01-07 50
    OK
    > STATUS ann
    STATUS 2027-01-07 fitness=43.19 fatigue=56.14 cap=1.30 rides=1
    > NEXT ann 1
    WAIT tomorrow

## Keeping the data safe
Everything that's saved is in the data folder, which is `data` in these steps. The tokens aren't. Keep the folder whole, since without its file `zone` it has no saved time zone.

**Make it refuse to start without its data.** By default, a server whose folder is missing or empty starts with no riders, and only warns. So set this for every start after the first, and it exits with 2 instead:

    export DATA_THERE=1

**To back up,** stop the server with SIGTERM, and wait until it has exited with 0. Set `BACKUP` to the name of a new file on another disk, run this, and start the server again. If it fails, there's no new backup. It never overwrites an old one.

    (umask 077 && set -C && tar -cz -C data . > "$BACKUP") &&
      gzip -t "$BACKUP" &&
      sync

**To restore,** stop the server first, since one that's running can confirm rides into the folder that's being replaced. Set `BACKUP` to the backup's name, run this as the server's user, and start the server again. It keeps any old folder as `data.replaced.…`, and leaves `data` alone if the backup is damaged.

    restored=$(mktemp -d data.restored.XXXXXX) &&
      tar -xzf "$BACKUP" -C "$restored" &&
      if [ -e data ]; then mv -T data "$(mktemp -d data.replaced.XXXXXX)"; fi &&
      mv -T "$restored" data &&
      sync

**A restore loses everything since the backup,** even what was confirmed: rides, counts of finished rides, prescriptions, skips, corrections, enrollments, plans, caps and a change of time zone. So a rider may get a second prescription for a day, and a workout may be sized without the lost rides. A device whose `NEXT` counts them does wait for them. Before anyone rides, compare `RIDES` with each rider's devices, upload what's missing, and repeat the coach's changes.

**A damaged log** usually makes the server exit with 4, and then you have to restore. But after a kill or a power failure, damage at the log's end looks like an unfinished write. The server then starts without the records from there on, even confirmed ones, so treat it as a restore. It says so on standard error, naming `state_machine.torn`, unless the log was cut exactly between two records, which goes unnoticed.

**Before you change builds,** stop the server with SIGTERM. After a kill or a power failure, another build exits with 2 until the old one has been started and stopped. Or set `DATA_NEW_RULES=1` for one start, which keeps every ride, even one that would now get `ERR past`.

## The protocol
A request is one line of words. The first is `LOGIN coach TOKEN` or `LOGIN rider TOKEN`. A rider may name only themselves.

A rider may have 16 signed-in connections at once, waiting or not, and a further `LOGIN` gets `ERR busy`. A place is free again once the server has seen its connection end. Coaches have no such limit.

| Request | Who | Reply |
|-|-|-|
| `ENROLL rider cap fitness fatigue` | coach | `OK`. The two loads are today's, in whole points |
| `CAP rider cap` | coach | `OK` |
| `PLAN rider weekday SESSION minimum` or `PLAN rider weekday rest` | coach | `OK`. A weekday is `mon` to `sun`. The minimum may be followed by `step seconds` |
| `NEXT rider finished_rides` | rider | Any number of `WAIT` lines, and then `WORKOUT date SESSION stress`, `REST date planned` or `REST date cap` |
| `RIDE rider number date stress` | both | `OK`. Rides are numbered from 1, in the order of upload |
| `AMEND rider number date stress` or `AMEND rider number void` | coach | `OK`. It replaces a recorded ride's figures, or says that it never happened |
| `BASELINE rider date fitness fatigue` | coach | `OK`. The two loads are those at the end of that date, which must be before today |
| `SKIP rider date` | both | `OK`. That day's workout wasn't ridden |
| `RECOUNT rider finished_rides` | both | `OK`. It replaces the count that the server kept, if a device gave a wrong one |
| `STATUS rider` | both | `STATUS date fitness=… fatigue=… cap=… rides=…` |
| `PLAN rider weekday` | both | `PLAN SESSION minimum`, with `step seconds` if it has a step, or `PLAN rest` |
| `BASELINE rider` | both | `BASELINE date fitness fatigue`, or `ERR missing` if none was set |
| `RIDES rider first_number` | both | `RIDES n`, and then n lines of `number date stress` or `number void`, 100 at most. A line ends with ` was date stress` if the ride differs from its first upload |
| `PRESCRIBED rider date` | both | `PRESCRIBED`, followed by that day's `WORKOUT …` or `REST …`. It ends with ` over` just when the workout is today's, is still open, and doesn't fit under the present load and cap, so it shouldn't be ridden |

SESSION is six numbers: `warm_up repeats work intensity recovery cool_down`. Intensity is a percentage of threshold power, and times are in seconds. The minimum is for the whole session.

`finished_rides` is the number of the last ride that the device knows of, uploaded or not. The server keeps the highest count, and all of that rider's devices wait for those rides, even after a hang-up or a restart. A refused upload can raise that count too, as the next section says. While `NEXT` waits, it says why at least once a minute:

| Line | It waits for |
|-|-|
| `WAIT ride n` | that ride's upload, or a `RECOUNT` if another request counted it by mistake |
| `WAIT workout date` | a ride of that date, uploaded or moved there, or a `SKIP` |
| `WAIT plan` | the coach to plan today's weekday |
| `WAIT tomorrow` | the next day, since today's workout was ridden or skipped, or no longer fits |

A waiting connection runs no other request, so upload on a second one, or hang up and ask again. A device should also hang up before a new ride, which its waiting request didn't count.

A refusal is `ERR word`, and changes nothing but that count. src/refusal.stet explains the words, apart from `long` (a line over 512 bytes) and `down` (the server couldn't save or read, and a change may or may not have been made). The connection closes after `token`, `busy`, `unknown`, `long` and `down`. It's safe to repeat a request whose reply was lost.

## Refused uploads
A rider's own refused `RIDE` can raise their count of finished rides, which is saved before the refusal is sent. A coach's never does.

| Refusal | What it counts |
|-|-|
| `ERR gap`, `ERR future` or `ERR past` | The ride's number |
| `ERR bad` | The ride's number, if the name is the rider's own and the number is valid |
| `ERR conflict` | One ride more than are recorded. It counts nothing if any recorded ride has that date and stress, as first uploaded or as it now stands, or if the date is after today or over 365 days old |

A rider's own new ride gets `ERR past` if it's dated more than 365 days before today, as after a device's clock is reset. A coach may upload or amend with any earlier date, and repeating a recorded ride gets `OK` however old it is.

After a conflict, upload the ride under the next number. The server can't notice everything:
- A false alarm, such as a recorded ride that's sent again with another stress, needs a `RECOUNT`.
- Several conflicts count as one ride, until another ride is recorded.
- Two rides with the same number, date and stress pass for one.
- A wrong date within the 365 days goes unnoticed, and the ride adds only what would be left of it since that date.
- An upload that gets `ERR down` may not be waited for. Nor is one with a refusal that isn't in the table, or a malformed one whose number is already recorded.

## Round lengths
A plan that ends with `step seconds` has its shortened intervals rounded down to a multiple of that step, which is from 1 to the session's `work`. With `PLAN ann thu 600 5 240 110 180 600 2400 step 30`, Ann's 218 seconds become 210, and the stress is that of the session as sent. They're never rounded up, since a longer interval wouldn't fit under the cap.

If every multiple that fits would leave the session under its minimum, or none fits, the intervals are as long as they'd be without a step. A session that fits whole is sent as planned. A new `PLAN` for the weekday replaces or removes the step, but doesn't change a prescription that was already made.

**Data from before steps** opens with none in its plans. An earlier build can't open it afterward, even if no step has been set.

## Corrections
A ride can be amended any number of times. A void ride adds no load, but keeps its number and still counts as recorded. A repeated `RIDE` gets `OK` if it matches the first upload or the ride as it now stands, and never undoes a correction.

A baseline replaces the starting load or the last baseline, and every ride dated on or before it, whenever uploaded. Later rides add to it.

Neither changes a prescription or the count of finished rides. Moving a ride onto the open workout's date closes that workout. Moving or voiding the last ride of the latest prescription's date opens it again, if it's a workout that has never been skipped.

**Data from before corrections** opens with the same loads, and an earlier build can't open it afterward. That build didn't save the starting load, the date of enrollment or the skips, so:
- A rider counts as enrolled on the date of their latest ride, if that's after their real enrollment, with what was left of their starting load by then. That gives the same loads from that date on. But if that ride was dated ahead by a wrong clock, amending it isn't enough, and the rider waits until the coach sets a baseline too.
- The latest workout counts as skipped just when it's closed and no ride has its date. So one that was both ridden and skipped can open again, and then needs another `SKIP`.

## The model
Each day, fitness moves 1/42 of the way toward that day's total stress, and fatigue 1/7. A session's stress is 100 × hours × intensity², rounded up, with everything but the work counted at 50%. It fits if fatigue ÷ fitness, with that stress added to today's load, is at most the cap.

## What's proved
The proofs hold for every state of the records and every parsed request, and take today's date as given. They assume Stet's libraries. They cover which reply is chosen, and not how it's printed and sent.

**Workouts** (src/session.stet and src/rider.stet)
- A workout that `NEXT` gives to a device, for the first time or again, keeps the ratio within the cap, by the rider's load for that day. The comparison is in 64-bit floats, so a session that would land exactly on the cap may count as over it.
- `PRESCRIBED` shows a prescription as it was made. It's marked as over just when it's today's workout, is still open, and doesn't fit under the cap by the recorded rides.
- A session's length is the sum of its parts. Its stress is never underestimated, and is over by less than a point.
- A newly sized workout is the one planned for that date's weekday, and is never empty or under its minimum. It's whole if that fits, and without a step its intervals are as long as the cap allows. The cap causes a rest day only if no length of interval would do.
- With a step, shortened intervals are rounded down to the nearest multiple of it that fits and meets the minimum. If there's none, they aren't rounded. A step changes nothing else about the session, and never causes or prevents a rest day.
- A rider never has two prescriptions for one date.
- Nothing is prescribed while a ride that any of the rider's devices has told of is missing. A device tells of one by the count in its `NEXT`, or by an upload that's refused as in the table above, and only a `RECOUNT` takes that back. Finding the number in a malformed upload is only tested, and the ratio counts only the rides that are recorded.
- Nothing is prescribed while an earlier day's workout is open. It's open until it's skipped, or any ride of its date is uploaded or moved there. It opens again just when it's the latest prescription, hasn't been skipped, and an amendment moves or voids the last ride of its date.
- With nothing to wait for, a new day that has a plan is prescribed at once. A device that asks again that day gets the same prescription, unless it's a workout that's closed or no longer fits. But the device waits if the clock is behind the rider's records, and gets `ERR down` if the disk is full.

**Records** (src/load.stet, src/rider.stet and src/team.stet)
- A rider's load is their starting load or latest baseline, plus each ride exactly once as it now stands, leaving out those that are void or that the baseline replaces. Each is decayed by powers of 41/42 and 6/7 for the days since. Nothing else changes it, so a corrected figure leaves no trace. The proof follows the float operations, so their accuracy is only tested, against a day-by-day average, and so is that a load is never negative.
- Converting a rider from before corrections keeps their load and their other records exactly. Reading any earlier build's files is only tested, and so is working out that rider's skip and starting load. A later amendment works their load out afresh from that starting load.
- A first upload or a prescription is never changed or removed. Uploading a ride again changes nothing, even after an amendment. Nor does a refused command, apart from telling of a missing ride, as above.
- A command for one rider leaves every other rider as they were. A cap changes only by `CAP`, a weekday's plan only by a `PLAN` for that weekday, a recorded ride only by an `AMEND` of that ride, and the starting load or baseline only by `BASELINE`. Neither correction changes the count of finished rides.
- Nothing that a rider sends records a ride that's dated after today, or more than 365 days before.
- The rules accept every valid command, up to 1,000 riders and 50,000 rides each, and it does what it says. The server can still refuse one that it can't save.

**Who may do what** (src/access.stet, src/talk.stet, src/main.stet and src/promises.stet)
- A caller is a coach only by a coach's token, and otherwise is the rider who owns the token. Comparing tokens is left to Stet's library.
- A coach may do anything but `NEXT`, and their refused uploads count nothing. A rider may do anything with their own records but enroll, amend, or set a cap, a plan or a baseline, and nothing with anyone else's.
- Every request is checked before it reaches the records. A denied one reads and changes nothing, and always gets the same refusal, which is `bad` for a malformed upload. An allowed one reaches only the rider that it names.
- Nothing that a rider sends changes a cap, a plan, a recorded ride, a starting load or a baseline, even their own, and no reply or refusal from the rules depends on another rider's records. That's proved of a short copy of how a request is handled, which leaves out saving and waiting. It doesn't cover timing, or `ERR down` when the team has filled the disk or the memory.
- A change is confirmed, a prescription is sent, and a device is first told to wait, only after that request has been saved and carried out. Each confirmed change, apart from a `NEXT`, is then announced to the rider's waiting devices.

**Connections** (src/places.stet and src/talk.stet)
- A rider has 16 places, and is served only on a connection that holds one of them. A place is refused only to a rider who holds all 16, and a coach needs none.
- When the listener reports that the server is full, the client is sent `ERR busy`, once.

## What's only tested
- That a rider who gets a place is let in, and that each way for a connection to end frees its own place.
- Parsing requests and printing replies, and what `STATUS`, `PLAN`, `BASELINE` and `RIDES` show.
- Reading the tokens at startup, and finding today's date in the team's time zone.
- That the team's time zone is saved before any request is served, and changes only when a start names another.
- That an announcement, or a new day, wakes a waiting device, and which reason a `WAIT` or an `ERR` gives, apart from the refusals of a well-formed upload for an enrolled rider.
- That repeating a correction changes nothing, and that an earlier build's snapshot opens, with no steps in its plans.
- That the server is started with these rules, and that confirmed changes and the counts of refused uploads survive a crash, a power failure or a new build.
- The steps for keeping the data safe, which test/data_safety.py reads from this file and runs, and what a restore or a damaged log loses.
- Requests that race, a full disk, and the limits on a connection.
- That a full server closes a new client, and has room again after a hang-up.

Two riders are also compared with a plain model, and test/run.py has 1,000 devices wait on the built server at once. It also floods that server as one rider, and fills it with many.

The ranges of a request's numbers are checked at run time, as it's parsed. Saved records are checked as they're loaded, for one prescription a day, for amendments only of recorded rides, and for those ranges, apart from a load, a session's whole length, and whether a step is longer than its `work`.
