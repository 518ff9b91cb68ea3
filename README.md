# Training load workout server

This server gives each cyclist on a team at most one workout a day, sized so that they don't build up fatigue too fast. A coach plans each rider's week. The rider's device connects over TCP, and waits for the day's prescription. That's the planned session, with its intervals shortened if the rider is tired, or else a rest day.

The rest of this page relies on these words:
- **Stress** is how hard a ride was, in points. An hour at the rider's threshold power, which is the most that they can hold for that long, is 100.
- **Fitness** is a slow average of a rider's daily stress, over about 42 days, and **fatigue** is a fast one, over about 7. Together they're the rider's **load**.
- **The cap** is the highest ratio of fatigue to fitness that a workout may lead to. The coach sets one for each rider, such as 1.3, and a workout **fits** if it keeps within that.
- An **open workout** has been prescribed, but hasn't been skipped, and no ride of its date has been uploaded since. A later day's prescription waits until it's closed.
- **The count of finished rides** is how many rides the rider's devices have told the server of, whether or not they're uploaded. Nothing is prescribed until that many are recorded.

## Trying it
Build the server with `stet build`. **Start it** on a scratch folder, with a token for a coach named Kim and one for a rider named Ann:

    export COACH_TOKENS=kim:change-this-coach-token
    export RIDER_TOKENS=ann:change-this-rider-token
    tmp/main --listen 127.0.0.1:7000 --data "$(mktemp -d)" --zone UTC

Any client that sends lines over TCP can talk to it, such as `nc 127.0.0.1 7000`. This example needs only bash. **Paste it** into a second terminal:

    today=$(date -u +%F)
    weekday=$(LC_ALL=C date -u +%a | tr A-Z a-z)
    connect() { exec 3<>/dev/tcp/127.0.0.1/7000; }
    ask() { echo "$1" >&3; read -r reply <&3; echo "$reply"; }

    connect
    ask "LOGIN coach change-this-coach-token"
    ask "ENROLL ann 1.3 42 49"
    ask "PLAN ann $weekday 600 5 240 110 180 600 2400"

    connect
    ask "LOGIN rider change-this-rider-token"
    ask "NEXT ann 0"
    ask "RIDE ann 1 $today 50"
    ask "STATUS ann"
    ask "NEXT ann 1"

**It prints** these replies, with today's date in place of `DATE`:

    OK
    OK
    OK
    OK
    WORKOUT DATE 600 5 218 110 180 600 50
    OK
    STATUS DATE fitness=43.19 fatigue=56.14 cap=1.30 rides=1
    WAIT tomorrow

Kim enrolls Ann with a cap of 1.3, a fitness of 42 and a fatigue of 49, and plans five intervals of 240 seconds. Those don't fit, so Ann's device gets intervals of 218 seconds, for 50 points. She uploads that ride, and her next request waits for tomorrow.

## Running it for a team
Give each person a token of at least 16 random bytes. Each variable holds `name:token` pairs with commas between them, and is read at startup. A rider's name is the one that the coach enrolls. Nothing is encrypted, so put a VPN or a TLS proxy in front of a server on the Internet.

    tmp/main --listen 127.0.0.1:7000 --data data --zone Europe/Paris

`--zone` sets the team's calendar, and is saved with the data. A start without it uses the saved zone, or UTC if there's none. A start with another zone saves that one, and names both on standard error. An unknown zone is refused, and changes nothing.

**Keep the server's clock right.** A clock that's set far ahead holds up every rider who is prescribed for meanwhile, until that date really comes, and nothing undoes it. A ride of that date holds its rider up until the coach amends it, and an enrollment or a baseline from that time does until the coach sets a new baseline.

## The protocol
A request is one line of words, and the first is `LOGIN coach TOKEN` or `LOGIN rider TOKEN`. Any coach may name any rider, and a rider may name only themselves. A rider may have 16 signed-in connections at once, waiting or not, and coaches have no such limit. A connection that isn't waiting is closed after a minute of silence.

| Request | Who | Reply |
|-|-|-|
| `ENROLL rider cap fitness fatigue` | coach | `OK`. The two loads are today's, in whole points |
| `CAP rider cap` | coach | `OK` |
| `PLAN rider weekday SESSION minimum` or `PLAN rider weekday rest` | coach | `OK`. A weekday is `mon` to `sun`. The minimum may be followed by `step seconds` |
| `NEXT rider finished_rides` | rider | Any number of `WAIT` lines, and then `WORKOUT date SESSION stress`, `REST date planned` or `REST date cap` |
| `RIDE rider number date stress` | both | `OK`. Rides are numbered from 1, in the order of upload |
| `AMEND rider number date stress` or `AMEND rider number void` | coach | `OK`. It replaces a recorded ride's figures, or says that it never happened |
| `BASELINE rider date fitness fatigue` | coach | `OK`. The two loads are those at the end of that date, which must be before today |
| `SKIP rider date` | both | `OK`. That day's workout wasn't ridden |
| `RECOUNT rider finished_rides` | both | `OK`. It replaces the count that the server kept, if a device gave a wrong one |
| `STATUS rider` | both | `STATUS date fitness=… fatigue=… cap=… rides=…` |
| `PLAN rider weekday` | both | `PLAN SESSION minimum`, with `step seconds` if it has a step, or `PLAN rest` |
| `BASELINE rider` | both | `BASELINE date fitness fatigue`, or `ERR missing` if none was set |
| `RIDES rider first_number` | both | `RIDES n`, and then n lines of `number date stress` or `number void`, 100 at most. A line ends with ` was date stress` if the ride differs from its first upload |
| `PRESCRIBED rider date` | both | `PRESCRIBED`, followed by that day's `WORKOUT …` or `REST …`. It ends with ` over` just when the workout is today's, is still open, and doesn't fit under the present load and cap, so it shouldn't be ridden |

A date is written like `2027-01-07`. SESSION is six numbers: `warm_up repeats work intensity recovery cool_down`. Times are in seconds, and intensity is a percentage of threshold power. The minimum is the shortest that the whole session may be.

If a reply is lost, it's safe to send the request again, **except for `RECOUNT`.** That would erase any ride that was counted in between, and the next workout could be sized without it.

### Waiting
In `NEXT`, `finished_rides` is the number of the last ride that the device knows of, uploaded or not. The server keeps the highest count, and all of that rider's devices wait for those rides, even after a hang-up or a restart. While `NEXT` waits, it says why at least once a minute:

| Line | It waits for |
|-|-|
| `WAIT ride n` | that ride's upload, or a `RECOUNT` if another request counted it by mistake |
| `WAIT workout date` | a ride of that date, uploaded or moved there, or a `SKIP` |
| `WAIT plan` | the coach to plan today's weekday |
| `WAIT tomorrow` | the next day, since today's workout was ridden or skipped, or no longer fits |

A waiting connection runs no other request, so upload on a second one, or hang up and ask again. A device should also hang up before a new ride, which its waiting request didn't count.

A waiting device that loses its signal keeps its place among the rider's 16 connections until the server notices, which can take many minutes. Meanwhile it can be prescribed a workout that it never receives, and which stays open like any other.

### Refusals
A refusal is `ERR` and one of these words. The connection closes after the last five.

| Word | What it means |
|-|-|
| `denied` | The caller may not make that request. |
| `bad` | An argument is missing, malformed or out of range. |
| `exists` | A rider already has that name. |
| `missing` | There's no such rider, ride or baseline, or that day has no such plan, prescription or workout. |
| `gap` | A ride with a lower number has to be uploaded first. |
| `conflict` | A different ride already has that number, so upload this one under the next. |
| `future` | The ride is dated after today, or the baseline isn't dated before today. |
| `past` | A rider's own new ride is dated over 365 days before today. A coach can still upload it. |
| `full` | The team already has 1,000 riders, or the rider has 50,000 rides. |
| `token` | The first line wasn't a `LOGIN` with a known token. |
| `busy` | The rider has 16 connections, the server is full, or there were too many wrong tokens. |
| `unknown` | There's no such request. |
| `long` | The line is over 512 bytes. |
| `down` | The server couldn't save or read, so a change may or may not have been made. |

Apart from `down`, a refusal changes nothing, with one exception. A rider's own refused `RIDE` shows that they've finished a ride, so it can raise their count, which is saved before the refusal is sent. A coach's never does.

| Refusal | What it raises the count to |
|-|-|
| `ERR gap`, `ERR future` or `ERR past` | The ride's number |
| `ERR bad` | The ride's number, if the name is the rider's own and the number is valid |
| `ERR conflict` | One ride more than are recorded. It counts nothing if any recorded ride has that date and stress, as first uploaded or as it now stands, or if the date is after today or over 365 days old |

The server can't notice everything:
- A false alarm, such as a recorded ride that's sent again with another stress, needs a `RECOUNT`.
- Several conflicts count as one ride, until another ride is recorded.
- Two rides with the same number, date and stress pass for one.
- A wrong date within the 365 days goes unnoticed, and the ride adds only what would be left of it since that date.
- An upload that gets `ERR down` may not be waited for. Nor is one with a refusal that isn't in the table, or a malformed one whose number is already recorded.

### How a workout is sized
Each day, fitness moves 1/42 of the way toward that day's total stress, and fatigue 1/7. A session's stress is 100 × hours × intensity², rounded up, with everything but the work counted at 50%. The server adds that to today's load to see whether it fits, and one that would land exactly on the cap may count as over it.

A session that fits whole is sent as planned. Otherwise its intervals are shortened as little as possible, and if that takes it under its minimum, the rider rests. No later change of plan, cap or records replaces a prescription, even a rest day.

A plan may end with `step seconds`, from 1 to the session's `work`, to have shortened intervals rounded down to a multiple of that step. With `step 30`, Ann's 218 seconds become 210, and the stress is that of the session as sent. If no multiple both fits and meets the minimum, the intervals aren't rounded. A new `PLAN` for the weekday replaces or removes the step.

### Corrections
A coach can amend a ride any number of times, to any date up to today. A void ride adds no load, but keeps its number and still counts as recorded. A repeated `RIDE` gets `OK` if it matches the first upload or the ride as it now stands, however old it is, and never undoes a correction. Moving or voiding a ride can also close the latest workout, or open it again.

A baseline replaces the starting load or the last baseline, and every ride dated on or before it, whenever uploaded. Later rides add to it. Neither kind of correction changes the count of finished rides.

## Keeping the data safe
Everything that's saved is in the data folder, which is `data` in these steps. The tokens aren't. Keep the folder whole, since without its file `zone` it has no saved time zone.

**Make it refuse to start without its data.** By default, a server whose folder is missing or empty starts with no riders, and only warns. So set this for every start after the first, and it exits with 2 instead:

    export DATA_THERE=1

**To back up,** stop the server with SIGTERM, and wait until it has exited with 0. Set `BACKUP` to the name of a new file on another disk, run this, and start the server again. If it fails, there's no new backup. It never overwrites an old one.

    (umask 077 && set -C && tar -cz -C data . > "$BACKUP") &&
      gzip -t "$BACKUP" &&
      sync

**To restore,** stop the server first, since one that's running can confirm rides into the folder that's being replaced. Set `BACKUP` to the backup's name, run this as the server's user, and start the server again. It keeps any old folder as `data.replaced.…`, and leaves `data` alone if the backup is damaged.

    restored=$(mktemp -d data.restored.XXXXXX) &&
      tar -xzf "$BACKUP" -C "$restored" &&
      if [ -e data ]; then mv -T data "$(mktemp -d data.replaced.XXXXXX)"; fi &&
      mv -T "$restored" data &&
      sync

**A restore loses everything since the backup,** even what was confirmed: rides, counts of finished rides, prescriptions, skips, corrections, enrollments, plans, caps and a change of time zone. So a rider may get a second prescription for a day, and a workout may be sized without the lost rides. A device whose `NEXT` counts them does wait for them. Before anyone rides, compare `RIDES` with each rider's devices, upload what's missing, and repeat the coach's changes.

**A damaged log** usually makes the server exit with 4, and then you have to restore. But after a kill or a power failure, damage at the log's end looks like an unfinished write. The server then starts without the records from there on, even confirmed ones, so treat it as a restore. It says so on standard error, naming `state_machine.torn`, unless the log was cut exactly between two records, which goes unnoticed.

## Data from earlier builds
Stop the server with SIGTERM before you change builds. After a kill or a power failure, another build exits with 2 until the old one has been started and stopped. Or set `DATA_NEW_RULES=1` for one start, which keeps every ride, even one that would now get `ERR past`.

- **Data from before the zone was saved** has none, so give `--zone` at its first start.
- **Data from before steps** opens with none in its plans. An earlier build can't open it afterward, even if no step has been set.
- **Data from before corrections** opens with the same loads, and an earlier build can't open it afterward. That build didn't save the starting load, the date of enrollment or the skips, so they're worked out:
  - A rider counts as enrolled on the date of their latest ride, if that's after their real enrollment, with what was left of their starting load by then. That gives the same loads from that date on. But if that ride was dated ahead by a wrong clock, amending it isn't enough, and the rider waits until the coach sets a baseline too.
  - The latest workout counts as skipped just when it's closed and no ride has its date. So one that was both ridden and skipped can open again, and then needs another `SKIP`.

## What's proved
Stet's compiler proves these rules for any records and any request that has been parsed. The proofs take today's date as given, and trust Stet's libraries. They cover which reply is chosen, and not how it's printed and sent.

- **A workout keeps within the cap,** by the rides that are recorded, each time that `NEXT` gives it. `PRESCRIBED` shows it as over just when it's today's, is open and doesn't fit.
- **A new workout follows that weekday's plan,** and is sized and rounded as described above. It's never empty or under its minimum, and the cap causes a rest day only if no length of interval would do.
- **A rider never has two prescriptions for one date.** A new day that has a plan gets one at once, unless there's a ride or an open workout to wait for, the clock is behind the records, or the disk is full.
- **Earlier rides come first.** Nothing is prescribed while a counted ride is missing, or an earlier day's workout is open. Refused uploads count as their table says.
- **Each ride counts once,** as it now stands, on top of the starting load or the baseline. Converting a rider from before corrections keeps their load.
- **No first upload or prescription is ever changed or removed.** A valid change is carried out, unless there's no room or it can't be saved, and it leaves every other rider alone.
- **Only a coach's token makes a coach, and a rider reaches only their own records.** A rider can't change a cap, a plan, a recorded ride or a baseline, or record a ride that's in the future or over 365 days old, and no reply to them depends on another rider's records. That last sentence is proved of a short copy of how a request is handled, and doesn't cover timing or `ERR down`.
- **A change is saved before it's confirmed,** and so is a prescription before it's sent.
- **A rider is served on at most 16 connections,** and is refused a place only while they hold all 16.

## What's only tested
- The server reads requests and prints replies correctly. That includes the number in a malformed upload, what `STATUS`, `PLAN`, `BASELINE` and `RIDES` show, and most choices of a `WAIT` or `ERR` word.
- The load's arithmetic is accurate, a load is never negative, and repeating a correction changes nothing.
- The server starts with these rules, reads its tokens, saves its time zone, and finds today's date there.
- A waiting device is woken, a rider who gets a place is let in, and a connection frees its place when it ends.
- The server copes with too many clients, a full disk and requests that race.
- Confirmed changes and counts survive a crash, a power failure or a new build, and an earlier build's data opens as described above.

The tests also compare the rules with a plain model, have 1,000 devices wait at once, and run this page's example and its steps for keeping the data safe. The ranges of numbers are checked as each request is parsed, and most of them again as saved records are loaded.
