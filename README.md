# Training load workout server

A cyclist's head unit connects over TCP, and waits for the day's workout. The server keeps each rider's rides, tracks fitness and fatigue from them, and shortens the planned intervals until the ratio of fatigue to fitness stays within the cap that the coach set. If no session is long enough, the rider rests.

## Running it
Build it with `stet build`. Give each person a token of at least 16 random bytes. A rider's name is the one that the coach enrolls.

    export COACH_TOKENS=kim:change-this-coach-token
    export RIDER_TOKENS=ann:change-this-rider-token,bob:change-this-other-token
    tmp/main --listen 127.0.0.1:7000 --data data --zone Europe/Paris

`--zone` sets the team's calendar, and is UTC by default. Tokens are read at startup. Nothing is encrypted, so put a VPN or a TLS proxy in front of a server on the Internet. Stop it with SIGTERM before you change builds.

Here a coach enrolls Ann and plans her Thursdays, and on a Thursday her device asks. Her intervals are cut from 240 seconds to 218.

    > LOGIN coach change-this-coach-token
    OK
    > ENROLL ann 1.3 42 49
    OK
    > PLAN ann thu 600 5 240 110 180 600 2400
    OK

    > LOGIN rider change-this-rider-token
    OK
    > NEXT ann 0
    WORKOUT 2027-01-07 600 5 218 110 180 600 50
    > RIDE ann 1 2027-01-07 50
    OK
    > STATUS ann
    STATUS 2027-01-07 fitness=43.19 fatigue=56.14 cap=1.30 rides=1
    > NEXT ann 1
    WAIT tomorrow

## The protocol
A request is one line of words. The first is `LOGIN coach TOKEN` or `LOGIN rider TOKEN`. A rider may name only themselves.

| Request | Who | Reply |
|-|-|-|
| `ENROLL rider cap fitness fatigue` | coach | `OK`. The two loads are today's, in whole points |
| `CAP rider cap` | coach | `OK` |
| `PLAN rider weekday SESSION minimum` or `PLAN rider weekday rest` | coach | `OK`. A weekday is `mon` to `sun` |
| `NEXT rider finished_rides` | rider | Any number of `WAIT` lines, and then `WORKOUT date SESSION stress`, `REST date planned` or `REST date cap` |
| `RIDE rider number date stress` | both | `OK`. Rides are numbered from 1, in the order of upload |
| `SKIP rider date` | both | `OK`. That day's workout wasn't ridden |
| `STATUS rider` | both | `STATUS date fitness=… fatigue=… cap=… rides=…` |
| `PLAN rider weekday` | both | `PLAN SESSION minimum` or `PLAN rest` |
| `RIDES rider first_number` | both | `RIDES n`, and then n lines of `number date stress`, 100 at most |
| `PRESCRIBED rider date` | both | `PRESCRIBED`, followed by that day's `WORKOUT …` or `REST …` |

SESSION is six numbers: `warm_up repeats work intensity recovery cool_down`. Intensity is a percentage of threshold power, and times are in seconds. The minimum is for the whole session.

`finished_rides` is the number of the last ride that the device knows of, uploaded or not. While `NEXT` waits, it says why at least once a minute:

| Line | It waits for |
|-|-|
| `WAIT ride n` | that ride's upload |
| `WAIT workout date` | a ride of that date, or a `SKIP` |
| `WAIT plan` | the coach to plan today's weekday |
| `WAIT tomorrow` | the next day, since today's workout was ridden or skipped, or no longer fits |

A waiting connection runs no other request, so upload on a second one, or hang up and ask again. A device should also hang up before a new ride, which its waiting request didn't count.

A refusal is `ERR word`, and changes nothing. src/refusal.stet explains the words, apart from `long` (a line over 512 bytes) and `down` (the server couldn't save or read, and a change may or may not have been made). The connection closes after `token`, `busy`, `unknown`, `long` and `down`. It's safe to repeat a request whose reply was lost.

## The model
Each day, fitness moves 1/42 of the way toward that day's total stress, and fatigue 1/7. A session's stress is 100 × hours × intensity², rounded up, with everything but the work counted at 50%. It fits if fatigue ÷ fitness, with that stress added to today's load, is at most the cap.

## What's proved
These are about the rules in src/rider.stet and src/session.stet.
- A workout that's given to a device, for the first time or again, keeps the ratio within the cap, by the load that the server has for that day. The comparison is in 64-bit floats.
- A newly sized workout is the planned one with its intervals as long as the cap allows, and is never empty or under its minimum. The cap causes a rest day only if no length of interval would do.
- A rider never has two prescriptions for one date.
- Nothing is prescribed while a ride that the device counted is missing, or an earlier day's workout is open. With nothing outstanding, a new day that has a plan is prescribed without a wait.
- A recorded ride is never changed or removed, and uploading it again changes nothing. Nor does a refused command.
- Only a coach may enroll a rider or set a plan or a cap, a rider may reach only their own records, and a denied request reads and changes nothing.

The rest is only tested. That includes working out the load from the rides, the formulas for a session's stress and length, finding today's date and weekday, signing in, parsing and printing, that each request calls the right rule, waking a device, and that confirmed changes survive a crash or a power failure. The rules are also compared with a plain model, and test/run.py has 1,000 devices wait on the built server at once.
