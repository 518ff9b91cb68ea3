// Which refused uploads raise a rider's count of finished rides, and so hold up their devices.
import tasks
import time
import server/scenarios { close, day, move_clock, set_disk_fault }
import ../main {
  Ending, ann_status, intervals_plan, lighter_workout, monday_workout, on_monday, on_thursday,
  receive, restart, send, send_all, set_clock, sign_in, stop, thursday_workout,
}

with scenarios

// ## ERR gap and ERR future

test "a ride that was uploaded out of order holds up the rider's other device" {
  on_thursday(:ann_planned, signed_in: ["ann", "ann-trainer"], () => {
    expect send("ann", "RIDE ann 2 2027-01-07 90") == "ERR gap"
    expect send("ann-trainer", "NEXT ann 0") == "WAIT ride 1"

    send_all("ann", ["RIDE ann 1 2027-01-06 80"])
    expect receive("ann-trainer") == "WAIT ride 2"
    send_all("ann", ["RIDE ann 2 2027-01-07 90"])
    expect receive("ann-trainer") == "REST 2027-01-07 cap"
  })
}

test "a ride that was dated tomorrow isn't recorded, but is waited for, even after a kill" {
  on_thursday(:ann_planned, signed_in: ["ann"], () => {
    expect send("ann", "RIDE ann 1 2027-01-08 5") == "ERR future"

    restart(:killed, signed_in: ["ann-trainer", "ann-phone"])
    expect send("ann-trainer", "STATUS ann")
      == "STATUS 2027-01-07 fitness=42.00 fatigue=49.00 cap=1.30 rides=0"
    expect send("ann-trainer", "NEXT ann 0") == "WAIT ride 1"
    send_all("ann-phone", ["RIDE ann 1 2027-01-07 5"])
    expect receive("ann-trainer") == "WORKOUT 2027-01-07 600 5 188 110 180 600 45"
  })
}

test "a coach's refused upload holds nobody up, and nor does one that's denied" {
  on_thursday(:both_planned, signed_in: ["coach", "ann", "bob"], () => {
    expect send("coach", "RIDE ann 12 2027-01-07 90") == "ERR gap"
    expect send("coach", "RIDE ann 1 2027-01-08 90") == "ERR future"
    expect send("bob", "RIDE ann 3 2027-01-07 90") == "ERR denied"
    expect send("coach", "RIDE ann 3 2027-01-07 lots") == "ERR bad"
    expect send("ann", "NEXT ann 0") == thursday_workout
  })
}

test "the highest refused number is waited for, until it's corrected" {
  on_thursday(:ann_planned, signed_in: ["coach", "ann"], () => {
    for number in [5, 2] {
      expect send("ann", "RIDE ann {number} 2027-01-07 0") == "ERR gap"
    }

    for number in [1, 2] { send_all("ann", ["RIDE ann {number} 2027-01-07 0"]) }
    expect send("ann", "NEXT ann 2") == "WAIT ride 3"

    send_all("coach", ["RECOUNT ann 2"])
    expect receive("ann") == thursday_workout
  })
}

test "the largest number that an upload can have is counted, and kept through a restart" {
  on_monday(:ann_planned, signed_in: ["ann"], () => {
    expect send("ann", "RIDE ann 9223372036854775807 2027-01-04 0") == "ERR gap"

    restart(each(Ending.stopped, :power_lost), signed_in: ["ann", "coach"])
    expect send("ann", "NEXT ann 0") == "WAIT ride 1"
    send_all("coach", ["RECOUNT ann 0"])
    expect receive("ann") == monday_workout
  })
}

test "a device that's already waiting also waits for an upload that's refused meanwhile" {
  on_monday(:ann_planned, signed_in: ["ann", "ann-phone"], () => {
    expect send("ann", "NEXT ann 1") == "WAIT ride 1"
    expect send("ann-phone", "RIDE ann 2 2027-01-04 0") == "ERR gap"
    expect receive("ann") == ""

    send_all("ann-phone", ["RIDE ann 1 2027-01-04 0"])
    expect receive("ann") == "WAIT ride 2"
  })
}

// ## ERR past

test "a ride from a device whose clock was reset isn't recorded, but is waited for" {
  on_thursday(:ann_planned, signed_in: ["coach", "ann"], () => {
    expect send("ann", "RIDE ann 1 1970-01-01 200") == "ERR past"
    if each(false, true) { restart(:killed, signed_in: ["coach", "ann"]) }

    expect send("ann", "STATUS ann") == ann_status("2027-01-07", "fitness=42.00 fatigue=49.00", 0)
    expect send("ann", "NEXT ann 0") == "WAIT ride 1"
    send_all("coach", ["RIDE ann 1 2027-01-06 200"])
    expect receive("ann") == "REST 2027-01-07 cap"
    expect send("ann", "RIDE ann 3 1970-01-01 200") == "ERR gap"
  })
}

test "only a coach can date a ride over 365 days back, and the rider can then repeat it" {
  on_thursday(:ann_planned, signed_in: ["coach", "ann"], () => {
    send_all("ann", ["RIDE ann 1 2026-01-07 0"])
    expect send("ann", "RIDE ann 2 2026-01-06 0") == "ERR past"
    for connection in ["coach", "ann"] { send_all(connection, ["RIDE ann 2 2026-01-06 0"]) }
    send_all("coach", ["AMEND ann 1 1970-01-01 0"])
    send_all("ann", ["RIDE ann 1 1970-01-01 0"])
    expect send("ann", "NEXT ann 2") == thursday_workout
  })
}

test "a leap day counts as one of the 365" {
  on_thursday(:empty, signed_in: ["coach", "ann"], () => {
    set_clock("2028-03-02T06:00:00Z")  // That's a Thursday too.
    send_all("coach", ["ENROLL ann 1.3 42 49", "PLAN ann thu {intervals_plan}"])
    expect send("ann", "RIDE ann 1 2027-03-02 0") == "ERR past"
    send_all("ann", ["RIDE ann 1 2027-03-03 0"])
    expect send("ann", "NEXT ann 1") == "WORKOUT 2028-03-02 600 5 218 110 180 600 50"
  })
}

// ## ERR conflict

test "a second ride under a number that's taken is waited for once, even after a kill" {
  on_thursday(:ann_planned, signed_in: ["coach", "ann"], () => {
    send_all("ann", ["RIDE ann 1 2027-01-06 10"])
    for _ in 0..2 {
      expect send("ann", "RIDE ann 1 2027-01-06 200") == "ERR conflict"
    }

    restart(:killed, signed_in: ["ann", "ann-trainer"])
    expect send("ann-trainer", "NEXT ann 1") == "WAIT ride 2"
    send_all("ann", ["RIDE ann 2 2027-01-06 200"])
    expect receive("ann-trainer") == "REST 2027-01-07 cap"

    expect send("ann", "RIDE ann 1 2027-01-06 200") == "ERR conflict"
    expect send("ann", "NEXT ann 2") == "REST 2027-01-07 cap"
  })
}

test "a conflict counts only if it's the rider's own and could be a ride, and until a recount" {
  on_thursday(:ann_planned, signed_in: ["coach", "ann", "ann-phone"], () => {
    send_all("ann", ["RIDE ann 1 2027-01-06 10"])
    expect send("coach", "RIDE ann 1 2027-01-06 12") == "ERR conflict"
    for date in ["1970-01-01", "2027-01-08"] {
      expect send("ann", "RIDE ann 1 {date} 10") == "ERR conflict"
    }

    expect send("ann", "NEXT ann 1") == lighter_workout

    expect send("ann", "RIDE ann 1 2027-01-06 12") == "ERR conflict"
    expect send("ann", "NEXT ann 1") == "WAIT ride 2"
    send_all("ann-phone", ["RECOUNT ann 1"])
    expect receive("ann") == lighter_workout
  })
}

test "a conflict with a void ride's figures counts nothing, nor does a malformed recorded ride" {
  on_thursday(:ann_planned, signed_in: ["coach", "ann"], () => {
    send_all("ann", ["RIDE ann 1 2027-01-06 10", "RIDE ann 2 2027-01-05 20"])
    send_all("coach", ["AMEND ann 2 void"])
    expect send("ann", "RIDE ann 1 2027-01-05 20") == "ERR conflict"
    expect send("ann", "RIDE ann 2 2027-01-05 20.5") == "ERR bad"
    expect send("ann", "NEXT ann 2") == lighter_workout
  })
}

// ## ERR bad

test "a malformed upload holds nobody up if it's someone else's, or has no valid number" {
  on_thursday(:both_planned, signed_in: ["coach", "ann", "bob"], () => {
    for (connection, request) in [
      ("coach", "RIDE ann 1 2027-01-06 200.5"),
      ("bob", "RIDE ann 1 2027-01-06 200.5"),
      ("ann", "RIDE ann x 2027-01-06 200"),
      ("ann", "RIDE ann 0 2027-01-06 200"),
    ] {
      expect send(connection, request) == "ERR bad"
    }

    for name in ["ann", "bob"] { expect send(name, "NEXT {name} 0") == thursday_workout }
  })
}

test "a rider's own malformed upload is waited for, even after a kill" {
  on_thursday(:ann_planned, signed_in: ["coach", "ann"], () => {
    expect send("ann", "RIDE ann 1 2027-01-06 200.5") == "ERR bad"

    restart(:killed, signed_in: ["ann", "ann-trainer"])
    expect send("ann-trainer", "NEXT ann 0") == "WAIT ride 1"
    send_all("ann", ["RIDE ann 1 2027-01-06 200"])
    expect receive("ann-trainer") == "REST 2027-01-07 cap"
  })
}

test "a malformed upload is `bad` from a rider who isn't enrolled, and isn't held against them" {
  on_monday(:ann_enrolled, signed_in: ["coach", "bob"], () => {
    expect send("bob", "RIDE bob 1 2027-01-04 200.5") == "ERR bad"
    send_all("coach", ["ENROLL bob 1.3 42 49"])
    expect send("bob", "NEXT bob 0") == "WAIT plan"
  })
}

test "on a full disk, a malformed upload is still `bad`, unless it has a count to save" {
  on_thursday(:both_planned, signed_in: ["coach", "ann", "bob"], () => {
    set_disk_fault(:full)
    for (connection, reply) in [("coach", "ERR bad"), ("bob", "ERR bad"), ("ann", "ERR down")] {
      expect send(connection, "RIDE ann 1 2027-01-06 200.5") == reply
    }
  })
}

// ## Failures and races

test "whatever fails, an upload that a rider was refused is waited for" {
  on_monday(:ann_planned, signed_in: ["ann"], () => {
    reply = simulate(() => send("ann", "RIDE ann 2 2027-01-04 84"))

    restart(:power_lost, signed_in: ["ann-trainer"])
    answer = send("ann-trainer", "NEXT ann 0")
    expect answer == "WAIT ride 1" or (answer == monday_workout and reply != "ERR gap")
  })
}

test "whatever fails, an upload that was refused as a conflict or as malformed is waited for" {
  on_thursday(:ann_planned, signed_in: ["ann"], () => {
    send_all("ann", ["RIDE ann 1 2027-01-06 10"])
    (request, refusal) =
      each(("RIDE ann 1 2027-01-06 200", "ERR conflict"), ("RIDE ann 2 2027-01-06", "ERR bad"))
    reply = simulate(() => send("ann", request))

    restart(:power_lost, signed_in: ["ann-trainer"])
    answer = send("ann-trainer", "NEXT ann 1")
    expect answer == "WAIT ride 2" or (answer == lighter_workout and reply != refusal)
  })
}

test "when refused uploads race, the rider's highest number is kept, and the coach's isn't" {
  on_monday(:ann_planned, signed_in: ["coach", "ann", "ann-phone"], () => {
    senders = ["ann", "ann-phone", "coach"]
    replies = simulate(
      only: [],
      () => tasks.map_index(3, i => send(senders[i], "RIDE ann {i + 2} 2027-01-04 0")),
    )
    expect replies == ["ERR gap", "ERR gap", "ERR gap"]

    for number in [1, 2] { send_all("coach", ["RIDE ann {number} 2027-01-04 0"]) }

    expect send("ann", "NEXT ann 0") == "WAIT ride 3"
    send_all("coach", ["RIDE ann 3 2027-01-04 0"])
    expect receive("ann") == monday_workout
  })
}

test "when two different rides are uploaded under one number at once, the second is waited for" {
  on_monday(:ann_enrolled, signed_in: ["ann"], () => {
    for i in 0..2 { sign_in("ann-{i}") }
    replies = simulate(
      only: [],
      () => tasks.map_index(2, i => send("ann-{i}", "RIDE ann 1 2027-01-04 {i}")),
    )
    expect replies.sorted() == ["ERR conflict", "OK"]
    expect send("ann", "NEXT ann 1") == "WAIT ride 2"
  })
}

test "conflicts that race count as one ride" {
  on_thursday(:ann_planned, signed_in: ["ann", "ann-phone"], () => {
    send_all("ann", ["RIDE ann 1 2027-01-06 10"])
    senders = ["ann", "ann-phone"]
    replies = simulate(
      only: [],
      () => tasks.map_index(2, i => send(senders[i], "RIDE ann 1 2027-01-05 {i}")),
    )
    expect replies == ["ERR conflict", "ERR conflict"]

    expect send("ann", "NEXT ann 1") == "WAIT ride 2"
    send_all("ann-phone", ["RIDE ann 2 2027-01-05 0"])
    expect receive("ann") == lighter_workout
  })
}

// ## Generated uploads and requests

type FewRides = Int where 0 <= it <= 3

table Age     | days: Int {
  tomorrow    | -1
  today       | 0
  yesterday   | 1
  a_year      | 365
  over_a_year | 366
}

fn days_before(today: time.Date, age: Age) -> time.Date {
  today.plus_days(-age.days) else panic("that's a date")
}

// What follows a ride's number.
table Flaw    | figures: Str {
  no_figures  | ""
  no_stress   | "2027-01-04"
  bad_date    | "2027-02-30 50"
  bad_stress  | "2027-01-04 50.5"
  huge_stress | "2027-01-04 100001"
  extra_word  | "2027-01-04 50 50"
}

type Event =
  | ask(FewRides)
  | ask_and_hang_up(FewRides)
  | upload
  | upload_dated(is_coach: Bool, Age)
  | upload_ahead(is_coach: Bool, skipped: FewRides)  // It's dated far ahead if it skips no ride.
  | upload_as_first(is_coach: Bool, Age, is_harder: Bool)
  | upload_malformed(is_coach: Bool, number: FewRides, Flaw)
  | recount(FewRides)
  | sleep
  | stop
  | lose_power

type Events = List<Event> where it.size <= 8

fn expect_waits(events: List<Event>) {
  on_monday(:ann_enrolled, signed_in: ["coach"], () => {
    for weekday in ["mon", "tue", "wed", "thu", "fri", "sat", "sun"] {
      send_all("coach", ["PLAN ann {weekday} rest"])
    }

    var most_counted = 0, ride_dates = List<time.Date>(), day_of_month = 4
    for index, event in events + [Event.ask(0)] {
      is_from_coach = event is :upload_dated(true, _)
        | :upload_ahead(true, _)
        | :upload_as_first(true, _, _)
        | :upload_malformed(true, _, _)
      device = if is_from_coach { "coach-{index}" } else { "ann-{index}" }
      today = time.Date.of(2027, 1, day_of_month) else panic("that's a date")
      uploaded = ride_dates.size
      sign_in(device)
      match event {
        :ask(count) | :ask_and_hang_up(count) => {
          most_counted = max(most_counted, count)
          expect send(device, "NEXT ann {count}")
            == if uploaded < most_counted {
              "WAIT ride {uploaded + 1}"
            } else {
              "REST {today} planned"
            }

          if event is :ask_and_hang_up(_) { close(device) }
        }
        :upload => {
          ride_dates.push(today)
          send_all(device, ["RIDE ann {uploaded + 1} {today} 50"])
        }
        :upload_dated(is_coach, age) => {
          date = days_before(today, age)
          reply = match age {
            :tomorrow => "ERR future"
            :over_a_year if not is_coach => "ERR past"
            else => "OK"
          }

          expect send(device, "RIDE ann {uploaded + 1} {date} 50") == reply
          if reply == "OK" { ride_dates.push(date) }
          if not is_coach { most_counted = max(most_counted, uploaded + 1) }
        }
        :upload_ahead(is_coach, skipped) => {
          number = uploaded + skipped + 1
          if not is_coach { most_counted = max(most_counted, number) }
          if skipped == 0 {
            expect send(device, "RIDE ann {number} 9999-12-31 50") == "ERR future"
          } else {
            expect send(device, "RIDE ann {number} {today} 50") == "ERR gap"
          }
        }
        :upload_as_first(is_coach, age, is_harder) => {
          if uploaded == 0 {
            ride_dates.push(today)
            send_all(device, ["RIDE ann 1 {today} 50"])
          }

          date = days_before(today, age)
          expect send(device, "RIDE ann 1 {date} {if is_harder { 51 } else { 50 }}")
            == if date == ride_dates[0] and not is_harder { "OK" } else { "ERR conflict" }
          if not is_coach and 0 <= age.days <= 365 and (is_harder or not ride_dates.has(date)) {
            most_counted = max(most_counted, ride_dates.size + 1)
          }
        }
        :upload_malformed(is_coach, number, flaw) => {
          if not is_coach { most_counted = max(most_counted, number) }
          expect send(device, "RIDE ann {number} {flaw.figures}") == "ERR bad"
        }
        :recount(count) => {
          most_counted = count
          send_all(device, ["RECOUNT ann {count}"])
        }
        :sleep => {
          move_clock(day)
          day_of_month += 1
        }
        :stop => restart(:stopped)
        :lose_power => restart(:power_lost)
      }
    }
  })
}

test "a device is answered just when every ride that any device has told of is in" (
  events: Events,
) {
  expect_waits(events)
}

test "an upload of any age, new or not, is confirmed or counted as it should be" {
  (is_coach, age) = (each(false, true), each(Age.all))
  event = each(
    Event.upload_dated(is_coach, age),
    :upload_as_first(is_coach, age, false),
    :upload_as_first(is_coach, age, true),
  )
  expect_waits([event])
}
