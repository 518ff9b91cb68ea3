#!/usr/bin/env python3
"""Checks the built server at its limits, on real sockets and a real disk."""
import datetime
import os
import resource
from concurrent.futures import ThreadPoolExecutor

from harness import NOON_ZONE, TODAY, WEEKDAY, Client, Server, expect

MAX_RIDES = 50_000
RIDES = int(os.environ.get("RIDES", 1_000))  # Each waits for the disk, so slow/ has the full number.
RIDERS = [f"rider-{number}" for number in range(1_000)]  # As many as the server allows.
FEW_FILES = 1_024  # With this many open files, the server has no room for the whole team.
YESTERDAY = TODAY - datetime.timedelta(days=1)

# The longest session that a plan may have. Scaling it down this far is the slowest sizing.
PLAN = "0 1 86400 100 0 0 1800"
WORKOUT = f"WORKOUT {TODAY} 0 1 3312 100 0 0 92"


def server(data, max_files=None):
    return Server(RIDERS, data, NOON_ZONE, max_files=max_files)


# What is sent to a running server.


def fill_team():
    coach = Client("coach")
    for name in RIDERS:
        expect(coach.ask(f"ENROLL {name} 1.3 50 50"), "OK")
        expect(coach.ask(f"PLAN {name} {WEEKDAY} {PLAN}"), "OK")
    expect(coach.ask("ENROLL one-too-many 1.3 50 50"), "ERR full")


def wake_whole_team():
    with ThreadPoolExecutor(50) as pool:
        devices = list(pool.map(Client, RIDERS))
    for name, device in zip(RIDERS, devices):
        expect(device.ask(f"NEXT {name} 1"), "WAIT ride 1")

    # This makes the load 51 and 56, which leaves room for 92 points.
    coach = Client("coach")
    for name in RIDERS:
        expect(coach.ask(f"RIDE {name} 1 {TODAY} 42"), "OK")
    for device in devices:
        expect(device.receive(), WORKOUT)


def fill_history(name):
    coach = Client("coach")  # Only a coach can upload rides that are too old to add any load.
    for number in range(2, RIDES + 1):
        expect(coach.ask(f"RIDE {name} {number} 2000-01-01 100000"), "OK")
    device = Client(name)
    if RIDES == MAX_RIDES:
        expect(device.ask(f"RIDE {name} {RIDES + 1} {TODAY} 1"), "ERR full")


def expect_records(name):
    device = Client(name)
    status = f"STATUS {TODAY} fitness=51.00 fatigue=56.00 cap=1.30 rides={RIDES}"
    expect(device.ask(f"STATUS {name}"), status)
    expect(device.ask(f"NEXT {name} {RIDES}"), WORKOUT)
    expect(device.ask(f"RIDES {name} 2"), "RIDES 100")
    expect([device.receive() for _ in range(100)][-1], "101 2000-01-01 100000")
    expect(device.ask("x" * 513), "ERR long")


def correct_history(name):
    """Each correction goes through all of the rider's rides."""
    coach = Client("coach")
    expect(coach.ask(f"BASELINE {name} 0000-01-01 100000 100000"), "OK")
    for number in range(RIDES - 99, RIDES + 1):
        expect(coach.ask(f"AMEND {name} {number} {TODAY} 100000"), "OK")
        expect(coach.ask(f"AMEND {name} {number} void"), "OK")
    expect(coach.ask(f"AMEND {name} {RIDES + 1} void"), "ERR missing")
    expect(coach.ask(f"BASELINE {name} {YESTERDAY} 42 49"), "OK")


def expect_corrections(name):
    device = Client(name)
    status = f"STATUS {TODAY} fitness=42.00 fatigue=48.00 cap=1.30 rides={RIDES}"
    expect(device.ask(f"STATUS {name}"), status)
    expect(device.ask(f"BASELINE {name}"), f"BASELINE {YESTERDAY} 42 49")
    expect(device.ask(f"RIDES {name} {RIDES - 99}"), "RIDES 100")
    for number in range(RIDES - 99, RIDES + 1):
        expect(device.receive(), f"{number} void was 2000-01-01 100000")


def refuse_uploads(name):
    """A conflict is compared with all of the rider's rides, and with their amendments."""
    device = Client(name)
    for request, refusal in [
        (f"RIDE {name} 2 {YESTERDAY} 7", "ERR conflict"),
        (f"RIDE {name} {RIDES + 1} 1970-01-01 7", "ERR past"),
        (f"RIDE {name} {RIDES + 1} {YESTERDAY} ".ljust(512, "7"), "ERR bad"),
    ]:
        expect(device.ask(request), refusal)
        waiting = Client(name)
        expect(waiting.ask(f"NEXT {name} 0"), f"WAIT ride {RIDES + 1}")
        expect(device.ask(f"RECOUNT {name} {RIDES}"), "OK")
        expect(waiting.receive(), "WAIT tomorrow")  # The corrections closed today's workout.
        waiting.hang_up()


def reopen_over_cap(name):
    coach = Client("coach")
    expect(coach.ask(f"CAP {name} 1.2"), "OK")
    expect(coach.ask(f"PRESCRIBED {name} {TODAY}"), f"PRESCRIBED {WORKOUT}")
    expect(coach.ask(f"AMEND {name} 1 void"), "OK")
    expect(coach.ask(f"PRESCRIBED {name} {TODAY}"), f"PRESCRIBED {WORKOUT} over")


def round_longest_session(name, step, work):
    """This starting load leaves room for 3,312 seconds."""
    coach = Client("coach")
    expect(coach.ask(f"ENROLL {name} 1.3 51 56"), "OK")
    expect(coach.ask(f"PLAN {name} {WEEKDAY} {PLAN} step {step}"), "OK")
    expect(coach.ask(f"PLAN {name} {WEEKDAY}"), f"PLAN {PLAN} step {step}")
    expect(Client(name).ask(f"NEXT {name} 0"), f"WORKOUT {TODAY} 0 1 {work} 100 0 0 92")


def flood_as_one_rider(name, other):
    """The rider tries for more connections than the server has files, and never closes one."""
    devices = [Client(name) for _ in range(16)]
    for device in devices:
        expect(device.ask(f"NEXT {name} 2"), "WAIT ride 2")
    for _ in range(FEW_FILES):
        devices.append(Client(name, may_be_refused=True))
    expect(sum(not device.is_refused for device in devices), 16)

    expect(Client(other).ask(f"NEXT {other} 1"), WORKOUT)
    expect(Client("coach").ask(f"RIDE {name} 2 2000-01-01 0"), "OK")
    for device in devices[:16]:
        expect(device.receive(), WORKOUT)


def fill_server():
    devices = []
    for name in RIDERS:
        device = Client(name, may_be_refused=True)
        if device.is_refused:
            break
        assert device.ask(f"NEXT {name} {MAX_RIDES + 1}").startswith("WAIT ride ")
        devices.append(device)
    assert FEW_FILES // 2 < len(devices) < len(RIDERS), f"{len(devices)} devices got in"
    assert Client("coach", may_be_refused=True).is_refused

    devices.pop().hang_up()
    Client(RIDERS[-1])


# The checks, each of which starts its own servers, and says what it needs in the data folder.


def check_rounding(data):
    """Starts from nothing."""
    with server(data):
        round_longest_session(RIDERS[0], step=1, work=3_312)
        round_longest_session(RIDERS[1], step=300, work=3_300)
        round_longest_session(RIDERS[2], step=86_400, work=3_312)


def check_after_restarts(data, check, name):
    """Follows a kill, so the first server starts from its log, and the second from a snapshot."""
    for _ in range(2):
        with server(data) as running:
            check(name)
            running.stop()


def check_full_team(data, veteran):
    """Starts from nothing. Leaves every rider with one ride and today's WORKOUT, which is open.

    The veteran has RIDES rides instead, of which only the first adds any load.
    """
    with server(data):
        fill_team()
        wake_whole_team()
        fill_history(veteran)
    check_after_restarts(data, expect_records, veteran)


def check_corrected_history(data, veteran):
    """Needs check_full_team's veteran, and changes no other rider.

    The corrections void the last 100 rides, set a baseline, and close today's workout by moving a
    ride onto its date. The checks that follow all rely on that.
    """
    with server(data):
        correct_history(veteran)
    check_after_restarts(data, expect_corrections, veteran)

    with server(data):
        refuse_uploads(veteran)
        reopen_over_cap(veteran)


def check_crowding(data, flooder, bystander):
    """Needs check_full_team's riders, with these two as it left them.

    It leaves most of the team waiting for rides that they'll never have, so it has to come last.
    """
    with server(data, max_files=FEW_FILES):
        flood_as_one_rider(flooder, bystander)
    with server(data, max_files=FEW_FILES):
        fill_server()


def main():
    # This script has a connection open for every rider at once.
    _, most_files = resource.getrlimit(resource.RLIMIT_NOFILE)
    resource.setrlimit(resource.RLIMIT_NOFILE, (most_files, most_files))

    check_rounding("rounding")

    # A full team is slow to make, so these share one data folder, and run in this order.
    veteran, flooder, bystander = RIDERS[:3]
    check_full_team("team", veteran)
    check_corrected_history("team", veteran)
    check_crowding("team", flooder, bystander)


main()
