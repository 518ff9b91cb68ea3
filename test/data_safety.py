#!/usr/bin/env python3
"""Runs README.md's own commands for keeping the data safe, and checks what it says is lost."""
import os
import pathlib
import re
import shutil
import subprocess

from harness import NOON_ZONE, TODAY, WEEKDAY, Server, ask, expect, readme_block_after

DATA = pathlib.Path("data")
WORKOUT = f"WORKOUT {TODAY} 600 5 218 110 180 600 50"


def follow(heading, backup):
    """Returns whether the steps succeeded."""
    steps = ["sh", "-c", readme_block_after(heading)]
    return subprocess.run(steps, env=os.environ | {"BACKUP": backup}).returncode == 0


def server(zone=None, is_first_start=False, must_start=True):
    prelude = "" if is_first_start else readme_block_after("Make it refuse")
    return Server(["ann"], DATA, zone, prelude, must_start=must_start, keeps_log=True)


def expect_refusal(exit_code, zone=None):
    with server(zone, must_start=False) as refused:
        assert not refused.is_listening, "the server started"
        expect(refused.exit_code(), exit_code)


def ride_count():
    return int(ask("coach", "STATUS ann").split("rides=")[1])


def records_file():
    """The engine has two files, and the one that isn't in use is nearly empty."""
    return max(DATA.glob("state_machine.[01]"), key=lambda file: file.stat().st_size)


def make_backup():
    with server(NOON_ZONE, is_first_start=True) as running:
        expect(ask("coach", "ENROLL ann 1.3 42 49"), "OK")
        expect(ask("coach", f"PLAN ann {WEEKDAY} 600 5 240 110 180 600 2400"), "OK")
        expect(ask("coach", "RIDE ann 1 1970-01-01 200"), "OK")
        running.stop()

    assert follow("To back up", "backup.tgz")
    expect(os.stat("backup.tgz").st_mode & 0o077, 0)
    assert not follow("To back up", "backup.tgz"), "a backup was overwritten"


def lose_folder():
    shutil.rmtree(DATA)
    expect_refusal(2)
    DATA.mkdir()  # as when a volume isn't mounted
    expect_refusal(2, zone="UTC")
    expect(list(DATA.iterdir()), [])
    DATA.rmdir()

    assert follow("To restore", "backup.tgz")
    with server() as running:
        expect(ask("ann", "RIDE ann 1 1970-01-01 200"), "OK")
        expect(ask("ann", "NEXT ann 1"), WORKOUT)
        expect(ask("ann", f"RIDE ann 2 {TODAY} 50"), "OK")
        running.stop()


def restore_from_damaged_backup():
    pathlib.Path("cut.tgz").write_bytes(pathlib.Path("backup.tgz").read_bytes()[:-20])
    assert not follow("To restore", "cut.tgz")
    with server(zone="Pacific/Auckland") as running:
        expect(ride_count(), 2)
        running.stop()


def restore_over_later_records():
    assert follow("To restore", "backup.tgz")
    assert list(pathlib.Path().glob("data.replaced.*/state_machine.0")), "the old folder is gone"
    expect((DATA / "zone").read_text(), NOON_ZONE)
    with server() as running:
        expect(ride_count(), 1)
        expect(ask("ann", f"PRESCRIBED ann {TODAY}"), "ERR missing")
        expect(ask("ann", "NEXT ann 2"), "WAIT ride 2")
        running.stop()


def damage_after_clean_stop():
    os.truncate(records_file(), records_file().stat().st_size - 30)
    expect_refusal(4)
    assert follow("To restore", "backup.tgz")


def damage_after_kill():
    with server():
        for number in range(2, 21):
            expect(ask("ann", f"RIDE ann {number} {TODAY} 0"), "OK")
    shutil.copytree(DATA, "killed")
    log_file = records_file()
    log = log_file.read_bytes().rstrip(b"\0")
    last_record = [start.start() for start in re.finditer(rb"\n\d+ \d+ ", log)][-1]

    def replace_log(contents):
        shutil.rmtree(DATA)
        shutil.copytree("killed", DATA)
        log_file.write_bytes(contents)

    middle = len(log) // 2
    replace_log(log[:middle] + bytes([log[middle] ^ 1]) + log[middle + 1 :])
    expect_refusal(4)

    for length, is_reported in [(len(log) - 5, True), (last_record, False)]:
        replace_log(log[:length])
        with server() as running:
            expect(ride_count(), 19)
            expect("state_machine.torn" in running.stop(), is_reported)


# These tell one story, in which each begins with the folder and the backup that the last one left.
make_backup()
lose_folder()
restore_from_damaged_backup()
restore_over_later_records()
damage_after_clean_stop()
damage_after_kill()
