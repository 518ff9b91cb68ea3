#!/usr/bin/env python3
"""Runs README.md's example as it's shown, apart from the program's path and its port."""
import datetime
import os
import shlex
import signal
import subprocess
import time

from harness import PORT, PROGRAM, expect, readme_block_after


def commands_after(bold_words):
    commands = readme_block_after(bold_words)
    return commands.replace("7000", str(PORT)).replace("tmp/main", shlex.quote(PROGRAM))


def now():
    return datetime.datetime.now(datetime.timezone.utc)


# The example goes by UTC, whose date mustn't change while it runs.
while (now() + datetime.timedelta(seconds=15)).date() != now().date():
    time.sleep(1)
replies = readme_block_after("It prints").replace("DATE", str(now().date()))

server = subprocess.Popen(
    ["bash", "-c", commands_after("Start it")],
    env=os.environ | {"TMPDIR": os.getcwd()},
    stdout=subprocess.PIPE,
    start_new_session=True,  # so that the shell and the server can be ended together
)
try:
    assert server.stdout.readline().startswith(b"listening on"), "the server didn't start"
    client = ["bash", "-c", commands_after("Paste it")]
    expect(subprocess.check_output(client, text=True, timeout=60), replies)
finally:
    os.killpg(server.pid, signal.SIGKILL)
    server.wait()
