#!/usr/bin/env python3
"""Checks the built server on real sockets and a real disk. PROGRAM and PORT are set by the runner."""
import contextlib
import os
import socket
import subprocess

PORT = int(os.environ["PORT"])
RIDERS = ["ann"]


def token_of(name):
    return f"the-secret-token-of-{name}"


@contextlib.contextmanager
def running_server():
    command = [os.environ["PROGRAM"], "--listen", f"127.0.0.1:{PORT}"]
    tokens = {
        "COACH_TOKENS": f"coach:{token_of('coach')}",
        "RIDER_TOKENS": ",".join(f"{name}:{token_of(name)}" for name in RIDERS),
    }
    server = subprocess.Popen(command, env=os.environ | tokens, stdout=subprocess.PIPE)
    try:
        assert server.stdout.readline().startswith(b"listening on"), "the server didn't start"
        yield server
    finally:
        server.kill()
        server.wait()


class Client:
    def __init__(self, name):
        self.socket = socket.create_connection(("127.0.0.1", PORT), timeout=60)
        self.replies = self.socket.makefile()
        role = "coach" if name == "coach" else "rider"
        expect(self.ask(f"LOGIN {role} {token_of(name)}"), "OK")

    def receive(self):
        return self.replies.readline().rstrip("\n")

    def ask(self, request):
        self.socket.sendall(f"{request}\n".encode())
        return self.receive()


def expect(actual, expected):
    assert actual == expected, f"expected {expected!r}, but got {actual!r}"


with running_server():
    expect(Client("coach").ask("ENROLL ann 1.3 50 50"), "OK")

# The first server was killed, so this one starts from its log.
with running_server() as server:
    expect(Client("coach").ask("ENROLL ann 1.3 50 50"), "ERR exists")
    server.terminate()
    expect(server.wait(30), 0)
