#!/usr/bin/env python3
"""Checks the built server on real sockets and a real disk. PROGRAM and PORT are set by the runner."""
import contextlib
import os
import socket
import subprocess

PORT = int(os.environ["PORT"])


@contextlib.contextmanager
def running_server():
    command = [os.environ["PROGRAM"], "--listen", f"127.0.0.1:{PORT}"]
    server = subprocess.Popen(command, stdout=subprocess.PIPE)
    try:
        assert server.stdout.readline().startswith(b"listening on"), "the server didn't start"
        yield server
    finally:
        server.kill()
        server.wait()


class Client:
    def __init__(self):
        self.socket = socket.create_connection(("127.0.0.1", PORT), timeout=60)
        self.replies = self.socket.makefile()

    def receive(self):
        return self.replies.readline().rstrip("\n")

    def ask(self, request):
        self.socket.sendall(f"{request}\n".encode())
        return self.receive()


def expect(actual, expected):
    assert actual == expected, f"expected {expected!r}, but got {actual!r}"


with running_server():
    expect(Client().ask("ENROLL ann 1.3 50 50"), "OK")

# The first server was killed, so this one starts from its log.
with running_server() as server:
    expect(Client().ask("ENROLL ann 1.3 50 50"), "ERR exists")
    server.terminate()
    expect(server.wait(30), 0)
