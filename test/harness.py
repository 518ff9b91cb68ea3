"""What the scripts in this folder share. It has no #! line, so the runner doesn't take it for one.

The runner starts each script in an empty folder, and sets PROGRAM and PORT.
"""
import contextlib
import datetime
import os
import pathlib
import re
import resource
import socket
import subprocess
import textwrap

PROGRAM = os.environ["PROGRAM"]
PORT = int(os.environ["PORT"])

# It's about noon in this zone, so the date won't change during a test. Its name's sign is reversed.
NOW = datetime.datetime.now(datetime.timezone.utc)
NOON_ZONE = f"Etc/GMT{NOW.hour - 12:+d}"
TODAY = NOW.date()
WEEKDAY = ["mon", "tue", "wed", "thu", "fri", "sat", "sun"][TODAY.weekday()]


def expect(actual, expected):
    assert actual == expected, f"expected {expected!r}, but got {actual!r}"


def readme_block_after(bold_words):
    """Returns the first indented block that follows these bold words in README.md."""
    readme = (pathlib.Path(__file__).resolve().parent.parent / "README.md").read_text()
    found = re.search(rf"\*\*{bold_words}.*?\n((?:\n?    [^\n]*\n)+)", readme, re.DOTALL)
    assert found, f"README.md has no block under {bold_words!r}"
    return textwrap.dedent(found[1]).lstrip("\n")


def token_of(name):
    return f"the-secret-token-of-{name}"


class Server:
    """The built program, for a `with` block. It's killed at the end, unless it has exited.

    `prelude` is shell commands to run first. With `must_start=False`, look at `is_listening`.
    With `keeps_log=True`, `stop` returns what the server wrote on standard error.
    """

    def __init__(
        self, riders, data, zone=None, prelude="", max_files=None, must_start=True, keeps_log=False
    ):
        def limit_files():
            if max_files:
                resource.setrlimit(resource.RLIMIT_NOFILE, (max_files, max_files))

        command = [PROGRAM, "--listen", f"127.0.0.1:{PORT}", "--data", data]
        if zone:
            command += ["--zone", zone]
        tokens = {
            "COACH_TOKENS": f"coach:{token_of('coach')}",
            "RIDER_TOKENS": ",".join(f"{name}:{token_of(name)}" for name in riders),
        }
        self.process = subprocess.Popen(
            ["sh", "-c", f'{prelude}exec "$@"', "sh", *command],
            env=os.environ | tokens,
            stdout=subprocess.PIPE,
            stderr=subprocess.PIPE if keeps_log else None,
            text=True,
            preexec_fn=limit_files,
        )
        self.is_listening = self.process.stdout.readline().startswith("listening on")
        if must_start and not self.is_listening:
            self.kill()
            raise AssertionError("the server didn't start")

    def __enter__(self):
        return self

    def __exit__(self, *_):
        self.kill()

    def kill(self):
        self.process.kill()
        self.process.wait()

    def exit_code(self):
        return self.process.wait(30)

    def stop(self):
        self.process.terminate()
        expect(self.exit_code(), 0)
        return self.process.stderr and self.process.stderr.read()


class Client:
    """A connection that's signed in, as "coach" or as the rider of that name."""

    def __init__(self, name, may_be_refused=False):
        self.socket = socket.create_connection(("127.0.0.1", PORT), timeout=60)
        self.replies = self.socket.makefile()
        role = "coach" if name == "coach" else "rider"
        reply = self.ask(f"LOGIN {role} {token_of(name)}")
        self.is_refused = may_be_refused and reply != "OK"
        if self.is_refused:
            expect((reply, self.replies.read()), ("ERR busy", ""))  # Nothing follows but the close.
        else:
            expect(reply, "OK")

    def send(self, request):
        self.socket.sendall(f"{request}\n".encode())

    def receive(self):
        line = self.replies.readline()
        assert line.endswith("\n"), f"the connection ended after {line!r}"
        return line[:-1]

    def ask(self, request):
        self.send(request)
        return self.receive()

    def hang_up(self):
        """Returns once the server has closed its end too."""
        self.socket.shutdown(socket.SHUT_WR)
        self.replies.read()
        self.close()

    def close(self):
        self.replies.close()
        self.socket.close()


def ask(name, request):
    """Sends one request on a connection of its own, and returns the first line of the reply."""
    with contextlib.closing(Client(name)) as client:
        return client.ask(request)
