"""Starts the built server, talks to it, and checks its replies."""
import contextlib
import os
import shutil
import socket
import subprocess
import time

PORT = int(os.environ["PORT"])
PLANNERS = ["ann", "bob", "cy", "di"]


@contextlib.contextmanager
def server(keep_data=False):
    """Runs the server on ./test-data, which is emptied first unless it's to be kept, and kills it at the end."""
    if not keep_data:
        shutil.rmtree("test-data", ignore_errors=True)
    tokens = ",".join(f"{name}:token-of-planner-{name}" for name in PLANNERS)
    process = subprocess.Popen(
        [os.environ["PROGRAM"], "--listen", f"127.0.0.1:{PORT}"],
        env={**os.environ, "TOKENS": tokens, "DATA": "test-data"},
        stdout=subprocess.PIPE,
    )
    try:
        with timed("start"):
            assert process.stdout.readline().startswith(b"listening"), "the server didn't start"
        yield process
    finally:
        process.kill()
        process.wait()


@contextlib.contextmanager
def timed(label):
    start = time.monotonic()
    yield
    print(f"{time.monotonic() - start:7.2f} s  {label}", flush=True)


def expect(reply, expected):
    assert reply == expected, f"got {reply!r}, and not {expected!r}"


def expect_start(reply, start):
    assert reply.startswith(start), f"got {reply!r}, which doesn't start with {start!r}"


def load_request(scenario, lines):
    return "\n".join([f"LOAD {scenario}", *lines, "END"])


class Client:
    def __init__(self, planner):
        self.socket = socket.create_connection(("127.0.0.1", PORT), timeout=600)
        self.file = self.socket.makefile("r")
        self.ok(f"LOGIN token-of-planner-{planner}")

    def send(self, request):
        self.socket.sendall(request.encode() + b"\n")

    def receive(self):
        return self.file.readline().rstrip("\n")

    def hang_up(self):
        self.file.close()
        self.socket.close()

    def begin(self, request):
        """Sends a request whose reply will take a while, and lets it reach the server."""
        self.ok(f"STATUS\n{request}")
        time.sleep(0.1)

    def ask(self, request):
        self.send(request)
        return self.receive()

    def ok(self, request):
        reply = self.ask(request)
        assert reply.startswith("OK "), f"{request[:80]!r} gave {reply!r}"
        return reply

    def rows(self, request):
        reply = self.ask(request)
        assert reply.startswith("ROWS "), f"{request!r} gave {reply!r}"
        return [self.receive() for _ in range(int(reply[5:]))]

    def load(self, scenario, lines, batch=10_000):
        for at in range(0, len(lines), batch):
            self.ok(load_request(scenario, lines[at : at + batch]))

    def publish(self, lines):
        """Commits these edits as baseline 1."""
        self.ok("CREATE first")
        self.load("first", lines)
        expect(self.ask("COMMIT first 0"), "OK baseline=1")


def fields(line):
    return dict(word.split("=") for word in line.split() if "=" in word)


def walking(rows):
    """The total of each journey's WALK steps, in the rows of JOURNEY or EXAMPLES."""

    def seconds(text):
        return sum(int(part) * unit for part, unit in zip(text.split(":"), [3600, 60, 1]))

    totals = [0]
    for kind, first, second, *_ in map(str.split, rows):
        if kind == "WALK":
            totals[-1] += seconds(second) - seconds(first)
        elif second.startswith("jobs="):
            totals.append(0)
    return totals
