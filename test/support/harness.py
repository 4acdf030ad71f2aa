"""Starts the built server, talks to it, and makes up networks of any size."""
import contextlib
import os
import socket
import subprocess
import time

PORT = int(os.environ["PORT"])
PLANNERS = ["ann", "bob", "cy", "di"]


@contextlib.contextmanager
def server():
    """Runs the server on ./data, and kills it at the end if it's still running."""
    tokens = ",".join(f"{name}:token-of-planner-{name}" for name in PLANNERS)
    process = subprocess.Popen(
        [os.environ["PROGRAM"], "--listen", f"127.0.0.1:{PORT}"],
        env={**os.environ, "TOKENS": tokens, "DATA": "data"},
        stdout=subprocess.PIPE,
    )
    try:
        with timed("start"):
            assert process.stdout.readline().startswith(b"listening"), "the server didn't start"
        yield process
    finally:
        process.kill()
        process.wait()


@contextlib.contextmanager
def timed(label):
    start = time.monotonic()
    yield
    print(f"{time.monotonic() - start:7.2f} s  {label}", flush=True)


def ticks(process):
    """The processor time of the thread that makes the writes."""
    with open(f"/proc/{process.pid}/task/{process.pid}/stat") as stat:
        return int(stat.read().rpartition(")")[2].split()[11])


def computed(process):
    """The processor time of all the server's threads, in seconds.

    The kernel's time is left out, since freed memory goes back to it about two seconds later.
    """
    with open(f"/proc/{process.pid}/stat") as stat:
        return int(stat.read().rpartition(")")[2].split()[11]) / os.sysconf("SC_CLK_TCK")


def assert_idle(process):
    """Checks that the server computes next to nothing for half a second."""
    before = computed(process)
    time.sleep(0.5)
    assert computed(process) - before < 0.1, "the server is still working"


class Client:
    def __init__(self, planner):
        self.socket = socket.create_connection(("127.0.0.1", PORT), timeout=600)
        self.file = self.socket.makefile("r")
        self.ok(f"LOGIN token-of-planner-{planner}")

    def send(self, request):
        self.socket.sendall(request.encode() + b"\n")

    def receive(self):
        return self.file.readline().rstrip("\n")

    def hang_up(self):
        self.file.close()
        self.socket.close()

    def begin(self, request):
        """Sends a request whose reply will take a while, and lets it reach the server."""
        self.ok(f"STATUS\n{request}")
        time.sleep(0.1)

    def ask(self, request):
        self.send(request)
        return self.receive()

    def ok(self, request):
        reply = self.ask(request)
        assert reply.startswith("OK "), f"{request[:80]!r} gave {reply!r}"
        return reply

    def rows(self, request):
        reply = self.ask(request)
        assert reply.startswith("ROWS "), f"{request!r} gave {reply!r}"
        return [self.receive() for _ in range(int(reply[5:]))]

    def load(self, scenario, lines, batch=10_000):
        for at in range(0, len(lines), batch):
            self.ok("\n".join([f"LOAD {scenario}", *lines[at : at + batch], "END"]))


def clock(seconds):
    return f"{seconds // 3600:02}:{seconds // 60 % 60:02}:{seconds % 60:02}"


def fields(line):
    return dict(word.split("=") for word in line.split() if "=" in word)


def walking(rows):
    """The total of each journey's WALK steps, in the rows of JOURNEY or EXAMPLES."""

    def seconds(text):
        return sum(int(part) * unit for part, unit in zip(text.split(":"), [3600, 60, 1]))

    totals = [0]
    for kind, first, second, *_ in map(str.split, rows):
        if kind == "WALK":
            totals[-1] += seconds(second) - seconds(first)
        elif second.startswith("jobs="):
            totals.append(0)
    return totals


def city(side, spacing, headway):
    """A square grid of stops, with a neighborhood at every `spacing`th one in each direction.

    Every second row and column has a line, which runs both ways from 05:00 to 22:00.
    """
    cells = [(x, y) for x in range(side) for y in range(side)]
    lines = [f"STOP s{x}-{y} 60" for x, y in cells]
    for x, y in cells:
        for to_x, to_y in [(x + 1, y), (x - 1, y), (x, y + 1), (x, y - 1)]:
            if 0 <= to_x < side and 0 <= to_y < side:
                lines.append(f"WALK s{x}-{y} s{to_x}-{to_y} {240 + (x * 7 + y * 13) % 120}")
        if x % spacing == 0 and y % spacing == 0:
            lines.append(f"NEIGHBORHOOD n{x}-{y} {500 + x * y} {100 + (x * 31 + y * 17) % 900}")
            lines += [f"WALK n{x}-{y} s{x}-{y} 120", f"WALK s{x}-{y} n{x}-{y} 120"]

    for at in range(0, side, 2):
        for line, stops in [
            (f"row{at}", [f"s{i}-{at}" for i in range(side)]),
            (f"column{at}", [f"s{at}-{i}" for i in range(side)]),
        ]:
            first = 5 * 3600 + at * 37 % headway
            for name, path in [("out", stops), ("back", stops[::-1])]:
                calls = " ".join(f"{stop}@{clock(first + 70 * i)}" for i, stop in enumerate(path))
                lines.append(f"SERVICE {line} {name} EVERY {headway} UNTIL 22:00 {calls}")
    return lines


def trade_offs(count):
    """Ways from the place `home` to the stop `s0`, each of which walks further and arrives sooner."""
    lines = []
    for i in range(1, count + 1):
        lines += [f"STOP w{i} 0", f"WALK home w{i} {i}", f"TRIP l t{i} w{i}@02:00 s0@{clock(4 * 3600 - i)}"]
    return lines
