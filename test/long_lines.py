#!/usr/bin/env python3
"""Checks that LINE edits of very long lines, or very many, don't hold up other writes for long.

Work is measured in the server's processor time, so that a busy machine doesn't fail the test.
"""
from support.harness import Client, server, ticks
from support.networks import clock

TRIPS = 125_000
TOO_MUCH = "ERR full line {}: a LOAD may touch 2000000 items and write 8000000 calls"
MOST_WORK = 2_000_000 / TRIPS


def service(arrival):
    return f"SERVICE 1 x EVERY 1 UNTIL {clock(TRIPS - 1)} a@00:00 b@{arrival}"


with server() as process:
    ann = Client("ann")

    def cost(edits, expected):
        ann.ok("CREATE plan")
        before = ticks(process)
        reply = ann.ask("\n".join(["LOAD plan", *edits, "END"]))
        spent = ticks(process) - before
        assert reply == expected, reply
        ann.ok("DROP plan")
        return spent

    def check(label, edits, reply, expected):
        """Allows twice the work that's expected, in units of shifting every trip once."""
        spent = cost(edits, reply)
        print(f"{spent / once:5.1f} times the work of one shift: {label}", flush=True)
        assert spent <= 2 * expected * once, label

    long_trips = f"SERVICE long x EVERY 600 UNTIL {clock(249 * 600)}" + " a@00:00" * 4_000
    ann.publish(["STOP a 0", "STOP b 0", service("00:01"), long_trips])

    by_hand = cost([service("00:02")], f"OK changes={TRIPS}")
    once = cost(["LINE 1 a b SHIFT 60"], f"OK changes={TRIPS}")
    print(f"{once} ticks for a shift, and {by_hand} to write the trips again", flush=True)
    assert once <= 4 * by_hand

    # However little an edit leaves changed, it's refused once it has done the work that's allowed.
    one_trip = "LINE 1 a b BETWEEN 00:00 00:00 SHIFT 0"
    for label, edits, last_line in [
        ("pick one trip", [one_trip] * 50_000, 17),
        ("pick the one trip left", ["REMOVE TRIP 1", "TRIP 1 y a@00:00 b@00:01", *[one_trip] * 49_998], 17),
        ("cut long trips short", ["LINE long a a FINISH", "REVERT TRIP long"] * 25_000, 17),
    ]:
        check(f"{label} again and again", edits, TOO_MUCH.format(last_line), MOST_WORK)

    # Each of these asks for hundreds of millions of calls.
    for label, edit in [
        ("a long way round", "LINE 1 a b VIA 0" + " a 0" * 4_000),
        ("a long trip every second", "LINE long a a EVERY 1"),
    ]:
        check(label, [edit], TOO_MUCH.format(1), MOST_WORK)

    # After each of these edits, the server has to know whether the watched line still has a change.
    def revert(number):
        return f"REVERT TRIP 1 x-{clock(number).removesuffix(':00')}"

    for label, numbers in [("first", range(49_999)), ("last", range(TRIPS - 1, TRIPS - 50_000, -1))]:
        edits = ["LINE 1 a b SHIFT 60", *map(revert, numbers)]
        check(f"revert one trip after another, from the {label}", edits, f"OK changes={TRIPS - 49_999}", 2)

    # Both planners watch as many lines as a LOAD can name.
    lines = sorted(f"line{n}" for n in range(25_000))
    bob = Client("bob")
    for planner, name in [(ann, "ann"), (bob, "bob")]:
        planner.ok("CREATE many")
        trips = [f"TRIP {line} {name} a@00:00 b@00:01" for line in lines]
        planner.load("many", trips + [f"LINE {line} a b SHIFT 60" for line in lines], batch=50_000)
    bob.ok("COMMIT many 1")
    assert ann.rows("CONFLICTS many") == [f"LINE {line}" for line in lines]
    ann.ok("EDIT many REVERT TRIP")
    ann.load("many", [f"TRIP {line} ann a@00:00 b@00:01" for line in lines])
    assert ann.rows("CONFLICTS many") == []
