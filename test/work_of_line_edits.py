#!/usr/bin/env python3
"""Checks that LINE edits of very long lines, or very many, don't hold up other writes for long."""
from support.harness import Client, load_request, server
from support.measure import Yardstick, work_of
from support.networks import clock

TRIPS = 125_000
TOO_MUCH = "ERR full line {}: a LOAD may touch 2000000 items and write 8000000 calls"
MOST_WORK = 2 * 2_000_000 / TRIPS  # twice what the limits allow, in edits of every trip


def service(arrival):
    return f"SERVICE 1 x EVERY 1 UNTIL {clock(TRIPS - 1)} a@00:00 b@{arrival}"


with server() as process:
    ann = Client("ann")

    def cost(edits, reply):
        ann.ok("CREATE plan")
        spent = work_of(process, ann, load_request("plan", edits), reply)
        ann.ok("DROP plan")
        return spent

    long_trips = f"SERVICE long x EVERY 600 UNTIL {clock(249 * 600)}" + " a@00:00" * 4_000
    ann.publish(["STOP a 0", "STOP b 0", service("00:01"), long_trips])

    by_hand = Yardstick("writing every trip again", cost([service("00:02")], f"OK changes={TRIPS}"))
    once = Yardstick("shifting every trip once", cost(["LINE 1 a b SHIFT 60"], f"OK changes={TRIPS}"))
    by_hand.check(once.name, once.work, at_most=4)

    # However little an edit leaves changed, it's refused once it has done the work that's allowed.
    one_trip = "LINE 1 a b BETWEEN 00:00 00:00 SHIFT 0"
    for label, edits, last_line in [
        ("pick one trip", [one_trip] * 50_000, 17),
        ("pick the one trip left", ["REMOVE TRIP 1", "TRIP 1 y a@00:00 b@00:01", *[one_trip] * 49_998], 17),
        ("cut long trips short", ["LINE long a a FINISH", "REVERT TRIP long"] * 25_000, 17),
    ]:
        once.check(f"{label} again and again", cost(edits, TOO_MUCH.format(last_line)), at_most=MOST_WORK)

    # Each of these asks for hundreds of millions of calls.
    for label, edit in [
        ("a long way round", "LINE 1 a b VIA 0" + " a 0" * 4_000),
        ("a long trip every second", "LINE long a a EVERY 1"),
    ]:
        once.check(label, cost([edit], TOO_MUCH.format(1)), at_most=MOST_WORK)

    # After each of these edits, the server has to know whether the watched line still has a change.
    def revert(number):
        return f"REVERT TRIP 1 x-{clock(number).removesuffix(':00')}"

    for label, numbers in [("first", range(49_999)), ("last", range(TRIPS - 1, TRIPS - 50_000, -1))]:
        spent = cost(["LINE 1 a b SHIFT 60", *map(revert, numbers)], f"OK changes={TRIPS - 49_999}")
        once.check(f"revert one trip after another, from the {label}", spent, at_most=4)

    # Both planners watch as many lines as a LOAD can name.
    lines = sorted(f"line{n}" for n in range(25_000))
    bob = Client("bob")
    for planner, name in [(ann, "ann"), (bob, "bob")]:
        planner.ok("CREATE many")
        trips = [f"TRIP {line} {name} a@00:00 b@00:01" for line in lines]
        planner.load("many", trips + [f"LINE {line} a b SHIFT 60" for line in lines], batch=50_000)
    bob.ok("COMMIT many 1")
    assert ann.rows("CONFLICTS many") == [f"LINE {line}" for line in lines]
    ann.ok("EDIT many REVERT TRIP")
    ann.load("many", [f"TRIP {line} ann a@00:00 b@00:01" for line in lines])
    assert ann.rows("CONFLICTS many") == []
