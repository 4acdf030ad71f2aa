#!/usr/bin/env python3
"""Checks that edits of very many items don't hold up the other planners' writes for long.

Work is measured in the server's processor time, so that a busy machine doesn't fail the test.
"""
import os
import sys

sys.path.insert(0, os.path.join(os.path.dirname(os.path.realpath(__file__)), "support"))
from harness import Client, clock, server

TRIPS = 250_000


def services(arrival):
    return [
        f"SERVICE {line} x EVERY 1 UNTIL {clock(TRIPS // 2 - 1)} a@00:00 b@{arrival}"
        for line in ["1", "2"]
    ]


CHANGE, RESTORE, REMOVE, REVERT = services("00:02"), services("00:01"), ["REMOVE TRIP"], ["REVERT TRIP"]


def ticks(process):
    """The processor time of the thread that makes the writes."""
    with open(f"/proc/{process.pid}/task/{process.pid}/stat") as stat:
        return int(stat.read().rpartition(")")[2].split()[11])


with server() as process:
    ann = Client("ann")

    def cost(edits, reply, after=()):
        """Loads the edits into a new scenario, which `after` is loaded into first."""
        ann.ok("CREATE plan")
        ann.load("plan", after)
        before = ticks(process)
        got = ann.ask("\n".join(["LOAD plan", *edits, "END"]))
        spent = ticks(process) - before
        assert got.startswith(reply), got
        ann.ok("DROP plan")
        return spent

    ann.ok("CREATE first")
    ann.load("first", ["STOP a 0", "STOP b 0", *RESTORE])
    ann.ok("COMMIT first 0")
    once = cost(CHANGE, f"OK changes={TRIPS}")

    def check(label, spent, limit):
        print(f"{spent / once:5.1f} times one change of every trip: {label}", flush=True)
        assert spent <= limit * once, label

    check("reload the timetable", cost(REMOVE + RESTORE, "OK changes=0"), 3)
