#!/usr/bin/env python3
"""Times each LINE action on the largest network, with the longest names and every trip on one line.

Run it in an empty folder, with the built server's path in PROGRAM and a free port in PORT.
"""
import os
import sys

sys.path.insert(0, os.path.join(os.path.dirname(os.path.realpath(__file__)), "..", "test"))
from support.harness import Client, expect, server, timed
from support.measure import megabytes
from support.networks import clock

TRIPS = 499_996
LINE, STOP = "l" * 64, "s" * 64

with server() as process:
    ann, bob = Client("ann"), Client("bob")
    calls = f"a@00:00 {STOP}@00:01 {STOP}@00:02 a@00:03"
    services = [f"SERVICE {LINE} {n:055} EVERY 1 UNTIL {clock(TRIPS // 4 - 1)} {calls}" for n in range(4)]
    ann.publish(["STOP a 0", f"STOP {STOP} 0", *services])

    ann.ok("CREATE plan")
    for action in ["SHIFT 60", "SCALE 50", f"FINISH 5 {STOP}", f"START {STOP} 5", "VIA 5"]:
        with timed(action.split()[0]):
            expect(ann.ask(f"EDIT plan LINE {LINE} a a {action}"), f"OK changes={TRIPS}")
    with timed("shift every trip as often as one LOAD may"):
        ann.load("plan", [f"LINE {LINE} a a SHIFT 1"] * 4)

    bob.ok("CREATE plan")
    with timed("EVERY"):
        expect(bob.ask(f"EDIT plan LINE {LINE} a a EVERY 2"), "OK changes=249996")
    with timed("commit"):
        bob.ok("COMMIT plan 1")
    with timed("conflicts"):
        conflicts = ann.rows("CONFLICTS plan")
    assert conflicts[0] == f"LINE {LINE}" and len(conflicts) == 1 + 249_996

    print(f"{megabytes(process, peak=True)} MB at the peak")
