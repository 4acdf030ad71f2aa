#!/usr/bin/env python3
"""Checks that running comparisons share the machine about equally.

A comparison's time is all that the server computes until it's answered, so that a busy machine
doesn't fail the test.
"""
import os
import sys
import time

sys.path.insert(0, os.path.join(os.path.dirname(os.path.realpath(__file__)), "support"))
from harness import Client, city, computed, server

SHORT = "FROM 07:00 TO 07:50 EVERY 600 WITHIN 2700 RIDES 3"
PEAK = "FROM 06:00 TO 08:59 EVERY 60 WITHIN {} RIDES 3"
OTHERS = ["ann", "cy", "di"]


def measure(process, client, comparison):
    before = computed(process)
    _, cursor, summary = client.ok(f"COMPARE {comparison}").split(maxsplit=2)
    spent = computed(process) - before
    number = cursor.removeprefix("cursor=")
    rows = client.rows(f"NEXT {number} 100000")
    client.ok(f"CLOSE {number}")
    return spent, (summary, rows)


def check(process, bobs, theirs, planners):
    """Runs bob's comparison alone, and then while each of the planners runs theirs."""
    bob, others = Client("bob"), [Client(planner) for planner in planners]
    alone, answer = measure(process, bob, bobs)
    for client in others:
        client.send(f"COMPARE {theirs}")
    time.sleep(1)
    shared, same_answer = measure(process, bob, bobs)
    print(f"{shared / alone:5.1f} times as long: {bobs}, beside {len(others)} of {theirs}", flush=True)
    assert same_answer == answer
    assert shared <= 2.5 * (1 + len(others)) * alone

    for planner, client in zip(planners, others):
        assert Client(planner).ask("CANCEL") == "OK canceled=1"
        assert client.receive().startswith("ERR canceled ")


with server() as process:
    ann = Client("ann")
    ann.ok("CREATE first")
    ann.load("first", city(side=60, spacing=2, headway=600))
    ann.ok("COMMIT first 0")
    for planner in ["bob", *OTHERS]:
        Client(planner).ok("CREATE p")

    for within in [3600, 7200]:
        check(process, f"p {SHORT}", f"p {PEAK.format(within)}", OTHERS)
