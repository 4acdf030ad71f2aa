#!/usr/bin/env python3
"""Checks that running comparisons share the machine about equally.

A comparison's time is all that the server computes until it's answered, so that a busy machine
doesn't fail the test.
"""
import os
import sys
import time

from support.harness import Client, expect, expect_start, server
from support.measure import computed
from support.networks import region, trade_offs

SHORT = "FROM 07:00 TO 07:50 EVERY 600 WITHIN 2700 RIDES 3"
PEAK = "FROM 06:00 TO 08:59 EVERY 60 WITHIN {} RIDES 3"
OTHERS = ["ann", "cy", "di"]
CPUS = sorted(os.sched_getaffinity(0))[:4]

if len(CPUS) < 4:
    with open(os.environ["SKIP_FILE"], "w") as reason:
        reason.write("it needs four cores")
    sys.exit()
os.sched_setaffinity(0, CPUS)


def hub():
    """A network in which one search takes seconds, since each of many arrivals tries many links."""
    lines = ["STOP home 0", *[f"STOP s{n} 0" for n in range(600)], *trade_offs(3_000)]
    lines += [f"WALK s{a} s{b} 0" for a in range(600) for b in range(600) if a != b]
    for n in range(100):
        lines += [f"NEIGHBORHOOD n{n} 1 1", f"WALK n{n} home 0"]
    return lines


def measure(process, client, comparison):
    before = computed(process)
    _, cursor, summary = client.ok(f"COMPARE {comparison}").split(maxsplit=2)
    spent = computed(process) - before
    number = cursor.removeprefix("cursor=")
    rows = client.rows(f"NEXT {number} 100000")
    client.ok(f"CLOSE {number}")
    return spent, (summary, rows)


def check(process, bobs, theirs, planners, most=10):
    """Runs bob's comparison alone, and then while each of the planners runs theirs."""
    bob, others = Client("bob"), [Client(planner) for planner in planners]
    alone, answer = measure(process, bob, bobs)
    for client in others:
        client.send(f"COMPARE {theirs}")
    time.sleep(1)

    # Other programs can delay the thread that hands out bob's jobs, so his best of three counts.
    for _ in range(3):
        shared, same_answer = measure(process, bob, bobs)
        print(f"{shared / alone:5.1f} times as long: {bobs}, beside {len(others)} of {theirs}", flush=True)
        assert same_answer == answer
        if shared <= most * alone:
            break
    assert shared <= most * alone

    for planner, client in zip(planners, others):
        expect(Client(planner).ask("CANCEL"), "OK canceled=1")
        expect_start(client.receive(), "ERR canceled ")


with server() as process:
    ann = Client("ann")
    ann.publish(region())
    for planner in ["bob", *OTHERS]:
        Client(planner).ok("CREATE p")

    for within in [3600, 7200]:
        check(process, f"p {SHORT}", f"p {PEAK.format(within)}", OTHERS)


# Studies differ in their neighborhoods, their departure times and the length of each search.
with server() as process:
    for planner in ["bob", *OTHERS]:
        client = Client(planner)
        own = ("lone", region(only_neighborhood=(30, 30))) if planner == "bob" else ("hub", hub())
        for name, lines in [("region", region()), own]:
            client.ok(f"CREATE {name}")
            client.load(name, lines)

    slow_searches = "hub FROM 00:00 TO 00:59 EVERY 60 WITHIN 36000 RIDES 1 WALKING 4000"
    quick_searches = f"region {PEAK.format(2700)}"
    few_times = "region FROM 07:00 TO 07:10 EVERY 600 WITHIN 3600 RIDES 3"
    one_core = f"lone {PEAK.format(7200)} WALKING 1200"
    for count, theirs in enumerate([slow_searches, quick_searches, slow_searches], start=1):
        check(process, few_times, theirs, OTHERS[:count], most=2.5 * (count + 1))
        check(process, one_core, theirs, OTHERS[:count])

    # These searches are so short that bob is always going from one neighborhood to the next.
    check(process, "region FROM 07:00 TO 07:00 EVERY 60 WITHIN 2400 RIDES 3", slow_searches, OTHERS)
