#!/usr/bin/env python3
"""Measures a planner's 8 cursors on the largest network, and cancels at each stage of comparing it.

Run it in an empty folder, with the built server's path in PROGRAM and a free port in PORT.
"""
import os
import sys
import time

sys.path.insert(0, os.path.join(os.path.dirname(os.path.realpath(__file__)), "..", "test"))
from support.harness import Client, expect, expect_start, server, timed
from support.measure import assert_idle, megabytes
from support.networks import clock

# Many short trips with the longest names take more memory than a few long ones, or than walks.
STOPS, NEIGHBORHOODS, TRIPS, CALLS_PER_TRIP = 99_980, 20, 399_980, 5
SHORT = "COMPARE plan FROM 06:00 TO 06:00 EVERY 60 WITHIN 36000 RIDES 20"
LONG = "COMPARE plan FROM 06:00 TO 08:59 EVERY 60 WITHIN 36000 RIDES 20"


def network():
    lines = [f"STOP {n:064} 60" for n in range(STOPS)]
    for n in range(NEIGHBORHOODS):
        lines += [f"NEIGHBORHOOD n{n} 1 1", f"WALK n{n} {n * 4999:064} 60"]
    for n in range(TRIPS):
        stops = [(n * 7**i + i * (n // STOPS)) % STOPS for i in range(CALLS_PER_TRIP)]
        start = 6 * 3600 + n * 7919 % 30_000
        calls = " ".join(f"{stop:064}@{clock(start + 90 * i)}" for i, stop in enumerate(stops))
        lines.append(f"TRIP {n % 500:064} {n:064} {calls}")
    return lines


def cancel_promptly(comparing, other):
    start = time.monotonic()
    expect(other.ask("CANCEL"), "OK canceled=1")
    expect_start(comparing.receive(), "ERR canceled ")
    assert time.monotonic() - start < 2


with server():
    ann, bob = Client("ann"), Client("bob")
    ann.publish(network())
    ann.ok("CREATE plan")
    bob.ok("CREATE plan")

with server(keep_data=True) as process:
    a, b, c, bob = Client("ann"), Client("ann"), Client("ann"), Client("bob")
    time.sleep(3)
    idle = megabytes(process)
    for delay in [0, 1, 2, 3, 4, 5, 6, 8, 15]:
        a.begin(LONG)
        time.sleep(delay)
        working = megabytes(process)
        cancel_promptly(a, b)
        time.sleep(2)
        assert_idle(process)
        print(f"canceled after {delay} s: from {working} MB to {megabytes(process)} MB", flush=True)

    # Freed memory may go back to the system late, but it has to be used again.
    peak = megabytes(process, "VmHWM")
    assert peak < idle + 2_000, peak

    with timed("open 8 cursors"):
        for client in [a, b] * 4:
            client.ok(SHORT)
    expect_start(c.ask(SHORT), "ERR full a planner may have 8")
    time.sleep(3)
    held, peak = megabytes(process) - idle, megabytes(process, "VmHWM") - idle
    print(f"8 cursors take {held} MB, and {peak} MB at their peak, beside {idle} MB of data")
    assert peak < 5_000, peak

    # Bob's searches are on every helper thread, and ann's cancel mustn't wait for them.
    a.ok("CLOSE 1")
    bob.begin(LONG)
    time.sleep(8)
    a.begin(LONG)
    time.sleep(12)
    cancel_promptly(a, b)
    cancel_promptly(bob, Client("bob"))
