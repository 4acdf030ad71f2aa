#!/usr/bin/env python3
"""Checks that a search that needs too much memory is refused, and costs its planner no cursor."""
import os
import sys

sys.path.insert(0, os.path.join(os.path.dirname(os.path.realpath(__file__)), "support"))
from harness import Client, server, timed, trade_offs

STUDY = "COMPARE p FROM 00:00 TO 00:00 EVERY 60 WITHIN 36000 RIDES 1"
HOME = "1 home residents=1 before=1.00 after=1.00 change=0.00"


def commit_chain(client, places):
    """Gives each of 20,000 stops 4,000 arrivals from home, of which none beats another."""
    stops = [f"STOP s{n} 0" for n in range(20_000)]
    walks = [f"WALK s{n} s{n + 1} 0" for n in range(19_999)]
    client.ok("CREATE first")
    client.load("first", places + stops + walks + trade_offs(4_000))
    client.ok("COMMIT first 0")


def expect_full(reply):
    assert reply.startswith("ERR full "), reply


os.environ["STET_MEMORY"] = "2G"
with server():
    ann = Client("ann")
    commit_chain(ann, ["NEIGHBORHOOD home 1 1"])
    ann.ok("CREATE p")
    ann.ok(STUDY)
    with timed("one search"):
        expect_full(ann.ask(f"{STUDY} WALKING 4000"))
    assert ann.rows("NEXT 1 1") == [HOME]
    assert ann.ok(STUDY).startswith("OK cursor=2 ")
