#!/usr/bin/env python3
"""Checks that edits of very many items don't hold up the other planners' writes for long."""
from support.harness import Client, load_request, server
from support.measure import Yardstick, work_of
from support.networks import clock

TRIPS = 250_000
LONG_TRIPS = f"SERVICE long x EVERY 1 UNTIL {clock(499)}" + " a@00:00" * 2_900  # 500 of them
TOO_MUCH = "ERR full line {}: a LOAD may touch 2000000 items and write 8000000 calls"
MOST_WORK = 2 * 2_000_000 / TRIPS  # twice what the limits allow, in edits of every trip


def services(arrival):
    return [
        f"SERVICE {line} x EVERY 1 UNTIL {clock(TRIPS // 2 - 1)} a@00:00 b@{arrival}"
        for line in ["1", "2"]
    ]


# Each way of editing every trip, and its reply.
EDITS = {
    "change": (services("00:02"), f"OK changes={TRIPS}"),
    "remove": (["REMOVE TRIP"], f"OK changes={TRIPS}"),
    "restore": (services("00:01"), "OK changes=0"),
    "revert": (["REVERT TRIP"], "OK changes=0"),
}


with server() as process:
    ann = Client("ann")

    def cost(edits, reply):
        return work_of(process, ann, load_request("plan", edits), reply)

    ann.publish(["STOP a 0", "STOP b 0", *services("00:01")])
    ann.ok("CREATE plan")
    once = Yardstick("changing every trip once", cost(*EDITS["change"]))

    # Each LOAD begins with what the last one left, so some find saved changes and some find none.
    for second, (edits, reply) in EDITS.items():
        for first in ["change", "remove"]:
            once.check(f"{first} and then {second}", cost(EDITS[first][0] + edits, reply), at_most=4)

    # However an edit is repeated, it's refused once it has done the work that the limits allow.
    ann.socket.settimeout(120)
    for label, edits, last_line in [
        ("remove", ["REMOVE TRIP"] * 50_000, 9),
        ("restore", services("00:01") * 25_000, 17),
        ("revert", ["REMOVE TRIP", *["TRIP 1 y a@00:00 b@00:01", "REVERT TRIP"] * 24_999], 15),
        ("write long trips", [LONG_TRIPS] * 600, 6),
    ]:
        once.check(f"{label} again and again", cost(edits, TOO_MUCH.format(last_line)), at_most=MOST_WORK)

    ann.load("plan", [LONG_TRIPS])
    ann.ok("COMMIT plan 1")
    ann.ok("CREATE plan")
    spent = cost(["REMOVE TRIP long"] * 50_000, TOO_MUCH.format(4_001))
    once.check("remove long trips again and again", spent, at_most=MOST_WORK)
