#!/usr/bin/env python3
"""Checks that a search that needs too much memory is refused, and costs its planner no cursor."""
import os

from support.harness import Client, PLANNERS, expect_start, server, timed
from support.networks import trade_offs

STUDY = "COMPARE p FROM 00:00 TO 00:00 EVERY 60 WITHIN 36000 RIDES 1"
HOME = "1 home residents=1 before=1.00 after=1.00 change=0.00"


def commit_chain(client, places):
    """Gives each of 20,000 stops 4,000 arrivals from home, of which none beats another."""
    stops = [f"STOP s{n} 0" for n in range(20_000)]
    walks = [f"WALK s{n} s{n + 1} 0" for n in range(19_999)]
    client.publish(places + stops + walks + trade_offs(4_000))


os.environ["STET_MEMORY"] = "2G"
with server():
    ann = Client("ann")
    commit_chain(ann, ["NEIGHBORHOOD home 1 1"])
    ann.ok("CREATE p")
    ann.ok(STUDY)
    with timed("one search"):
        expect_start(ann.ask(f"{STUDY} WALKING 4000"), "ERR full ")
    assert ann.rows("NEXT 1 1") == [HOME]
    expect_start(ann.ok(STUDY), "OK cursor=2 ")

# Many searches at once mustn't fill the server between them.
os.environ["STET_MEMORY"] = "1G"
with server():
    clients = [Client(planner) for planner in PLANNERS * 3]
    commit_chain(clients[0], ["STOP home 0", "NEIGHBORHOOD isle 1 1"])
    for client in clients[:4]:
        client.ok("CREATE p")
    for client in clients:
        client.ok(f"{STUDY} WALKING 4000")

    # More cursors leave less room.
    for client in clients[4:]:
        client.ok(STUDY)
        client.ok(STUDY)
    for client in clients[:4]:
        for n in range(4):
            client.load("p", [f"NEIGHBORHOOD n{n} 1 1", f"WALK n{n} home 0"])

    for comparisons, journeys in [(1, 0), (0, 1), (4, 0), (0, 12), (1, 4), (4, 8)]:
        requests = [f"{STUDY} WALKING 4000"] * comparisons + ["JOURNEY 1 baseline home s9 00:00"] * journeys
        with timed(f"{comparisons} of COMPARE and {journeys} of JOURNEY"):
            for client, request in zip(clients, requests):
                client.send(request)
            for client, _ in zip(clients, requests):
                expect_start(client.receive(), "ERR full ")

        for client in clients:
            assert len(client.rows("JOURNEY 1 scenario s0 s9 00:00")) == 9

    # Their memory has been given back. EXAMPLES holds a search of each network at once, and has
    # room for that even with the largest study that can be compared.
    ann = clients[0]
    ann.ok("COMMIT p 1")
    ann.ok("CREATE p")
    walking = 150
    while (reply := ann.ask(f"{STUDY} WALKING {walking}")).startswith("ERR full "):
        walking -= 10
    assert reply.startswith("OK cursor=2 ") and 40 <= walking < 150, (reply, walking)
    assert ann.rows("EXAMPLES 2 n0") == []
