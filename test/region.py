#!/usr/bin/env python3
"""Loads a region of a realistic size, changes its service, and checks the built server's answers."""
import signal

from support.harness import Client, expect, expect_start, fields, server, timed, walking
from support.networks import region

STUDY = "FROM 07:00 TO 07:50 EVERY 600 WITHIN 2700 RIDES 3"
STATUS = "OK baseline=1 places=4500 trips=12244 walks=15960"


def ranking(client, cursor):
    rows = []
    while page := client.rows(f"NEXT {cursor} 128"):
        rows += page
    assert [int(row.split()[0]) for row in rows] == list(range(1, 901))
    assert len({row.split()[1] for row in rows}) == 900
    changes = [float(fields(row)["change"]) for row in rows]
    assert changes == sorted(changes, reverse=True)
    return rows


with server():
    ann, bob = Client("ann"), Client("bob")
    ann.ok("CREATE first")
    with timed("load"):
        ann.load("first", region())
    with timed("commit"):
        ann.ok("COMMIT first 0")
    expect(bob.ask("STATUS"), STATUS)

    ann.ok("CREATE express")
    ann.ok("EDIT express TRIP x one s10-10@07:15 s30-30@07:20 s50-50@07:25")
    bob.ok("CREATE cut")
    bob.ok("EDIT cut REMOVE TRIP row30")

    with timed("two comparisons at once"):
        ann.send(f"COMPARE express {STUDY}")
        bob.send(f"COMPARE cut {STUDY}")
        with timed("another client's request meanwhile"):
            expect(Client("bob").ask("STATUS"), STATUS)
        express, cut = fields(ann.receive()), fields(bob.receive())

    assert int(express["gaining"]) > 0 and express["losing"] == "0", express
    assert int(cut["losing"]) > 0 and cut["gaining"] == "0", cut

    winner = ranking(ann, 1)[0].split()[1]
    examples = ann.rows(f"EXAMPLES 1 {winner}")
    assert examples[0].startswith("GAINED") and any(row.endswith(" x one") for row in examples)
    loser = ranking(bob, 1)[-1].split()[1]
    examples = bob.rows(f"EXAMPLES 1 {loser}")
    assert examples[0].startswith("LOST") and any(" row30 " in row for row in examples)

    with timed("compare with a limit on walking"):
        bob.ok(f"COMPARE cut {STUDY} WALKING 600")
    bob.ok(f"COMPARE cut {STUDY} WALKING 2700")
    bob.ok("REWIND 1 gains")
    unlimited, limited = ranking(bob, 1), ranking(bob, 2)
    assert ranking(bob, 3) == unlimited != limited
    for cursor, goes_over in [(1, True), (2, False)]:
        examples = [bob.rows(f"EXAMPLES {cursor} {row.split()[1]}") for row in unlimited[-20:]]
        assert (max(max(walking(rows)) for rows in examples) > 600) == goes_over

    planned = bob.rows("LIST cut")
    bob.ok("COMMIT cut 1")

# The server was killed, and has to come back with the commit and the other planner's scenario.
with server(keep_data=True) as process:
    ann = Client("ann")
    assert ann.rows("LIST baseline") == planned
    assert ann.rows("SCENARIOS") == ["express changes=1"]

    # A comparison that would take minutes doesn't keep the server from stopping.
    ann.send("COMPARE express FROM 06:00 TO 08:59 EVERY 60 WITHIN 36000 RIDES 20")
    expect_start(Client("bob").ask("STATUS"), "OK baseline=2")
    process.send_signal(signal.SIGTERM)
    with timed("stop"):
        assert process.wait(timeout=30) == 0
