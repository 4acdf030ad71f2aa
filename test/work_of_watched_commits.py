#!/usr/bin/env python3
"""Checks that watched lines don't make a commit hold up other writes for long."""
from support.harness import Client, fields, server
from support.measure import Yardstick, work_of


def network(lines):
    return ["STOP a 0", "STOP b 0", *[f"TRIP l{n} t a@07:00 b@07:10" for n in range(lines)]]


def commit_cost(process, client, edits):
    client.ok("CREATE p")
    client.load("p", edits, batch=25_000)
    version = int(fields(client.ok("STATUS"))["baseline"])
    return work_of(process, client, f"COMMIT p {version}", f"OK baseline={version + 1}")


def first_commit(process, client, lines):
    return Yardstick("a commit with no watches", commit_cost(process, client, network(lines)))


with server() as process:
    ann = Client("ann")
    unwatched = first_commit(process, ann, 499_000)
    for edits in [[f"LINE l{n} a b SHIFT 60" for n in range(499_000)], ["REMOVE TRIP"]]:
        unwatched.check(edits[-1], commit_cost(process, ann, edits), at_most=4)

# A commit's work goes by its own size, whoever watches its lines and whichever edit began that.
LINES = 40_000
for form, bobs_conflicts in [
    ("LINE l{} a b SHIFT 60", LINES),
    ("SERVICE l{} s EVERY 60 UNTIL 08:00 a@08:00 b@08:10", LINES),
    ("REMOVE TRIP l{}", 0),
]:
    with server() as process:
        ann, bob = Client("ann"), Client("bob")
        unwatched = first_commit(process, ann, LINES)
        edits = [form.format(n) for n in range(LINES)]
        for n in range(20):
            bob.ok(f"CREATE s{n}")
            bob.ok(f"EDIT s{n} REMOVE TRIP")

        unwatched.check("one stop, beside bob's watches", commit_cost(process, ann, ["STOP c 0"]), at_most=1)
        unwatched.check(f"{edits[-1]}, under them", commit_cost(process, ann, edits), at_most=6)
        assert sum(row.startswith("LINE ") for row in bob.rows("CONFLICTS s19")) == bobs_conflicts
