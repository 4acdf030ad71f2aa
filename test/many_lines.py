#!/usr/bin/env python3
"""Checks that watched lines don't make a commit hold up other writes for long.

Work is measured in the server's processor time, so that a busy machine doesn't fail the test.
"""
import time

from support.harness import Client, fields, server, ticks


def network(lines):
    return ["STOP a 0", "STOP b 0", *[f"TRIP l{n} t a@07:00 b@07:10" for n in range(lines)]]


def commit_cost(process, client, edits):
    client.ok("CREATE p")
    client.load("p", edits, batch=25_000)
    version = fields(client.ok("STATUS"))["baseline"]

    # The store may still be rewriting its log after the edits.
    before = None
    while before != ticks(process):
        before = ticks(process)
        time.sleep(0.2)
    client.ok(f"COMMIT p {version}")
    return ticks(process) - before


def check(label, spent, unwatched, most):
    print(f"{spent / unwatched:5.1f} times the work of a commit with no watches: {label}", flush=True)
    assert spent <= most * unwatched, label


with server() as process:
    ann = Client("ann")
    unwatched = commit_cost(process, ann, network(499_000))
    for edits in [[f"LINE l{n} a b SHIFT 60" for n in range(499_000)], ["REMOVE TRIP"]]:
        check(edits[-1], commit_cost(process, ann, edits), unwatched, 4)

# A commit's work goes by its own size, whoever watches its lines and whichever edit began that.
LINES = 40_000
for form, bobs_conflicts in [
    ("LINE l{} a b SHIFT 60", LINES),
    ("SERVICE l{} s EVERY 60 UNTIL 08:00 a@08:00 b@08:10", LINES),
    ("REMOVE TRIP l{}", 0),
]:
    with server() as process:
        ann, bob = Client("ann"), Client("bob")
        unwatched = commit_cost(process, ann, network(LINES))
        edits = [form.format(n) for n in range(LINES)]
        for n in range(20):
            bob.ok(f"CREATE s{n}")
            bob.ok(f"EDIT s{n} REMOVE TRIP")

        check("one stop, beside bob's watches", commit_cost(process, ann, ["STOP c 0"]), unwatched, 1)
        check(f"{edits[-1]}, under them", commit_cost(process, ann, edits), unwatched, 6)
        assert sum(row.startswith("LINE ") for row in bob.rows("CONFLICTS s19")) == bobs_conflicts
