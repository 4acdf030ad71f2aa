#!/usr/bin/env python3
"""Checks that watched lines don't make a commit hold up other writes for long.

Work is measured in the server's processor time, so that a busy machine doesn't fail the test.
"""
import os
import sys

sys.path.insert(0, os.path.join(os.path.dirname(os.path.realpath(__file__)), "support"))
from harness import Client, fields, server, ticks


def network(lines):
    return ["STOP a 0", "STOP b 0", *[f"TRIP l{n} t a@07:00 b@07:10" for n in range(lines)]]


def commit_cost(process, client, edits):
    client.ok("CREATE p")
    client.load("p", edits, batch=25_000)
    version = fields(client.ok("STATUS"))["baseline"]
    before = ticks(process)
    client.ok(f"COMMIT p {version}")
    return ticks(process) - before


def check(label, spent, unwatched, most):
    print(f"{spent / unwatched:5.1f} times the work of a commit with no watches: {label}", flush=True)
    assert spent <= most * unwatched, label


with server() as process:
    ann = Client("ann")
    unwatched = commit_cost(process, ann, network(499_000))
    for edits in [[f"LINE l{n} a b SHIFT 60" for n in range(499_000)], ["REMOVE TRIP"]]:
        check(edits[-1], commit_cost(process, ann, edits), unwatched, 4)
