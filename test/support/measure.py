"""Measures the server's memory and work.

Work is processor time and not time on the clock, so that a busy machine doesn't fail a test.
"""
import os
import time

from .harness import expect


def megabytes(process, peak=False):
    """The memory that the server has now, or the most that it has had."""
    field = "VmHWM" if peak else "VmRSS"
    with open(f"/proc/{process.pid}/status") as status:
        return next(int(line.split()[1]) // 1024 for line in status if line.startswith(field))


def user_seconds(stat_path):
    """Leaves out the kernel's time, since freed memory goes back to it about two seconds later."""
    with open(stat_path) as stat:
        return int(stat.read().rpartition(")")[2].split()[11]) / os.sysconf("SC_CLK_TCK")


def computed(process):
    """The work of all the server's threads so far."""
    return user_seconds(f"/proc/{process.pid}/stat")


def computed_by_writer(process):
    """The work of the thread that makes the writes."""
    return user_seconds(f"/proc/{process.pid}/task/{process.pid}/stat")


def assert_idle(process):
    """Checks that the server computes next to nothing for half a second."""
    before = computed(process)
    time.sleep(0.5)
    assert computed(process) - before < 0.1, "the server is still working"


def work_of(process, client, request, reply):
    """The work of one write, which has to get this reply."""
    # The store may still be rewriting its log after earlier ones.
    before = None
    while before != computed_by_writer(process):
        before = computed_by_writer(process)
        time.sleep(0.2)
    expect(client.ask(request), reply)
    return computed_by_writer(process) - before


class Yardstick:
    """The work of one write, by which others are judged, so that a slow machine doesn't fail a test."""

    def __init__(self, name, work):
        self.name, self.work = name, work

    def check(self, label, work, at_most):
        print(f"{work / self.work:5.1f} times the work of {self.name}: {label}", flush=True)
        assert work <= at_most * self.work, label
