#!/usr/bin/env python3
"""Cancels comparisons that really take minutes, and counts a planner's cursors while they run."""
import select
import socket
import struct
import time

from support.harness import Client, expect, server, timed
from support.measure import assert_idle

TOWN = [
    "NEIGHBORHOOD center 100 9000",
    "NEIGHBORHOOD north 2000 10",
    "NEIGHBORHOOD south 3000 20",
    "STOP n 60",
    "STOP s 60",
    "STOP c 60",
    "WALK north n 120",
    "WALK south s 300",
    "WALK c center 60",
    "SERVICE 1 in EVERY 600 UNTIL 09:00 n@07:05 c@07:25",
]
REROUTE = ["REMOVE TRIP 1", "SERVICE 1 in EVERY 1200 UNTIL 09:00 s@07:05 c@07:25"]

STUDY = "FROM 07:00 TO 07:20 EVERY 600 WITHIN 1800 RIDES 2"
SHORT = f"COMPARE plan {STUDY}"
LONG = "COMPARE ring FROM 07:00 TO 09:59 EVERY 60 WITHIN 10000 RIDES 1"
SUMMARY = "OK cursor={} baseline=1 departures=3 neighborhoods=3 "
ANNS = SUMMARY + "gaining=1 losing=1 residents_gaining=3000 residents_losing=2000"
BOBS = SUMMARY + "gaining=0 losing=0 residents_gaining=0 residents_losing=0"
FULL = "ERR full a planner may have 8 cursors, counting unfinished comparisons"
CANCELED = "ERR canceled you canceled this comparison"


def case(run):
    """Runs a case on a fresh server, with bob's connection and four of ann's."""
    with server() as process, timed(run.__name__):
        ann, bob = Client("ann"), Client("bob")
        ann.publish(TOWN)
        ann.ok("CREATE plan")
        ann.load("plan", REROUTE)
        ann.ok("CREATE ring")
        ann.load("ring", [f"NEIGHBORHOOD r{n} 1 1" for n in range(10_000)])
        ann.load("ring", [f"WALK r{n} r{(n + 1) % 10_000} 1" for n in range(10_000)])
        bob.ok("CREATE plan")
        run(process, bob, *[Client("ann") for _ in range(4)])


def open_cursors(client, count):
    for number in range(1, count + 1):
        expect(client.ask(SHORT), ANNS.format(number))


def names(client, request):
    return [row.split()[1] for row in client.rows(request)]


def is_silent(client):
    return not select.select([client.socket], [], [], 0.2)[0]


def once_there_is_room(client, request):
    deadline = time.monotonic() + 2
    while (reply := client.ask(request)) == FULL and time.monotonic() < deadline:
        time.sleep(0.05)
    return reply


@case
def nothing_to_cancel(process, bob, a, b, c, d):
    expect(a.ask("CANCEL"), "OK canceled=0")
    expect(a.ask("CANCEL 1"), "ERR bad write CANCEL")
    open_cursors(a, 1)
    expect(a.ask("CANCEL"), "OK canceled=0")
    expect(names(a, "NEXT 1 10"), ["south", "center", "north"])


@case
def the_connection_goes_on_and_the_work_stops(process, bob, a, b, c, d):
    open_cursors(a, 1)
    expect(names(a, "NEXT 1 1"), ["south"])
    a.begin(LONG)
    time.sleep(1)
    expect(b.ask("CANCEL"), "OK canceled=1")
    time.sleep(2)
    assert_idle(process)
    expect(a.receive(), CANCELED)
    expect(names(a, "NEXT 1 1"), ["center"])
    expect(a.ask("NEXT 2 1"), "ERR missing this connection has no cursor 2")
    expect(a.ask(SHORT), ANNS.format(2))


@case
def after_hanging_up(process, bob, a, b, c, d):
    a.begin(LONG)
    a.hang_up()
    time.sleep(1)
    expect(b.ask("CANCEL"), "OK canceled=1")
    b.socket.settimeout(5)
    open_cursors(b, 1)


@case
def only_the_planners_own(process, bob, a, b, c, d):
    a.begin(LONG)
    b.begin(SHORT)
    expect(bob.ask("CANCEL"), "OK canceled=0")
    expect(bob.ask(SHORT), BOBS.format(1))
    assert is_silent(a) and is_silent(b)
    expect(c.ask("CANCEL"), "OK canceled=2")
    expect([a.receive(), b.receive()], [CANCELED] * 2)


@case
def a_script_that_closes_its_sending_side(process, bob, a, b, c, d):
    a.send(f"{SHORT}\nNEXT 1 10")
    a.socket.shutdown(socket.SHUT_WR)
    summary, header, *rows = a.file.read().splitlines()
    expect([summary, header], [ANNS.format(1), "ROWS 3"])
    expect([row.split()[1] for row in rows], ["south", "center", "north"])


@case
def eight_cursors(process, bob, a, b, c, d):
    open_cursors(a, 4)
    open_cursors(b, 4)
    expect(c.ask(SHORT), FULL)
    expect(bob.ask(SHORT), BOBS.format(1))
    a.ok("CLOSE 2")
    expect(c.ask(f"COMPARE nosuch {STUDY}"), "ERR missing you have no scenario nosuch")
    open_cursors(c, 1)
    expect(a.ask(SHORT), FULL)
    b.hang_up()
    expect(once_there_is_room(a, SHORT), ANNS.format(5))


@case
def a_comparison_counts_until_it_is_canceled(process, bob, a, b, c, d):
    open_cursors(a, 4)
    open_cursors(b, 3)
    c.begin(LONG)
    d.socket.settimeout(5)
    expect(d.ask(SHORT), FULL)
    expect(d.ask(f"CANCEL\n{SHORT}"), "OK canceled=1")
    expect(d.receive(), ANNS.format(1))


@case
def twelve_at_once(process, bob, a, b, c, d):
    clients = [Client("ann") for _ in range(12)]
    for client in clients:
        client.send(SHORT)
    expect(sorted(client.receive() for client in clients), [FULL] * 4 + [ANNS.format(1)] * 8)


def leave_during_a_comparison(leave, a, b, c, d):
    """A's three cursors stop counting when its client leaves, but its comparison goes on."""
    open_cursors(a, 3)
    open_cursors(b, 4)
    a.begin(LONG)
    expect(c.ask(SHORT), FULL)
    leave()
    time.sleep(2)
    waiting = [c, Client("ann"), Client("ann")]
    for client in waiting:
        client.begin(SHORT)
    expect(d.ask(SHORT), FULL)
    expect(d.ask("CANCEL"), "OK canceled=4")
    expect([client.receive() for client in waiting], [CANCELED] * 3)


@case
def cursors_of_a_client_that_hangs_up_while_comparing(process, bob, a, b, c, d):
    leave_during_a_comparison(a.hang_up, a, b, c, d)


@case
def cursors_of_a_client_that_is_reset_while_comparing(process, bob, a, b, c, d):
    def reset():
        a.send("NEXT 1 1")
        a.socket.setsockopt(socket.SOL_SOCKET, socket.SO_LINGER, struct.pack("ii", 1, 0))
        a.hang_up()

    leave_during_a_comparison(reset, a, b, c, d)


@case
def a_script_keeps_its_cursors_until_its_last_request(process, bob, a, b, c, d):
    open_cursors(a, 3)
    open_cursors(b, 4)
    a.begin(f"{LONG}\nNEXT 1 1\n{LONG}\n")
    a.socket.shutdown(socket.SHUT_WR)
    time.sleep(1)
    expect(c.ask(SHORT), FULL)
    expect(c.ask("CANCEL"), "OK canceled=1")
    expect([a.receive(), a.receive(), a.receive().split()[1]], [CANCELED, "ROWS 1", "south"])

    time.sleep(2)
    c.begin(SHORT)
    expect(d.ask("CANCEL"), "OK canceled=2")
    expect(c.receive(), CANCELED)
    expect(a.file.read(), f"{CANCELED}\n")


@case
def a_script_keeps_its_cursors_if_the_server_has_not_read_it_all(process, bob, a, b, c, d):
    open_cursors(a, 2)
    open_cursors(b, 2)
    for client, filler in [(a, "\n" * 70_000), (b, "CLOSE 2".ljust(65_536))]:
        client.begin(f"{LONG}\n{filler}\nNEXT 1 1")
        client.socket.shutdown(socket.SHUT_WR)
    time.sleep(2)
    expect(c.ask("CANCEL"), "OK canceled=2")
    for client, replies in [(a, [CANCELED, "ROWS 1"]), (b, [CANCELED, "OK closed", "ROWS 1"])]:
        expect(client.file.read().splitlines()[:-1], replies)
