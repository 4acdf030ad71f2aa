#!/usr/bin/env python3
"""Has four planners run a study at once that takes about 270 seconds alone, on four cores.

Run it in an empty folder, with the built server's path in PROGRAM and a free port in PORT.
"""
import os
import sys

sys.path.insert(0, os.path.join(os.path.dirname(os.path.realpath(__file__)), "..", "test"))
from support.harness import Client, PLANNERS, server, timed
from support.networks import region

with server():
    clients = [Client(planner) for planner in PLANNERS]
    clients[0].publish(region())
    with timed("four studies"):
        for client in clients:
            client.ok("CREATE p")
            client.socket.settimeout(2_500)
            client.send("COMPARE p FROM 06:00 TO 08:59 EVERY 60 WITHIN 7200 RIDES 3")
        replies = [client.receive() for client in clients]
    assert all(reply.startswith("OK cursor=1 ") for reply in replies), replies
