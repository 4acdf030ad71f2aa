#!/usr/bin/env python3
"""Takes the largest network that the limits allow through each command, and then goes over them."""
from support.harness import Client, expect, expect_start, fields, server, timed, walking
from support.measure import megabytes
from support.networks import clock

STOPS, NEIGHBORHOODS, WALKS, TRIPS, CALLS_PER_TRIP = 99_980, 20, 350_000, 50_000, 40
STATUS = "OK baseline=1 places=100000 trips=50000 walks=350000"


def stop(number):
    return f"{number % STOPS:064}"  # a name of the greatest length


def network():
    lines = [f"STOP {stop(n)} 60" for n in range(STOPS)]
    for n in range(NEIGHBORHOODS):
        lines.append(f"NEIGHBORHOOD n{n} 1000000000 1000000000")
        lines += [f"WALK n{n} {stop(n * 4999)} 60", f"WALK {stop(n * 4999)} n{n} 60"]
    for n in range(WALKS - 2 * NEIGHBORHOODS):
        lines.append(f"WALK {stop(n)} {stop(n + 1 + n // STOPS * 317)} {300 + n % 400}")
    for n in range(TRIPS):
        times = [clock(6 * 3600 + n % 7200 + 90 * i) for i in range(CALLS_PER_TRIP)]
        calls = " ".join(f"{stop(n * 2 + i * 977)}@{time}" for i, time in enumerate(times))
        lines.append(f"TRIP line{n % 500} trip{n} {calls}")
    return lines


with server() as process:
    ann = Client("ann")
    lines = network()
    ann.ok("CREATE all")
    with timed("load"):
        ann.load("all", lines, batch=5_000)
    comments = "\n".join(["#" * 65_536] * 256)
    ann.ok(f"LOAD all\n{comments}\nEND")
    expect_start(ann.ask(f"LOAD all\n{comments}\n#\nEND"), "ERR full a LOAD may have")
    with timed("list the changes"):
        assert len(ann.rows("CHANGES all")) == len(lines)
    with timed("from one neighborhood, search with hours of walking, which has to fit in memory"):
        ann.load("all", [f"STOP n{n} 0" for n in range(1, NEIGHBORHOODS)])
        other = Client("ann")
        other.ok("COMPARE all FROM 06:00 TO 06:00 EVERY 600 WITHIN 36000 RIDES 20 WALKING 28800")
        other.hang_up()
        ann.load("all", [line for line in lines if line.startswith("NEIGHBORHOOD")])
    with timed("commit"):
        ann.ok("COMMIT all 0")
    expect(ann.ask("STATUS"), STATUS)
    with timed("list"):
        assert len(ann.rows("LIST baseline")) == len(lines)

    ann.ok("CREATE bare")
    with timed("remove every trip"):
        expect(ann.ask("EDIT bare REMOVE TRIP"), f"OK changes={TRIPS}")
    with timed("compare, with each search covering the whole network"):
        summary = fields(ann.ok("COMPARE bare FROM 06:00 TO 06:20 EVERY 600 WITHIN 36000 RIDES 20"))
    assert summary["gaining"] == "0" and summary["neighborhoods"] == "20", summary
    assert fields(ann.rows("NEXT 1 100000")[0])["before"] == "20000000000.00"
    with timed("examples"):
        assert ann.rows("EXAMPLES 1 n0")
    assert ann.rows("JOURNEY 1 baseline n0 n19 06:00")[-1].endswith(" n19")
    ann.ok("CLOSE 1")

    with timed("compare with a limit on walking"):
        ann.ok("COMPARE bare FROM 06:00 TO 06:00 EVERY 600 WITHIN 36000 RIDES 20 WALKING 3600")
    with timed("examples within it"):
        assert 0 < max(walking(ann.rows("EXAMPLES 2 n2"))) <= 3600
    ann.ok("CLOSE 2")

    with timed("go over each of a network's limits, and keep within the other two"):
        two_calls = f"{stop(0)}@08:00 {stop(1)}@08:01"
        for edits in [
            ["STOP extra 0", "REMOVE WALK n0"],
            ["WALK n0 n1 1"],
            [f"TRIP extra extra {two_calls}", "REMOVE WALK n0"],
        ]:
            ann.ok("CREATE over")
            ann.load("over", edits)
            expect_start(ann.ask("COMMIT over 1"), "ERR full a network may have")
            ann.ok("DROP over")

    with timed("go over a planner's quota of calls"):
        calls = " ".join(f"{stop(i)}@00:00" for i in range(500))
        flood = f"EDIT bare SERVICE flood x EVERY 1 UNTIL 47:00 {calls}"
        expect_start(ann.ask(flood), "ERR full your scenarios may hold")

    with timed("fill a planner's quota of changes"):
        ann.load("bare", ["REMOVE WALK", "REMOVE PLACE"])
        ann.ok("CREATE empty")
        expect(ann.ask("LOAD empty\nREMOVE TRIP\nREMOVE WALK\nREMOVE PLACE\nEND"), "OK changes=500000")
        expect_start(ann.ask("EDIT empty STOP extra 0"), "ERR full your scenarios may hold")

    # A quota that planners shared would tell each how much the others have.
    bob = Client("bob")
    bob.ok("CREATE own")
    bob.ok("EDIT own STOP extra 0")

    with timed("conflicts"):
        assert ann.rows("CONFLICTS empty") == []
    with timed("drop"):
        ann.ok("DROP empty")
    ann.ok("EDIT bare STOP extra 0")

    with timed("fill a planner's quota of scenarios"):
        for n in range(99):
            ann.ok(f"CREATE s{n}")
        expect_start(ann.ask("CREATE another"), "ERR full a planner may have")
    bob.ok("CREATE another")

    print(f"{megabytes(process, peak=True)} MB at the peak")

with server(keep_data=True):
    expect(Client("bob").ask("STATUS"), STATUS)
    ann = Client("ann")
    with timed("commit the removal of every item"):
        ann.ok("COMMIT bare 1")
    expect(ann.ask("STATUS"), "OK baseline=2 places=1 trips=0 walks=0")
