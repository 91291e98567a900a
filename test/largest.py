#!/usr/bin/env python3
"""Sends the built server the largest ship and voyages that it allows, and kills it in between."""
from client import log_in
from giant import BAYS, BRICKS, CARGOES, CONTAINERS, PLAN, PORTS, ROWS, TIERS, box, ship, voyage
from server import Server

# Long containers, tier by tier, for the whole voyage. One in eight has a cargo that's kept apart.
slots = [(bay, row, tier) for tier in range(1, TIERS + 1)
         for bay in range(1, BAYS, 2) for row in range(1, ROWS + 1)][:CONTAINERS - 1]
full = [box(n, *slot) for n, slot in enumerate(slots)]
for container in full:
    if container["bay"] % 4 == 1 and container["row"] % 2 == 0 and container["tier"] % 2 == 1:
        container["cargo"] = CARGOES[0]

# The first box is swapped at port 20, from under the 25 others in its stack.
full[0]["to"] = PORTS[20]
full.append(box(CONTAINERS, 1, 1, 1, load=20))

with Server() as server:
    office = log_in("office")
    office.call("PUT", "/ships/giant", ship, 201)
    report = office.call("PUT", PLAN, voyage(full), 201)
    assert report["is_legal"] and report["extra_moves"] == report["ports"][20]["extra_moves"] == 25

    server.crash_and_restart()
    assert office.call("GET", "/ships/giant") == ship
    assert office.call("GET", PLAN) == voyage(full)
    assert office.call("GET", PLAN + "/report") == report
    assert office.call("GET", "/ships/giant/plans")["plans"][0]["containers"] == CONTAINERS
    office.call("PUT", "/ships/giant", ship, 204)
    assert office.call("PUT", PLAN, voyage(full)) == report

    # Every stack but those in the last bay has a long container on top.
    extra = {"length": "short", "kg": 1, "from": PORTS[0], "to": PORTS[39]}
    offered = office.call("POST", PLAN + "/slots", extra)["slots"]
    assert [it["bay"] for it in offered] == [BAYS] * ROWS
    extra["length"] = "long"
    tops = BAYS // 2 * ROWS
    assert len(office.call("POST", PLAN + "/slots", extra)["slots"]) == tops
    offered = office.call("POST", PLAN + "/slots", {**extra, "cargo": CARGOES[0]})["slots"]
    assert 0 < len(offered) < tops

    # Laid like bricks, every upper box is on two roofs.
    bricks = [box(n, *position) for n, position in enumerate(BRICKS)]
    for leg in office.call("PUT", PLAN, voyage(bricks))["legs"]:
        assert [it["kind"] for it in leg["violations"]] == ["on_roof"] * 1_000
        assert not leg["is_complete"]

    # The longest report: at each port, one box is swapped from under all the others.
    swaps = [box(n, 1, 1, 1, n, n + 1) for n in range(39)]
    lids = [box(n, 1, 1, 2) for n in range(39, CONTAINERS)]
    reply = office.call("PUT", PLAN, voyage(swaps + lids), 422)
    assert reply["report"]["extra_moves"] == 38 * len(lids)

    # Every box in one slot, in the air, breaks as many rules as a layout can.
    pile = voyage([box(n, 1, 1, 2, cargo=CARGOES[0]) for n in range(CONTAINERS)])
    for leg in office.call("PUT", PLAN, pile, 422)["report"]["legs"]:
        assert len(leg["violations"]) == 1_000 and not leg["is_complete"]

    # The slowest search for close pairs: all in a few bays, and none too close.
    spots = [(leg, bay, row, tier) for leg in range(39) for bay in (1, 3, 5, 7)
             for row in range(1, ROWS, 2) for tier in range(1, TIERS, 2)][:CONTAINERS]
    crowd = [box(n, *slot, leg, leg + 1, cargo=CARGOES[0], length="short")
             for n, (leg, *slot) in enumerate(spots)]
    last_leg = office.call("POST", "/ships/giant/check", voyage(crowd))["legs"][-1]
    assert last_leg["violations"] == [] and last_leg["is_complete"], "the search was cut short"

    # Hundreds of millions of close pairs on the first leg, and one on the last.
    half = CONTAINERS // 2
    crowd = ([box(n, 1, 1, 1, discharge=38, cargo=CARGOES[1]) for n in range(half - 2)]
             + [box(n, 1, 1, 1, discharge=1, cargo=CARGOES[0]) for n in range(half, CONTAINERS)]
             + [box(half - n, 9, 9, n, load=38, cargo=CARGOES[0]) for n in (1, 2)])
    last_leg = office.call("POST", "/ships/giant/check", voyage(crowd))["legs"][-1]
    assert [it["kind"] for it in last_leg["violations"]] == ["too_close"] and last_leg["is_complete"]

    office.call("DELETE", PLAN, status=204)
    office.call("DELETE", "/ships/giant", status=204)
    server.stop_cleanly()
