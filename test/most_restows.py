#!/usr/bin/env python3
"""Sends the built server the largest voyages, with as many restows as it allows."""
from client import log_in
from giant import (BAYS, CARGOES, CONTAINERS, PLAN, PORTS, RESTOWS, ROWS, box, restowed, ship,
                   voyage)
from server import Server

CHECK, SETTLE = "/ships/giant/check", "/ships/giant/settle"


def wordy_box(*place):
    return box(*place, length="short", reefer=False, kg=100_000, cargo=CARGOES[1])


# 2,500 stacks of 20. In 1,000 of them, the tenth box leaves early, and the ten above it go down.
stacks = [(bay, row) for bay in range(BAYS, 0, -1) for row in range(1, ROWS + 1)]
overstowed, settled = [], []
for number, stack in enumerate(stacks[:CONTAINERS // 20]):
    port = 1 + number % 38 if number < RESTOWS // 10 else 39
    for tier in range(1, 21):
        container = wordy_box(len(settled), *stack, tier, 0, port if tier == 10 else 39)
        overstowed.append({**container, "restows": []})
        goes_down = port < 39 and tier > 10
        settled.append(restowed(container, port, tier - 1) if goes_down else container)
longest_body = voyage([{"restows": [], **container} for container in settled])

with Server() as server:
    office = log_in("office")
    office.call("PUT", "/ships/giant", ship, 201)
    reply = office.call("POST", SETTLE, voyage(overstowed))
    report = reply["report"]
    assert reply["layout"] == voyage(settled)
    assert report["is_legal"] and report["extra_moves"] == RESTOWS
    assert office.call("POST", SETTLE, longest_body) == reply
    assert office.call("POST", CHECK, longest_body) == report
    assert office.call("PUT", PLAN, longest_body, 201) == report

    server.crash_and_restart()
    assert office.call("GET", PLAN) == voyage(settled)
    assert office.call("GET", PLAN + "/report") == report
    assert office.call("GET", "/ships/giant/plans")["plans"][0]["containers"] == CONTAINERS
    extra = {"length": "short", "kg": 1, "from": PORTS[0], "to": PORTS[39]}
    offered = office.call("POST", PLAN + "/slots", extra)["slots"]
    assert len(offered) == len(stacks) - RESTOWS // 10
    tag = office.tag_of(PLAN)
    office.call("PUT", PLAN, longest_body, if_match=tag)
    office.call("POST", PLAN + "/cancel", {"ids": [settled[-1]["id"]]}, if_match=tag)
    office.call("DELETE", PLAN, status=412, if_match=tag)
    office.call("DELETE", PLAN, status=204, if_match=office.tag_of(PLAN))

    # One more overstow is one too many, whoever works out its restow.
    overstowed[-2]["to"] = PORTS[38]
    assert office.call("POST", SETTLE, voyage(overstowed), 422)["error"] == "too_many_restows"
    settled[-1] = restowed(settled[-1], 38, 19)
    assert office.call("POST", SETTLE, voyage(settled), 400)["field"] == "containers"

    # The longest reply: at each port, one box is swapped from under all the others.
    swaps = [wordy_box(n, 99, 40, 39, n, n + 1) for n in range(39)]
    lids = [wordy_box(n, 99, 40, 40) for n in range(39, CONTAINERS)]
    lids[:RESTOWS] = [restowed(lid, 20, 40) for lid in lids[:RESTOWS]]
    reply = office.call("POST", SETTLE, voyage(swaps + lids))
    assert reply["report"]["extra_moves"] == 38 * len(lids)
    reply = office.call("PUT", PLAN, voyage(swaps + lids), 422)
    assert reply["report"]["extra_moves"] == 38 * len(lids)
