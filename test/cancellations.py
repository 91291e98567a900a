#!/usr/bin/env python3
"""Cancels containers in the largest plans, on the built server."""
from concurrent.futures import ThreadPoolExecutor

from client import log_in
from giant import BRICKS, CONTAINERS, PLAN, RESTOWS, box, restowed, ship, voyage
from server import Server


def cancel(sender, containers, status=200):
    return sender.call("POST", PLAN + "/cancel", {"ids": [it["id"] for it in containers]}, status)


# Long containers are laid like bricks. A few at the bottom are swapped at every port, which lifts
# most of the others, so this is about the longest report that a saved plan can have.
bricks = []
for bay, row, tier in BRICKS:
    is_swapped = tier == 1 and bay in (17, 49, 81)
    for trip in [(n, n + 1) for n in range(39)] if is_swapped else [(0, 39)]:
        bricks.append(box(len(bricks), bay, row, tier, *trip))
bricks = bricks[:CONTAINERS]
bricks[-RESTOWS:] = [restowed(brick, 20, brick["tier"]) for brick in bricks[-RESTOWS:]]

# The longest body: every byte of every id is a control character, which is sent as six.
escaped = [{**brick, "id": "".join(chr(16 + int(digit)) for digit in brick["id"])}
           for brick in bricks]

with Server() as server:
    office = log_in("office")
    office.call("PUT", "/ships/giant", ship, 201)
    moves = office.call("PUT", PLAN, voyage(bricks), 201)["extra_moves"]
    assert len(bricks) == CONTAINERS and moves > 1_000_000

    refusal = cancel(office, bricks[:1], 422)
    assert refusal["report"]["legs"][0]["violations"][0]["kind"] == "unsupported"
    assert cancel(office, bricks + bricks[:1], 400)["field"] == "ids"
    assert cancel(office, escaped, 400)["field"] == "ids[0]"

    # Three of the top containers are cancelled at once.
    reports = list(ThreadPoolExecutor(3).map(lambda brick: cancel(office, [brick]), bricks[-3:]))
    server.crash_and_restart()
    assert office.call("GET", PLAN) == voyage(bricks[:-3])
    assert office.call("GET", PLAN + "/report") == min(reports, key=lambda it: it["extra_moves"])

    office.call("PUT", PLAN, voyage(bricks))
    assert cancel(office, bricks)["is_legal"]
    assert office.call("GET", PLAN) == voyage([])
