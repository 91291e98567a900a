#!/usr/bin/env python3
"""Sends the built server bursts of cancellations, with one request for each container."""
import json
import time
from concurrent.futures import ThreadPoolExecutor

from client import PASSWORD, log_in
from server import Server

PORTS = [f"port {n}" for n in range(7)]


def fill(office, ship, bays, rows, tiers):
    """Stores a ship, and returns the path of a plan and a layout that fills it, top tier last."""
    places = [{"bay": bay, "row": row} for bay in range(1, bays + 1) for row in range(1, rows + 1)]
    stacks = [{**place, "top_tier": tiers, "max_kg": 200_000} for place in places]
    office.call("PUT", ship, {"stacks": stacks, "separations": []}, 201)
    return ship + "/plans/v1", [
        {"id": f"{place['bay']}-{place['row']}-{tier}", "length": "short", **place, "tier": tier,
         "kg": 10_000, "reefer": False, "from": PORTS[0], "to": PORTS[-1]}
        for tier in range(1, tiers + 1) for place in places]


def voyage(containers):
    return {"ports": PORTS, "containers": containers}


def cancel(sender, plan, container):
    with sender.send("POST", plan + "/cancel", {"ids": [container["id"]]}) as reply:
        return reply.status, json.load(reply).get("field")


def time_one_by_one(office, plan, containers, count):
    office.call("PUT", plan, voyage(containers), 201)
    began = time.monotonic()
    assert all(cancel(office, plan, it) == (200, None) for it in containers[-count:])
    return time.monotonic() - began


def time_at_once(office, plan, containers, count):
    office.call("PUT", plan, voyage(containers), 201)
    with ThreadPoolExecutor(count) as senders:
        began = time.monotonic()
        burst = [senders.submit(cancel, office, plan, it) for it in containers[-count:]]
        office.call("GET", plan)
        office.call("PUT", plan + "-other", voyage(containers[:1]), 201)
        waiting = sum(not it.done() for it in burst)
    failures = [it.result() for it in burst if it.result() != (200, None)]
    assert not failures, f"{len(failures)} failed, such as {failures[0]}"
    assert waiting > 0, "a read or another plan's save waited for the whole burst"
    return time.monotonic() - began


with Server() as server:
    office = log_in("office")
    for bays, rows, tiers, count in [(40, 10, 7, 400), (60, 20, 10, 150)]:
        plan, containers = fill(office, f"/ships/{bays}", bays, rows, tiers)

        # Other scripts come and go on this machine, so the yardstick is taken before and after.
        before = time_one_by_one(office, plan + "-before", containers, count)
        at_once = time_at_once(office, plan, containers, count)
        after = time_one_by_one(office, plan + "-after", containers, count)
        print(f"{count} took {at_once:.1f} s at once, and {before:.1f} and {after:.1f} s one by one")
        assert at_once <= 2 * max(before, after)

        server.crash_and_restart()
        assert office.call("GET", plan) == voyage(containers[:-count])

    # This burst also has a repeated id, a container that others stand on, and another planner.
    office.call("POST", "/planners", {"name": "bob", "password": PASSWORD}, 201)
    bob = log_in("bob")
    plan, containers = fill(office, "/ships/mixed", 40, 10, 7)
    office.call("PUT", plan, voyage(containers), 201)
    requests = [(office, it) for it in containers[-400:]]
    requests[200:200] = [(office, containers[0]), (bob, containers[-1]), requests[200]]
    answers = list(ThreadPoolExecutor(403).map(lambda it: cancel(it[0], plan, it[1]), requests))
    assert answers[200:202] == [(422, None), (403, None)]
    assert sorted(answers[202:204]) == [(200, None), (400, "ids[0]")]
    assert answers[:200] + answers[204:] == [(200, None)] * 399
    assert office.call("GET", plan) == voyage(containers[:-400])
