#!/usr/bin/env python3
"""Starts the built server on a data folder that was saved before there were restows."""
from client import log_in
from server import Server

PLAN = "/ships/ada/plans/v1"


def box(name, tier, load, discharge):
    return {"id": name, "length": "short", "bay": 1, "row": 1, "tier": tier, "kg": 10_000,
            "reefer": False, "from": load, "to": discharge}


with Server(old_data="before_restows.tar.xz"):
    office = log_in("office")
    assert office.call("GET", PLAN) == {
        "ports": ["Oslo", "Kiel", "Riga"],
        "containers": [box("A", 1, "Oslo", "Kiel"), box("B", 2, "Oslo", "Riga"),
                       box("C", 1, "Kiel", "Riga")],
    }
    report = office.call("GET", PLAN + "/report")
    assert report["is_legal"]
    assert report["ports"][1] == {"port": "Kiel", "extra_moves": 1, "moved": ["B"], "restowed": []}
