#!/usr/bin/env python3
"""Starts the built server on a data folder that was saved before plans had tags. It has the office
accounts "office" and "deputy", and a plan of the planner "ann"."""
from client import PASSWORD, Client, log_in
from server import Server

PLAN = "/ships/ada/plans/v1"

with Server(old_data="before_tags.tar.xz") as server:
    office = log_in("office")
    tag, layout = office.tag_of(PLAN), office.call("GET", PLAN)
    server.crash_and_restart("office")
    assert office.tag_of(PLAN) == tag
    layout["containers"].pop()
    office.call("PUT", PLAN, layout, if_match=tag)
    office.call("PUT", PLAN, layout, 412, if_match=tag)

    # Both accounts work until a start makes a third, and neither can shut the other out.
    accounts = {name: log_in(name) for name in ("office", "deputy")}
    for setting in ("office", "deputy", None):
        server.crash_and_restart(setting)
        for name, other in [("office", "deputy"), ("deputy", "office")]:
            member = log_in(name)
            member.call("PUT", "/ships/ada", member.call("GET", "/ships/ada"), 204)
            path = f"/planners/{accounts[other].id}"
            member.call("DELETE", path, status=403)
            member.call("POST", path + "/password", {"password": "known to a thief"}, 404)

    for setting in ("third", "office", "deputy", None):
        server.crash_and_restart(setting)
        for name, replaced in accounts.items():
            replaced.call("GET", "/ships/ada", status=401)
            Client().call("POST", "/login", {"name": name, "password": PASSWORD}, 401)
        for name in ("third", "ann"):
            log_in(name).call("PUT", PLAN, layout)
