#!/usr/bin/env python3
"""Starts the built server on a data folder that was saved before plans had tags. It has the office
accounts "office" and "deputy", and a plan of the planner "ann"."""
import client
from client import PASSWORD, call, log_in, tag_of
from server import Server

PLAN = "/ships/ada/plans/v1"

with Server(old_data="before_tags.tar.xz") as server:
    log_in()
    tag, layout = tag_of(PLAN), call("GET", PLAN)
    server.crash_and_restart("office")
    assert tag_of(PLAN) == tag
    layout["containers"].pop()
    call("PUT", PLAN, layout, if_match=tag)
    call("PUT", PLAN, layout, 412, if_match=tag)

    # Both accounts work until a start makes a third, and neither can shut the other out.
    accounts = {name: log_in(name) for name in ("office", "deputy")}
    for setting in ("office", "deputy", None):
        server.crash_and_restart(setting)
        for name, other in [("office", "deputy"), ("deputy", "office")]:
            log_in(name)
            call("PUT", "/ships/ada", call("GET", "/ships/ada"), 204)
            path = f"/planners/{accounts[other]['id']}"
            call("DELETE", path, status=403)
            call("POST", path + "/password", {"password": "known to a thief"}, 404)

    for setting in ("third", "office", "deputy", None):
        server.crash_and_restart(setting)
        for name, account in accounts.items():
            client.token = account["token"]
            call("GET", "/ships/ada", status=401)
            client.token = None
            call("POST", "/login", {"name": name, "password": PASSWORD}, 401)
        for name in ("third", "ann"):
            log_in(name)
            call("PUT", PLAN, layout)
