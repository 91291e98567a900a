#!/usr/bin/env python3
"""Starts the built server on a data folder that was saved before plans had tags. It has the office
accounts "office" and "deputy", and a plan of the planner "ann"."""
import os
import pathlib
import shutil

import client
from client import PASSWORD, call, log_in, start, tag_of

PLAN = "/ships/ada/plans/v1"


def restart(office):
    global server
    server.kill()
    server.wait()
    server = start(office)


os.environ["DATA"] = "data"
shutil.unpack_archive(pathlib.Path(__file__).with_name("before_tags.tar.xz"), "data")
server = start()
try:
    log_in()
    tag, layout = tag_of(PLAN), call("GET", PLAN)
    restart("office")
    assert tag_of(PLAN) == tag
    layout["containers"].pop()
    call("PUT", PLAN, layout, if_match=tag)
    call("PUT", PLAN, layout, 412, if_match=tag)

    # Both accounts work until a start makes a third, and neither can shut the other out.
    accounts = {name: log_in(name) for name in ("office", "deputy")}
    for setting in ("office", "deputy", None):
        restart(setting)
        for name, other in [("office", "deputy"), ("deputy", "office")]:
            log_in(name)
            call("PUT", "/ships/ada", call("GET", "/ships/ada"), 204)
            path = f"/planners/{accounts[other]['id']}"
            call("DELETE", path, status=403)
            call("POST", path + "/password", {"password": "known to a thief"}, 404)

    for setting in ("third", "office", "deputy", None):
        restart(setting)
        for name, account in accounts.items():
            client.token = account["token"]
            call("GET", "/ships/ada", status=401)
            client.token = None
            call("POST", "/login", {"name": name, "password": PASSWORD}, 401)
        for name in ("third", "ann"):
            log_in(name)
            call("PUT", PLAN, layout)
finally:
    server.kill()
