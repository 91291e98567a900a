#!/usr/bin/env python3
"""Starts the built server on a data folder that was saved before plans had tags. It has the office
accounts "office" and "deputy", and a plan of the planner "ann"."""
import os
import pathlib
import shutil

from client import call, log_in, start, tag_of

PLAN = "/ships/ada/plans/v1"


def restart():
    global server
    server.kill()
    server.wait()
    server = start()


os.environ["DATA"] = "data"
shutil.unpack_archive(pathlib.Path(__file__).with_name("before_tags.tar.xz"), "data")
server = start()
try:
    log_in()
    tag, layout = tag_of(PLAN), call("GET", PLAN)
    restart()
    assert tag_of(PLAN) == tag
    layout["containers"].pop()
    call("PUT", PLAN, layout, if_match=tag)
    call("PUT", PLAN, layout, 412, if_match=tag)
finally:
    server.kill()
