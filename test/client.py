"""Calls the built server, for the scripts beside this file."""
import json
import os
import time
import urllib.error
import urllib.request

PASSWORD = "a long password"
token = None


def send(method, path, body=None, if_match=None, as_token=None):
    headers = {"Content-Type": "application/json"}
    if as_token or token:
        headers["Authorization"] = f"Bearer {as_token or token}"
    if if_match:
        headers["If-Match"] = if_match
    data = None if body is None else json.dumps(body).encode()
    request = urllib.request.Request(os.environ["URL"] + path, data, headers, method=method)
    try:
        return urllib.request.urlopen(request, timeout=60)
    except urllib.error.HTTPError as refusal:
        return refusal


def call(method, path, body=None, status=200, if_match=None):
    began = time.monotonic()
    reply = send(method, path, body, if_match)
    text = reply.read()
    print(f"{method} {path}: {reply.status}, {len(text)} bytes, {time.monotonic() - began:.2f} s")
    assert reply.status == status, text[:500]
    return json.loads(text) if text else None


def tag_of(plan):
    with send("GET", plan) as reply:
        assert reply.headers["ETag"]
        return reply.headers["ETag"]


def log_in(name="office"):
    """Makes the later calls as this member, and returns their id and token."""
    global token
    token = None
    member = call("POST", "/login", {"name": name, "password": PASSWORD})
    token = member["token"]
    return member
