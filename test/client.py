"""Calls the built server, for the scripts beside this file."""
import json
import os
import time
import urllib.error
import urllib.request

PASSWORD = "a long password"


class Client:
    """One caller. It's a guest, unless it came from `log_in`."""

    def __init__(self, member_id=None, token=None):
        self.id, self._token = member_id, token

    def send(self, method, path, body=None, if_match=None, content_length=None):
        """Returns the reply, whatever its status. A body is sent as JSON, unless it's bytes."""
        headers = {"Content-Type": "application/json"}
        if self._token:
            headers["Authorization"] = f"Bearer {self._token}"
        if if_match:
            headers["If-Match"] = if_match
        if content_length:
            headers["Content-Length"] = content_length
        data = body if body is None or isinstance(body, bytes) else json.dumps(body).encode()
        request = urllib.request.Request(os.environ["URL"] + path, data, headers, method=method)
        try:
            return urllib.request.urlopen(request, timeout=60)
        except urllib.error.HTTPError as refusal:
            return refusal

    def call(self, method, path, body=None, status=200, **options):
        """Expects this status, and returns the reply's JSON. The options are those of `send`."""
        began = time.monotonic()
        reply = self.send(method, path, body, **options)
        text = reply.read()
        seconds = time.monotonic() - began
        print(f"{method} {path}: {reply.status}, {len(text)} bytes, {seconds:.2f} s")
        assert reply.status == status, text[:500]
        return json.loads(text) if text else None

    def tag_of(self, plan):
        with self.send("GET", plan) as reply:
            assert reply.headers["ETag"]
            return reply.headers["ETag"]


def log_in(name):
    member = Client().call("POST", "/login", {"name": name, "password": PASSWORD})
    return Client(member["id"], member["token"])
