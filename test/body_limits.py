#!/usr/bin/env python3
"""Sends the built server a ship and a layout with the longest bodies that it allows."""
import json

from client import log_in
from server import Server

MIB = 1 << 20

ship = {
    "stacks": [{"bay": bay, "row": 1, "top_tier": 4, "max_kg": 50_000,
                "outlet_tiers": [2] if bay == 1 else []} for bay in range(1, 5)],
    "separations": [{"first": "acid", "second": "food", "distance": 2}],
}

layout = {
    "ports": ["Oslo", "Kiel", "Riga"],
    "containers": [{"id": "A", "length": "short", "bay": 1, "row": 1, "tier": 1, "kg": 10_000,
                    "from": "Oslo", "to": "Riga"}],
}

with Server():
    office = log_in("office")
    office.call("PUT", "/ships/ada", ship, 201)
    for method, path, form, limit, status in [("PUT", "/ships/ada", ship, 4 * MIB, 204),
                                              ("POST", "/ships/ada/check", layout, 20 * MIB, 200)]:
        office.call(method, path, json.dumps(form).encode().ljust(limit), status)

        # The header is enough, since the server refuses a body that's too long without reading it.
        office.call(method, path, status=413, content_length=limit + 1)
