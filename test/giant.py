"""The largest ship, and containers with the longest names, for the scripts beside this file."""
BAYS, ROWS, TIERS, CONTAINERS, RESTOWS = 99, 40, 40, 50_000, 10_000
PORTS = [f"port {n}".ljust(64, ".") for n in range(40)]
CARGOES = [f"type-{n}".ljust(32, "_") for n in range(500)]
PLAN = "/ships/giant/plans/full"

# Positions for long containers that are laid like bricks, lowest first. Each tier is one bay
# shorter at both ends, so every upper box stands on two others.
BRICKS = [(bay, row, tier) for tier in range(1, TIERS + 1)
          for bay in range(tier, BAYS - tier, 2) for row in range(1, ROWS + 1)]


def box(number, bay, row, tier, load=0, discharge=39, **more):
    return {"id": str(number).zfill(64), "length": "long", "bay": bay, "row": row, "tier": tier,
            "kg": 30_000, "reefer": True, "from": PORTS[load], "to": PORTS[discharge], **more}


def restowed(container, port, tier):
    restow = {"port": PORTS[port], "bay": container["bay"], "row": container["row"], "tier": tier}
    return {**container, "restows": [restow]}


def voyage(containers):
    return {"ports": PORTS, "containers": containers}


ship = {
    "stacks": [{"bay": bay, "row": row, "bottom_tier": 1, "top_tier": TIERS, "max_kg": 10_000_000,
                "outlet_tiers": list(range(1, TIERS + 1))}
               for bay in range(1, BAYS + 1) for row in range(1, ROWS + 1)],
    "separations": [{"first": CARGOES[0], "second": cargo, "distance": 2} for cargo in CARGOES],
}
