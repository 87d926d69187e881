#!/bin/sh
# Changes are saved one at a time, so data that slows one down holds up the whole team.
PYTHONPATH=$(dirname "$0") exec python3 -B - <<'END_OF_SCRIPT'
import time
from built_server import new_server

SECONDS_ALLOWED = 3  # None of these calls needs a tenth of that.


def timed(lead, route, **arguments):
    started = time.monotonic()
    reply = lead.call(route, **arguments)
    seconds = time.monotonic() - started
    assert seconds < SECONDS_ALLOWED, f"{route} took {seconds:.1f} s"
    return reply


def add_boat(lead, owner, areas):
    lines = [{"area_id": area, "tonnes": 1} for area in areas]
    details = {"name": "Tern", "owner": owner, "catches": lines}
    return lead.call("boats/add", details=details, is_new_owner=True)


with new_server() as lead:
    areas = [lead.call("areas/add", name=f"Area {number}") for number in range(10_000)]
    add_boat(lead, "Una", areas[:1])
    una = lead.call("owners/list")[0]["id"]
    lead.call("answers/record", seen=lead.call("owners/one", id=una), answer="agreed")
    for number in range(3):
        add_boat(lead, f"Owner {number}", areas)
    timed(lead, "answers/record", seen=lead.call("owners/one", id=una), answer="withdrawn")
END_OF_SCRIPT
