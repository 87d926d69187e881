#!/bin/sh
# Changes are saved one at a time, so data that slows one down holds up the whole team. This piles
# data up in each way that a liaison can, and then times each screen and each kind of change.
PYTHONPATH=$(dirname "$0") exec python3 -B - <<'END_OF_SCRIPT'
import time
from built_server import new_server

SECONDS_ALLOWED = 3  # None of these calls needs a tenth of that.


def add_areas(lead, count):
    return [lead.call("areas/add", name=f"Area {number}") for number in range(count)]


def details(owner, areas, tonnes=1):
    lines = [{"area_id": area, "tonnes": tonnes} for area in areas]
    return {"name": "Tern", "owner": owner, "catches": lines}


def add_boat(lead, owner, areas, tonnes=1):
    return lead.call("boats/add", details=details(owner, areas, tonnes), is_new_owner=True)


def standing(lead, owner):
    row = next(row for row in lead.call("owners/list") if row["name"] == owner)
    return lead.call("owners/one", id=row["id"])


def agree(lead, owner):
    lead.call("answers/record", seen=standing(lead, owner), answer="agreed")


# Each of these leaves Ivor agreed, and returns the areas where he fishes.


def boats_with_many_areas(lead):
    areas = add_areas(lead, 10_000)
    for owner in ["Ivor", "Wyn", "Zoe"]:
        add_boat(lead, owner, areas)
        agree(lead, owner)
    return areas


def area_with_many_owners(lead):
    areas = add_areas(lead, 1)
    add_boat(lead, "Ivor", areas, 1_000_000)  # So the search for a group has to try every size.
    agree(lead, "Ivor")
    for number in range(1_500):
        add_boat(lead, f"Owner {number}", areas)
    return areas


def owner_with_many_boats_and_answers(lead):
    areas = add_areas(lead, 1)
    for _ in range(1_000):
        add_boat(lead, "Ivor", areas)
    for _ in range(500):
        agree(lead, "Ivor")
    return areas


def time_every_kind_of_call(lead, areas, shape):
    def timed(route, **arguments):
        started = time.monotonic()
        reply = lead.call(route, **arguments)
        seconds = time.monotonic() - started
        assert seconds < SECONDS_ALLOWED, f"{shape}: {route} took {seconds:.1f} s"
        return reply

    ivor = standing(lead, "Ivor")["owner_id"]
    for route in ["reports/overview", "asks/list", "areas/list", "owners/list", "owners/all_names"]:
        timed(route)
    for route in ["asks/one", "boats/owned_by", "history/answers_of"]:
        timed(route, owner_id=ivor)
    timed("reports/one", id=areas[0])

    boat = timed("boats/add", details=details("Una", areas[:1]), is_new_owner=True)
    was = timed("boats/one", id=boat)["details"]
    timed("boats/update", id=boat, change={"was": was, "now": was | {"port": "Oban"}})
    timed("answers/record", seen=standing(lead, "Una"), answer="agreed")
    for owner in ["Una", "Ivor"]:
        timed("answers/record", seen=standing(lead, owner), answer="withdrawn")
    timed("owners/merge", seen=standing(lead, "Ivor"), kept_id=standing(lead, "Una")["owner_id"])
    timed("boats/hand_over", seen=timed("boats/list"), liaison_id=lead.call("people/list")[0]["id"])
    timed("boats/remove", seen=lead.call("boats/one", id=boat))
    limits = lead.call("limits/current")
    timed("limits/set", change={"was": limits, "now": limits | {"min_owners": 2}})
    timed("history/everything", before=None)


for pile_up in [area_with_many_owners, owner_with_many_boats_and_answers, boats_with_many_areas]:
    with new_server(pile_up.__name__) as lead:
        time_every_kind_of_call(lead, pile_up(lead), pile_up.__name__)
END_OF_SCRIPT
