#!/bin/sh
# Changes are saved one at a time, so data that slows one down holds up the whole team. This piles
# data up in each way that a liaison can, and then times each screen and each kind of change.
PYTHONPATH=$(dirname "$0") exec python3 -B - <<'END_OF_SCRIPT'
import time
from built_server import offered_repeats, server_with_liaison, unblocked_lines

SECONDS_ALLOWED = 3  # None of these calls needs a tenth of that.


def add_areas(lead, count):
    return [lead.call("areas/add", name=f"Area {number}") for number in range(count)]


def details(owner, areas, tonnes=1):
    lines = [{"area_id": area, "tonnes": tonnes} for area in areas]
    return {"name": "Tern", "owner": owner, "catches": lines}


def add_boat(lead, owner, areas, tonnes=1):
    return lead.call("boats/add", details=details(owner, areas, tonnes), is_new_owner=True)


def standing(lead, owner):
    row = next(row for row in lead.call("owners/list") if row["name"] == owner)
    return lead.call("owners/one", id=row["id"])


def agree(lead, owner):
    lead.call("answers/record", seen=standing(lead, owner), answer="agreed")


# Each of these leaves Ivor agreed, and returns the areas where he fishes.


def boats_with_many_areas(lead, _):
    areas = add_areas(lead, 10_000)
    for owner in ["Ivor", "Wyn", "Zoe"]:
        add_boat(lead, owner, areas)
        agree(lead, owner)
    return areas


def area_with_many_owners(lead, _):
    areas = add_areas(lead, 1)
    add_boat(lead, "Ivor", areas, 1_000_000)  # So the search for a group has to try every size.
    agree(lead, "Ivor")
    for number in range(1_500):
        add_boat(lead, f"Owner {number}", areas)
    return areas


def owner_with_many_boats_and_answers(lead, liaison):
    areas = add_areas(lead, 1)
    for _ in range(1_000):
        add_boat(lead, "Ivor", areas)
        add_boat(liaison, "Ivor", areas)  # These all wait.
    for _ in range(500):
        agree(lead, "Ivor")
    return areas


def long_chain_of_merges(lead, _):
    areas = add_areas(lead, 1)
    owners = [f"Owner {number}" for number in range(300)] + ["Ivor"]
    for extra, kept in zip([None] + owners, owners):
        add_boat(lead, kept, areas)
        agree(lead, kept)
        if extra:
            lead.call("owners/merge", seen=standing(lead, extra), kept_id=standing(lead, kept)["owner_id"])
    assert len(lead.call("history/answers_of", owner_id=standing(lead, "Ivor")["owner_id"])) == 301
    assert [known["owner"] for known in lead.call("owners/merged_names")] == ["Ivor"] * 300
    return areas


def line_with_many_areas(lead, liaison):
    areas = boats_with_many_areas(lead, liaison)
    lead.publish("One line", [areas])
    return areas


def release_with_many_lines(lead, liaison):
    areas = boats_with_many_areas(lead, liaison)
    assert len(lead.download(lead.publish("Every area"))) == len(areas) + 1
    return areas


def many_releases(lead, _):
    areas = add_areas(lead, 10)
    for owner in [f"Owner {number}" for number in range(50)] + ["Ivor"]:
        add_boat(lead, owner, areas)
        agree(lead, owner)
    for number in range(200):  # Each is too close once Ivor has another boat.
        lead.publish(f"Release {number}")
    return areas


def time_every_kind_of_call(lead, liaison, areas, shape):
    def timed(route, user=lead, **arguments):
        started = time.monotonic()
        reply = user.call(route, **arguments)
        seconds = time.monotonic() - started
        assert seconds < SECONDS_ALLOWED, f"{shape}: {route} took {seconds:.1f} s"
        return reply

    ivor = standing(lead, "Ivor")["owner_id"]
    draft = timed("drafts/current", combined=[])
    if seen := unblocked_lines(draft):
        timed("releases/publish", seen=seen, title="Again")
    timed("boats/add", liaison, details=details("Ivor", areas))
    assert timed("waiting/count") > 0
    timed("waiting/confirm", seen=timed("waiting/list")[-1]["waiting"])
    draft = timed("drafts/current", combined=[])  # That boat has blocked all that was published.
    repeats = offered_repeats(draft)
    assert len(repeats) == sum(line["was_published"] for line in draft["lines"])
    if repeats:
        rows = lead.download(timed("releases/publish", seen=repeats, title="Repeats"))
        assert [row[3] for row in rows] == ["Repeated from"] + ["Again"] * len(repeats)
    for user in [lead, liaison]:
        for route in ["reports/overview", "asks/list", "areas/list"]:
            timed(route, user)
        for route in ["owners/list", "owners/all_names", "owners/merged_names", "owners/own_names"]:
            timed(route, user)
        for route in ["asks/one", "boats/owned_by", "history/answers_of"]:
            timed(route, user, owner_id=ivor)
        timed("reports/one", user, id=areas[0])

    timed("drafts/current", combined=[[area] for area in areas])
    timed("drafts/current", combined=[areas])

    boat = timed("boats/add", details=details("Una", areas[:1]), is_new_owner=True)
    was = timed("boats/one", id=boat)["details"]
    timed("boats/update", id=boat, change={"was": was, "now": was | {"port": "Oban"}})
    timed("answers/record", seen=standing(lead, "Una"), answer="agreed")
    for owner in ["Una", "Ivor"]:
        timed("answers/record", seen=standing(lead, owner), answer="withdrawn")
    timed("owners/merge", seen=standing(lead, "Ivor"), kept_id=standing(lead, "Una")["owner_id"])
    timed("boats/hand_over", seen=timed("boats/list"), liaison_id=lead.call("people/list")[0]["id"])
    timed("boats/remove", seen=lead.call("boats/one", id=boat))
    limits = lead.call("limits/current")
    timed("limits/set", change={"was": limits, "now": limits | {"min_owners": 2}})
    timed("history/everything", before=None)
    timed("drafts/current", combined=[])
    timed("releases/list", before=None)


for pile_up in [
    area_with_many_owners,
    owner_with_many_boats_and_answers,
    release_with_many_lines,
    line_with_many_areas,
    many_releases,
    long_chain_of_merges,
]:
    with server_with_liaison(pile_up.__name__) as (lead, liaison):
        time_every_kind_of_call(lead, liaison, pile_up(lead, liaison), pile_up.__name__)
END_OF_SCRIPT
