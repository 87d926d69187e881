#!/bin/sh
# Enters 2,000 boats through the built server, and checks every area, and a release, against sums
# made here.
PYTHONPATH=$(dirname "$0") exec python3 -B - <<'END'
import random, time
from collections import Counter
from built_server import new_server

AREAS, OWNERS, BOATS = 200, 1200, 2000


def enter_fleet(lead):
    """Returns each area's catches, by owner."""
    draw = random.Random(1)
    catches = {lead.call("areas/add", name=f"Area {n}"): Counter() for n in range(AREAS)}
    for number in range(BOATS):
        owner = f"Owner {number % OWNERS}"
        fished = draw.sample(list(catches), draw.randint(1, 2))
        lines = [{"area_id": area, "tonnes": draw.randint(1, 20) ** 2} for area in fished]
        details = {"name": f"Boat {number}", "owner": owner, "catches": lines}
        lead.call("boats/add", details=details, is_new_owner=True)
        for line in lines:
            catches[line["area_id"]][owner] += line["tonnes"]
    return catches


def record_answers(lead):
    """Returns the answers that were given, by owner."""
    answers = {}
    for number, row in enumerate(lead.call("owners/list")[::3]):
        answers[row["name"]] = "agreed" if number % 4 else "declined"
        seen = lead.call("owners/one", id=row["id"])
        lead.call("answers/record", seen=seen, answer=answers[row["name"]])
    return answers


def passes(catches):
    return len(catches) >= 3 and 2 * max(catches) <= sum(catches)


def check(lead):
    catches, answers = enter_fleet(lead), record_answers(lead)
    started = time.monotonic()
    reports = lead.call("reports/overview")
    print(f"The overview took {time.monotonic() - started:.3f} s.")
    assert len(reports) == AREAS and {report["passes"] for report in reports} == {True, False}
    for report in reports:
        here = catches[report["id"]]
        agreed = [here[owner] for owner in here if answers.get(owner) == "agreed"]
        enough = {o for o in here if o not in answers and passes(agreed + [here[o]])}
        shown = {o["standing"]["name"] for o in report["owners"] if o["effect"] == "fixes"}
        assert report["passes"] == passes(agreed), report
        assert shown == (set() if passes(agreed) else enough), report
    check_release(lead, catches, answers)


def check_release(lead, catches, answers):
    """Combines the areas in pairs, and publishes those that can be."""
    areas = lead.call("areas/list")
    pairs = list(zip(areas[::2], areas[1::2]))
    published, withheld = [], []
    for first, second in pairs:
        both = catches[first["id"]] + catches[second["id"]]
        agreed = [both[owner] for owner in both if answers.get(owner) == "agreed"]
        if passes(agreed):
            published.append([f"{first['name']} + {second['name']}", str(len(agreed)), f"{sum(agreed)}.0"])
        else:
            withheld += [[area["name"], "withheld", "withheld"] for area in (first, second)]
    release = lead.publish("Spring", [[second["id"], first["id"]] for first, second in pairs])
    assert published and withheld
    assert lead.download(release) == [["Areas", "Owners", "Tonnes"]] + published + withheld


with new_server() as lead:
    check(lead)
END
