#!/bin/sh
# Enters 2,000 boats through the built server, and checks every area against sums made here.
exec python3 - "$PROGRAM" <<'END'
import http.client, json, os, random, subprocess, sys, time
from collections import Counter

AREAS, OWNERS, BOATS = 200, 1200, 2000


class Lead:
    def __init__(self, port):
        self.connection = http.client.HTTPConnection("127.0.0.1", port, timeout=60)
        self.headers = {"content-type": "application/json", "origin": f"http://127.0.0.1:{port}"}
        for _ in range(300):
            try:
                self.connection.connect()
                break
            except ConnectionRefusedError:
                time.sleep(0.1)
        self.call("account/sign_in", email="lead@example.com", password="a-long-password")

    def call(self, route, **arguments):
        self.connection.request("POST", f"/_calls/{route}", json.dumps(arguments), self.headers)
        reply = self.connection.getresponse()
        body = reply.read()
        assert reply.status < 300, (route, reply.status, body)
        if reply.getheader("set-cookie"):
            self.headers["cookie"] = reply.getheader("set-cookie").split(";")[0]
        return json.loads(body or "null")


def enter_fleet(lead):
    """Returns each area's catches, by owner."""
    draw = random.Random(1)
    catches = {lead.call("areas/add", name=f"Area {n}"): Counter() for n in range(AREAS)}
    for number in range(BOATS):
        owner = f"Owner {number % OWNERS}"
        fished = draw.sample(list(catches), draw.randint(1, 2))
        lines = [{"area_id": area, "tonnes": draw.randint(1, 20) ** 2} for area in fished]
        details = {"name": f"Boat {number}", "owner": owner, "catches": lines}
        lead.call("boats/add", details=details, is_new_owner=True)
        for line in lines:
            catches[line["area_id"]][owner] += line["tonnes"]
    return catches


def record_answers(lead):
    """Returns the answers that were given, by owner."""
    answers = {}
    for number, row in enumerate(lead.call("owners/list")[::3]):
        answers[row["name"]] = "agreed" if number % 4 else "declined"
        seen = lead.call("owners/one", id=row["id"])
        lead.call("answers/record", seen=seen, answer=answers[row["name"]])
    return answers


def passes(catches):
    return len(catches) >= 3 and 2 * max(catches) <= sum(catches)


def check(lead):
    catches, answers = enter_fleet(lead), record_answers(lead)
    started = time.monotonic()
    reports = lead.call("reports/overview")
    print(f"The overview took {time.monotonic() - started:.3f} s.")
    assert len(reports) == AREAS and {report["passes"] for report in reports} == {True, False}
    for report in reports:
        here = catches[report["id"]]
        agreed = [here[owner] for owner in here if answers.get(owner) == "agreed"]
        enough = {o for o in here if o not in answers and passes(agreed + [here[o]])}
        shown = {o["standing"]["name"] for o in report["owners"] if o["effect"] == "fixes"}
        assert report["passes"] == passes(agreed), report
        assert shown == (set() if passes(agreed) else enough), report


settings = {"ADMIN_EMAIL": "lead@example.com", "ADMIN_PASSWORD": "a-long-password"}
server = subprocess.Popen(sys.argv[1], env=os.environ | settings, stderr=subprocess.DEVNULL)
try:
    check(Lead(int(os.environ["PORT"])))
finally:
    server.kill()
    server.wait()
END
