"""Starts the built server for a script, and calls it as the page would."""
import contextlib, csv, http.client, json, os, subprocess, time


def unblocked_lines(draft):
    return [
        {"area_ids": line["area_ids"], "tally": line["tally"], "limits": draft["limits"]}
        for line in draft["lines"]
        if not line["blocks"]
    ]


def offered_repeats(draft):
    return [
        {
            "area_ids": line["area_ids"],
            "tally": last["tally"],
            "limits": draft["limits"],
            "repeated_from": last["title"],
        }
        for line in draft["lines"]
        if (last := line.get("last")) and not last["blocks"]
    ]


class User:
    def __init__(self, port, email):
        self.connection = http.client.HTTPConnection("127.0.0.1", port, timeout=60)
        self.headers = {"content-type": "application/json", "origin": f"http://127.0.0.1:{port}"}
        for _ in range(300):
            try:
                self.connection.connect()
                break
            except ConnectionRefusedError:
                time.sleep(0.1)
        self.call("account/sign_in", email=email, password="a-long-password")

    def call(self, route, **arguments):
        self.connection.request("POST", f"/_calls/{route}", json.dumps(arguments), self.headers)
        reply = self.connection.getresponse()
        body = reply.read()
        assert reply.status < 300, (route, reply.status, body)
        if reply.getheader("set-cookie"):
            self.headers["cookie"] = reply.getheader("set-cookie").split(";")[0]
        return json.loads(body or "null")

    def publish(self, title, combined=()):
        """Publishes every unblocked line of a draft, and returns the release's id."""
        seen = unblocked_lines(self.call("drafts/current", combined=combined))
        return self.call("releases/publish", seen=seen, title=title)

    def download(self, release_id):
        self.connection.request("GET", f"/releases/{release_id}/csv", headers=self.headers)
        reply = self.connection.getresponse()
        assert reply.status == 200, reply.status
        return list(csv.reader(reply.read().decode("utf-8-sig").splitlines()))


@contextlib.contextmanager
def new_server(folder="data", email="lead@example.com"):
    """Yields a lead of a server that saves in this folder. A new address adds another."""
    settings = {"ADMIN_EMAIL": email, "ADMIN_PASSWORD": "a-long-password"}
    server = subprocess.Popen(
        os.environ["PROGRAM"], env=os.environ | settings | {"DATA": folder}, stderr=subprocess.DEVNULL
    )
    try:
        yield User(int(os.environ["PORT"]), email)
    finally:
        server.kill()
        server.wait()


@contextlib.contextmanager
def server_with_liaison(folder):
    """Yields a lead and a liaison. With no mail to invite them by, the liaison is a former lead."""
    with new_server(folder, "bo@example.com") as bo:
        bo_id = bo.call("people/list")[0]["id"]
    with new_server(folder) as lead:
        lead.call("people/set_role", id=bo_id, role="liaison")
        yield lead, User(int(os.environ["PORT"]), "bo@example.com")
