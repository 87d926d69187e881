"""Starts the built server for a script, and calls it as the page would."""
import contextlib, http.client, json, os, subprocess, time


class Lead:
    def __init__(self, port):
        self.connection = http.client.HTTPConnection("127.0.0.1", port, timeout=60)
        self.headers = {"content-type": "application/json", "origin": f"http://127.0.0.1:{port}"}
        for _ in range(300):
            try:
                self.connection.connect()
                break
            except ConnectionRefusedError:
                time.sleep(0.1)
        self.call("account/sign_in", email="lead@example.com", password="a-long-password")

    def call(self, route, **arguments):
        self.connection.request("POST", f"/_calls/{route}", json.dumps(arguments), self.headers)
        reply = self.connection.getresponse()
        body = reply.read()
        assert reply.status < 300, (route, reply.status, body)
        if reply.getheader("set-cookie"):
            self.headers["cookie"] = reply.getheader("set-cookie").split(";")[0]
        return json.loads(body or "null")


@contextlib.contextmanager
def new_server(folder="data"):
    """Yields the lead of a server that saves in this folder."""
    settings = {"ADMIN_EMAIL": "lead@example.com", "ADMIN_PASSWORD": "a-long-password"}
    server = subprocess.Popen(
        os.environ["PROGRAM"], env=os.environ | settings | {"DATA": folder}, stderr=subprocess.DEVNULL
    )
    try:
        yield Lead(int(os.environ["PORT"]))
    finally:
        server.kill()
        server.wait()
