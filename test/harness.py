"""What the scripts in test/ and slow/ share: running the built server, and calling it."""
import contextlib
import http.client
import json
import os
import re
import socket
import subprocess
import tempfile
import time
import uuid
from pathlib import Path

EMAIL, PASSWORD = "admin@example.com", "only-for-this-test"
LOG = Path("server.log")
TOP = Path(__file__).resolve().parent.parent


class Client:
    def __init__(self, port):
        self.connection = http.client.HTTPConnection("127.0.0.1", port, timeout=30)
        self.cookie = ""

    def post(self, export, **arguments):
        headers = {
            "content-type": "application/json",
            "cookie": self.cookie,
            "idempotency-key": str(uuid.uuid4()),
        }
        self.connection.request("POST", f"/_calls/{export}", json.dumps(arguments), headers)
        reply = self.connection.getresponse()
        self.cookie = reply.getheader("set-cookie", self.cookie).split(";")[0]
        return reply.status, reply.read()

    def call(self, export, **arguments):
        status, body = self.post(export, **arguments)
        assert status == 200, (export, status, body)
        return json.loads(body)


def signed_in(email=EMAIL):
    client = Client(int(os.environ["PORT"]))
    client.call("account/sign_in", email=email, password=PASSWORD)
    return client


def invited(admin, name):
    """Returns a new member's client, and their id."""
    email, read = f"{name.lower()}@example.com", LOG.stat().st_size
    admin.call("people/invite", name=name, email=email, role="member")
    for _ in range(300):
        time.sleep(0.1)
        if mailed := re.search(rb"/reset#(\w+)", LOG.read_bytes()[read:]):
            admin.call("reset/set_password", code=mailed[1].decode(), password=PASSWORD)
            ids = {person["email"]: person["id"] for person in admin.call("people/list")}
            return signed_in(email), ids[email]
    raise SystemExit(f"No link was mailed to {email}.")


def within(seconds, client, export, **arguments):
    began = time.monotonic()
    reply = client.call(export, **arguments)
    took = time.monotonic() - began
    print(f"{export} took {took:.2f} s.")
    assert took < seconds, export
    return reply


def search_for(words="", sort=""):
    """The query that All tasks sends for its first page."""
    return {"search": words, "filter": "", "sort": sort, "page": 1, "page_size": 25}


def start_task(client, me):
    plan = {
        "title": "é" * 120,
        "notes": "é" * 4000,
        "due": "9999-12-31",
        "participants": [{"person": me, "allowance": 999}],
    }
    first = {"to": me, "ask": "draft", "need": "é" * 1000}
    return client.call("plans/start", zone="Europe/London", plan=plan, first=first)


def wait_for(port):
    for _ in range(300):
        with socket.socket() as probe:
            if probe.connect_ex(("127.0.0.1", port)) == 0:
                return
        time.sleep(0.1)
    raise SystemExit("The server didn't start.")


@contextlib.contextmanager
def serving():
    """Runs the server, which keeps its data and its log in the current folder."""
    settings = {"ADMIN_EMAIL": EMAIL, "ADMIN_PASSWORD": PASSWORD, "SMTP": "log"}
    with LOG.open("a") as log:
        server = subprocess.Popen(
            [os.environ["PROGRAM"]], env=os.environ | settings, stdout=log, stderr=log
        )
    try:
        wait_for(int(os.environ["PORT"]))
        yield
    finally:
        server.kill()
        server.wait()


@contextlib.contextmanager
def run_by_hand():
    """Gives a script in slow/ what `stet test --scripts` gives one here: an empty folder, a port and the program."""
    os.environ["PROGRAM"] = str(TOP / "tmp/main")
    os.environ.setdefault("PORT", "18080")
    with tempfile.TemporaryDirectory() as folder:
        os.chdir(folder)
        yield
