#!/usr/bin/env python3
"""Gives the built server years of tasks and days off, with two very long tasks, and checks that every list answers."""
import contextlib
import datetime
import http.client
import json
import os
import re
import socket
import subprocess
import time
import uuid
from pathlib import Path

TASKS, OPEN_TASKS, LONG_TASK_TURNS, REPLANS = 1500, 100, 500, 1000
SPELLS = 1000
EMAIL, PASSWORD = "admin@example.com", "only-for-this-test"
LOG = Path("server.log")


class Client:
    def __init__(self, port):
        self.connection = http.client.HTTPConnection("127.0.0.1", port, timeout=30)
        self.cookie = ""

    def post(self, export, **arguments):
        headers = {
            "content-type": "application/json",
            "cookie": self.cookie,
            "idempotency-key": str(uuid.uuid4()),
        }
        self.connection.request("POST", f"/_calls/{export}", json.dumps(arguments), headers)
        reply = self.connection.getresponse()
        self.cookie = reply.getheader("set-cookie", self.cookie).split(";")[0]
        return reply.status, reply.read()

    def call(self, export, **arguments):
        status, body = self.post(export, **arguments)
        assert status == 200, (export, status, body)
        return json.loads(body)


def signed_in(email=EMAIL):
    client = Client(int(os.environ["PORT"]))
    client.call("account/sign_in", email=email, password=PASSWORD)
    return client


def invited(admin, name):
    """Returns a new member's client, and their id."""
    email, read = f"{name.lower()}@example.com", LOG.stat().st_size
    admin.call("people/invite", name=name, email=email, role="member")
    for _ in range(300):
        time.sleep(0.1)
        if mailed := re.search(rb"/reset#(\w+)", LOG.read_bytes()[read:]):
            admin.call("reset/set_password", code=mailed[1].decode(), password=PASSWORD)
            ids = {person["email"]: person["id"] for person in admin.call("people/list")}
            return signed_in(email), ids[email]
    raise SystemExit(f"No link was mailed to {email}.")


def within(seconds, client, export, **arguments):
    began = time.monotonic()
    reply = client.call(export, **arguments)
    took = time.monotonic() - began
    print(f"{export} took {took:.2f} s.")
    assert took < seconds, export
    return reply


def start_task(client, me):
    plan = {
        "title": "é" * 120,
        "notes": "é" * 4000,
        "due": "9999-12-31",
        "participants": [{"person": me, "allowance": 999}],
    }
    first = {"to": me, "ask": "draft", "need": "é" * 1000}
    return client.call("plans/start", zone="Europe/London", plan=plan, first=first)


def add_days_off(client):
    # These start tomorrow, so that midnight can't come in between.
    today = datetime.datetime.now(datetime.timezone.utc).date()
    days = [str(today + datetime.timedelta(ahead)) for ahead in range(1, 731)]
    for day in days:
        client.call("time_off/add_holiday", zone="UTC", date=day)
    # Nobody may add more than 300.
    people = [client] + [invited(client, name)[0] for name in ("Bo", "Cy", "Di")]
    for count in range(SPELLS):
        spell = days[count % len(days):][: 1 + count % 30]
        people[count % len(people)].call("time_off/add_away", zone="UTC", first=spell[0], last=spell[-1])
    assert len(client.call("time_off/coming", zone="UTC")["absences"]) == SPELLS
    assert len(client.call("time_off/holidays_from", zone="UTC", first="2000-01-01")) == len(days)


def check_desk(client):
    began = time.monotonic()
    [desk] = client.call("desks/left_behind", zone="UTC")
    assert (desk["count"], len(desk["lines"]), desk["more"]) == (TASKS, 5, TASKS - 5)
    print(f"Listing what's held of {TASKS} open tasks took {time.monotonic() - began:.3f} s.")


def check(client):
    me = client.call("faces/colleagues")[0]["id"]
    add_days_off(client)
    ids = [start_task(client, me) for _ in range(TASKS)]
    check_desk(client)
    for closed in ids[OPEN_TASKS:]:
        client.call("closing/close", seen={"id": closed, "revision": 1}, outcome="finished")
    for revision in range(1, 2 * LONG_TASK_TURNS - 1, 2):
        client.call("closing/close", seen={"id": ids[0], "revision": revision}, outcome="finished")
        client.call("closing/reopen", seen={"id": ids[0], "revision": revision + 1})
    plan = client.call("plans/one", id=ids[1])
    for count in range(REPLANS):
        participants = [{"person": me, "allowance": count}]
        change = {"was": plan, "now": plan | {"due": f"{3000 + count}-01-01", "participants": participants}}
        plan = client.call("plans/update", id=ids[1], change=change)

    began = time.monotonic()
    query = {"search": "admin", "filter": "", "sort": "age", "page": 1, "page_size": 25}
    assert client.call("archive/search", query=query)["total"] == TASKS
    assert len(client.call("board/mine")["holding"]) == OPEN_TASKS
    assert client.call("totals/by_person")[0]["tasks"] == TASKS
    assert len(client.call("history/of_task", id=ids[0])) == 2 * LONG_TASK_TURNS - 1
    print(f"The four lists took {time.monotonic() - began:.2f} s.")


def wait_for(port):
    for _ in range(300):
        with socket.socket() as probe:
            if probe.connect_ex(("127.0.0.1", port)) == 0:
                return
        time.sleep(0.1)
    raise SystemExit("The server didn't start.")


@contextlib.contextmanager
def serving():
    """Runs the server, which keeps its data and its log in the current folder."""
    settings = {"ADMIN_EMAIL": EMAIL, "ADMIN_PASSWORD": PASSWORD, "SMTP": "log"}
    with LOG.open("a") as log:
        server = subprocess.Popen(
            [os.environ["PROGRAM"]], env=os.environ | settings, stdout=log, stderr=log
        )
    try:
        wait_for(int(os.environ["PORT"]))
        yield
    finally:
        server.kill()
        server.wait()


if __name__ == "__main__":
    with serving():
        check(signed_in())
