#!/usr/bin/env python3
"""Gives the built server years of tasks and days off, with two very long tasks, and checks that every list answers."""
import datetime
import http.client
import json
import os
import socket
import subprocess
import time
import uuid

TASKS, OPEN_TASKS, LONG_TASK_TURNS, REPLANS = 1500, 100, 500, 1000
SPELLS = 1000
EMAIL, PASSWORD = "admin@example.com", "only-for-this-test"


class Client:
    def __init__(self, port):
        self.connection = http.client.HTTPConnection("127.0.0.1", port, timeout=30)
        self.cookie = ""

    def call(self, export, **arguments):
        headers = {
            "content-type": "application/json",
            "cookie": self.cookie,
            "idempotency-key": str(uuid.uuid4()),
        }
        self.connection.request("POST", f"/_calls/{export}", json.dumps(arguments), headers)
        reply = self.connection.getresponse()
        body = reply.read()
        assert reply.status == 200, (export, reply.status, body)
        self.cookie = reply.getheader("set-cookie", self.cookie).split(";")[0]
        return json.loads(body)


def start_task(client, me):
    plan = {
        "title": "é" * 120,
        "notes": "é" * 4000,
        "due": "9999-12-31",
        "participants": [{"person": me, "allowance": 999}],
    }
    first = {"to": me, "ask": "draft", "need": "é" * 1000}
    return client.call("plans/start", zone="Europe/London", plan=plan, first=first)


def add_days_off(client):
    # These start tomorrow, so that midnight can't come in between.
    today = datetime.datetime.now(datetime.timezone.utc).date()
    days = [str(today + datetime.timedelta(ahead)) for ahead in range(1, 731)]
    for day in days:
        client.call("time_off/add_holiday", zone="UTC", date=day)
    for count in range(SPELLS):
        spell = days[count % len(days):][: 1 + count % 30]
        client.call("time_off/add_away", zone="UTC", first=spell[0], last=spell[-1])
    assert len(client.call("time_off/coming", zone="UTC")["absences"]) == SPELLS
    assert len(client.call("time_off/holidays_from", zone="UTC", first="2000-01-01")) == len(days)


def check_desk(client):
    began = time.monotonic()
    [desk] = client.call("desks/left_behind", zone="UTC")
    assert (desk["count"], len(desk["lines"]), desk["more"]) == (TASKS, 5, TASKS - 5)
    print(f"Listing what's held of {TASKS} open tasks took {time.monotonic() - began:.3f} s.")


def check(client):
    client.call("account/sign_in", email=EMAIL, password=PASSWORD)
    me = client.call("faces/colleagues")[0]["id"]
    add_days_off(client)
    ids = [start_task(client, me) for _ in range(TASKS)]
    check_desk(client)
    for closed in ids[OPEN_TASKS:]:
        client.call("closing/close", seen={"id": closed, "revision": 1}, outcome="finished")
    for revision in range(1, 2 * LONG_TASK_TURNS - 1, 2):
        client.call("closing/close", seen={"id": ids[0], "revision": revision}, outcome="finished")
        client.call("closing/reopen", seen={"id": ids[0], "revision": revision + 1})
    plan = client.call("plans/one", id=ids[1])
    for count in range(REPLANS):
        participants = [{"person": me, "allowance": count}]
        change = {"was": plan, "now": plan | {"due": f"{3000 + count}-01-01", "participants": participants}}
        plan = client.call("plans/update", id=ids[1], change=change)

    began = time.monotonic()
    query = {"search": "admin", "filter": "", "sort": "age", "page": 1, "page_size": 25}
    assert client.call("archive/search", query=query)["total"] == TASKS
    assert len(client.call("board/mine")["holding"]) == OPEN_TASKS
    assert client.call("totals/by_person")[0]["tasks"] == TASKS
    assert len(client.call("history/of_task", id=ids[0])) == 2 * LONG_TASK_TURNS - 1
    print(f"The four lists took {time.monotonic() - began:.2f} s.")


def wait_for(port):
    for _ in range(300):
        with socket.socket() as probe:
            if probe.connect_ex(("127.0.0.1", port)) == 0:
                return
        time.sleep(0.1)
    raise SystemExit("The server didn't start.")


def run(scene, log=None):
    port = int(os.environ["PORT"])
    settings = {"ADMIN_EMAIL": EMAIL, "ADMIN_PASSWORD": PASSWORD}
    server = subprocess.Popen(
        [os.environ["PROGRAM"]], env=os.environ | settings, stdout=log, stderr=log
    )
    try:
        wait_for(port)
        scene(Client(port))
    finally:
        server.kill()
        server.wait()


if __name__ == "__main__":
    run(check)
