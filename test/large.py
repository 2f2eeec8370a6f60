#!/usr/bin/env python3
"""Gives the built server years of tasks and days off, with two very long tasks, and checks that every list answers."""
import datetime
import time

from harness import invited, search_for, serving, signed_in, start_task

TASKS, OPEN_TASKS, LONG_TASK_TURNS, REPLANS = 1500, 100, 500, 1000
SPELLS = 1000


def add_days_off(client):
    # These start tomorrow, so that midnight can't come in between.
    today = datetime.datetime.now(datetime.timezone.utc).date()
    days = [str(today + datetime.timedelta(ahead)) for ahead in range(1, 731)]
    for day in days:
        client.call("time_off/add_holiday", zone="UTC", date=day)
    # Nobody may add more than 300.
    people = [client] + [invited(client, name)[0] for name in ("Bo", "Cy", "Di")]
    for count in range(SPELLS):
        spell = days[count % len(days):][: 1 + count % 30]
        people[count % len(people)].call("time_off/add_away", zone="UTC", first=spell[0], last=spell[-1])
    assert len(client.call("time_off/coming", zone="UTC")["absences"]) == SPELLS
    assert len(client.call("time_off/holidays_from", zone="UTC", first="2000-01-01")) == len(days)


def check_desk(client):
    began = time.monotonic()
    [desk] = client.call("desks/left_behind", zone="UTC")
    assert (desk["count"], len(desk["lines"]), desk["more"]) == (TASKS, 5, TASKS - 5)
    print(f"Listing what's held of {TASKS} open tasks took {time.monotonic() - began:.3f} s.")


def check(client):
    me = client.call("faces/colleagues")[0]["id"]
    add_days_off(client)
    ids = [start_task(client, me) for _ in range(TASKS)]
    check_desk(client)
    for closed in ids[OPEN_TASKS:]:
        client.call("closing/close", seen={"id": closed, "revision": 1}, outcome="finished")
    for revision in range(1, 2 * LONG_TASK_TURNS - 1, 2):
        client.call("closing/close", seen={"id": ids[0], "revision": revision}, outcome="finished")
        client.call("closing/reopen", seen={"id": ids[0], "revision": revision + 1})
    plan = client.call("plans/one", id=ids[1])
    for count in range(REPLANS):
        participants = [{"person": me, "allowance": count}]
        change = {"was": plan, "now": plan | {"due": f"{3000 + count}-01-01", "participants": participants}}
        plan = client.call("plans/update", id=ids[1], change=change)

    began = time.monotonic()
    assert client.call("archive/search", query=search_for("admin", sort="age"))["total"] == TASKS
    assert len(client.call("board/mine")["holding"]) == OPEN_TASKS
    assert client.call("totals/by_person")[0]["tasks"] == TASKS
    assert len(client.call("history/of_task", id=ids[0])) == 2 * LONG_TASK_TURNS - 1
    print(f"The four lists took {time.monotonic() - began:.2f} s.")


with serving():
    check(signed_in())
