#!/usr/bin/env python3
"""Ev starts and calls off 50,000 tasks, with eleven colleagues on each. Their screens have to open,
and Days has to be exact, even after she's disabled and the server is restarted.

The gate doesn't run this. Run `stet build && slow/called_off.py`.
"""
import sys
from concurrent.futures import ThreadPoolExecutor
from pathlib import Path

sys.path.append(str(Path(__file__).resolve().parent.parent / "test"))
from harness import invited, run_by_hand, search_for, serving, signed_in, within

TASKS, CONNECTIONS = 50_000, 4
COLLEAGUES = "Ann Bo Cy Di Fay Gus Hal Ida Jo Kit Lu".split()


def flood(admin):
    ids = [invited(admin, name)[1] for name in ["Ev"] + COLLEAGUES]
    participants = [{"person": person, "allowance": 1} for person in ids]
    plan = {"title": "x", "notes": "", "due": "9999-12-31", "participants": participants}
    first = {"to": ids[0], "ask": "draft", "need": "x"}

    def start_and_call_off(connection):
        ev = signed_in("ev@example.com")
        for _ in range(connection, TASKS, CONNECTIONS):
            task = ev.call("plans/start", zone="UTC", plan=plan, first=first)
            ev.call("closing/close", seen={"id": task, "revision": 1}, outcome="called_off")

    with ThreadPoolExecutor(CONNECTIONS) as pool:
        list(pool.map(start_and_call_off, range(CONNECTIONS)))
    return ids[0]


def check(ann):
    totals = within(5, ann, "totals/by_person")
    assert [(total["tasks"], total["holding"]) for total in totals] == [(TASKS, 0)] * 12
    assert within(5, ann, "archive/search", query=search_for())["total"] == TASKS
    assert within(5, ann, "board/mine")["upcoming"] == []


with run_by_hand():
    with serving():
        ev = flood(signed_in())
        check(signed_in("ann@example.com"))
        signed_in().call("people/set_disabled", id=ev, is_disabled=True)
    with serving():
        check(signed_in("ann@example.com"))
