#!/usr/bin/env python3
"""A stranger puts the admin on more tasks than one request has the memory for. The admin still has
to be able to find their own work, and to disable the stranger.

The gate doesn't run this. Run `stet build && slow/flood.py`.
"""
import sys
import time
from pathlib import Path

sys.path.append(str(Path(__file__).resolve().parent.parent / "test"))
from harness import invited, run_by_hand, search_for, serving, signed_in, start_task

TASKS = 16_000


def check(admin):
    admin.call("move_mail/set_wanted", is_on=False)
    stranger, _ = invited(admin, "Mal")
    ids = {face["name"]: face["id"] for face in admin.call("faces/colleagues")}
    own_task = start_task(admin, ids["Admin"])

    participants = [{"person": person, "allowance": 0} for person in ids.values()]
    plan = {"title": "Junk", "notes": "😀" * 4000, "due": "9999-12-31", "participants": participants}
    first = {"to": ids["Admin"], "ask": "draft", "need": "😀" * 1000}
    for _ in range(TASKS):
        stranger.call("plans/start", zone="UTC", plan=plan, first=first)

    # Every screen waits for this count, including the one on which people are disabled.
    assert admin.call("board/holding_count") == TASKS + 1
    admin.call("people/set_disabled", id=ids["Mal"], is_disabled=True)

    assert [row["id"] for row in admin.call("archive/search", query=search_for("éé"))["rows"]] == [own_task]
    assert admin.call("archive/search", query=search_for())["total"] == TASKS + 1
    assert [total["tasks"] for total in admin.call("totals/by_person")] == [TASKS + 1, TASKS]
    tomorrow = time.strftime("%F", time.gmtime(time.time() + 86_400))
    admin.call("time_off/add_away", zone="UTC", first=tomorrow, last=tomorrow)
    assert [desk["count"] for desk in admin.call("desks/left_behind", zone="UTC")] == [TASKS + 1]
    print("The admin's count, search, totals and Time off all answered.")


with run_by_hand(), serving():
    check(signed_in())
