#!/usr/bin/env python3
"""A stranger holds tasks with Ann in 400 time zones, and floods Time off. Her screens stay quick."""
import datetime
import zoneinfo

from harness import invited, search_for, serving, signed_in, within

TASKS, SENT = 400, 1000


def check(admin):
    (ann, ann_id), (stranger, holder) = invited(admin, "Ann"), invited(admin, "Mal")
    participants = [{"person": person, "allowance": 1} for person in (holder, ann_id)]
    plan = {"title": "x", "notes": "", "due": "9999-12-31", "participants": participants}
    first = {"to": holder, "ask": "draft", "need": "x"}
    for zone in sorted(name for name in zoneinfo.available_timezones() if "/" in name)[:TASKS]:
        stranger.call("plans/start", zone=zone, plan=plan, first=first)

    today = datetime.datetime.now(datetime.timezone.utc).date()
    spell = {"first": str(today + datetime.timedelta(700)), "last": str(today + datetime.timedelta(729))}
    statuses = [stranger.post("time_off/add_away", zone="UTC", **spell)[0] for _ in range(SENT)]
    assert statuses == [200] * 300 + [400] * (SENT - 300), f"{statuses.count(200)} were accepted"

    assert len(within(1, ann, "board/mine")["upcoming"]) == TASKS
    assert within(1, ann, "archive/search", query=search_for())["total"] == TASKS
    assert [total["tasks"] for total in within(1, ann, "totals/by_person")] == [TASKS, TASKS]
    assert len(within(1, ann, "time_off/coming", zone="UTC")["absences"]) == 300
    assert within(1, ann, "desks/left_behind", zone="UTC") == []


with serving():
    check(signed_in())
