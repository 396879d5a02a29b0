#!/usr/bin/env python3
"""Starts the built server on data_before_recorded_openings/.

That was saved by a build that didn't record which races had opened. It has Mo, who is a moderator,
and two races between Ann and Bo. Mayor is open, and Council was opened and then closed.
"""
import urllib.error
from pathlib import Path

from built_server import running, signed_in


def can_add(moderator, race, name):
    try:
        moderator.call("candidates/add", race_id=race, name=name, email=f"{name}@example.com")
    except urllib.error.HTTPError as refusal:
        assert refusal.code == 403 and b"an admin is needed" in refusal.read()
        return False
    return True


with running(Path(__file__).with_name("data_before_recorded_openings")):
    mo = signed_in("mo@example.com")
    races = mo.call("races/list")
    assert [(it["details"]["title"], it["is_open"]) for it in races] == [("Mayor", True), ("Council", False)]
    mayor, council = (it["id"] for it in races)

    assert not can_add(mo, mayor, "Cy")
    mo.call("races/set_open", race_id=mayor, is_open=False)
    assert not can_add(mo, mayor, "Cy")

    assert can_add(mo, council, "Cy")
    mo.call("races/set_open", race_id=council, is_open=True)
    assert not can_add(mo, council, "Di")
    assert [it["name"] for it in mo.call("candidates/list", race_id=council)] == ["Ann", "Bo", "Cy"]
