#!/usr/bin/env python3
"""Starts the built server on data_with_pairs/, saved by a build to which spacing made a difference.

It has one open race, with "More Parks." twice and "Ann Lee" twice. The second of each has two
spaces. The first Ann agrees with both statements, as the admin does, and the second disagrees.
"""
from pathlib import Path

from built_server import running, signed_in

with running(Path(__file__).with_name("data_with_pairs")):
    admin = signed_in("admin@example.com")
    race = admin.call("races/list")[0]["id"]
    written = admin.call("statements/list", race_id=race)
    assert [it["wording"]["text"] for it in written] == ["More Parks.", "More  Parks."]

    # Each can still be edited, and isn't taken for a repeat of the other.
    for statement in written:
        change = {"was": statement["wording"], "now": statement["wording"] | {"background": "Two acres."}}
        saved = admin.call("statements/update", race_id=race, statement_id=statement["id"], change=change)
        assert saved == change["now"]

    quiz = admin.call("quiz/current", race_id=race)
    assert quiz["verdict"] == "settled"
    assert [(it["name"], it["points"]) for it in quiz["standings"]] == [("Ann Lee", 2), ("Ann  Lee", 0)]
