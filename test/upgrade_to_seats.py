#!/usr/bin/env python3
"""Starts the built server on data_before_seats/, saved by a build whose races had no seats.

It has one open race on Parks, Buses, Homes and Taxes, between Ann (++++), Bo (--+-) and Cy (---+).
Vera agreed with Parks and Buses, double, and Val disagreed with Parks. The figures below are the
ones that that build sent them.
"""
from pathlib import Path

from built_server import running, signed_in


def ranking(quiz):
    return [(it["name"], it["place"], it["points"], it["best"], it["is_out"]) for it in quiz["standings"]]


with running(Path(__file__).with_name("data_before_seats")):
    [race] = signed_in("admin@example.com").call("races/list")
    assert race["is_open"] and race["details"] == {"title": "Mayor", "summary": "", "seats": 1}

    veras = signed_in("vera@example.com").call("quiz/current", race_id=race["id"])
    assert veras["verdict"] == "settled"
    assert [it["lot"] for it in veras["standings"]] == ["matched", "neither", "neither"]
    assert ranking(veras) == [("Ann", 1, 4, 8, False), ("Bo", 2, 0, 4, True), ("Cy", 2, 0, 4, True)]

    vals = signed_in("val@example.com").call("quiz/current", race_id=race["id"])
    assert vals["question"]["statement"]["wording"]["topic"] == "Homes"
    assert vals["question"]["separates"] == ["Bo", "Cy"]
    assert ranking(vals) == [("Bo", 1, 1, 7, False), ("Cy", 1, 1, 7, False), ("Ann", 3, 0, 6, False)]
