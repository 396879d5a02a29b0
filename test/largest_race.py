#!/usr/bin/env python3
"""Fills the built server with the largest race that it allows, and takes the quiz to its end.

It does that for one seat, and then for ten. Last, it respaces each statement and undoes each answer.
"""
import random
import time

from built_server import accept_invitation, running, signed_in

STATEMENTS, CANDIDATES, SEATS = 100, 30, 10


def fill_race(admin, log):
    """Returns the race's id, and each candidate's stances by their name."""
    race = admin.call("races/add", details={"title": "Council", "summary": ""})
    for n in range(STATEMENTS):
        wording = {"topic": "Parks", "text": f"{n} {'x ' * 120}"[:240], "background": "x" * 500}
        admin.call("statements/add", race_id=race, wording=wording)
    statements = [row["id"] for row in admin.call("statements/list", race_id=race)]

    rng, platforms = random.Random(1), {}
    for n in range(CANDIDATES):
        name, email = f"Candidate {n}", f"c{n}@example.com"
        admin.call("candidates/add", race_id=race, name=name, email=email)
        candidate = accept_invitation(log, email, n)
        platforms[name] = {each: rng.choice(["agree", "disagree"]) for each in statements}
        for statement, stance in platforms[name].items():
            candidate.call("positions/mark", race_id=race, statement_id=statement, stance=stance)
    return race, platforms


def check_so_far(quiz):
    lots = {row["lot"] for row in quiz["standings"]}
    called = "tied" if "tied" in lots else "unsettled" if "matched" in lots else "undecided"
    assert quiz.get("so_far") == (called if quiz.get("question") and quiz["answered"] else None)


def take_quiz(voter, race, stances):
    for _ in range(STATEMENTS + 1):
        quiz = voter.call("quiz/current", race_id=race)
        check_so_far(quiz)
        if not quiz.get("question"):
            return quiz
        statement = quiz["question"]["statement"]["id"]
        response = {"answered": {"stance": stances[statement], "is_double": True}}
        voter.call("answers/respond", race_id=race, statement_id=statement, response=response)
    raise AssertionError("the quiz never ended")


def check_every_seat(admin, race, platforms):
    details = admin.call("races/one", race_id=race)["details"]
    admin.call("races/update", race_id=race, change={"was": details, "now": details | {"seats": SEATS}})
    admin.call("answers/erase", race_id=race)
    began, stances = time.monotonic(), platforms["Candidate 7"]
    quiz = take_quiz(admin, race, stances)
    print(f"{SEATS} seats: {quiz['answered']} answers in {time.monotonic() - began:.2f} s")

    # Her result is the one that answering every statement would have given.
    points = {name: sum(own[each] == stances[each] for each in own) for name, own in platforms.items()}
    for row in quiz["standings"]:
        ahead = sum(other > points[row["name"]] for other in points.values())
        level_or_ahead = sum(other >= points[row["name"]] for other in points.values())
        assert row["lot"] == ("matched" if level_or_ahead <= SEATS else "tied" if ahead < SEATS else "neither")


def check_spacing_and_undo(admin, race):
    before = admin.call("quiz/current", race_id=race)
    began = time.monotonic()
    for statement in admin.call("statements/list", race_id=race):
        wording = statement["wording"]
        change = {"was": wording, "now": wording | {"text": wording["text"].replace(" ", "\n")}}
        admin.call("statements/update", race_id=race, statement_id=statement["id"], change=change)
    assert admin.call("quiz/current", race_id=race) == before

    for statement, _ in reversed(before["responses"]):
        admin.call("answers/undo", race_id=race, statement_id=statement)
    assert admin.call("quiz/current", race_id=race)["unasked"] == STATEMENTS
    print(f"{STATEMENTS} edits and {before['answered']} undos in {time.monotonic() - began:.2f} s")


def check(log):
    admin = signed_in("admin@example.com")
    race, platforms = fill_race(admin, log)
    began = time.monotonic()
    quiz = take_quiz(admin, race, platforms["Candidate 7"])
    print(f"{quiz['answered']} answers in {time.monotonic() - began:.2f} s")
    assert quiz["verdict"] == "settled" and quiz["standings"][0]["name"] == "Candidate 7"
    assert quiz["answered"] < STATEMENTS
    check_every_seat(admin, race, platforms)
    check_spacing_and_undo(admin, race)


with running() as server_log:
    check(server_log)
