#!/usr/bin/env python3
"""Fills the built server with the largest race that it allows, and takes the quiz to its end."""
import json
import os
import random
import re
import subprocess
import tempfile
import time
import urllib.request
from pathlib import Path

STATEMENTS, CANDIDATES = 100, 30
PASSWORD = "a-long-test-password"
URL = os.environ["URL"]


class Client:
    def __init__(self):
        self.cookie = ""

    def call(self, export, **arguments):
        headers = {"content-type": "application/json", "origin": URL, "cookie": self.cookie}
        body = json.dumps(arguments).encode()
        request = urllib.request.Request(f"{URL}/_calls/{export}", body, headers)
        with urllib.request.urlopen(request, timeout=30) as reply:
            if cookies := reply.headers.get_all("set-cookie"):
                self.cookie = "; ".join(cookie.split(";")[0] for cookie in cookies)
            return json.loads(reply.read() or "null")


def signed_in(email):
    client = Client()
    client.call("account/sign_in", email=email, password=PASSWORD)
    return client


def wait_for(log, pattern, index=0):
    """Returns that match of the pattern, once the server has printed it."""
    for _ in range(3000):
        found = re.findall(pattern, log.read_text())
        if index < len(found):
            return found[index]
        time.sleep(0.01)
    raise TimeoutError(f"the server never printed {pattern}")


def fill_race(admin, log):
    """Returns the race's id, and each candidate's stances by their name."""
    race = admin.call("races/add", details={"title": "Council", "summary": ""})
    for n in range(STATEMENTS):
        wording = {"topic": "Parks", "text": str(n).ljust(240, "x"), "background": "x" * 500}
        admin.call("statements/add", race_id=race, wording=wording)
    statements = [row["id"] for row in admin.call("statements/list", race_id=race)]

    rng, platforms = random.Random(1), {}
    for n in range(CANDIDATES):
        name, email = f"Candidate {n}", f"c{n}@example.com"
        admin.call("candidates/add", race_id=race, name=name, email=email)
        code = wait_for(log, r"/reset#([\w.~-]+)[^\w.~-]", n)
        Client().call("reset/set_password", code=code, password=PASSWORD)
        candidate = signed_in(email)
        platforms[name] = {each: rng.choice(["agree", "disagree"]) for each in statements}
        for statement, stance in platforms[name].items():
            candidate.call("positions/mark", race_id=race, statement_id=statement, stance=stance)
    return race, platforms


def take_quiz(voter, race, stances):
    for _ in range(STATEMENTS + 1):
        quiz = voter.call("quiz/current", race_id=race)
        if not quiz.get("question"):
            return quiz
        statement = quiz["question"]["statement"]["id"]
        response = {"answered": {"stance": stances[statement], "is_double": True}}
        voter.call("answers/respond", race_id=race, statement_id=statement, response=response)
    raise AssertionError("the quiz never ended")


def check(log):
    wait_for(log, "ready")
    admin = signed_in("admin@example.com")
    race, platforms = fill_race(admin, log)
    began = time.monotonic()
    quiz = take_quiz(admin, race, platforms["Candidate 7"])
    print(f"{quiz['answered']} answers in {time.monotonic() - began:.2f} s")
    assert "settled" in quiz["verdict"] and quiz["standings"][0]["name"] == "Candidate 7"
    assert quiz["answered"] < STATEMENTS


with tempfile.TemporaryDirectory() as folder:
    log = Path(folder, "log")
    settings = {"SMTP": "log", "ADMIN_EMAIL": "admin@example.com", "ADMIN_PASSWORD": PASSWORD}
    with log.open("a") as output, subprocess.Popen(
        [os.environ["PROGRAM"]], cwd=folder, env=os.environ | settings, stdout=output, stderr=output
    ) as server:
        try:
            check(log)
        finally:
            server.terminate()
