"""Starts the built server and calls it, for the scripts beside this file."""
import contextlib
import json
import os
import re
import shutil
import subprocess
import tempfile
import time
import urllib.request
from pathlib import Path

PASSWORD = "a-long-test-password"
URL = os.environ["URL"]


class Client:
    def __init__(self):
        self.cookie = ""

    def call(self, export, **arguments):
        headers = {"content-type": "application/json", "origin": URL, "cookie": self.cookie}
        body = json.dumps(arguments).encode()
        request = urllib.request.Request(f"{URL}/_calls/{export}", body, headers)
        with urllib.request.urlopen(request, timeout=30) as reply:
            if cookies := reply.headers.get_all("set-cookie"):
                self.cookie = "; ".join(cookie.split(";")[0] for cookie in cookies)
            return json.loads(reply.read() or "null")


def signed_in(email):
    client = Client()
    client.call("account/sign_in", email=email, password=PASSWORD)
    return client


def wait_for(log, pattern, index=0):
    """Returns that match of the pattern, once the server has printed it."""
    for _ in range(3000):
        found = re.findall(pattern, log.read_text())
        if index < len(found):
            return found[index]
        time.sleep(0.01)
    raise TimeoutError(f"the server never printed {pattern}")


def accept_invitation(log, email, index=0):
    """Chooses a password by that one of the links that were mailed, and signs in."""
    code = wait_for(log, r"/reset#([\w.~-]+)[^\w.~-]", index)
    Client().call("reset/set_password", code=code, password=PASSWORD)
    return signed_in(email)


@contextlib.contextmanager
def running(data=None):
    """Serves a copy of that data folder, or else starts empty. Gives the path of the log."""
    with tempfile.TemporaryDirectory() as folder:
        if data:
            shutil.copytree(data, Path(folder, "data"))
        log = Path(folder, "log")
        settings = {"SMTP": "log", "ADMIN_EMAIL": "admin@example.com", "ADMIN_PASSWORD": PASSWORD}
        with log.open("a") as output, subprocess.Popen(
            [os.environ["PROGRAM"]], cwd=folder, env=os.environ | settings, stdout=output, stderr=output
        ) as server:
            try:
                wait_for(log, r"(?m)^ready \d+$")
                yield log
            finally:
                server.terminate()
