#!/usr/bin/env python3
"""Starts the built server on data that was saved before names had to differ.

The build of commit d8b4a66 wrote data/two_sams.tar.gz. Every address in it is at example.com, with
the password "a-password". sam1 and sam2 are both named Sam, and are in a race that's running.
`invited` is a third Sam, who hasn't accepted. `lichen` is named Lichen, and `blank` is named U+200F.
"""
import json
import os
import subprocess
import tarfile
import time
import urllib.error
import urllib.request
import uuid

URL = os.environ["URL"]


class Client:
    def __init__(self, address=None):
        self.opener = urllib.request.build_opener(
            urllib.request.ProxyHandler({}), urllib.request.HTTPCookieProcessor()
        )
        if address:
            self.call("account/sign_in", email=f"{address}@example.com", password="a-password")

    def call(self, export, **arguments):
        headers = {"content-type": "application/json", "idempotency-key": str(uuid.uuid4())}
        request = urllib.request.Request(
            f"{URL}/_calls/{export}", json.dumps(arguments).encode(), headers
        )
        return json.load(self.opener.open(request, timeout=30))

    def refusal(self, export, **arguments):
        try:
            self.call(export, **arguments)
        except urllib.error.HTTPError as refused:
            return json.load(refused)["message"]


def wait_until_ready(server):
    for _ in range(600):
        assert server.poll() is None, "the server didn't start on the older data"
        try:
            return Client().opener.open(f"{URL}/healthz", timeout=5)
        except OSError:
            time.sleep(0.1)
    raise TimeoutError("the server never answered")


def check_names():
    for address, name in [("sam1", "Sam"), ("lichen", "Lichen"), ("blank", "\u200f")]:
        assert Client(address).call("account/my_name") == name

    taken = "That name is taken. Try adding an initial."
    newcomer = {"name": "Sam", "email": "new@example.com"}
    admin = Client("admin")
    assert Client().refusal("account/join", **newcomer, password="a-password") == taken
    assert admin.refusal("people/invite", **newcomer, role="member") == taken
    admin.call("people/invite", name="Sam", email="invited@example.com", role="member")


def play_to_the_end():
    sams = [Client("sam1"), Client("sam2")]
    [race] = sams[0].call("home/list")
    assert [racer["name"] for racer in race["racers"]] == ["Sam", "Sam"]
    assert "finished" not in race["progress"]

    # The saved deadline may have passed, in which case instinct first chooses for sam2.
    give_up_at = time.monotonic() + 30
    while "finished" not in sams[0].call("races/look", code=race["code"])["stage"]:
        assert time.monotonic() < give_up_at, "the race is stuck"
        for sam in sams:
            seen = sam.call("races/look", code=race["code"])["outlook"]
            if not seen["is_over"] and not seen["plan"]:
                refusal = sam.refusal(
                    "turns/choose", code=race["code"], day=seen["today"], choice="walk"
                )
                assert refusal is None or seen["today"] == 0, refusal

    for sam in sams:
        assert sam.call("home/record")["races"] == 1


with tarfile.open(os.path.join(os.path.dirname(__file__), "data", "two_sams.tar.gz")) as archive:
    archive.extractall()

settings = {**os.environ, "DATA": "data", "DATA_THERE": "1", "SMTP": "log"}
server = subprocess.Popen([os.environ["PROGRAM"]], env=settings)
try:
    wait_until_ready(server)
    check_names()
    play_to_the_end()
finally:
    server.terminate()
    server.wait()
