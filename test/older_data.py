#!/usr/bin/env python3
"""Starts the built server on data that earlier builds saved.

Every address in it is at example.com, with the password "a-password".

The build of commit d8b4a66 wrote data/two_sams.tar.gz, before names had to differ. sam1 and sam2 are
both named Sam, and are in a race that's running. `invited` is a third Sam, who hasn't accepted.
`lichen` is named Lichen, and `blank` is named U+200F.

The build of commit 9bb2609 wrote data/before_cups.tar.gz. ann and bo are in her lobby, in a race
that's running, and in a finished one that she won.
"""
import contextlib
import json
import os
import subprocess
import tarfile
import time
import urllib.error
import urllib.request
import uuid

URL = os.environ["URL"]


class Client:
    def __init__(self, address=None):
        self.opener = urllib.request.build_opener(
            urllib.request.ProxyHandler({}), urllib.request.HTTPCookieProcessor()
        )
        if address:
            self.call("account/sign_in", email=f"{address}@example.com", password="a-password")

    def call(self, export, **arguments):
        headers = {"content-type": "application/json", "idempotency-key": str(uuid.uuid4())}
        request = urllib.request.Request(
            f"{URL}/_calls/{export}", json.dumps(arguments).encode(), headers
        )
        return json.load(self.opener.open(request, timeout=30))

    def refusal(self, export, **arguments):
        try:
            self.call(export, **arguments)
        except urllib.error.HTTPError as refused:
            return json.load(refused)["message"]


def wait_until_ready(server):
    for _ in range(600):
        assert server.poll() is None, "the server didn't start on the older data"
        try:
            return Client().opener.open(f"{URL}/healthz", timeout=5)
        except OSError:
            time.sleep(0.1)
    raise TimeoutError("the server never answered")


def check_names():
    for address, name in [("sam1", "Sam"), ("lichen", "Lichen"), ("blank", "\u200f")]:
        assert Client(address).call("account/my_name") == name

    taken = "That name is taken. Try adding an initial."
    newcomer = {"name": "Sam", "email": "new@example.com"}
    admin = Client("admin")
    assert Client().refusal("account/join", **newcomer, password="a-password") == taken
    assert admin.refusal("people/invite", **newcomer, role="member") == taken
    admin.call("people/invite", name="Sam", email="invited@example.com", role="member")


def play_to_the_end(racers, code):
    # The saved deadline may have passed, in which case instinct makes the first day's last choice.
    give_up_at = time.monotonic() + 30
    while "finished" not in racers[0].call("races/look", code=code)["stage"]:
        assert time.monotonic() < give_up_at, "the race is stuck"
        for racer in racers:
            seen = racer.call("races/look", code=code)["outlook"]
            if not seen["is_over"] and not seen["plan"]:
                refusal = racer.refusal("turns/choose", code=code, day=seen["today"], choice="walk")
                assert refusal is None or seen["today"] == 0, refusal


def check_the_sams_race():
    sams = [Client("sam1"), Client("sam2")]
    [race] = sams[0].call("home/list")
    assert [racer["name"] for racer in race["racers"]] == ["Sam", "Sam"]
    assert "finished" not in race["progress"]

    play_to_the_end(sams, race["code"])
    for sam in sams:
        assert sam.call("home/record")["races"] == 1


def check_single_races():
    ann, bo = Client("ann"), Client("bo")
    for racer, wins in [(ann, 1), (bo, 0)]:
        record = racer.call("home/record")
        [rival] = record.pop("rivals")
        assert record == {"races": 1, "wins": wins, "cups": 0, "cups_won": 0}
        assert (rival["races"], rival["ahead"], rival["behind"]) == (1, wins, 1 - wins)

    codes = ["TFN4A56M", "55VJMB5P", "BZ38M8Y9"]
    lobby, running, finished = [ann.call("races/look", code=code) for code in codes]
    assert lobby["stage"] == "gathering" and "running" in running["stage"]
    assert finished["stage"]["finished"][1] == [1, 2] and finished["outlook"]["today"] == 21

    ann.call("turns/start", code=lobby["code"], line_up=[it["id"] for it in lobby["racers"]])
    for race in [lobby, running]:
        play_to_the_end([ann, bo], race["code"])

    for code in codes:
        race = ann.call("races/look", code=code)
        assert race["format"] == "one_race" and race["standings"] == []

    record = ann.call("home/record")
    assert record["races"] == 3 and record["cups"] == 0


@contextlib.contextmanager
def serving(archive_name):
    with tarfile.open(os.path.join(os.path.dirname(__file__), "data", archive_name)) as archive:
        archive.extractall(archive_name)

    settings = {**os.environ, "DATA": f"{archive_name}/data", "DATA_THERE": "1", "SMTP": "log"}
    server = subprocess.Popen([os.environ["PROGRAM"]], env=settings)
    try:
        wait_until_ready(server)
        yield
    finally:
        server.terminate()
        server.wait()


with serving("two_sams.tar.gz"):
    check_names()
    check_the_sams_race()

with serving("before_cups.tar.gz"):
    check_single_races()
