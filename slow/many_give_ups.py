#!/usr/bin/env python3
"""Nearly fills one revision with the most rows of reasons that quits can make: each attempt is one
move to a new state of the longest size, and a quit. The first page has to come within MAX_SECONDS,
and so does each report on one tester.

It takes over a minute, so the gate doesn't run it. Run `stet build && slow/many_give_ups.py`."""
import http.client
import json
import os
import subprocess
import tempfile
import time
from concurrent.futures import ProcessPoolExecutor

PORT = int(os.environ.get("PORT", 8080))
TESTERS = 20
ATTEMPTS_EACH = 12_400
MAX_SECONDS = 5
REVISION = "/levels/twelve/revisions/r1"
PASSWORD = "a long password"


class Client:
    def __init__(self, name):
        self.connection = http.client.HTTPConnection("127.0.0.1", PORT, timeout=120)
        self.headers = {"content-type": "application/json"}
        token = self.call("POST", "/login", {"name": name, "password": PASSWORD})["token"]
        self.headers["authorization"] = f"Bearer {token}"

    def fetch(self, method, path, body=None):
        self.connection.request(method, path, body and json.dumps(body), self.headers)
        reply = self.connection.getresponse()
        return reply.status, json.loads(reply.read())

    def call(self, method, path, body=None):
        status, reply = self.fetch(method, path, body)
        assert status in (200, 201), (method, path, status, reply)
        return reply

    def play(self, events):
        attempt = self.call("POST", "/attempts", {"level": "twelve", "revision": "r1"})
        self.call("POST", f"/attempts/{attempt['id']}/events", {"offset": 0, "events": events})


def state(name):
    return name.rjust(128, "x")


def move(before, after):
    return {"type": "move", "before": state(before), "after": state(after)}


def give_up_often(name):
    tester = Client(name)
    for number in range(ATTEMPTS_EACH):
        tester.play([move("s", f"{name}-{number}"), {"type": "quit"}])


def timed(client, path):
    began = time.monotonic()
    reply = client.call("GET", path)
    seconds = time.monotonic() - began
    print(f"{path}: {seconds:.1f} s")
    assert seconds <= MAX_SECONDS
    return reply


def check_one_tester(boss):
    [member] = [it for it in boss.call("GET", "/members")["items"] if it["name"] == "tester0"]
    query = f"?player={member['id']}"
    assert timed(boss, f"{REVISION}{query}")["gave_up"] == ATTEMPTS_EACH
    assert timed(boss, f"{REVISION}/traps{query}")["items"] == []
    for name in ["states", "moves", "wrong-turns", "give-ups", "reasons"]:
        rows = timed(boss, f"{REVISION}/{name}{query}&from=10000&limit=10000")["items"]
        assert len(rows) == ATTEMPTS_EACH - 10_000 + (1 if name == "states" else 0)
    attempts = timed(boss, f"/attempts{query}&limit=10000")["items"]
    assert {attempt["player"] for attempt in attempts} == {member["id"]}


def check():
    boss = Client("boss")
    boss.call("PUT", REVISION, {"start": state("s"), "intended_moves": 1})
    names = [f"tester{number}" for number in range(TESTERS)]
    for name in names:
        boss.call("POST", "/members", {"name": name, "password": PASSWORD, "role": "tester"})
    with ProcessPoolExecutor(10) as pool:
        list(pool.map(give_up_often, names))

    # A large batch that was just saved slows the start of every walk over the batches before it.
    boss = Client("boss")
    boss.play([move("s", "s")] * 3_000 + [{"type": "win", "state": state("s")}])

    rows = timed(boss, f"{REVISION}/reasons?limit=10000")["items"]
    pits = sorted(state(f"{name}-{number}") for name in names for number in range(ATTEMPTS_EACH))
    assert [(row["kind"], row["state"]) for row in rows] == [("strayed", p) for p in pits[:10_000]]
    summary = boss.call("GET", REVISION)
    assert (summary["gave_up"], summary["players_lost"]) == (len(pits), TESTERS)
    check_one_tester(boss)


if __name__ == "__main__":
    program = os.path.abspath(os.environ.get("PROGRAM", "tmp/main"))
    settings = dict(os.environ, PORT=str(PORT), ADMIN_NAME="boss", ADMIN_PASSWORD=PASSWORD)
    with tempfile.TemporaryDirectory() as folder:
        settings["DATA"] = f"{folder}/data"
        server = subprocess.Popen(
            [program], env=settings, stdout=subprocess.PIPE, stderr=subprocess.DEVNULL
        )
        try:
            assert server.stdout.readline(), "the server didn't start"
            check()
        finally:
            server.kill()
            server.wait()
