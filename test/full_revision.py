#!/usr/bin/env python3
"""Fills one revision of the built server with the longest state IDs, kills the server, and then
asks for every report."""
import http.client
import json
import os
import subprocess
import time

TESTERS = 10
EVENTS_EACH = 50_000
BATCH = 3_000
REVISION = "/levels/twelve/revisions/r1"
PASSWORD = "a long password"


def start():
    settings = dict(os.environ, ADMIN_NAME="boss", ADMIN_PASSWORD=PASSWORD)
    server = subprocess.Popen([os.environ["PROGRAM"]], env=settings, stdout=subprocess.PIPE)
    assert server.stdout.readline(), "the server didn't start"
    return server


def call(token, method, path, body=None, status=200):
    headers = {"content-type": "application/json"}
    if token:
        headers["authorization"] = f"Bearer {token}"
    connection = http.client.HTTPConnection("127.0.0.1", int(os.environ["PORT"]), timeout=120)
    connection.request(method, path, body and json.dumps(body), headers)
    reply = connection.getresponse()
    text = reply.read()
    connection.close()
    assert reply.status == status, (method, path, reply.status, text[:200])
    return json.loads(text or "null")


def log_in(name):
    return call(None, "POST", "/login", {"name": name, "password": PASSWORD})["token"]


def new_tester(boss, name):
    call(boss, "POST", "/members", {"name": name, "password": PASSWORD, "role": "tester"}, 201)
    return log_in(name)


def begin(token):
    attempt = call(token, "POST", "/attempts", {"level": "twelve", "revision": "r1"}, 201)
    return f"/attempts/{attempt['id']}"


def play(token, name, event_count, wins):
    """Makes an attempt in which every move reaches a new state, and returns its path."""
    states = ["s"] + [f"{name}-{i}".rjust(128, "x") for i in range(1, event_count)]
    events = [{"type": "move", "before": a, "after": b} for a, b in zip(states, states[1:])]
    events.append({"type": "win", "state": states[-1]} if wins else {"type": "quit"})
    attempt = begin(token)
    for at in range(0, event_count, BATCH):
        call(token, "POST", f"{attempt}/events", {"offset": at, "events": events[at:at + BATCH]})
    return attempt


def refusal(token):
    batch = {"offset": 0, "events": [{"type": "restart"}]}
    return call(token, "POST", f"{begin(token)}/events", batch, 409)["error"]


def report(boss, path):
    began = time.monotonic()
    reply = call(boss, "GET", REVISION + path)
    print(f"{path or 'summary'}: {time.monotonic() - began:.1f} s")
    return reply


server = start()
try:
    boss = log_in("boss")
    call(boss, "PUT", REVISION, {"start": "s", "intended_moves": 10_000}, 201)
    for number in range(TESTERS):
        tester = new_tester(boss, f"tester{number}")
        play(tester, f"short{number}", 10_000, wins=True)
        long_attempt = play(tester, f"long{number}", EVENTS_EACH - 10_000, wins=number > 0)
    assert refusal(tester) == "player_full"
    assert refusal(boss) == "revision_full"

    server.kill()
    server.wait()
    server = start()

    assert report(boss, "")["shortest_moves"] == 9_999
    assert len(report(boss, "/solution")["path"]) == 10_000
    assert len(report(boss, "/states?limit=10000")["items"]) == 10_000
    assert len(report(boss, "/moves?from=490000&limit=10000")["items"]) == 9_980
    assert [item["moves_saved"] for item in report(boss, "/shortcuts")["items"]] == [1] * TESTERS
    assert len(report(boss, "/wrong-turns")["items"]) == TESTERS
    assert [item["longest_wander"] for item in report(boss, "/traps")["items"]] == [39_998]
    assert [item["status"] for item in report(boss, "/give-ups")["items"]] == ["unproven"]
    assert len(call(tester, "GET", f"{long_attempt}/events")["events"]) == 40_000
    call(boss, "DELETE", long_attempt, status=204)

    server.terminate()
    assert server.wait(30) == 0, "the server didn't stop cleanly"
finally:
    server.kill()
