#!/usr/bin/env python3
"""Fills one revision of the built server with the longest state IDs, kills the server, and then
asks for every report. Then fills another with more ties than the search for shortcuts may settle.
A third has more long shortcuts than one request has memory for, and on a fourth everyone gives up
after a long try in solvable states. Each report has to come within MAX_SECONDS."""
import http.client
import json
import os
import subprocess
import time

TESTERS = 10
EVENTS_EACH = 50_000
BATCH = 3_000
ROOM = 335
EXITS = 1_000
MAX_SECONDS = 8  # NOTES.md's "a few seconds", with room for a slower machine
TRIES = 3
REVISIONS = "/levels/twelve/revisions"
PASSWORD = "a long password"


def start():
    settings = dict(os.environ, ADMIN_NAME="boss", ADMIN_PASSWORD=PASSWORD)
    server = subprocess.Popen([os.environ["PROGRAM"]], env=settings, stdout=subprocess.PIPE)
    assert server.stdout.readline(), "the server didn't start"
    return server


def fetch(token, method, path, body=None, status=200):
    headers = {"content-type": "application/json"}
    if token:
        headers["authorization"] = f"Bearer {token}"
    connection = http.client.HTTPConnection("127.0.0.1", int(os.environ["PORT"]), timeout=120)
    connection.request(method, path, body and json.dumps(body), headers)
    reply = connection.getresponse()
    text = reply.read()
    connection.close()
    assert reply.status == status, (method, path, reply.status, text[:200])
    return text


def call(token, method, path, body=None, status=200):
    return json.loads(fetch(token, method, path, body, status) or "null")


def log_in(name):
    return call(None, "POST", "/login", {"name": name, "password": PASSWORD})["token"]


def new_tester(boss, name):
    call(boss, "POST", "/members", {"name": name, "password": PASSWORD, "role": "tester"}, 201)
    return log_in(name)


def begin(token, revision="r1"):
    attempt = call(token, "POST", "/attempts", {"level": "twelve", "revision": revision}, 201)
    return f"/attempts/{attempt['id']}"


def state(name):
    return name.rjust(128, "x")


def moves(states):
    return [{"type": "move", "before": a, "after": b} for a, b in zip(states, states[1:])]


def send(token, events, revision="r1"):
    """Makes an attempt of these events, and returns its path."""
    attempt = begin(token, revision)
    for at in range(0, len(events), BATCH):
        call(token, "POST", f"{attempt}/events", {"offset": at, "events": events[at:at + BATCH]})
    return attempt


def play(token, name, event_count, wins):
    """Makes an attempt in which every move reaches a new state, and returns its path."""
    states = ["s"] + [state(f"{name}-{i}") for i in range(1, event_count)]
    ending = {"type": "win", "state": states[-1]} if wins else {"type": "quit"}
    return send(token, moves(states) + [ending])


def tangle(testers):
    """Nearly fills r2, and returns its shortcuts."""
    left, right, hall = (
        [state(f"{name}-{i}") for i in range(size)]
        for name, size in [("left", 4_400), ("right", 4_400), ("hall", 8_900)]
    )

    # The two halves of the third have to pass each other, which takes the search to its deepest.
    shortcuts = [["s"] + way for way in [left, right, left + right, hall]]
    for path in shortcuts:
        send(testers[0], moves(path) + [{"type": "win", "state": path[-1]}], "r2")

    # With these the page is nearly full of long paths, and the search still goes on into the room.
    for number in range(95):
        path = ["s"] + hall[:-2] + [state(f"exit-{number}")]
        jump = {"type": "undo", "before": "s", "after": path[-2]}
        send(testers[0], [jump] + moves(path[-2:]) + [{"type": "win", "state": path[-1]}], "r2")
        shortcuts.append(path)

    # The others make every move in a huge room off the hall. It has one door, so none of those has
    # a shortcut.
    snake = [(x, y) for x in range(ROOM) for y in range(ROOM)[::-1 if x % 2 else 1]]
    rows, columns = [state(f"{x},{y}") for x, y in snake], [state(f"{y},{x}") for x, y in snake]
    tour = moves([hall[-2]] + rows + rows[::-1] + columns + columns[::-1] + [hall[-2]])
    share = EVENTS_EACH - 1
    for number, at in enumerate(range(0, len(tour), share), start=1):
        jump = {"type": "undo", "before": "s", "after": tour[at]["before"]}
        send(testers[number], [jump] + tour[at:at + share], "r2")
    return shortcuts


def fan_out(tester):
    """Gives r3 a long hall with many ways out, each of which is a shortcut, and returns those."""
    hall = ["s"] + [state(f"hall-{i}") for i in range(9_997)]
    exits = [f"exit-{number}" for number in range(EXITS)]
    path = hall + [place for way in exits for place in [way, "goal", hall[-1]]][:-1]
    send(tester, moves(path) + [{"type": "win", "state": "goal"}], "r3")
    return exits


def go_round(boss, testers):
    """Nearly fills r4 with long loops from the start, so that every state is solvable. Returns the
    attempts, each of which gives up one move from the end of its loop."""
    send(boss, moves(["s", "goal"]) + [{"type": "win", "state": "goal"}], "r4")
    attempts = []
    for number, tester in enumerate(testers):
        loop = ["s"] + [state(f"loop{number}-{i}") for i in range(EVENTS_EACH - 4)]
        jump = {"type": "undo", "before": "s", "after": loop[-1]}
        events = [jump] + moves([loop[-1], "s"]) + moves(loop) + [{"type": "quit"}]
        attempts.append(send(tester, events, "r4"))
    return attempts


def refusal(token):
    batch = {"offset": 0, "events": [{"type": "restart"}]}
    return call(token, "POST", f"{begin(token)}/events", batch, 409)["error"]


def check_first_tester(boss):
    """They've a whole quota of events on r1, and are the only one who gave up there."""
    [member] = [it for it in call(boss, "GET", "/members")["items"] if it["name"] == "tester0"]
    query = f"?player={member['id']}"
    assert [it["longest_wander"] for it in report(boss, f"/traps{query}")["items"]] == [39_998]
    assert [it["gave_up"] for it in report(boss, f"/reasons{query}")["items"]] == [1]
    assert len(call(boss, "GET", f"/attempts{query}")["items"]) == 2

    # This is about the longest ID that fits in a request.
    assert call(boss, "GET", "/attempts?player=" + "x" * 32_000) == {"items": [], "next": None}


def report(boss, path, revision="r1"):
    """Nothing is cached, so another try is only quicker if the machine was busy."""
    name = f"{revision} {path or 'summary'}"
    for _ in range(TRIES):
        began = time.monotonic()
        text = fetch(boss, "GET", f"{REVISIONS}/{revision}{path}")
        seconds = time.monotonic() - began
        print(f"{name}: {seconds:.1f} s")
        if seconds <= MAX_SECONDS:
            return json.loads(text)
    raise AssertionError(f"{name} took over {MAX_SECONDS} s, {TRIES} times in a row")


server = start()
try:
    boss = log_in("boss")
    for revision in ["r1", "r2", "r3", "r4"]:
        call(boss, "PUT", f"{REVISIONS}/{revision}", {"start": "s", "intended_moves": 10_000}, 201)
    testers = [new_tester(boss, f"tester{number}") for number in range(TESTERS)]
    for number, tester in enumerate(testers):
        play(tester, f"short{number}", 10_000, wins=True)
        long_attempt = play(tester, f"long{number}", EVENTS_EACH - 10_000, wins=number > 0)
    assert refusal(tester) == "player_full"
    assert refusal(boss) == "revision_full"

    server.kill()
    server.wait()
    server = start()

    summary = report(boss, "")
    assert summary["shortest_moves"] == 9_999 and summary["cut_off"] == 2
    assert len(report(boss, "/solution")["path"]) == 10_000
    assert len(report(boss, "/states?limit=10000")["items"]) == 10_000
    assert len(report(boss, "/moves?from=490000&limit=10000")["items"]) == 9_980
    assert [item["moves_saved"] for item in report(boss, "/shortcuts")["items"]] == [1] * TESTERS
    assert len(report(boss, "/wrong-turns")["items"]) == TESTERS
    assert [item["longest_wander"] for item in report(boss, "/traps")["items"]] == [39_998]
    assert [item["status"] for item in report(boss, "/give-ups")["items"]] == ["unproven"]
    assert (summary["players"], summary["players_lost"]) == (TESTERS + 1, 0)
    [row] = report(boss, "/reasons")["items"]
    assert (row["kind"], row["state"], row["gave_up"]) == ("strayed", state("long0-1"), 1)
    check_first_tester(boss)
    assert len(call(tester, "GET", f"{long_attempt}/events")["events"]) == 40_000
    call(boss, "DELETE", long_attempt, status=204)

    expected = tangle(testers)
    page = report(boss, "/shortcuts", "r2")
    assert page["may_be_incomplete"] is True
    listed = [item["path"] for item in page["items"]]
    assert sorted(listed) == sorted(expected)
    assert [len(path) for path in listed] == sorted(len(path) for path in expected)

    expected, listed, cursor = fan_out(tester), [], "0"
    while cursor is not None:
        page = report(boss, f"/shortcuts?limit=10000&from={cursor}", "r3")
        listed += [item["path"][-2] for item in page["items"]]
        assert page["may_be_incomplete"] is False
        cursor = page["next"]
    assert sorted(listed) == sorted(expected)

    expected = [("on_course", path, EVENTS_EACH - 3) for path in go_round(boss, testers)]
    listed = [
        (row["kind"], f"/attempts/{example['attempt']}", example["event"])
        for row in report(boss, "/reasons", "r4")["items"]
        for example in row["examples"]
    ]
    assert listed == expected

    server.terminate()
    assert server.wait(30) == 0, "the server didn't stop cleanly"
finally:
    server.kill()
