#!/usr/bin/env python3
"""Times the built server's reports on four large revisions, each of which is hard in its own way.
Every report has to come within MAX_SECONDS."""
import sys
import tempfile

from harness import Client, Revision, long_state, moves, quit_after, serving, win_by

TESTERS = 10
EVENTS_EACH = 50_000
INTENDED_MOVES = 10_000
ROOM = 335
EXITS = 1_000
MAX_SECONDS = 8  # NOTES.md's "a few seconds", with room for a slower machine
TRIES = 3


def report(boss, revision, path=""):
    return boss.timed(revision.path + path, MAX_SECONDS, TRIES)


def jump_to(state):
    """Gets a player from the start to this state, without recording a move."""
    return [{"type": "undo", "before": "s", "after": state}]


def new_states(name, event_count):
    """The way that an attempt of this many events takes, if each move reaches a new state."""
    return ["s"] + [long_state(f"{name}-{i}") for i in range(1, event_count)]


def refusal(revision, player):
    batch = {"offset": 0, "events": [{"type": "restart"}]}
    return player.call("POST", f"/attempts/{revision.play(player)}/events", batch, 409)["error"]


def fill_with_new_states(boss, testers):
    """Each tester wins by a shortcut, and uses the rest of their quota on a long attempt, which
    only the first gives up. Returns the revision, and the last tester's long attempt."""
    revision = Revision(boss, "new-states", INTENDED_MOVES)
    for number, tester in enumerate(testers):
        revision.play(tester, win_by(new_states(f"short{number}", 10_000)))
        way = new_states(f"long{number}", EVENTS_EACH - 10_000)
        long_attempt = revision.play(tester, win_by(way) if number > 0 else quit_after(way))
    assert refusal(revision, testers[-1]) == "player_full"
    assert refusal(revision, boss) == "revision_full"
    return revision, long_attempt


def check_every_report(boss, revision):
    def items(path):
        return report(boss, revision, path)["items"]

    summary = report(boss, revision)
    assert summary["shortest_moves"] == 9_999 and summary["cut_off"] == 2
    assert (summary["players"], summary["players_lost"]) == (TESTERS + 1, 0)
    assert len(report(boss, revision, "/solution")["path"]) == 10_000
    assert len(items("/states?limit=10000")) == 10_000
    assert len(items("/moves?from=490000&limit=10000")) == 9_980
    assert [item["moves_saved"] for item in items("/shortcuts")] == [1] * TESTERS
    assert len(items("/wrong-turns")) == TESTERS
    assert [item["longest_wander"] for item in items("/traps")] == [39_998]
    assert [item["status"] for item in items("/give-ups")] == ["unproven"]
    [row] = items("/reasons")
    assert (row["kind"], row["state"], row["gave_up"]) == ("strayed", long_state("long0-1"), 1)


def check_first_tester(boss, revision, tester):
    """They've a whole quota of events, and are the only one who gave up."""
    query = f"?player={tester.id}"
    [trap] = report(boss, revision, f"/traps{query}")["items"]
    [reason] = report(boss, revision, f"/reasons{query}")["items"]
    assert (trap["longest_wander"], reason["gave_up"]) == (39_998, 1)
    assert len(boss.call("GET", f"/attempts{query}")["items"]) == 2

    # This is about the longest ID that fits in a request.
    assert boss.call("GET", "/attempts?player=" + "x" * 32_000) == {"items": [], "next": None}


def check_long_attempt(boss, tester, attempt):
    assert len(tester.call("GET", f"/attempts/{attempt}/events")["events"]) == 40_000
    boss.call("DELETE", f"/attempts/{attempt}", status=204)


def check_too_many_ties(boss, testers):
    """A nearly full revision has more ties than the search for shortcuts may settle."""
    revision = Revision(boss, "ties", INTENDED_MOVES)
    left, right, hall = (
        [long_state(f"{name}-{i}") for i in range(size)]
        for name, size in [("left", 4_400), ("right", 4_400), ("hall", 8_900)]
    )

    # The two halves of the third have to pass each other, which takes the search to its deepest.
    shortcuts = [["s"] + way for way in [left, right, left + right, hall]]
    for path in shortcuts:
        revision.play(testers[0], win_by(path))

    # With these the page is nearly full of long paths, and the search still goes on into the room.
    for number in range(95):
        path = ["s"] + hall[:-2] + [long_state(f"exit-{number}")]
        revision.play(testers[0], jump_to(path[-2]) + win_by(path[-2:]))
        shortcuts.append(path)

    tour_a_room(revision, testers[1:], door=hall[-2])
    page = report(boss, revision, "/shortcuts")
    assert page["may_be_incomplete"] is True
    listed = [item["path"] for item in page["items"]]
    assert sorted(listed) == sorted(shortcuts)
    assert [len(path) for path in listed] == sorted(len(path) for path in shortcuts)


def tour_a_room(revision, testers, door):
    """Makes every move in a huge room. It has one door, so none of those has a shortcut."""
    snake = [(x, y) for x in range(ROOM) for y in range(ROOM)[::-1 if x % 2 else 1]]
    rows = [long_state(f"{x},{y}") for x, y in snake]
    columns = [long_state(f"{y},{x}") for x, y in snake]
    tour = moves([door] + rows + rows[::-1] + columns + columns[::-1] + [door])
    share = EVENTS_EACH - 1
    for number, at in enumerate(range(0, len(tour), share)):
        revision.play(testers[number], jump_to(tour[at]["before"]) + tour[at:at + share])


def check_many_long_shortcuts(boss, tester):
    """Each way out of a long hall is a shortcut, and one request hasn't the memory for them all."""
    revision = Revision(boss, "many-exits", INTENDED_MOVES)
    hall = ["s"] + [long_state(f"hall-{i}") for i in range(9_997)]
    exits = [f"exit-{number}" for number in range(EXITS)]
    rounds = [place for way in exits for place in [way, "goal", hall[-1]]]
    revision.play(tester, win_by(hall + rounds[:-1]))

    listed, cursor = [], "0"
    while cursor is not None:
        page = report(boss, revision, f"/shortcuts?limit=10000&from={cursor}")
        listed += [item["path"][-2] for item in page["items"]]
        assert page["may_be_incomplete"] is False
        cursor = page["next"]
    assert sorted(listed) == sorted(exits)


def check_long_last_tries(boss, testers):
    """Long loops from the start nearly fill a revision, so every state is solvable. Each tester
    gives up one move from the end of theirs."""
    revision = Revision(boss, "loops", INTENDED_MOVES)
    revision.play(boss, win_by(["s", "goal"]))
    expected = []
    for number, tester in enumerate(testers):
        loop = ["s"] + [long_state(f"loop{number}-{i}") for i in range(EVENTS_EACH - 4)]
        events = jump_to(loop[-1]) + moves([loop[-1], "s"]) + quit_after(loop)
        expected.append(("on_course", revision.play(tester, events), EVENTS_EACH - 3))

    listed = [
        (row["kind"], example["attempt"], example["event"])
        for row in report(boss, revision, "/reasons")["items"]
        for example in row["examples"]
    ]
    assert listed == expected


def main(folder):
    with serving(folder, log=sys.stderr):
        boss = Client("boss")
        testers = [boss.add_tester(f"tester{number}") for number in range(TESTERS)]
        full, long_attempt = fill_with_new_states(boss, testers)

    # That server was killed, so the full revision is read from what it had saved.
    with serving(folder, log=sys.stderr) as server:
        check_every_report(boss, full)
        check_first_tester(boss, full, testers[0])
        check_long_attempt(boss, testers[-1], long_attempt)

        check_too_many_ties(boss, testers)
        check_many_long_shortcuts(boss, testers[-1])
        check_long_last_tries(boss, testers)

        server.terminate()
        assert server.wait(30) == 0, "the server didn't stop cleanly"


if __name__ == "__main__":
    with tempfile.TemporaryDirectory() as folder:
        main(folder)
