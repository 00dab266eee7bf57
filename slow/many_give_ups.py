#!/usr/bin/env python3
"""Nearly fills one revision with the most rows of reasons that quits can make: each attempt is one
move to a new state of the longest size, and a quit. The first page has to come within MAX_SECONDS,
and so does each report on one tester.

It takes over a minute, so the gate doesn't run it. Run `stet build && slow/many_give_ups.py`."""
import sys
import tempfile
from concurrent.futures import ProcessPoolExecutor
from functools import partial
from pathlib import Path

sys.path.insert(0, str(Path(__file__).resolve().parent.parent / "test"))
from harness import Client, Revision, long_state, quit_after, serving, win_by

TESTERS = 20
ATTEMPTS_EACH = 12_400
MAX_SECONDS = 5
START = long_state("s")


def pits_of(tester):
    return [long_state(f"{tester.name}-{number}") for number in range(ATTEMPTS_EACH)]


def give_up_often(revision, tester):
    with tester.kept_alive():
        for pit in pits_of(tester):
            revision.play(tester, quit_after([START, pit]))


def check_reasons(boss, revision, testers):
    rows = boss.timed(f"{revision.path}/reasons?limit=10000", MAX_SECONDS)["items"]
    pits = sorted(pit for tester in testers for pit in pits_of(tester))
    assert [(row["kind"], row["state"]) for row in rows] == [("strayed", p) for p in pits[:10_000]]
    summary = boss.call("GET", revision.path)
    assert (summary["gave_up"], summary["players_lost"]) == (len(pits), TESTERS)


def check_one_tester(boss, revision, tester):
    query = f"?player={tester.id}"
    assert boss.timed(f"{revision.path}{query}", MAX_SECONDS)["gave_up"] == ATTEMPTS_EACH
    assert boss.timed(f"{revision.path}/traps{query}", MAX_SECONDS)["items"] == []
    for name in ["states", "moves", "wrong-turns", "give-ups", "reasons"]:
        page = boss.timed(f"{revision.path}/{name}{query}&from=10000&limit=10000", MAX_SECONDS)
        assert len(page["items"]) == ATTEMPTS_EACH - 10_000 + (1 if name == "states" else 0)
    attempts = boss.timed(f"/attempts{query}&limit=10000", MAX_SECONDS)["items"]
    assert {attempt["player"] for attempt in attempts} == {tester.id}


def main():
    boss = Client("boss")
    revision = Revision(boss, "r1", intended_moves=1, start=START)
    testers = [boss.add_tester(f"tester{number}") for number in range(TESTERS)]
    with ProcessPoolExecutor(10) as pool:
        list(pool.map(partial(give_up_often, revision), testers))

    # A large batch that was just saved slows the start of every walk over the batches before it.
    revision.play(boss, win_by([START] * Revision.BATCH))

    check_reasons(boss, revision, testers)
    check_one_tester(boss, revision, testers[0])


if __name__ == "__main__":
    with tempfile.TemporaryDirectory() as folder, serving(folder):
        main()
