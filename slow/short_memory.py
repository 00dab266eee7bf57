#!/usr/bin/env python3
"""Begins attempts until the server is too short of memory for a winning batch. That attempt has to
be cut off, and then win once the server has more.

It takes over a minute, so the gate doesn't run it. Run `stet build && slow/short_memory.py`."""
import json
import sys
import tempfile
from concurrent.futures import ProcessPoolExecutor
from functools import partial
from pathlib import Path

sys.path.insert(0, str(Path(__file__).resolve().parent.parent / "test"))
from harness import Client, Revision, long_state, serving, win_by

TESTERS = 20

# Long names fill the memory sooner, and the win needs more of it for its longer state.
NAME = "x" * 64
WIN = {"offset": 0, "events": win_by(["s", long_state("goal")])}


def fill(revision, tester):
    with tester.kept_alive():
        while (status := tester.fetch("POST", "/attempts", revision.names)[0]) == 201:
            pass
    assert status == 507, status


def refused_win():
    """Returns the id of an attempt of Ann's whose win got 507."""
    boss = Client("boss")
    revision = Revision(boss, NAME, intended_moves=1, level=NAME)
    ann = boss.add_tester("ann")
    others = [boss.add_tester(f"tester{number}") for number in range(TESTERS)]
    attempts = [revision.play(ann) for _ in range(10)]
    with ProcessPoolExecutor(TESTERS) as pool:
        list(pool.map(partial(fill, revision), others))

    # The server may free a little at any time, and then has room for a win.
    for attempt in attempts:
        fill(revision, ann)
        status, text = ann.fetch("POST", f"/attempts/{attempt}/events", WIN)
        if status != 200:
            assert (status, json.loads(text)["error"]) == (507, "memory"), (status, text)
            return attempt
    raise AssertionError("no win was refused")


def main(folder):
    with serving(folder, STET_MEMORY="112M"):
        path = f"/attempts/{refused_win()}"
    with serving(folder, STET_MEMORY="1G"):
        ann = Client("ann")
        assert ann.call("GET", path)["outcome"] == "cut_off"
        assert ann.call("POST", f"{path}/events", WIN)["outcome"] == "won"


if __name__ == "__main__":
    with tempfile.TemporaryDirectory() as folder:
        main(folder)
