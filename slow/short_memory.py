#!/usr/bin/env python3
"""Begins attempts until the server is too short of memory for a winning batch. That attempt has to
be cut off, and then win once the server has more.

It takes over a minute, so the gate doesn't run it. Run `stet build && slow/short_memory.py`."""
import os
import subprocess
import tempfile
from concurrent.futures import ProcessPoolExecutor
from contextlib import contextmanager

from many_give_ups import PASSWORD, PORT, Client

TESTERS = 20

# Long names fill the memory sooner, and the win needs more of it for its longer state.
NAME = "x" * 64
REVISION = f"/levels/{NAME}/revisions/{NAME}"
ATTEMPT = {"level": NAME, "revision": NAME}
GOAL = "w" * 128
WIN = {
    "offset": 0,
    "events": [{"type": "move", "before": "s", "after": GOAL}, {"type": "win", "state": GOAL}],
}


@contextmanager
def serving(folder, memory):
    settings = dict(os.environ, PORT=str(PORT), ADMIN_NAME="boss", ADMIN_PASSWORD=PASSWORD)
    settings.update(DATA=f"{folder}/data", STET_MEMORY=memory)
    program = os.path.abspath(os.environ.get("PROGRAM", "tmp/main"))
    server = subprocess.Popen(
        [program], env=settings, stdout=subprocess.PIPE, stderr=subprocess.DEVNULL
    )
    try:
        assert server.stdout.readline(), "the server didn't start"
        yield
    finally:
        server.kill()
        server.wait()


def fill(client):
    while (status := client.fetch("POST", "/attempts", ATTEMPT)[0]) == 201:
        pass
    assert status == 507, status


def refused_win():
    """Returns the path of an attempt whose win got 507."""
    boss = Client("boss")
    boss.call("PUT", REVISION, {"start": "s", "intended_moves": 1})
    names = ["ann"] + [f"tester{number}" for number in range(TESTERS)]
    for name in names:
        boss.call("POST", "/members", {"name": name, "password": PASSWORD, "role": "tester"})
    ann, *others = testers = [Client(name) for name in names]
    paths = [f"/attempts/{ann.call('POST', '/attempts', ATTEMPT)['id']}" for _ in range(10)]

    for tester in testers:
        tester.connection.close()  # It connects again when it's next used, in whichever process.
    with ProcessPoolExecutor(TESTERS) as pool:
        list(pool.map(fill, others))

    # The server may free a little at any time, and then has room for a win.
    for path in paths:
        fill(ann)
        status, reply = ann.fetch("POST", f"{path}/events", WIN)
        if status != 200:
            assert (status, reply["error"]) == (507, "memory"), (status, reply)
            return path
    raise AssertionError("no win was refused")


if __name__ == "__main__":
    with tempfile.TemporaryDirectory() as folder:
        with serving(folder, "112M"):
            attempt = refused_win()
        with serving(folder, "1G"):
            player = Client("ann")
            assert player.call("GET", attempt)["outcome"] == "cut_off"
            assert player.call("POST", f"{attempt}/events", WIN)["outcome"] == "won"
