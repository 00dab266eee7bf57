"""Starts the built server and calls it, for the scripts here and in slow/."""
import http.client
import json
import os
import subprocess
import time
from contextlib import contextmanager

PORT = int(os.environ.get("PORT", 8080))
PASSWORD = "a long password"


@contextmanager
def serving(folder, log=subprocess.DEVNULL, **settings):
    """Runs the server on the data in `folder`, with boss as its admin, and kills it at the end."""
    settings = dict(os.environ, PORT=str(PORT), DATA=f"{folder}/data", **settings)
    settings.update(ADMIN_NAME="boss", ADMIN_PASSWORD=PASSWORD)
    program = os.path.abspath(os.environ.get("PROGRAM", "tmp/main"))
    server = subprocess.Popen([program], env=settings, stdout=subprocess.PIPE, stderr=log)
    try:
        assert server.stdout.readline(), "the server didn't start"
        yield server
    finally:
        server.kill()
        server.wait()


class Client:
    """A member who's signed in. They hold no connection between calls, except in `kept_alive`, so
    they outlast a restart or a long wait, and can be passed to another process."""

    def __init__(self, name):
        self.connection = http.client.HTTPConnection("127.0.0.1", PORT, timeout=120)
        self.is_kept_alive = False
        self.headers = {"content-type": "application/json"}
        member = self.call("POST", "/login", {"name": name, "password": PASSWORD})
        self.id, self.name = member["id"], name
        self.headers["authorization"] = f"Bearer {member['token']}"

    @contextmanager
    def kept_alive(self):
        """Makes a run of calls on one connection."""
        self.is_kept_alive = True
        try:
            yield
        finally:
            self.is_kept_alive = False
            self.connection.close()

    def fetch(self, method, path, body=None):
        """Returns the reply's status and its bytes."""
        self.connection.request(method, path, body and json.dumps(body), self.headers)
        reply = self.connection.getresponse()
        text = reply.read()
        if not self.is_kept_alive:
            self.connection.close()
        return reply.status, text

    def call(self, method, path, body=None, status=200):
        """Returns the reply's JSON, which has to come with this status."""
        got, text = self.fetch(method, path, body)
        assert got == status, (method, path, got, text[:200])
        return json.loads(text or "null")

    def timed(self, path, max_seconds, tries=1):
        """Gets a path that has to come in time. Nothing is cached, so another try is only quicker
        if the machine was busy."""
        for _ in range(tries):
            began = time.monotonic()
            status, text = self.fetch("GET", path)
            seconds = time.monotonic() - began
            assert status == 200, (path, status, text[:200])
            print(f"{path}: {seconds:.1f} s")
            if seconds <= max_seconds:
                return json.loads(text)
        raise AssertionError(f"{path} took over {max_seconds} s in each of {tries} tries")

    def add_tester(self, name):
        self.call("POST", "/members", {"name": name, "password": PASSWORD, "role": "tester"}, 201)
        return Client(name)


class Revision:
    """A revision of a level, which `designer` declares."""

    BATCH = 3_000  # events, which fit in 1 MiB even with the longest state IDs

    def __init__(self, designer, name, intended_moves, start="s", level="twelve"):
        self.path = f"/levels/{level}/revisions/{name}"
        self.names = {"level": level, "revision": name}
        designer.call("PUT", self.path, {"start": start, "intended_moves": intended_moves}, 201)

    def play(self, player, events=()):
        """Makes an attempt of these events, and returns its id."""
        attempt = player.call("POST", "/attempts", self.names, 201)["id"]
        for at in range(0, len(events), self.BATCH):
            batch = {"offset": at, "events": events[at:at + self.BATCH]}
            player.call("POST", f"/attempts/{attempt}/events", batch)
        return attempt


def long_state(name):
    """Pads a name to the longest state ID."""
    return name.rjust(128, "x")


def moves(states):
    return [{"type": "move", "before": a, "after": b} for a, b in zip(states, states[1:])]


def win_by(states):
    return moves(states) + [{"type": "win", "state": states[-1]}]


def quit_after(states):
    return moves(states) + [{"type": "quit"}]
