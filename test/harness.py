"""Starts the built server and calls it, for the scripts beside this file."""
import http.client
import json
import os
import subprocess
import tempfile
import threading
import time
import uuid

LONGEST_TEXT = "\U0001F600" * 1_000


class Full(Exception):
    """The server had no memory for a request that should have succeeded."""


class Server:
    """Runs on new data for the length of a `with`. Every call is Ann's, from any thread.

    `escapes` writes what isn't ASCII as \\u escapes, which makes a body up to three times as long.
    """

    def __init__(self, escapes=False, **settings):
        self.escapes = escapes
        self.settings = settings
        self.headers = {"content-type": "application/json"}
        self.sends_keys = False

    def __enter__(self):
        self.data = tempfile.TemporaryDirectory(dir=".")
        self.start()
        try:
            token = self.call("POST", "/join", {"name": "ann", "password": "a long password"})["token"]
        except BaseException:
            self.kill()
            raise
        self.headers["authorization"] = f"Bearer {token}"
        return self

    def __exit__(self, *_):
        self.kill()
        self.data.cleanup()

    def start(self):
        settings = {**os.environ, **self.settings, "DATA": self.data.name}
        self.process = subprocess.Popen([os.environ["PROGRAM"]], env=settings, stdout=subprocess.PIPE, stderr=open("log", "a"))
        assert self.process.stdout.readline(), "the server didn't start"
        self.per_thread = threading.local()

    def kill(self):
        self.process.kill()
        self.process.wait()

    def connection(self):
        if not hasattr(self.per_thread, "connection"):
            self.per_thread.connection = http.client.HTTPConnection("127.0.0.1", int(os.environ["PORT"]), timeout=60)
        return self.per_thread.connection

    def call(self, method, path, body=None, status=200):
        """Returns the reply's JSON, which has to come with that status."""
        text = None if body is None else json.dumps(body, ensure_ascii=self.escapes).encode()
        key = {"idempotency-key": str(uuid.uuid4())} if self.sends_keys else {}
        began = time.monotonic()
        self.connection().request(method, path, text, {**self.headers, **key})
        response = self.connection().getresponse()
        data = response.read()
        took = time.monotonic() - began
        if took > 0.1 and threading.current_thread() is threading.main_thread():
            print(f"{method} {path} took {took:.2f} s for {len(data)} bytes")

        reply = json.loads(data or "null")
        if response.status == 507 != status and reply["error"] == "memory":
            raise Full(method, path, reply)
        assert response.status == status, (method, path, response.status, data[:200])
        return reply


class Outline:
    """A new outline. A `line` is the reply to an `add` or a `mirror`."""

    def __init__(self, server):
        self.server = server
        self.root = server.call("POST", "/outlines", {"title": "Plan"}, 201)["id"]

    def call(self, method, path="", body=None, status=200):
        return self.server.call(method, f"/outlines/{self.root}{path}", body, status)

    def change(self, kind, status=200, **fields):
        return self.call("POST", "/changes", {"type": kind, **fields}, status)

    def batch(self, changes, status=200):
        return self.call("POST", "/batches", {"changes": changes}, status)

    def add(self, parent, text="step", status=200):
        return self.change("add", status, text=text, to={"parent": parent})

    def delete(self, line):
        self.change("delete", appearance=line["appearance"])

    def restore(self, line):
        self.call("POST", f"/trash/{line['appearance']}/restore", {})

    def remove_for_good(self, line, status=204):
        self.call("DELETE", f"/trash/{line['appearance']}", status=status)

    def empty_trash(self, status=204):
        self.call("DELETE", "/trash", status=status)

    def remove(self):
        self.call("DELETE", status=204)

    def totals(self):
        return [item["progress"]["total"] for item in self.call("GET")["items"]]
