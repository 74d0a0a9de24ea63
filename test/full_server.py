#!/usr/bin/env python3
"""Fills the built server's memory until it refuses additions, and then makes room."""
import contextlib
import http.client
import json
import os
import subprocess
import tempfile
import uuid

LONGEST_TEXT = "\U0001F600" * 1_000


class Server:
    def __enter__(self):
        self.data = tempfile.TemporaryDirectory(dir=".")
        self.headers = {}
        self.sends_keys = False
        self.start()
        token = self.call("POST", "/join", {"name": "ann", "password": "a long password"})["token"]
        self.headers["authorization"] = f"Bearer {token}"
        return self

    def __exit__(self, *_):
        self.kill()
        self.data.cleanup()

    def start(self):
        settings = {**os.environ, "DATA": self.data.name, "STET_MEMORY": "256M"}
        self.process = subprocess.Popen([os.environ["PROGRAM"]], env=settings, stdout=subprocess.PIPE, stderr=open("log", "a"))
        assert self.process.stdout.readline(), "the server didn't start"
        self.connection = http.client.HTTPConnection("127.0.0.1", int(os.environ["PORT"]), timeout=60)

    def kill(self):
        self.process.kill()
        self.process.wait()

    def call(self, method, path, body=None, status=200):
        text = None if body is None else json.dumps(body, ensure_ascii=False).encode()
        key = {"idempotency-key": str(uuid.uuid4())} if self.sends_keys else {}
        self.connection.request(method, path, text, {**self.headers, **key})
        response = self.connection.getresponse()
        reply = json.loads(response.read() or "null")
        if response.status == 507 and reply["error"] == "memory":
            raise Full(method, path, reply)
        assert response.status == status, (method, path, response.status, str(reply)[:200])
        return reply


class Full(Exception):
    pass


class Outline:
    """All of its lines go under one top line."""

    def __init__(self, server):
        self.server = server
        self.root = server.call("POST", "/outlines", {"title": "Plan"}, 201)["id"]
        self.top = self.change({"type": "add", "text": "Top", "to": {"parent": self.root}})

    def call(self, method, path="", body=None, status=200):
        return self.server.call(method, f"/outlines/{self.root}{path}", body, status)

    def change(self, change):
        return self.call("POST", "/changes", change)

    def batch(self, changes, status=200):
        return self.call("POST", "/batches", {"changes": changes}, status)

    def line(self, text="x" * 60):
        return {"type": "add", "text": text, "to": {"parent": self.top["item"]}}

    def add_lines(self):
        self.lines = [line for _ in range(49) for line in self.batch([self.line()] * 200)["results"]]

    def delete_top(self):
        self.change({"type": "delete", "appearance": self.top["appearance"]})


def fill(server):
    """Returns the outlines that were started. The first two have their lines in the trash."""
    outlines = []
    with contextlib.suppress(Full):
        while True:
            outlines.append(Outline(server))
            outlines[-1].add_lines()
            if len(outlines) <= 2:
                outlines[-1].delete_top()
    return outlines


def make_room(outlines):
    assert len(outlines[4].call("GET")["items"]) == 9_802
    outlines[3].delete_top()
    outlines[0].call("DELETE", f"/trash/{outlines[0].top['appearance']}", status=204)
    outlines[1].call("DELETE", "/trash", status=204)
    outlines[2].call("DELETE", status=204)


def with_lines(restarts):
    with Server() as server:
        outlines = fill(server)
        print(f"adding was refused in outline {len(outlines)}")
        assert len(outlines) >= 21
        if restarts:
            server.kill()
            server.start()
        make_room(outlines)
        outlines[-1].change(outlines[-1].line())
        Outline(server).add_lines()


# These are the other ways to store much. Each could take all of the memory if it weren't refused.


def lengthen(outline):
    for at in range(0, len(outline.lines), 15):
        items = [line["item"] for line in outline.lines[at : at + 15]]
        outline.batch([{"type": "rewrite", "item": item, "text": LONGEST_TEXT, "text_version": 1} for item in items])


def gather(outline):
    outline.delete_top()
    for _ in range(666):
        outline.batch([outline.line(LONGEST_TEXT)] * 15, 202)


def mirror(outline):
    for _ in range(49):
        outline.batch([{"type": "mirror", "item": outline.top["item"], "to": {"parent": outline.root}}] * 200)


def use_keys(outline):
    outline.server.sends_keys = True
    while True:
        outline.batch([{"type": "complete", "item": outline.top["item"], "done": True}] * 40)


def in_every_way():
    with Server() as server:
        spare = [Outline(server) for _ in range(40)]
        outlines = fill(server)
        for store, places in [(lengthen, outlines[5:-1]), (gather, spare[:10]), (mirror, spare[10:]), (use_keys, outlines[-1:])]:
            with contextlib.suppress(Full):
                for outline in places:
                    store(outline)
                raise AssertionError(f"{store.__name__} was never refused")
        make_room(outlines)  # These still have keys.


with_lines(restarts=False)
with_lines(restarts=True)
in_every_way()
