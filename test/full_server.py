#!/usr/bin/env python3
"""Fills the built server's memory until it refuses additions, and then makes room."""
import contextlib

from harness import LONGEST_TEXT, Full, Outline, Server


class Filler(Outline):
    """All of its lines go under one top line."""

    def __init__(self, server):
        super().__init__(server)
        self.top = self.add(self.root, "Top")

    def line(self, text="x" * 60):
        return {"type": "add", "text": text, "to": {"parent": self.top["item"]}}

    def add_lines(self):
        self.lines = [line for _ in range(49) for line in self.batch([self.line()] * 200)["results"]]


def fill(server):
    """Returns the outlines that were started. The first two have their lines in the trash."""
    outlines = []
    with contextlib.suppress(Full):
        while True:
            outlines.append(Filler(server))
            outlines[-1].add_lines()
            if len(outlines) <= 2:
                outlines[-1].delete(outlines[-1].top)
    return outlines


def edit_while_full(outline, one):
    """Only what adds nothing is accepted."""
    add_two = {"type": "add", "text": "Two", "to": {"parent": outline.root}}
    outline.batch([{"type": "delete", "appearance": one["appearance"]}, add_two], 507)
    assert outline.call("GET", "/trash")["entries"] == []
    outline.change("rewrite", item=one["item"], text="Uno", text_version=1)
    outline.change("rewrite", 507, item=one["item"], text="Eins", text_version=2)
    outline.delete(one)
    outline.change("complete", 507, item=one["item"], done=True)
    assert outline.call("GET", "/recovery")["entries"] == []
    outline.restore(one)


def make_room(outlines):
    assert len(outlines[4].call("GET")["items"]) == 9_802
    outlines[3].delete(outlines[3].top)
    outlines[0].remove_for_good(outlines[0].top)
    outlines[1].empty_trash()
    outlines[2].remove()


def with_lines(restarts):
    with Server(STET_MEMORY="256M") as server:
        small = Outline(server)
        one = small.add(small.root, "One")
        outlines = fill(server)
        print(f"adding was refused in outline {len(outlines)}")
        assert len(outlines) >= 21
        edit_while_full(small, one)
        if restarts:
            server.kill()
            server.start()
        make_room(outlines)
        outlines[-1].add(outlines[-1].top["item"], "x" * 60)
        Filler(server).add_lines()


# These are the other ways to store much. Each could take all of the memory if it weren't refused.


def lengthen(outline):
    for at in range(0, len(outline.lines), 15):
        items = [line["item"] for line in outline.lines[at : at + 15]]
        outline.batch([{"type": "rewrite", "item": item, "text": LONGEST_TEXT, "text_version": 1} for item in items])


def gather(outline):
    outline.delete(outline.top)
    for _ in range(666):
        outline.batch([outline.line(LONGEST_TEXT)] * 15, 202)


def mirror(outline):
    for _ in range(49):
        outline.batch([{"type": "mirror", "item": outline.top["item"], "to": {"parent": outline.root}}] * 200)


def use_keys(outline):
    outline.server.sends_keys = True
    while True:
        outline.batch([{"type": "complete", "item": outline.top["item"], "done": True}] * 40)


def in_every_way():
    with Server(STET_MEMORY="256M") as server:
        spare = [Filler(server) for _ in range(40)]
        outlines = fill(server)
        for store, places in [(lengthen, outlines[5:-1]), (gather, spare[:10]), (mirror, spare[10:]), (use_keys, outlines[-1:])]:
            with contextlib.suppress(Full):
                for outline in places:
                    store(outline)
                raise AssertionError(f"{store.__name__} was never refused")
        make_room(outlines)  # These still have keys.


with_lines(restarts=False)
with_lines(restarts=True)
in_every_way()
