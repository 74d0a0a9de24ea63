#!/usr/bin/env python3
"""Runs the widest and the deepest outlines, the fullest trash and the largest batches through the built server.

With --mirrors it also runs the most mirrored one, which takes about a minute.
"""
import http.client
import json
import os
import subprocess
import sys
import threading
import time
from concurrent.futures import ThreadPoolExecutor

LIMIT = 10_000
LONGEST_TEXT = "\U0001F600" * 1_000
local = threading.local()
headers = {"content-type": "application/json"}


def start():
    server = subprocess.Popen([os.environ["PROGRAM"]], stdout=subprocess.PIPE, stderr=open("log", "a"))
    assert server.stdout.readline(), "the server didn't start"
    return server


def call(method, path, body=None, status=200):
    if getattr(local, "server", None) is not server:
        local.server = server
        local.connection = http.client.HTTPConnection("127.0.0.1", int(os.environ["PORT"]), timeout=60)
    began = time.monotonic()
    local.connection.request(method, path, None if body is None else json.dumps(body), headers)
    response = local.connection.getresponse()
    data = response.read()
    assert response.status == status, (method, path, response.status, data[:200])
    if threading.current_thread() is threading.main_thread() and time.monotonic() - began > 0.1:
        print(f"{method} {path} took {time.monotonic() - began:.2f} s for {len(data)} bytes")
    return json.loads(data) if data else None


def in_parallel(count, work):
    with ThreadPoolExecutor(16) as pool:
        return list(pool.map(work, range(count)))


class Outline:
    def __init__(self):
        self.root = call("POST", "/outlines", {"title": "Plan"}, 201)["id"]
        self.path = f"/outlines/{self.root}"

    def change(self, kind, status=200, **fields):
        return call("POST", f"{self.path}/changes", {"type": kind, **fields}, status)

    def add(self, parent, text="step", status=200):
        return self.change("add", status, text=text, to={"parent": parent})

    def batch(self, changes, status=200):
        return call("POST", f"{self.path}/batches", {"changes": changes}, status)

    def remove_for_good(self, line, status=204):
        call("DELETE", f"{self.path}/trash/{line['appearance']}", status=status)

    def totals(self):
        return [item["progress"]["total"] for item in call("GET", self.path)["items"]]


def widest():
    outline = Outline()
    added = in_parallel(LIMIT - 30, lambda _: outline.add(outline.root, LONGEST_TEXT))
    for _ in range(30):  # These use up the room between two positions, so all are renumbered.
        outline.change("add", text=LONGEST_TEXT, to={"parent": outline.root, "after": added[0]["appearance"]})
    outline.add(outline.root, status=409)
    assert outline.totals() == [LIMIT] + [0] * LIMIT
    call("DELETE", outline.path, status=204)


def deepest():
    outline = Outline()

    def add_chain(_):
        first = last = outline.add(outline.root)
        for _ in range(99):
            last = outline.add(last["item"])
        return first, last

    chains = in_parallel(LIMIT // 100, add_chain)
    for (_, last), (first, _) in zip(chains, chains[1:]):
        outline.change("move", appearance=first["appearance"], to={"parent": last["item"]})
    top, bottom = chains[0][0], chains[-1][1]
    outline.change("move", 409, appearance=top["appearance"], to={"parent": bottom["item"]})
    outline.change("delete", appearance=top["appearance"])
    outline.change("complete", 202, item=bottom["item"], done=True)
    call("DELETE", f"{outline.path}/trash", status=409)
    outline.remove_for_good(top, 409)
    call("POST", f"{outline.path}/trash/{top['appearance']}/restore", {})
    call("DELETE", f"{outline.path}/trash", status=204)
    return outline


def fullest_trash():
    outline = Outline()
    for _ in range(2):  # The second emptying has to forget all that the first removed.
        top = outline.add(outline.root)
        added = in_parallel(LIMIT - 1, lambda _: outline.add(top["item"]))
        outline.change("delete", appearance=top["appearance"])
        call("DELETE", f"{outline.path}/trash", status=204)
        for each in [top, added[0], added[-1]]:
            outline.change("move", 202, appearance=each["appearance"], to={"parent": each["item"]})
    call("DELETE", outline.path, status=204)


def largest_removals():
    outline = Outline()
    top = outline.add(outline.root)
    added = in_parallel(LIMIT - 1, lambda _: outline.add(top["item"], LONGEST_TEXT))
    for line in [added[0], top]:  # These leave the most, and then remove the most.
        outline.change("delete", appearance=line["appearance"])
        outline.remove_for_good(line)
    outline.change("complete", 202, item=added[0]["item"], done=True)

    # That made 20,000 ids, so emptying one more line forgets the first.
    outline.change("delete", appearance=outline.add(outline.root)["appearance"])
    call("DELETE", f"{outline.path}/trash", status=204)
    outline.change("complete", 404, item=added[0]["item"], done=True)
    outline.change("move", 202, appearance=top["appearance"], to={"parent": added[-1]["item"]})
    call("DELETE", outline.path, status=204)


def paste(parent, after=None):
    """A full batch of new lines, each of which goes just after the one before."""
    afters = [after] + [f"${number}" for number in range(199)]
    return [
        {"type": "add", "ref": str(number), "text": "step", "to": {"parent": parent, "after": after}}
        for number, after in enumerate(afters)
    ]


def quickly(label, work):
    began = time.monotonic()
    result = work()
    took = time.monotonic() - began
    print(f"{label} took {took:.3f} s")
    assert took < 1, label
    return result


def full_batches():
    # These are 49 nested lists, with 200 lines in each.
    outline = Outline()
    lists = [outline.batch(paste(outline.root))["results"]]
    for _ in range(48):
        lists.append(outline.batch(paste(lists[-1][0]["item"]))["results"])
    bottom = lists[-1]
    quickly("a paste", lambda: outline.batch(paste(lists[-2][0]["item"], bottom[0]["appearance"])))
    moves = [{"type": "move", "appearance": each["appearance"], "to": {"parent": bottom[0]["item"]}} for each in lists[0][1:]]
    quickly("a drag", lambda: outline.batch(moves))

    # These are the largest batches that fit in a request, and as many as the recovery list holds.
    outline.change("delete", appearance=lists[0][0]["appearance"])
    rewrites = [
        {"type": "rewrite", "item": bottom[0]["item"], "text": str(number).ljust(225, "x"), "text_version": 1}
        for number in range(200)
    ]
    entries = [outline.batch(rewrites, 202)["recovery"] for _ in range(50)]
    outline.batch(rewrites[:1], 409)
    assert [entry["changes"] for entry in call("GET", f"{outline.path}/recovery")["entries"]] == [rewrites] * 50
    call("DELETE", f"{outline.path}/trash", status=409)
    call("POST", f"{outline.path}/trash/{lists[0][0]['appearance']}/restore", {})
    for entry in entries[:2]:
        quickly("an entry", lambda: call("POST", f"{outline.path}/recovery/{entry}/apply"))
    call("DELETE", outline.path, status=204)

    # A paste into the middle of one long list uses up the room between two positions many times.
    outline = Outline()
    first = [outline.batch(paste(outline.root))["results"][0] for _ in range(49)][0]
    outline.batch(paste(outline.root, first["appearance"]))
    assert outline.totals()[0] == LIMIT
    call("DELETE", outline.path, status=204)


def most_mirrored():
    outline = Outline()
    first = outline.add(outline.root)
    item = first["item"]
    mirrors = in_parallel(LIMIT - 1, lambda _: outline.change("mirror", item=item, to={"parent": outline.root}))
    assert outline.totals() == [1, 0]
    outline.change("delete_everywhere", item=item)
    in_parallel(LIMIT, lambda _: outline.change("rewrite", 202, item=item, text=LONGEST_TEXT, text_version=1))
    outline.change("complete", 409, item=item, done=True)
    for name in ["trash", "recovery"]:
        assert call("GET", f"{outline.path}/{name}?limit=200")["next"]
    call("DELETE", f"{outline.path}/trash", status=409)
    outline.remove_for_good(mirrors[0])

    # Once the item is back, emptying has to read every entry to find that none is in the way.
    call("POST", f"{outline.path}/trash/{first['appearance']}/restore", {})
    call("DELETE", f"{outline.path}/trash", status=204)
    outline.add(outline.root)
    call("DELETE", outline.path, status=204)


server = start()
try:
    token = call("POST", "/join", {"name": "ann", "password": "a long password"})["token"]
    headers["authorization"] = f"Bearer {token}"
    widest()
    fullest_trash()
    largest_removals()
    full_batches()
    if "--mirrors" in sys.argv:
        most_mirrored()
    deep = deepest()

    server.kill()
    server.wait()
    server = start()
    assert deep.totals() == list(range(LIMIT, -1, -1))
    [entry] = call("GET", f"{deep.path}/recovery")["entries"]
    call("DELETE", f"{deep.path}/recovery/{entry['id']}", status=204)
    top = call("GET", deep.path)["items"][0]["children"][0]
    deep.change("delete", appearance=top["appearance"])
    deep.remove_for_good(top)
    call("GET", f"{deep.path}/items/{top['item']}", status=404)
    server.terminate()
    assert server.wait(20) == 0
finally:
    server.kill()
