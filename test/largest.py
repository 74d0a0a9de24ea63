#!/usr/bin/env python3
"""Runs the widest and the deepest outlines, the fullest trash and the largest batches through the built server.

With --mirrors it also runs the most mirrored one, which takes about a minute.
"""
import sys
import time
from concurrent.futures import ThreadPoolExecutor

from harness import LONGEST_TEXT, Outline, Server

LIMIT = 10_000


def in_parallel(count, work):
    with ThreadPoolExecutor(16) as pool:
        return list(pool.map(work, range(count)))


def widest():
    outline = Outline(server)
    added = in_parallel(LIMIT - 30, lambda _: outline.add(outline.root, LONGEST_TEXT))
    for _ in range(30):  # These use up the room between two positions, so all are renumbered.
        outline.change("add", text=LONGEST_TEXT, to={"parent": outline.root, "after": added[0]["appearance"]})
    outline.add(outline.root, status=409)
    assert outline.totals() == [LIMIT] + [0] * LIMIT
    outline.remove()


def deepest():
    outline = Outline(server)

    def add_chain(_):
        first = last = outline.add(outline.root)
        for _ in range(99):
            last = outline.add(last["item"])
        return first, last

    chains = in_parallel(LIMIT // 100, add_chain)
    for (_, last), (first, _) in zip(chains, chains[1:]):
        outline.change("move", appearance=first["appearance"], to={"parent": last["item"]})
    top, bottom = chains[0][0], chains[-1][1]
    outline.change("move", 409, appearance=top["appearance"], to={"parent": bottom["item"]})
    outline.delete(top)
    outline.change("complete", 202, item=bottom["item"], done=True)
    outline.empty_trash(409)
    outline.remove_for_good(top, 409)
    outline.restore(top)
    outline.empty_trash()
    return outline


def fullest_trash():
    outline = Outline(server)
    for _ in range(2):  # The second emptying has to forget all that the first removed.
        top = outline.add(outline.root)
        added = in_parallel(LIMIT - 1, lambda _: outline.add(top["item"]))
        outline.delete(top)
        outline.empty_trash()
        for each in [top, added[0], added[-1]]:
            outline.change("move", 202, appearance=each["appearance"], to={"parent": each["item"]})
    outline.remove()


def largest_removals():
    outline = Outline(server)
    top = outline.add(outline.root)
    added = in_parallel(LIMIT - 1, lambda _: outline.add(top["item"], LONGEST_TEXT))
    for line in [added[0], top]:  # These leave the most, and then remove the most.
        outline.delete(line)
        outline.remove_for_good(line)
    outline.change("complete", 202, item=added[0]["item"], done=True)

    # That made 20,000 ids, so emptying one more line forgets the first.
    outline.delete(outline.add(outline.root))
    outline.empty_trash()
    outline.change("complete", 404, item=added[0]["item"], done=True)
    outline.change("move", 202, appearance=top["appearance"], to={"parent": added[-1]["item"]})
    outline.remove()


def paste(parent, after=None):
    """A full batch of new lines, each of which goes just after the one before."""
    afters = [after] + [f"${number}" for number in range(199)]
    return [
        {"type": "add", "ref": str(number), "text": "step", "to": {"parent": parent, "after": after}}
        for number, after in enumerate(afters)
    ]


def quickly(label, work):
    began = time.monotonic()
    result = work()
    took = time.monotonic() - began
    print(f"{label} took {took:.3f} s")
    assert took < 1, label
    return result


def full_batches():
    # These are 49 nested lists, with 200 lines in each.
    outline = Outline(server)
    lists = [outline.batch(paste(outline.root))["results"]]
    for _ in range(48):
        lists.append(outline.batch(paste(lists[-1][0]["item"]))["results"])
    bottom = lists[-1]
    quickly("a paste", lambda: outline.batch(paste(lists[-2][0]["item"], bottom[0]["appearance"])))
    moves = [{"type": "move", "appearance": each["appearance"], "to": {"parent": bottom[0]["item"]}} for each in lists[0][1:]]
    quickly("a drag", lambda: outline.batch(moves))

    # These are the largest batches that fit in a request, and as many as the recovery list holds.
    outline.delete(lists[0][0])
    rewrites = [
        {"type": "rewrite", "item": bottom[0]["item"], "text": str(number).ljust(225, "x"), "text_version": 1}
        for number in range(200)
    ]
    entries = [outline.batch(rewrites, 202)["recovery"] for _ in range(50)]
    outline.batch(rewrites[:1], 409)
    assert [entry["changes"] for entry in outline.call("GET", "/recovery")["entries"]] == [rewrites] * 50
    outline.empty_trash(409)
    outline.restore(lists[0][0])
    for entry in entries[:2]:
        quickly("an entry", lambda: outline.call("POST", f"/recovery/{entry}/apply"))
    outline.remove()

    # A paste into the middle of one long list uses up the room between two positions many times.
    outline = Outline(server)
    first = [outline.batch(paste(outline.root))["results"][0] for _ in range(49)][0]
    outline.batch(paste(outline.root, first["appearance"]))
    assert outline.totals()[0] == LIMIT
    outline.remove()


def most_mirrored():
    outline = Outline(server)
    first = outline.add(outline.root)
    item = first["item"]
    mirrors = in_parallel(LIMIT - 1, lambda _: outline.change("mirror", item=item, to={"parent": outline.root}))
    assert outline.totals() == [1, 0]
    outline.change("delete_everywhere", item=item)
    in_parallel(LIMIT, lambda _: outline.change("rewrite", 202, item=item, text=LONGEST_TEXT, text_version=1))
    outline.change("complete", 409, item=item, done=True)
    for name in ["trash", "recovery"]:
        assert outline.call("GET", f"/{name}?limit=200")["next"]
    outline.empty_trash(409)
    outline.remove_for_good(mirrors[0])

    # Once the item is back, emptying has to read every entry to find that none is in the way.
    outline.restore(first)
    outline.empty_trash()
    outline.add(outline.root)
    outline.remove()


with Server(escapes=True) as server:
    widest()
    fullest_trash()
    largest_removals()
    full_batches()
    if "--mirrors" in sys.argv:
        most_mirrored()
    deep = deepest()

    server.kill()
    server.start()
    assert deep.totals() == list(range(LIMIT, -1, -1))
    [entry] = deep.call("GET", "/recovery")["entries"]
    deep.call("DELETE", f"/recovery/{entry['id']}", status=204)
    top = deep.call("GET")["items"][0]["children"][0]
    deep.delete(top)
    deep.remove_for_good(top)
    deep.call("GET", f"/items/{top['item']}", status=404)
    server.process.terminate()
    assert server.process.wait(20) == 0
