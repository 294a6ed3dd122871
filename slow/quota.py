#!/usr/bin/env python3
"""Fills one surveyor's quota of a million blocks, on the built server, and plans a view of them.
Each upload has its own Idempotency-Key, and the surveyor then uses up the rest of the day's keys.

It takes minutes and a few GB of disk, so the gate doesn't run it:

    stet build && slow/quota.py tmp/main
"""
import json
import sys

from served import Surveyor, in_parallel, server

QUOTA = 1_000_000
KEYS = 2_000_000
LARGE_BLOCKS = 17  # of 64 MiB, which is more than the library's usual quota of 1 GiB
BOX = b'{"min":[0,0,0],"max":[8,6,4]}'


def levels(count):
    """Yields the first `count` cells of an octree, a level at a time."""
    level = ["r"]
    while count > 0:
        yield level
        count -= len(level)
        level = [cell + octant for cell in level[:count] for octant in "01234567"][:count]


def fill_quota(port):
    Surveyor(port).send("PUT", "/chambers/hall", BOX)
    survey = "hall/" + Surveyor(port).send("POST", "/surveys/hall")["id"]
    large = {cell for level in levels(LARGE_BLOCKS) for cell in level}
    contents = bytes(64 << 20)

    def upload(ann, cell):
        ann.send("PUT", f"/blocks/{survey}/{cell}", contents if cell in large else b"", key=cell)

    for level in levels(QUOTA):
        in_parallel(port, level, upload)

    one_more = f"/blocks/{survey}/r7777777"
    assert Surveyor(port).send("PUT", one_more, status=507)["error"] == "too_many_files"
    Surveyor(port, "bo").send("PUT", one_more)
    Surveyor(port).send("POST", f"/surveys/{survey}/publish", status=200)


def use_up_keys(port):
    def set_box(surveyor, key, status=200):
        return surveyor.send("PUT", "/chambers/hall", BOX, status, key)

    in_parallel(port, [f"spare-{i}" for i in range(KEYS - QUOTA)], set_box)
    assert set_box(Surveyor(port), "one-more", status=429)["error"] == "too_many"
    set_box(Surveyor(port, "bo"), "one-more")


def skip_empty_blocks(port):
    view = {"position": [1, 1, 1], "budget": 1 << 56, "skip_empty": True}
    plan = Surveyor(port).send("POST", "/plan", json.dumps(view), status=200)
    assert len(plan["downloads"]) == LARGE_BLOCKS and not plan["has_more"], plan


def main():
    with server(sys.argv[1]) as port:
        fill_quota(port)
        use_up_keys(port)
        skip_empty_blocks(port)

    print("A million blocks and two million keys were taken, and no more. A plan skipped the empty blocks.")


main()
