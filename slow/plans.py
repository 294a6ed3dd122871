#!/usr/bin/env python3
"""Plans views with `skip_empty`, on the built server, of a scan that's mostly chains of empty blocks.
It ends with a million blocks, and four of the largest views at once.

It takes minutes, so the gate doesn't run it:

    stet build && slow/plans.py tmp/main
"""
import json
import sys
import time
from concurrent.futures import ThreadPoolExecutor

from served import Surveyor, in_parallel, server

CHAMBER = "a" * 64


def upload_below(port, survey, level, divisions):
    """Uploads a level of empty blocks for each string of octants, and returns the last."""
    for octants in divisions:
        level = [cell + octant for cell in level for octant in octants]
        in_parallel(port, level, lambda ann, cell: ann.send("PUT", f"/blocks/{survey}/{cell}"))
    return level


def expect_just_the_root(port, survey, gaps, **fields):
    view = json.dumps({"position": [31, 1, 1], "budget": 1000, "skip_empty": True, **fields})
    began = time.perf_counter()
    plan = Surveyor(port).send("POST", "/plan", view, status=200)
    print(f"A plan with {gaps:,} gaps took {time.perf_counter() - began:.1f} s.")
    assert [download["id"] for download in plan["downloads"]] == [f"{survey}/r"]
    assert plan["bytes"] == 10 and not plan["has_more"]
    assert len(plan["unscanned"]["regions"]) == 10_000 and plan["unscanned"]["count"] == gaps


def main():
    with server(sys.argv[1]) as port:
        box = {"min": [50, 0, 0], "max": [58, 4, 3]}
        ann = Surveyor(port)
        ann.send("PUT", f"/chambers/{CHAMBER}", json.dumps(box))
        survey = CHAMBER + "/" + ann.send("POST", f"/surveys/{CHAMBER}")["id"]
        ann.send("PUT", f"/blocks/{survey}/r", b"0123456789")
        ann.send("POST", f"/surveys/{survey}/publish", status=200)

        # This makes 528,969 blocks.
        finest = upload_below(port, survey, ["r"], ["01234567"] * 5)
        upload_below(port, survey, finest, ["0"] * 15)
        expect_just_the_root(port, survey, 3_440_640, region=box)

        # A second chain fills one gap in each of the finest, and brings the tomb to a million.
        ends = upload_below(port, survey, finest, ["7"] * 14)
        upload_below(port, survey, ends[:12_279], ["7"])
        gaps = 3_440_640 - len(finest) + 7 * (13 * len(finest) + 12_279)
        held = [f"{survey}/{cell}{'0' * depth}" for depth in [5, 9, 11, 13] for cell in finest]
        camera = {"forward": [1, 1, 0], "up": [0, 0, 1], "horizontal": 90, "vertical": 60}
        largest = {"held": held[:100_000], "camera": camera, "region": box, "finest": 1e-9}
        with ThreadPoolExecutor(4) as pool:
            list(pool.map(lambda _: expect_just_the_root(port, survey, gaps, **largest), range(4)))


main()
