#!/usr/bin/env python3
"""Checks on the built server that drafts don't make a plan take longer.

If they did, a stranger could tie up the server with them, and learn what they hold.
"""
import json
import os
import sys
import time
from pathlib import Path

sys.path.append(str(Path(__file__).resolve().parent.parent / "slow"))
from served import Surveyor, in_parallel, server

ROUNDS = 100


def add_chamber(port, chamber):
    Surveyor(port).send("PUT", f"/chambers/{chamber}", b'{"min":[0,0,0],"max":[8,8,8]}')


def begin_survey(port, chamber):
    """Returns the survey as CHAMBER/ID."""
    return chamber + "/" + Surveyor(port).send("POST", f"/surveys/{chamber}")["id"]


def time_plan(port, held):
    view = json.dumps({"position": [1, 1, 1], "budget": 1000, "held": held}).encode()
    began = time.perf_counter()
    Surveyor(port).send_unparsed("POST", "/plan", view, status=200)
    return time.perf_counter() - began


def is_as_quick(port, what, held, usual_held):
    """Takes the two views in turn and compares their best times, since the machine may be busy."""
    times = [(time_plan(port, held), time_plan(port, usual_held)) for _ in range(ROUNDS)]
    best, usual = map(min, zip(*times))
    print(f"{what}: {best * 1000:.1f} ms, against {usual * 1000:.1f} ms")
    return best < 1.5 * usual


def many_drafts_cost_nothing(port):
    for chamber in ["busy", "calm"]:
        add_chamber(port, chamber)
        begin_survey(port, chamber)

    in_parallel(port, range(1000), lambda ann, _: ann.send("POST", "/surveys/busy"))
    busy, calm = ([f"{chamber}/{i}/r" for i in range(5000)] for chamber in ["busy", "calm"])
    return is_as_quick(port, "A chamber with 1,000 more drafts", busy, calm)


def blocks_of_a_draft_cost_nothing(port):
    add_chamber(port, "hall")
    full, empty = begin_survey(port, "hall"), begin_survey(port, "hall")
    cells, level = [], ["r"]
    for depth in range(20):
        in_parallel(port, level, lambda ann, cell: ann.send("PUT", f"/blocks/{full}/{cell}"))
        cells += level
        octants = "01234" if depth < 3 else "0"  # Nearly every block has a child, and gaps.
        level = [cell + octant for cell in level for octant in octants]

    in_full, in_empty = ([f"{draft}/{cell}" for cell in cells] for draft in [full, empty])
    return is_as_quick(port, "A draft that has the held blocks", in_full, in_empty)


def main():
    with server(os.environ["PROGRAM"], int(os.environ["PORT"])) as port:
        passed = [many_drafts_cost_nothing(port), blocks_of_a_draft_cost_nothing(port)]

    assert all(passed), "drafts made a plan take longer"


main()
