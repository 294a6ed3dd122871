#!/usr/bin/env python3
"""Checks on the built server that drafts don't make a plan take longer.

If they did, a stranger could tie up the server with them, and learn what they hold.
"""
import http.client
import json
import os
import subprocess
import time
from concurrent.futures import ThreadPoolExecutor

TOKEN = "a-token-for-this-test"
HEADERS = {"authorization": f"Bearer {TOKEN}", "content-type": "application/json"}
ROUNDS = 100


def send(method, path, body=b""):
    connection = http.client.HTTPConnection("127.0.0.1", int(os.environ["PORT"]), timeout=60)
    connection.request(method, path, body, HEADERS)
    response = connection.getresponse()
    reply = response.read()
    connection.close()
    assert response.status in (200, 201), (method, path, response.status, reply)
    return reply


def send_all(method, paths):
    with ThreadPoolExecutor(16) as pool:
        list(pool.map(lambda path: send(method, path), paths))


def begin_survey(chamber):
    """Returns the survey as CHAMBER/ID."""
    send("PUT", f"/chambers/{chamber}", b'{"min":[0,0,0],"max":[8,8,8]}')
    return chamber + "/" + json.loads(send("POST", f"/surveys/{chamber}"))["id"]


def time_plan(held):
    view = json.dumps({"position": [1, 1, 1], "budget": 1000, "held": held}).encode()
    began = time.perf_counter()
    send("POST", "/plan", view)
    return time.perf_counter() - began


def is_as_quick(what, held, usual_held):
    """Takes the two views in turn and compares their best times, since the machine may be busy."""
    times = [(time_plan(held), time_plan(usual_held)) for _ in range(ROUNDS)]
    best, usual = map(min, zip(*times))
    print(f"{what}: {best * 1000:.1f} ms, against {usual * 1000:.1f} ms")
    return best < 1.5 * usual


def many_drafts_cost_nothing():
    begin_survey("busy")
    begin_survey("calm")
    send_all("POST", ["/surveys/busy"] * 1000)
    busy, calm = ([f"{chamber}/{i}/r" for i in range(5000)] for chamber in ["busy", "calm"])
    return is_as_quick("A chamber with 1,000 more drafts", busy, calm)


def blocks_of_a_draft_cost_nothing():
    full, empty = begin_survey("hall"), begin_survey("hall")
    cells, level = [], ["r"]
    for depth in range(20):
        send_all("PUT", [f"/blocks/{full}/{cell}" for cell in level])
        cells += level
        octants = "01234" if depth < 3 else "0"  # Nearly every block has a child, and gaps.
        level = [cell + octant for cell in level for octant in octants]

    in_full, in_empty = ([f"{draft}/{cell}" for cell in cells] for draft in [full, empty])
    return is_as_quick("A draft that has the held blocks", in_full, in_empty)


def main():
    settings = {**os.environ, "SURVEYOR_TOKENS": f"ann:{TOKEN}"}
    pipes = {"stdout": subprocess.PIPE, "stderr": subprocess.DEVNULL}  # It logs each upload.
    with subprocess.Popen([os.environ["PROGRAM"]], env=settings, **pipes) as server:
        try:
            assert server.stdout.readline(), "the server didn't start"
            passed = [many_drafts_cost_nothing(), blocks_of_a_draft_cost_nothing()]
            assert all(passed), "drafts made a plan take longer"
        finally:
            server.terminate()


main()
