#!/usr/bin/env python3
"""Fills one surveyor's quota of a million blocks, on the built server, and plans a view of them.

It takes minutes and a few GB of disk, so the gate doesn't run it:

    stet build && slow/quota.py tmp/main
"""
import http.client
import json
import os
import socket
import subprocess
import sys
import tempfile
from concurrent.futures import ThreadPoolExecutor

QUOTA = 1_000_000
LARGE_BLOCKS = 17  # of 64 MiB, which is more than the library's usual quota of 1 GiB
WORKERS = 32


def token(name):
    return f"{name}-0123456789abcdef"


class Surveyor:
    def __init__(self, port, name="ann"):
        self.connection = http.client.HTTPConnection("127.0.0.1", port, timeout=60)
        self.headers = {"authorization": f"Bearer {token(name)}", "content-type": "application/json"}

    def send(self, method, path, body=b"", status=201):
        self.connection.request(method, path, body, self.headers)
        response = self.connection.getresponse()
        reply = json.load(response)
        assert response.status == status, (method, path, response.status, reply)
        return reply


def levels(count):
    """Yields the first `count` cells of an octree, a level at a time."""
    level = ["r"]
    while count > 0:
        yield level
        count -= len(level)
        level = [cell + octant for cell in level[:count] for octant in "01234567"][:count]


def fill_quota(port):
    Surveyor(port).send("PUT", "/chambers/hall", b'{"min":[0,0,0],"max":[8,6,4]}')
    survey = "hall/" + Surveyor(port).send("POST", "/surveys/hall")["id"]
    large = {cell for level in levels(LARGE_BLOCKS) for cell in level}
    contents = bytes(64 << 20)

    def upload(cells):
        ann = Surveyor(port)
        for cell in cells:
            ann.send("PUT", f"/blocks/{survey}/{cell}", contents if cell in large else b"")

    with ThreadPoolExecutor(WORKERS) as pool:
        for level in levels(QUOTA):
            list(pool.map(upload, [level[i::WORKERS] for i in range(WORKERS)]))

    one_more = f"/blocks/{survey}/r7777777"
    assert Surveyor(port).send("PUT", one_more, status=507)["error"] == "too_many_files"
    Surveyor(port, "bo").send("PUT", one_more)
    Surveyor(port).send("POST", f"/surveys/{survey}/publish", status=200)


def skip_empty_blocks(port):
    view = {"position": [1, 1, 1], "budget": 1 << 56, "skip_empty": True}
    plan = Surveyor(port).send("POST", "/plan", json.dumps(view), status=200)
    assert len(plan["downloads"]) == LARGE_BLOCKS and not plan["has_more"], plan


def main():
    with socket.create_server(("127.0.0.1", 0)) as free:
        port = free.getsockname()[1]

    with tempfile.TemporaryDirectory() as folder:
        settings = {"PORT": str(port), "SURVEYOR_TOKENS": f"ann:{token('ann')},bo:{token('bo')}"}
        program = os.path.abspath(sys.argv[1])
        pipes = {"stdout": subprocess.PIPE, "stderr": subprocess.DEVNULL}  # It logs each upload.
        with subprocess.Popen([program], cwd=folder, env=settings, **pipes) as server:
            try:
                assert server.stdout.readline(), "the server didn't start"
                fill_quota(port)
                skip_empty_blocks(port)
            finally:
                server.terminate()

    print("A million blocks were taken, and the next was refused. A plan skipped the empty ones.")


main()
