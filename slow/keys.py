#!/usr/bin/env python3
"""Uploads and publishes a survey of 102,985 blocks, with an Idempotency-Key on each request.

    stet build && slow/keys.py tmp/main
"""
import sys

from served import Surveyor, in_parallel, server


def main():
    with server(sys.argv[1]) as port:
        Surveyor(port).send("PUT", "/chambers/store", b'{"min":[40,0,0],"max":[48,4,3]}')
        survey = "store/" + Surveyor(port).send("POST", "/surveys/store")["id"]

        def upload(ann, cell):
            ann.send("PUT", f"/blocks/{survey}/{cell}", b"x", key=cell)

        levels = [["r"]]
        for octants in ["01234567"] * 5 + ["01"]:
            levels.append([cell + octant for cell in levels[-1] for octant in octants])
        for level in levels:
            in_parallel(port, level, upload)

        Surveyor(port).send("POST", f"/surveys/{survey}/publish", status=200, key="publish")

    print(f"{sum(map(len, levels)):,} blocks were taken and published, each under its own key.")


main()
