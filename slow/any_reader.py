#!/usr/bin/env python3
"""However replies are left unread, and whatever the memory, nobody else loses their connection.

It takes about ten minutes, so the gate leaves it out: PROGRAM=tmp/main PORT=7400 slow/any_reader.py
"""
import itertools
import pathlib
import sys

sys.path.append(str(pathlib.Path(__file__).resolve().parent.parent / "test"))
from support.unread import JOBS, check

# The relay's tables double at other points of the job with each of these.
MEGABYTES = [64, 72, 80, 90, 100, 112, 128, 256, 512]

failures = []
for megabytes, job in itertools.product(MEGABYTES, JOBS):
    if set(sys.argv[1:]) <= {f"{megabytes}M", job.__name__}:
        try:
            check(job, megabytes)
        except (AssertionError, OSError) as error:
            failures.append((megabytes, job.__name__))
            print(*failures[-1], repr(error), flush=True)
sys.exit(f"failed: {failures}" if failures else 0)
