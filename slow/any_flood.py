#!/usr/bin/env python3
"""However newcomers flood in, and whatever the memory, nobody else loses their connection.

It takes about 20 minutes, so the gate leaves it out: PROGRAM=tmp/main PORT=7400 slow/any_flood.py
"""
import pathlib
import sys

sys.path.append(str(pathlib.Path(__file__).resolve().parent.parent / "test"))
from support.accepted import check, every_case
from support.floods import FLOODS, expect_earlier_callers_kept

runs = [(expect_earlier_callers_kept, flood) for flood in FLOODS for _ in range(10)]
runs += [(check, [case]) for megabytes in [64, 128] for case in every_case(megabytes)]

failures = 0
for run, arguments in runs:
    try:
        run(*arguments)
    except (AssertionError, OSError) as error:
        failures += 1
        print(*arguments, repr(error), flush=True)
sys.exit(f"{failures} of {len(runs)} failed" if failures else 0)
