#!/usr/bin/env python3
"""Callers ask for more large answers than fit in memory, and don't read them for a while.

The relay has to refuse some with `busy`, keep its worker, and deliver all the rest.
"""
import collections
import itertools

from support.harness import LARGE_ANSWER, ask_in_bulk, join, relay

CALLERS, REQUESTS = 10, 5000

with relay(memory="128M"):
    callers, accepted = [], 0
    for caller in ask_in_bulk("large", CALLERS, REQUESTS):
        caller.send("stats large\n")
        refusals = list(itertools.takewhile(lambda line: line != b"stats 0\n", caller.lines))
        assert all(line.startswith(b"busy ") for line in refusals)
        callers.append((caller, REQUESTS - len(refusals)))
        accepted += REQUESTS - len(refusals)
    assert 10_000 < accepted < CALLERS * REQUESTS, accepted

    # With a limit of 1, no batch is held.
    worker = join("large", 1)
    for _ in range(accepted):
        assert worker.read_header()
        worker.answer([(worker.read_item()[0], LARGE_ANSWER)])

    for caller, count in callers:
        replies = collections.Counter(caller.lines.readline()[:3] for _ in range(count))
        assert replies[b"ok "] == count, replies
