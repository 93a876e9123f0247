#!/usr/bin/env python3
"""Searches the largest batches, of the longest payloads, for bad items.

The worker has to be sent just the batches that a plain search would try, and each request has to
get its own reply.
"""
from support.harness import Caller, join, payloads_for, relay

LIMIT = 1000


def search(items, bad, is_known_bad=False):
    """Yields the batches that one worker should be sent."""
    if len(items) == 1 or not is_known_bad:
        yield items
    if len(items) > 1 and bad.intersection(items):
        middle = (len(items) + 1) // 2
        yield from search(items[:middle], bad)
        yield from search(items[middle:], bad, is_known_bad=bad.isdisjoint(items[:middle]))


def check(kind, bad):
    tags = list(range(LIMIT))
    caller = Caller(kind, payloads_for(0, LIMIT, "{tag:04070}"))
    caller.expect_nothing_unread()

    worker = join(kind, LIMIT)
    for expected in search(tags, bad):
        number, size = worker.read_header()
        items = worker.read_items(size)
        assert [int(payload) for _, payload in items] == expected, (kind, number)
        if bad.isdisjoint(expected):
            worker.answer((item, b"%d" % int(payload)) for item, payload in items)
        else:
            worker.send(f"reject {number} no\n")

    expected = {f"invalid {tag} no\n" if tag in bad else f"ok {tag} {tag}\n" for tag in tags}
    assert {caller.lines.readline().decode() for _ in tags} == expected, kind


with relay():
    check("first", {0})
    check("last", {LIMIT - 1})
    check("some", set(range(37, LIMIT, 100)))
    check("all", set(range(LIMIT)))
