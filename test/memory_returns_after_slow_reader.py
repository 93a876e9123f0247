#!/usr/bin/env python3
"""A job leaves more large answers unread than fit in memory, and then it leaves or reads them.

Meanwhile nobody else may lose their connection, and afterwards they have to be served.
"""
import collections
import time

from support.harness import LARGE_ANSWER, Peer
from support.unread import (
    expect_connected,
    expect_new_request_served,
    expect_room_again,
    relay_with,
    start_job,
    start_worker,
)


def leave_unread(memory, connections, requests):
    with relay_with(memory) as early:
        job = start_job(connections, requests)
        worker = start_worker("a", 50)
        time.sleep(3)
        expect_connected([early, Peer()], [worker])

        for caller in job:
            caller.close()
        time.sleep(2)
        expect_new_request_served()


def read_late():
    with relay_with("128M"):
        job, outcomes = start_job(2, 10_000, "hold 0\n"), collections.Counter()
        start_worker("a", 50)
        time.sleep(3)
        for caller in job:
            replies = [caller.lines.readline().split() for _ in range(10_000)]
            assert sorted(int(reply[1]) for reply in replies) == list(range(10_000))
            caller.expect_nothing_unread()
            outcomes.update((reply[0], *reply[2:]) for reply in replies)
        assert set(outcomes) <= {(b"ok", LARGE_ANSWER), (b"busy",)}
        assert outcomes[b"ok", LARGE_ANSWER] >= 10_000, outcomes[b"ok", LARGE_ANSWER]


def stop_sending():
    """A caller has also left if it only shuts its connection down, which doesn't reset it."""
    with relay_with("64M"):
        job = start_job(2, 10_000)
        start_worker("a", 50)
        time.sleep(2)
        for caller in job:
            caller.send("stats o\n" * 2000)
        time.sleep(0.5)
        for caller in job:
            caller.shut_down()
        expect_room_again(64)


leave_unread("128M", 2, 10_000)
leave_unread("64M", 1, 9_000)
leave_unread("256M", 5, 10_000)
read_late()
stop_sending()
