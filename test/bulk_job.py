#!/usr/bin/env python3
"""A bulk job's 100,000 requests end together, while a bystander asks questions of another kind.

The bystander has to get `ok` for everything, and promptly. Unless the bulk job leaves, it
has to get one reply for each request. The same goes if they all become hurried together,
whether they're in line or in stuck batches.
"""
import functools
import time

from support.bystander import relay_and_pool, stand_by
from support.harness import Caller, Worker, join, payloads_for

CONNECTIONS, REQUESTS, DEADLINE = 10, 10_000, 5


def start_hung_workers(count):
    """Once the bulk job has asked, these each take a full batch and never answer."""
    time.sleep(3)
    workers = []
    for _ in range(count):
        workers.append(Worker("bulk", 1000))
        time.sleep(0.01)
    return workers


def ask_and_leave(number):
    caller = Caller("bulk", payloads_for(number, REQUESTS))
    time.sleep(max(caller.asked_at + DEADLINE - time.monotonic(), 0))
    caller.shut_down()
    return 0


def ask_and_wait(number, deadline=DEADLINE, hold=""):
    """Returns how many of one connection's requests got `ok`."""
    caller = Caller("bulk", payloads_for(number, REQUESTS), deadline, hold)
    unanswered, ok_count = set(range(REQUESTS)), 0
    while unanswered:
        reply = caller.lines.readline().decode()
        tag = int(reply.split()[1])
        unanswered.remove(tag)
        if reply == f"ok {tag} {number}-{tag}\n":
            ok_count += 1
        else:
            is_due = time.monotonic() - caller.asked_at >= deadline
            assert reply == f"timeout {tag}\n" and is_due, reply

    caller.expect_nothing_unread()
    return ok_count


def run(bulk_caller, has_worker, hold="", hung_count=0):
    # Each of the job's connections has its own process too.
    with relay_and_pool(processes=CONNECTIONS + 1) as pool:
        bystander = pool.submit(stand_by, 10, limit=50 if hold else 1, first_line=hold)
        if has_worker:
            join("bulk", 50).echo(0.5)
        ok_counts = pool.map(bulk_caller, range(CONNECTIONS))
        hung = start_hung_workers(hung_count) if hung_count else []
        ok_count = sum(ok_counts)
        replies, longest = bystander.result()
        for worker in hung:
            worker.close()

    assert (ok_count > 0) == has_worker, ok_count

    # A deadline only counts once the relay has read the request, so `ok` alone doesn't show this.
    assert set(replies) <= {"ok", "late"}, replies
    assert longest < 0.5, f"the bystander waited {longest:.3f} s"


if __name__ == "__main__":
    run(ask_and_wait, has_worker=True)
    run(ask_and_wait, has_worker=False)
    run(ask_and_leave, has_worker=False)
    hurried_in_line = functools.partial(ask_and_wait, hold="hold 2000\n")
    run(hurried_in_line, has_worker=True, hold="hold 0\n")
    hurried_when_stuck = functools.partial(ask_and_wait, deadline=9, hold="hold 6000\n")
    run(hurried_when_stuck, has_worker=False, hold="hold 0\n", hung_count=110)
