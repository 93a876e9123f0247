#!/usr/bin/env python3
"""Many requests of one kind stall, leave or are answered together, beside a bystander of another.

The bystander has to get `ok` for everything, by its deadlines. slow/any_crowd.py has more of these.
"""
import threading
import time

from support.bystander import expect_served, gather_crowd, leave, relay_and_pool, stand_by
from support.harness import Worker, join


def expect_one_ok_each(callers):
    for caller in callers:
        expected = {f"ok {tag} {text}\n".encode() for tag, text in enumerate(caller.payloads)}
        assert {caller.lines.readline() for _ in caller.payloads} == expected
        caller.expect_nothing_unread()


def stall_and_recover():
    with relay_and_pool("--hold", "20ms") as pool:
        callers, go = gather_crowd(5, 10_000), threading.Event()
        workers = [Worker("bulk", 1000) for _ in range(100)]
        for worker in workers:
            worker.expect_ready().echo(0.01, go)
        time.sleep(5)
        bystander = pool.submit(stand_by, 5, rate=2000, deadline=0.5, limit=50, batch_seconds=0.01)
        expect_served(bystander)

        start = time.monotonic()
        go.set()
        expect_one_ok_each(callers)
        assert time.monotonic() - start < 5 and all(worker.is_connected() for worker in workers)


def leave_on_many_connections():
    with relay_and_pool() as pool:
        callers = gather_crowd(1000, 300)
        bystander = pool.submit(stand_by, 6, rate=200, deadline=0.5, limit=50, batch_seconds=0.01)
        time.sleep(2)
        leave(callers)
        expect_served(bystander)


def answer_identical_requests():
    with relay_and_pool() as pool:
        callers = gather_crowd(10, 10_000, "same")
        bystander = pool.submit(stand_by, 4)
        time.sleep(1)
        worker = join("bulk", 1000).echo(0.01)
        expect_one_ok_each(callers)
        expect_served(bystander)
        assert worker.item_count <= 1000, worker.item_count


def disconnect_from_identical_requests(connections, worker_count):
    with relay_and_pool("--hold", "20ms") as pool:
        callers = gather_crowd(connections, 10_000, "same")
        bystander = pool.submit(stand_by, 8)
        workers = [Worker("bulk", 10) for _ in range(worker_count)]
        time.sleep(4)
        leave(workers)
        expect_served(bystander)
        leave(callers)


if __name__ == "__main__":
    stall_and_recover()
    leave_on_many_connections()
    answer_identical_requests()
    disconnect_from_identical_requests(30, 300)
    disconnect_from_identical_requests(20, 100)
