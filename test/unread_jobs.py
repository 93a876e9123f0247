#!/usr/bin/env python3
"""However a job leaves its replies unread, nobody else loses their connection.

slow/any_reader.py tries each of these with other amounts of memory.
"""
import contextlib
import sys
import time

sys.dont_write_bytecode = True
from slow_reader import Peer, Worker, ask_in_bulk, asks, expect_connected, expect_room_again, relay


# Each of these jobs asks for more than fits. It returns its connections, and any workers.
def plain(megabytes):
    return ask_in_bulk(megabytes // 40 + 1, 10_000), [Worker("a", 50)]


def hurried_later(megabytes):
    job = ask_in_bulk(megabytes // 40 + 1, 10_000)
    for caller in job:
        caller.send("".join(f"hurry {tag}\n" for tag in range(10_000)))
    time.sleep(1)
    return job, [Worker("a", 50)]


def in_stages(megabytes, count=3):
    """Each stage asks once the one before it has been answered."""
    job, workers = [], []
    for stage in range(count):
        job += ask_in_bulk(megabytes // 80 + 1, 10_000, "hold 0\n", f"a{stage}")
        workers.append(Worker(f"a{stage}", 50))
        time.sleep(megabytes / 100)
    return job, workers


def sharing_answers(megabytes):
    worker, job = Worker("a", 1), []
    for _ in range(megabytes * 4):
        job.append(Peer())
        job[-1].send(asks(200, "same"))
        time.sleep(0.01)
    return job, [worker]


def still_asking(megabytes):
    """These are behind with their reading, and send more while others' answers have yet to come."""
    workers = [Worker("b", 1)]
    senders = ask_in_bulk(3, 200, kind="b")
    job = ask_in_bulk(megabytes // 40 + 1, 10_000)
    for caller in senders:
        caller.socket.settimeout(0.5)
        with contextlib.suppress(TimeoutError):
            for _ in range(10):
                caller.send(f"cancel {'x' * 64}\n" * 50_000)
    return senders + job, workers + [Worker("a", 50)]


def beside_largest_batches(megabytes):
    job, workers = in_stages(megabytes, 1)
    caller = Peer()
    caller.send(asks(4000, "{:04000}", "b"))
    time.sleep(1)
    return job + [caller], workers + [Worker("b", 1000) for _ in range(4)]


def before_many_newcomers(megabytes):
    """Some of so many may be told that the relay is full. The others stay for a while."""
    job, workers = in_stages(megabytes)
    staying = []
    for _ in range(min(megabytes * 20, 5000)):
        caller = Peer()
        if (reply := caller.reply_to("stats o")) == b"error the relay is full\n":
            caller.close()
        else:
            assert reply == b"stats 0\n", reply
            staying.append(caller)
    assert len(staying) >= megabytes * 4, len(staying)
    expect_connected(staying[::100], workers)
    for caller in staying:
        caller.close()
    return job, workers


def before_a_flood(megabytes):
    """These newcomers don't close when they're refused."""
    job, workers = in_stages(megabytes)
    staying = Peer()
    assert staying.reply_to("stats o") == b"stats 0\n"
    flood = []
    for _ in range(min(megabytes * 24, 5000)):
        with contextlib.suppress(ConnectionError):
            flood.append(Peer())
            flood[-1].reply_to("stats o")
    expect_connected([staying], workers)
    for caller in flood:
        caller.close()
    return job, workers


JOBS = [
    plain,
    hurried_later,
    in_stages,
    sharing_answers,
    still_asking,
    beside_largest_batches,
    before_many_newcomers,
    before_a_flood,
]


def check(job, megabytes):
    with relay(f"{megabytes}M") as early:
        callers, workers = job(megabytes)
        time.sleep(1 + megabytes / 100)
        expect_connected([early, Peer()], workers)
        for caller in callers:
            caller.close()
        expect_room_again(megabytes)


if __name__ == "__main__":
    for job in JOBS:
        if job is not plain:  # slow_reader.py has that one.
            check(job, 64)
