#!/usr/bin/env python3
"""However a crowd's stall ends, a bystander of another kind is served meanwhile.

It takes about ten minutes, so the gate leaves it out: PROGRAM=tmp/main PORT=7400 slow/any_crowd.py
"""
import itertools
import pathlib
import sys
import threading
import time

sys.path.append(str(pathlib.Path(__file__).resolve().parent.parent / "test"))
from support.bystander import expect_served, gather_crowd, leave, relay_and_pool, stand_by
from support.harness import join

# How many connections, the requests on each, their payloads, how many workers, and their limit.
CROWDS = {
    "different": (5, 10_000, "{number}-{tag}", 100, 1000),
    "spread": (1000, 300, "{number}-{tag}", 100, 1000),
    "thin": (3000, 40, "{number}-{tag}", 100, 1000),
    "identical": (20, 10_000, "same", 100, 10),
    "identical-many-workers": (30, 10_000, "same", 2000, 1),
    "shared": (300, 1000, "{tag}", 100, 20),
    "many-workers": (20, 10_000, "{number}-{tag}", 1000, 200),
}
ENDINGS = ["answer", "reject", "disconnect", "hang", "leave"]


def take_first_batch(limit, batches):
    worker = join("bulk", limit)
    if header := worker.read_header():
        items = worker.read_items(header[1])
        batches.append((worker, b"".join(b"answer %s %s\n" % item for item in items)))


def check(crowd, hold, ending):
    connections, requests, payload, worker_count, limit = CROWDS[crowd]
    worker_timeout = "4s" if ending == "hang" else "30s"
    with relay_and_pool("--hold", hold, "--worker-timeout", worker_timeout) as pool:
        callers, batches = gather_crowd(connections, requests, payload), []
        bystander = pool.submit(stand_by, 8, rate=50, deadline=0.2)
        time.sleep(0.5)
        for _ in range(worker_count):
            threading.Thread(target=take_first_batch, args=(limit, batches), daemon=True).start()

        time.sleep(4)
        if ending == "leave":
            leave(callers)
        for worker, answers in list(batches):
            if ending == "answer":
                worker.socket.sendall(answers)
            elif ending == "reject":
                worker.send("reject 1 no\n")
            elif ending == "disconnect":
                worker.shut_down()
        expect_served(bystander)


failures = []
for case in itertools.product(CROWDS, ["1h", "20ms"], ENDINGS):
    if set(sys.argv[1:]) <= set(case):
        print(*case, end=": ")
        try:
            check(*case)
        except AssertionError:
            failures.append(case)
sys.exit(f"failed: {failures}" if failures else 0)
