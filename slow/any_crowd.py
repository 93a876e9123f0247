#!/usr/bin/env python3
"""However a crowd's stall ends, a bystander of another kind is served meanwhile.

It takes about ten minutes, so the gate leaves it out: PROGRAM=tmp/main PORT=7400 slow/any_crowd.py
"""
import itertools
import pathlib
import socket
import sys
import threading
import time

sys.dont_write_bytecode = True
sys.path.append(str(pathlib.Path(__file__).resolve().parent.parent / "test"))
from crowds import TOKEN, ask_in_bulk, connect, expect_served, leave, relay, stand_by

# How many connections, the requests on each, their payloads, how many workers, and their limit.
CROWDS = {
    "different": (5, 10_000, "{number}-{tag}", 100, 1000),
    "spread": (1000, 300, "{number}-{tag}", 100, 1000),
    "thin": (3000, 40, "{number}-{tag}", 100, 1000),
    "identical": (20, 10_000, "same", 100, 10),
    "identical-many-workers": (30, 10_000, "same", 2000, 1),
    "shared": (300, 1000, "{tag}", 100, 20),
    "many-workers": (20, 10_000, "{number}-{tag}", 1000, 200),
}
ENDINGS = ["answer", "reject", "disconnect", "hang", "leave"]


def take_first_batch(limit, batches):
    peer, lines = connect()
    peer.sendall(f"worker bulk {limit} {TOKEN}\n".encode())
    lines.readline()
    if (header := lines.readline()).startswith(b"batch "):
        items = [lines.readline() for _ in range(int(header.split()[2]))]
        batches.append((peer, b"".join(item.replace(b"item", b"answer", 1) for item in items)))


def check(crowd, hold, ending):
    connections, requests, payload, worker_count, limit = CROWDS[crowd]
    with relay("--hold", hold, "--worker-timeout", "4s" if ending == "hang" else "30s") as pool:
        callers, batches = ask_in_bulk(connections, requests, payload), []
        bystander = pool.submit(stand_by, 8, 50, 0.2, 1, 0)
        time.sleep(0.5)
        for _ in range(worker_count):
            threading.Thread(target=take_first_batch, args=(limit, batches), daemon=True).start()

        time.sleep(4)
        if ending == "leave":
            leave(callers)
        for peer, answers in list(batches):
            if ending == "answer":
                peer.sendall(answers)
            elif ending == "reject":
                peer.sendall(b"reject 1 no\n")
            elif ending == "disconnect":
                peer.shutdown(socket.SHUT_RDWR)
        expect_served(bystander)


failures = []
for case in itertools.product(CROWDS, ["1h", "20ms"], ENDINGS):
    if set(sys.argv[1:]) <= set(case):
        print(*case, end=": ")
        try:
            check(*case)
        except AssertionError:
            failures.append(case)
sys.exit(f"failed: {failures}" if failures else 0)
