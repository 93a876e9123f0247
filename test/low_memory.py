#!/usr/bin/env python3
"""Callers ask for more large answers than fit in memory, and don't read them for a while.

The relay has to refuse some with `busy`, keep its worker, and deliver all the rest.
"""
import collections
import itertools
import os
import socket
import subprocess

PORT, TOKEN, CALLERS, REQUESTS = int(os.environ["PORT"]), "0123456789abcdef", 10, 5000


def connect():
    peer = socket.create_connection(("127.0.0.1", PORT), timeout=60)
    return peer, peer.makefile("rb")


def check():
    callers, accepted = [], 0
    for caller in range(CALLERS):
        peer, lines = connect()
        asks = "".join(f"ask {tag} large 600000 {caller}-{tag}\n" for tag in range(REQUESTS))
        peer.sendall(f"{asks}stats large\n".encode())
        refusals = list(itertools.takewhile(lambda line: line != b"stats 0\n", lines))
        assert all(line.startswith(b"busy ") for line in refusals)
        callers.append((lines, REQUESTS - len(refusals)))
        accepted += REQUESTS - len(refusals)
    assert 10_000 < accepted < CALLERS * REQUESTS, accepted

    # With a limit of 1, no batch is held.
    worker, batches = connect()
    worker.sendall(f"worker large 1 {TOKEN}\n".encode())
    assert batches.readline() == b"ready\n"
    for _ in range(accepted):
        assert batches.readline().startswith(b"batch ")
        worker.sendall(b"answer %s %s\n" % (batches.readline().split()[1], b"x" * 4000))

    for lines, count in callers:
        replies = collections.Counter(lines.readline()[:3] for _ in range(count))
        assert replies[b"ok "] == count, replies


relay = subprocess.Popen(
    [os.environ["PROGRAM"], "--listen", f"127.0.0.1:{PORT}"],
    env={**os.environ, "WORKER_TOKENS": f"test:{TOKEN}", "STET_MEMORY": "128M"},
    stdout=subprocess.PIPE,
)
try:
    assert relay.stdout.readline().startswith(b"listening")
    check()
finally:
    relay.terminate()
    relay.wait()
