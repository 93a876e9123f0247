#!/usr/bin/env python3
"""Searches the largest batches, of the longest payloads, for bad items.

The worker has to be sent just the batches that a plain search would try, and each request has to
get its own reply.
"""
import os
import socket
import subprocess

PORT, TOKEN, LIMIT = int(os.environ["PORT"]), "0123456789abcdef", 1000


def connect():
    peer = socket.create_connection(("127.0.0.1", PORT), timeout=60)
    peer.setsockopt(socket.IPPROTO_TCP, socket.TCP_NODELAY, 1)
    return peer, peer.makefile("r")


def search(items, bad, is_known_bad=False):
    """Yields the batches that one worker should be sent."""
    if len(items) == 1 or not is_known_bad:
        yield items
    if len(items) > 1 and bad.intersection(items):
        middle = (len(items) + 1) // 2
        yield from search(items[:middle], bad)
        yield from search(items[middle:], bad, is_known_bad=bad.isdisjoint(items[:middle]))


def check(kind, bad):
    tags = list(range(LIMIT))
    caller, replies = connect()
    asks = "".join(f"ask {tag} {kind} 600000 {tag:04070}\n" for tag in tags)
    caller.sendall(f"{asks}stats {kind}\n".encode())
    assert replies.readline() == "stats 0\n"

    worker, lines = connect()
    worker.sendall(f"worker {kind} {LIMIT} {TOKEN}\n".encode())
    assert lines.readline() == "ready\n"
    for expected in search(tags, bad):
        _, number, size = lines.readline().split()
        items = [lines.readline().split()[1:] for _ in range(int(size))]
        assert [int(payload) for _, payload in items] == expected, (kind, number)
        answers = "".join(f"answer {item} {int(payload)}\n" for item, payload in items)
        worker.sendall((answers if bad.isdisjoint(expected) else f"reject {number} no\n").encode())

    expected = {f"invalid {tag} no\n" if tag in bad else f"ok {tag} {tag}\n" for tag in tags}
    assert {replies.readline() for _ in tags} == expected, kind


relay = subprocess.Popen(
    [os.environ["PROGRAM"], "--listen", f"127.0.0.1:{PORT}"],
    env={**os.environ, "WORKER_TOKENS": f"test:{TOKEN}"},
    stdout=subprocess.PIPE,
)
try:
    assert relay.stdout.readline().startswith(b"listening")
    check("first", {0})
    check("last", {LIMIT - 1})
    check("some", set(range(37, LIMIT, 100)))
    check("all", set(range(LIMIT)))
finally:
    relay.terminate()
    relay.wait()
