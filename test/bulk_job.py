#!/usr/bin/env python3
"""A bulk job's 100,000 requests end together, while a bystander asks questions of another kind.

The bystander has to get `ok` for everything, and promptly. Unless the bulk job leaves, it
has to get one reply for each request. The same goes if they all become hurried together,
whether they're in line or in stuck batches.
"""
import concurrent.futures
import functools
import os
import socket
import subprocess
import threading
import time

PORT, TOKEN = int(os.environ["PORT"]), "0123456789abcdef"
CONNECTIONS, REQUESTS, DEADLINE = 10, 10_000, 5


def connect():
    peer = socket.create_connection(("127.0.0.1", PORT), timeout=60)
    peer.setsockopt(socket.IPPROTO_TCP, socket.TCP_NODELAY, 1)
    return peer, peer.makefile("rb")


def start_worker(kind, limit, seconds):
    """Answers each item with its payload, until the relay stops."""
    peer, lines = connect()
    peer.sendall(f"worker {kind} {limit} {TOKEN}\n".encode())
    assert lines.readline() == b"ready\n"

    def work():
        while (header := lines.readline()).startswith(b"batch "):
            items = [lines.readline() for _ in range(int(header.split()[2]))]
            time.sleep(seconds)
            peer.sendall(b"".join(item.replace(b"item", b"answer", 1) for item in items))

    threading.Thread(target=work, daemon=True).start()


def start_hung_workers(count):
    """Once the bulk job has asked, these each take a full batch and never answer."""
    time.sleep(3)
    peers = [connect()[0] for _ in range(count)]
    for peer in peers:
        peer.sendall(f"worker bulk 1000 {TOKEN}\n".encode())
        time.sleep(0.01)
    return peers


def ask_in_bulk(number, seconds, hold=""):
    peer, lines = connect()
    asks = "".join(f"ask {tag} bulk {seconds}000 {number}-{tag}\n" for tag in range(REQUESTS))
    start = time.monotonic()
    peer.sendall(f"{hold}{asks}".encode())
    return peer, lines, start


def ask_and_leave(number):
    peer, _, start = ask_in_bulk(number, 600)
    time.sleep(max(start + DEADLINE - time.monotonic(), 0))
    peer.shutdown(socket.SHUT_RDWR)
    return 0


def ask_and_wait(number, deadline=DEADLINE, hold=""):
    """Returns how many of one connection's requests got `ok`."""
    peer, lines, start = ask_in_bulk(number, deadline, hold)
    unanswered, ok_count = set(range(REQUESTS)), 0
    while unanswered:
        reply = lines.readline().decode()
        tag = int(reply.split()[1])
        unanswered.remove(tag)
        if reply == f"ok {tag} {number}-{tag}\n":
            ok_count += 1
        else:
            assert reply == f"timeout {tag}\n" and time.monotonic() - start >= deadline, reply

    peer.sendall(b"stats none\n")
    assert lines.readline() == b"stats 0\n"
    return ok_count


def stand_by(seconds, hold):
    """Asks a question every 20 ms, and returns the longest wait for an answer."""
    start_worker("mine", 50 if hold else 1, 0)
    peer, lines = connect()
    peer.sendall(hold.encode())
    count, asked_at, longest = seconds * 50, {}, 0

    def ask():
        for tag in range(count):
            asked_at[tag] = time.monotonic()
            peer.sendall(f"ask {tag} mine 200 {tag}\n".encode())
            time.sleep(0.02)

    threading.Thread(target=ask, daemon=True).start()
    for _ in range(count):
        reply = lines.readline().decode()
        tag = int(reply.split()[1])
        assert reply == f"ok {tag} {tag}\n", reply
        longest = max(longest, time.monotonic() - asked_at.pop(tag))
    return longest


def run(bulk_caller, has_worker, hold="", hung_count=0):
    relay = subprocess.Popen(
        [os.environ["PROGRAM"], "--listen", f"127.0.0.1:{PORT}"],
        env={**os.environ, "WORKER_TOKENS": f"test:{TOKEN}"},
        stdout=subprocess.PIPE,
    )
    try:
        assert relay.stdout.readline().startswith(b"listening")

        # Each connection has its own process, so that the bystander only waits for the relay.
        with concurrent.futures.ProcessPoolExecutor(CONNECTIONS + 1) as pool:
            bystander = pool.submit(stand_by, 10, hold)
            if has_worker:
                start_worker("bulk", 50, 0.5)
            ok_counts = pool.map(bulk_caller, range(CONNECTIONS))
            hung = start_hung_workers(hung_count) if hung_count else []
            ok_count = sum(ok_counts)
            longest = bystander.result()
            for peer in hung:
                peer.close()
    finally:
        relay.terminate()
        relay.wait()

    assert (ok_count > 0) == has_worker, ok_count

    # A deadline only counts once the relay has read the request, so `ok` alone doesn't show this.
    assert longest < 0.5, f"the bystander waited {longest:.3f} s"


if __name__ == "__main__":
    run(ask_and_wait, has_worker=True)
    run(ask_and_wait, has_worker=False)
    run(ask_and_leave, has_worker=False)
    hurried_in_line = functools.partial(ask_and_wait, hold="hold 2000\n")
    run(hurried_in_line, has_worker=True, hold="hold 0\n")
    hurried_when_stuck = functools.partial(ask_and_wait, deadline=9, hold="hold 6000\n")
    run(hurried_when_stuck, has_worker=False, hold="hold 0\n", hung_count=110)
