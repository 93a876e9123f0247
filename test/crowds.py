#!/usr/bin/env python3
"""Many requests of one kind stall, leave or are answered together, beside a bystander of another.

The bystander has to get `ok` for everything, by its deadlines. slow/any_crowd.py has more of these.
"""
import collections
import concurrent.futures
import contextlib
import os
import resource
import socket
import subprocess
import threading
import time

PORT, TOKEN = int(os.environ["PORT"]), "0123456789abcdef"


def connect():
    peer = socket.create_connection(("127.0.0.1", PORT), timeout=60)
    peer.setsockopt(socket.IPPROTO_TCP, socket.TCP_NODELAY, 1)
    return peer, peer.makefile("rb")


class Worker:
    """Answers each item with its payload. If it's given an event, it stalls until that's set."""

    def __init__(self, kind, limit, seconds, go=None):
        self.peer, self.lines = connect()
        self.peer.sendall(f"worker {kind} {limit} {TOKEN}\n".encode())
        self.item_count, self.is_dropped = 0, False
        threading.Thread(target=self.work, args=(seconds, go), daemon=True).start()

    def work(self, seconds, go):
        with contextlib.suppress(OSError):
            assert self.lines.readline() == b"ready\n"
            while (header := self.lines.readline()).startswith(b"batch "):
                items = [self.lines.readline() for _ in range(int(header.split()[2]))]
                self.item_count += len(items)
                answers = b"".join(item.replace(b"item", b"answer", 1) for item in items)
                if go and not go.is_set():
                    go.wait()
                else:
                    time.sleep(seconds)
                self.peer.sendall(answers)
        self.is_dropped = True


def ask_in_bulk(connections, requests, payload="{number}-{tag}"):
    """Returns once the relay has taken them all."""
    callers = []
    for number in range(connections):
        peer, lines = connect()
        payloads = [payload.format(number=number, tag=tag) for tag in range(requests)]
        asks = "".join(f"ask {tag} bulk 600000 {text}\n" for tag, text in enumerate(payloads))
        peer.sendall(f"{asks}stats none\n".encode())
        assert lines.readline() == b"stats 0\n"
        callers.append((peer, lines, payloads))
    return callers


def expect_one_ok_each(callers):
    for peer, lines, payloads in callers:
        replies = {lines.readline() for _ in payloads}
        assert replies == {f"ok {tag} {text}\n".encode() for tag, text in enumerate(payloads)}
        peer.sendall(b"stats none\n")
        assert lines.readline() == b"stats 0\n"


def leave(callers):
    for peer, _, _ in callers:
        peer.shutdown(socket.SHUT_RDWR)


def stand_by(seconds, rate, deadline, limit, batch_seconds):
    """Returns how many requests got each reply, counting any that came late, and the longest wait."""
    Worker("mine", limit, batch_seconds)
    peer, lines = connect()
    count, asked_at, replies, longest = seconds * rate, {}, collections.Counter(), 0

    def ask():
        start = time.monotonic()
        for tag in range(count):
            time.sleep(max(start + tag / rate - time.monotonic(), 0))
            asked_at[tag] = time.monotonic()
            peer.sendall(f"ask {tag} mine {int(deadline * 1000)} {tag}\n".encode())

    threading.Thread(target=ask, daemon=True).start()
    for _ in range(count):
        outcome, tag, *_ = lines.readline().decode().split()
        wait = time.monotonic() - asked_at.pop(int(tag))
        replies["late" if outcome == "ok" and wait > deadline else outcome] += 1
        longest = max(longest, wait)
    return replies, longest


@contextlib.contextmanager
def relay(*options):
    """Gives a pool for the bystander. It has its own process, so it only waits for the relay."""
    _, most_files = resource.getrlimit(resource.RLIMIT_NOFILE)
    resource.setrlimit(resource.RLIMIT_NOFILE, (min(most_files, 8192), most_files))
    server = subprocess.Popen(
        [os.environ["PROGRAM"], "--listen", f"127.0.0.1:{PORT}", *options],
        env={**os.environ, "WORKER_TOKENS": f"test:{TOKEN}"},
        stdout=subprocess.PIPE,
    )
    try:
        assert server.stdout.readline().startswith(b"listening")
        with concurrent.futures.ProcessPoolExecutor(1) as pool:
            pool.submit(int).result()  # Start it before there are any connections to inherit.
            yield pool
    finally:
        server.kill()
        server.wait()


def expect_served(bystander):
    replies, longest = bystander.result()
    print(f"{dict(replies)}, and the longest wait was {longest:.3f} s", flush=True)
    assert set(replies) == {"ok"}


def stall_and_recover():
    with relay("--hold", "20ms") as pool:
        callers, go = ask_in_bulk(5, 10_000), threading.Event()
        workers = [Worker("bulk", 1000, 0.01, go) for _ in range(100)]
        time.sleep(5)
        expect_served(pool.submit(stand_by, 5, 2000, 0.5, 50, 0.01))

        start = time.monotonic()
        go.set()
        expect_one_ok_each(callers)
        assert time.monotonic() - start < 5 and not any(worker.is_dropped for worker in workers)


def leave_on_many_connections():
    with relay() as pool:
        callers = ask_in_bulk(1000, 300)
        bystander = pool.submit(stand_by, 6, 200, 0.5, 50, 0.01)
        time.sleep(2)
        leave(callers)
        expect_served(bystander)


def answer_identical_requests():
    with relay() as pool:
        callers = ask_in_bulk(10, 10_000, "same")
        bystander = pool.submit(stand_by, 4, 50, 0.2, 1, 0)
        time.sleep(1)
        worker = Worker("bulk", 1000, 0.01)
        expect_one_ok_each(callers)
        expect_served(bystander)
        assert worker.item_count <= 1000, worker.item_count


def disconnect_from_identical_requests(connections, worker_count):
    with relay("--hold", "20ms") as pool:
        callers = ask_in_bulk(connections, 10_000, "same")
        bystander = pool.submit(stand_by, 8, 50, 0.2, 1, 0)
        workers = [connect() for _ in range(worker_count)]
        for peer, _ in workers:
            peer.sendall(f"worker bulk 10 {TOKEN}\n".encode())
        time.sleep(4)
        for peer, _ in workers:
            peer.shutdown(socket.SHUT_RDWR)
        expect_served(bystander)
        leave(callers)


if __name__ == "__main__":
    stall_and_recover()
    leave_on_many_connections()
    answer_identical_requests()
    disconnect_from_identical_requests(30, 300)
    disconnect_from_identical_requests(20, 100)
