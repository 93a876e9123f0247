#!/usr/bin/env python3
"""A job leaves more large answers unread than fit in memory, and then it leaves or reads them.

Meanwhile nobody else may lose their connection, and afterwards they have to be served.
"""
import collections
import contextlib
import os
import resource
import socket
import subprocess
import threading
import time

PORT, TOKEN, ANSWER = int(os.environ["PORT"]), "0123456789abcdef", b"x" * 4000


class Peer:
    def __init__(self):
        self.socket = socket.create_connection(("127.0.0.1", PORT), timeout=60)
        self.lines = self.socket.makefile("rb")

    def send(self, text):
        self.socket.sendall(text.encode())

    def reply_to(self, line):
        self.send(f"{line}\n")
        return self.lines.readline()

    def close(self):
        self.lines.close()
        self.socket.close()


class Worker(Peer):
    """Answers each batch as soon as it has read it."""

    def __init__(self, kind, limit):
        super().__init__()
        assert self.reply_to(f"worker {kind} {limit} {TOKEN}") == b"ready\n"
        self.thread = threading.Thread(target=self.work, daemon=True)
        self.thread.start()

    def work(self):
        with contextlib.suppress(OSError):
            while (header := self.lines.readline()).startswith(b"batch "):
                items = [self.lines.readline().split()[1] for _ in range(int(header.split()[2]))]
                self.socket.sendall(b"".join(b"answer %s %s\n" % (id, ANSWER) for id in items))

    def is_connected(self):
        return self.thread.is_alive()


@contextlib.contextmanager
def relay(memory):
    """Gives a caller that has connected before anyone else."""
    _, most_files = resource.getrlimit(resource.RLIMIT_NOFILE)
    resource.setrlimit(resource.RLIMIT_NOFILE, (min(most_files, 8192), most_files))
    server = subprocess.Popen(
        [os.environ["PROGRAM"], "--listen", f"127.0.0.1:{PORT}"],
        env={**os.environ, "WORKER_TOKENS": f"test:{TOKEN}", "STET_MEMORY": memory},
        stdout=subprocess.PIPE,
    )
    try:
        assert server.stdout.readline().startswith(b"listening")
        early = Peer()
        assert early.reply_to("stats o") == b"stats 0\n"
        yield early
    finally:
        server.kill()
        server.wait()


def ask_in_bulk(connections, requests, first_line="", payload="{number}-{tag}"):
    job = [Peer() for _ in range(connections)]
    for number, caller in enumerate(job):
        payloads = (payload.format(number=number, tag=tag) for tag in range(requests))
        asks = (f"ask {tag} a 3600000 {text}\n" for tag, text in enumerate(payloads))
        caller.send(first_line + "".join(asks))
    time.sleep(1)
    return job


def expect_connected(callers, workers):
    for caller in callers:
        assert caller.reply_to("ask 1 o 100 new") in (b"busy 1\n", b"timeout 1\n")
        assert caller.reply_to("stats o") == b"stats 0\n"
    assert all(worker.is_connected() for worker in workers)


def expect_served():
    Worker("o", 1)
    assert Peer().reply_to("ask 1 o 1000 new") == b"ok 1 %s\n" % ANSWER


def leave_unread(memory, connections, requests):
    with relay(memory) as early:
        job = ask_in_bulk(connections, requests)
        worker = Worker("a", 50)
        time.sleep(3)
        expect_connected([early, Peer()], [worker])

        for caller in job:
            caller.close()
        time.sleep(2)
        expect_served()


def read_late():
    with relay("128M"):
        job, outcomes = ask_in_bulk(2, 10_000, "hold 0\n"), collections.Counter()
        Worker("a", 50)
        time.sleep(3)
        for caller in job:
            replies = [caller.lines.readline().split() for _ in range(10_000)]
            assert sorted(int(reply[1]) for reply in replies) == list(range(10_000))
            assert caller.reply_to("stats o") == b"stats 0\n"
            outcomes.update((reply[0], *reply[2:]) for reply in replies)
        assert set(outcomes) <= {(b"ok", ANSWER), (b"busy",)}
        assert outcomes[b"ok", ANSWER] >= 10_000, outcomes[b"ok", ANSWER]


if __name__ == "__main__":
    leave_unread("128M", 2, 10_000)
    leave_unread("64M", 1, 9_000)
    leave_unread("256M", 5, 10_000)
    read_late()
