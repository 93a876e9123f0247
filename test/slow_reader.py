#!/usr/bin/env python3
"""A job leaves more large answers unread than fit in memory, and then it leaves or reads them.

Meanwhile nobody else may lose their connection, and afterwards they have to be served.
unread_jobs.py has more such jobs.
"""
import collections
import contextlib
import os
import resource
import socket
import subprocess
import tempfile
import threading
import time

PORT, TOKEN, ANSWER = int(os.environ["PORT"]), "0123456789abcdef", b"x" * 4000


class Peer:
    def __init__(self):
        self.socket = socket.create_connection(("127.0.0.1", PORT), timeout=60)
        self.lines = self.socket.makefile("rb")

    def send(self, text):
        self.socket.sendall(text.encode())

    def reply_to(self, line):
        self.send(f"{line}\n")
        return self.lines.readline()

    def close(self):
        self.lines.close()
        self.socket.close()


class Worker(Peer):
    """Answers each item as soon as it has read it."""

    def __init__(self, kind, limit):
        super().__init__()
        self.socket.setsockopt(socket.IPPROTO_TCP, socket.TCP_NODELAY, 1)
        self.is_busy = False
        assert self.reply_to(f"worker {kind} {limit} {TOKEN}") == b"ready\n"
        self.thread = threading.Thread(target=self.work, daemon=True)
        self.thread.start()

    def work(self):
        with contextlib.suppress(OSError, IndexError):
            while (header := self.lines.readline()).startswith(b"batch "):
                self.is_busy = True
                for _ in range(int(header.split()[2])):
                    item = self.lines.readline().split()[1]
                    self.socket.sendall(b"answer %s %s\n" % (item, ANSWER))
                self.is_busy = False

    def is_free(self):
        """Whether it's still connected, once it has had time to finish."""
        give_up_at = time.monotonic() + 20
        while self.is_busy and self.thread.is_alive() and time.monotonic() < give_up_at:
            time.sleep(0.01)
        return self.thread.is_alive() and time.monotonic() < give_up_at


@contextlib.contextmanager
def relay(memory):
    """Gives a caller that has connected before anyone else. Nothing may be stopped meanwhile."""
    _, most_files = resource.getrlimit(resource.RLIMIT_NOFILE)
    resource.setrlimit(resource.RLIMIT_NOFILE, (min(most_files, 8192), most_files))
    log = tempfile.TemporaryFile()
    server = subprocess.Popen(
        [os.environ["PROGRAM"], "--listen", f"127.0.0.1:{PORT}"],
        env={**os.environ, "WORKER_TOKENS": f"test:{TOKEN}", "STET_MEMORY": memory},
        stdout=subprocess.PIPE,
        stderr=log,
    )
    try:
        assert server.stdout.readline().startswith(b"listening")
        early = Peer()
        assert early.reply_to("stats o") == b"stats 0\n"
        yield early
    finally:
        server.kill()
        server.wait()
    log.seek(0)
    troubles = [line for line in log if b"stopped" in line or b"memory is low" in line]
    assert not troubles, troubles[0]


def asks(count, payload, kind="a"):
    return "".join(f"ask {tag} {kind} 3600000 {payload.format(tag)}\n" for tag in range(count))


def ask_in_bulk(connections, requests, first_line="", kind="a"):
    job = [Peer() for _ in range(connections)]
    for number, caller in enumerate(job):
        caller.send(first_line + asks(requests, f"{number}-{{}}", kind))
    time.sleep(1)
    return job


def expect_connected(callers, workers):
    assert all(worker.is_free() for worker in workers), "a worker was dropped, or is stuck"
    for caller in callers:
        assert caller.reply_to("ask 1 o 100 new") in (b"busy 1\n", b"timeout 1\n")
        assert caller.reply_to("stats o") == b"stats 0\n"


def expect_served():
    Worker("o", 1)
    assert Peer().reply_to("ask 1 o 1000 new") == b"ok 1 %s\n" % ANSWER


def leave_unread(memory, connections, requests):
    with relay(memory) as early:
        job = ask_in_bulk(connections, requests)
        worker = Worker("a", 50)
        time.sleep(3)
        expect_connected([early, Peer()], [worker])

        for caller in job:
            caller.close()
        time.sleep(2)
        expect_served()


def read_late():
    with relay("128M"):
        job, outcomes = ask_in_bulk(2, 10_000, "hold 0\n"), collections.Counter()
        Worker("a", 50)
        time.sleep(3)
        for caller in job:
            replies = [caller.lines.readline().split() for _ in range(10_000)]
            assert sorted(int(reply[1]) for reply in replies) == list(range(10_000))
            assert caller.reply_to("stats o") == b"stats 0\n"
            outcomes.update((reply[0], *reply[2:]) for reply in replies)
        assert set(outcomes) <= {(b"ok", ANSWER), (b"busy",)}
        assert outcomes[b"ok", ANSWER] >= 10_000, outcomes[b"ok", ANSWER]


def expect_room_again(megabytes):
    time.sleep(2)
    expect_served()
    caller = Peer()
    caller.send(asks(min(megabytes * 70, 10_000), "{}", "c"))
    assert caller.reply_to("stats c") == b"stats 0\n", "the memory wasn't given back"


def stop_sending():
    """A caller has also left if it only shuts its connection down, which doesn't reset it."""
    with relay("64M"):
        job = ask_in_bulk(2, 10_000)
        Worker("a", 50)
        time.sleep(2)
        for caller in job:
            caller.send("stats o\n" * 2000)
        time.sleep(0.5)
        for caller in job:
            caller.socket.shutdown(socket.SHUT_RDWR)
        expect_room_again(64)


if __name__ == "__main__":
    leave_unread("128M", 2, 10_000)
    leave_unread("64M", 1, 9_000)
    leave_unread("256M", 5, 10_000)
    read_late()
    stop_sending()
