"""Starts the built relay, and plays its callers and workers."""
import contextlib
import os
import resource
import socket
import subprocess
import threading
import time

PORT, TOKEN = int(os.environ["PORT"]), "0123456789abcdef"
LARGE_ANSWER = b"x" * 4000


@contextlib.contextmanager
def relay(*options, memory=None, log=None):
    """Runs the relay for the length of a `with` block, and gives its process."""
    _, most_files = resource.getrlimit(resource.RLIMIT_NOFILE)
    resource.setrlimit(resource.RLIMIT_NOFILE, (min(most_files, 8192), most_files))
    memory_limit = {"STET_MEMORY": memory} if memory else {}
    server = subprocess.Popen(
        [os.environ["PROGRAM"], "--listen", f"127.0.0.1:{PORT}", *options],
        env={**os.environ, "WORKER_TOKENS": f"test:{TOKEN}", **memory_limit},
        stdout=subprocess.PIPE,
        stderr=log,
    )
    try:
        assert server.stdout.readline().startswith(b"listening")
        yield server
    finally:
        server.terminate()
        server.wait()


class Peer:
    """One connection to the relay."""

    def __init__(self):
        self.socket = socket.create_connection(("127.0.0.1", PORT), timeout=60)
        self.socket.setsockopt(socket.IPPROTO_TCP, socket.TCP_NODELAY, 1)
        self.lines = self.socket.makefile("rb")

    def send(self, text):
        self.socket.sendall(text.encode())

    def reply_to(self, line):
        self.send(f"{line}\n")
        return self.lines.readline()

    def expect_nothing_unread(self):
        """Returns once the relay has taken up all that this caller has sent."""
        assert self.reply_to("stats none") == b"stats 0\n"

    def shut_down(self):
        self.socket.shutdown(socket.SHUT_RDWR)

    def close(self):
        self.lines.close()
        self.socket.close()


class Caller(Peer):
    """Asks a question for each payload, with tags from 0 on, and reads nothing yet."""

    def __init__(self, kind, payloads, seconds=600, first_line=""):
        super().__init__()
        self.payloads = payloads
        asks = [f"ask {tag} {kind} {seconds}000 {text}\n" for tag, text in enumerate(payloads)]
        text = first_line + "".join(asks)
        self.asked_at = time.monotonic()
        self.send(text)


def payloads_for(number, requests, pattern="{number}-{tag}"):
    return [pattern.format(number=number, tag=tag) for tag in range(requests)]


def ask_in_bulk(kind, connections, requests, pattern="{number}-{tag}", **options):
    """Yields each of a job's callers, once it has sent its requests."""
    for number in range(connections):
        yield Caller(kind, payloads_for(number, requests, pattern), **options)


class Worker(Peer):
    """Sends its greeting, and then only does what it's told to."""

    def __init__(self, kind, limit):
        super().__init__()
        self.item_count, self.is_busy = 0, False
        self.send(f"worker {kind} {limit} {TOKEN}\n")

    def expect_ready(self):
        assert self.lines.readline() == b"ready\n"
        return self

    def read_header(self):
        """Returns the next batch's number and size, or None if the relay sends anything else."""
        header = self.lines.readline()
        return tuple(map(int, header.split()[1:])) if header.startswith(b"batch ") else None

    def read_item(self):
        """Returns an item's id and its payload."""
        _, item, payload = self.lines.readline().rstrip(b"\n").split(b" ", 2)
        self.item_count += 1
        return item, payload

    def read_items(self, count):
        return [self.read_item() for _ in range(count)]

    def answer(self, answers):
        self.socket.sendall(b"".join(b"answer %s %s\n" % answer for answer in answers))

    def echo(self, seconds=0, go=None):
        """From now on, answers each batch with its payloads. It stalls until `go` is set."""

        def work(size):
            items = self.read_items(size)
            if go and not go.is_set():
                go.wait()
            else:
                time.sleep(seconds)
            self.answer(items)

        return self._start(work)

    def answer_at_length(self):
        """From now on, gives each item a large answer as soon as it has read it."""

        def work(size):
            for _ in range(size):
                self.answer([(self.read_item()[0], LARGE_ANSWER)])

        return self._start(work)

    def _start(self, work):
        def run():
            with contextlib.suppress(OSError, ValueError):  # The relay has closed the connection.
                while header := self.read_header():
                    self.is_busy = True
                    work(header[1])
                    self.is_busy = False

        self.thread = threading.Thread(target=run, daemon=True)
        self.thread.start()
        return self

    def is_connected(self):
        return self.thread.is_alive()

    def comes_free(self):
        """Whether it's still connected, once it has had time to finish."""
        give_up_at = time.monotonic() + 20
        while self.is_busy and self.is_connected() and time.monotonic() < give_up_at:
            time.sleep(0.01)
        return self.is_connected() and time.monotonic() < give_up_at


def join(kind, limit):
    """Returns a worker that the relay has accepted."""
    return Worker(kind, limit).expect_ready()
