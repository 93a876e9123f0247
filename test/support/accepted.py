"""Whoever has been accepted keeps their connection, whatever they and any flood are doing."""
import collections
import concurrent.futures
import itertools
import select
import threading
import time

from .floods import (
    NOT_ANSWERED,
    all_together,
    connect_earlier_callers,
    expect_kept,
    in_turn,
    newcomer,
    quickly,
)
from .harness import LARGE_ANSWER, Caller, Peer, join, payloads_for
from .unread import HOUR, in_stages, start_worker, untroubled_relay

# Past 75% the runtime may end a connection, and it keeps up to a sixteenth more in free pages.
MAX_RESIDENT_SHARE = 3 / 4 + 1 / 16

LONG_ASK = f"ask 1 o 1 {'x' * 4080}"

# What each newcomer sends as it connects, and what it sends later to be a line end short.
OPENINGS = {
    "nothing": ("", LONG_ASK),
    "half_a_line": ("stats", " o"),
    "most_of_a_long_line": (LONG_ASK, ""),
    "a_line": ("stats o\n", "stats o"),
    "many_lines": ("stats o\n" * 200, "stats o"),
}

Case = collections.namedtuple("Case", "opening arrive size order megabytes", defaults=[64])


def every_case(megabytes):
    """The listener has about 25 slots for each megabyte, and a job that comes later needs some."""
    floods = [(23, "before_the_job"), (47, "after_the_job"), (47, "with_no_job")]
    for opening, arrive, (size, order) in itertools.product(
        OPENINGS, [all_together, quickly, in_turn], floods
    ):
        yield Case(opening, arrive, min(size * megabytes, 4000), order, megabytes)


class Bystanders:
    """Callers and workers that were there first, each at another point of its talk."""

    def __init__(self):
        self.silent, self.idle, self.mid_line, self.waiting = Peer(), Peer(), Peer(), Peer()
        self.idle.expect_nothing_unread()
        self.mid_line.expect_nothing_unread()
        self.mid_line.send("stats")
        self.idle_worker, self.busy_worker = join("idle", 1), join("mine", 300)
        self.waiting.send("ask 1 mine 3600000 question\n")
        assert self.busy_worker.read_header()
        self.busy_worker.send(f"answer {int(self.busy_worker.read_item()[0])} first")
        self.bulky = Caller("mine", payloads_for(0, 300, "{tag:04000}"), HOUR)
        self.bulky.expect_nothing_unread()

        # The relay holds a megabyte for this one, and near its limit it ends the largest first.
        start_worker("behind", 50)
        self.behind = Caller("behind", range(200), HOUR, "hold 0\n")
        time.sleep(0.2)
        self.behind.send(f"cancel {'x' * 64}\n" * 15_000)

        self.is_over = threading.Event()
        self.asking = concurrent.futures.ThreadPoolExecutor().submit(self._keep_asking, Peer())

    def _keep_asking(self, caller):
        while not self.is_over.wait(0.001):
            assert (reply := caller.reply_to("ask 1 o 1 new")) in NOT_ANSWERED, reply

    def stop_asking(self):
        self.is_over.set()
        self.asking.result()

    def go_on(self):
        self.silent.expect_nothing_unread()
        assert self.mid_line.reply_to(" o") == b"stats 0\n"
        assert self.idle.reply_to("stats idle") == b"stats 1\n"
        self.busy_worker.send(" half\n")
        assert self.waiting.lines.readline() == b"ok 1 first half\n"
        self.busy_worker.answer_at_length()
        catch_up([self.bulky, self.behind])
        self.behind.expect_nothing_unread()
        assert self.busy_worker.is_connected()


def is_refused(peer):
    peer.socket.setblocking(False)
    try:
        return peer.lines.peek() == b"error the relay is full\n"
    except ConnectionError:
        return True
    finally:
        peer.socket.settimeout(60)


def those_accepted(flood):
    """Newcomers are taken in order, so all have had their turn once one more has."""
    poll = select.poll()
    last = newcomer("stats o\n")
    poll.register(last.socket, select.POLLIN)
    assert poll.poll(20_000), "a newcomer was neither accepted nor refused"
    last.close()
    time.sleep(0.5)
    return [peer for peer in flood if not is_refused(peer)]


def send_from_all(callers, text):
    for caller in callers:
        caller.send(text)


def expect_replies_to(callers, text):
    for caller, line in itertools.product(callers, text.splitlines()):
        expected = NOT_ANSWERED if line.startswith("ask") else [b"stats 0\n"]
        assert (reply := caller.lines.readline()) in expected, reply


def catch_up(job):
    for caller in job:
        for _ in caller.payloads:
            reply = caller.lines.readline()
            assert reply.startswith(b"busy ") or reply.endswith(b" %s\n" % LARGE_ANSWER), reply


def peak_megabytes(server):
    with open(f"/proc/{server.pid}/status") as status:
        return next(int(line.split()[1]) for line in status if line.startswith("VmHWM")) / 1024


def check(case):
    first, later = OPENINGS[case.opening]
    with untroubled_relay(f"{case.megabytes}M", "--worker-timeout", "1h") as server:
        peak_at_start = peak_megabytes(server)
        bystanders, job, workers = Bystanders(), [], []
        if case.order == "after_the_job":
            job, workers = in_stages(case.megabytes)
        elif case.order == "with_no_job":
            time.sleep(5.5)  # By default, a full listener evicts whoever has been silent for 5 s.
        flood = case.arrive(server, case.size, first)
        accepted = those_accepted(flood)
        if case.order == "before_the_job":
            job, workers = in_stages(case.megabytes)

        # The others go on just when the newcomers are taking the most memory.
        send_from_all(accepted, later)
        time.sleep(0.5)
        bystanders.go_on()
        catch_up(job)
        send_from_all(accepted, "\n")
        expect_replies_to(accepted, first + later)

        bystanders.stop_asking()
        assert all(worker.is_connected() for worker in workers)
        share = (peak_megabytes(server) - peak_at_start) / case.megabytes
        assert share < MAX_RESIDENT_SHARE, f"{share:.0%} of the memory was in use"
        assert len(accepted) >= case.megabytes * 2, len(accepted)


def check_pool_starting_work(size):
    """A silent pool is there before the job, and then all of it sends a burst of long requests."""
    with untroubled_relay("64M") as server:
        earlier = connect_earlier_callers()
        pool = quickly(server, size, "")
        job, workers = in_stages(64)
        send_from_all(pool, "".join(f"ask {tag} o 100 {'x' * 4000}\n" for tag in range(20)))
        expect_kept(earlier, workers)
        for caller, _ in itertools.product(pool, range(20)):
            assert (reply := caller.lines.readline()).startswith((b"busy ", b"timeout ")), reply
