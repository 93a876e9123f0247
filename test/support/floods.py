"""Floods of newcomers, beside unread replies that have filled the memory."""
import contextlib
import signal
import time

from .harness import LARGE_ANSWER, Peer
from .unread import in_stages, start_worker, untroubled_relay

NOT_ANSWERED = (b"busy 1\n", b"timeout 1\n")


def newcomer(text):
    peer = Peer()
    with contextlib.suppress(ConnectionError):
        peer.send(text)
    return peer


# Each of these opens `size` connections that send `text`, and returns them.
def quickly(server, size, text):
    return [newcomer(text) for _ in range(size)]


def all_together(server, size, text):
    """The relay is paused meanwhile, so that the flood outruns it on any machine."""
    server.send_signal(signal.SIGSTOP)
    try:
        return quickly(server, size, text)
    finally:
        server.send_signal(signal.SIGCONT)


def in_turn(server, size, text):
    """Each waits for the reply to the one before it, or for a moment if none is due."""
    flood = []
    for _ in range(size):
        flood.append(newcomer(text))
        if "\n" in text:
            with contextlib.suppress(ConnectionError):
                flood[-1].lines.peek()
        else:
            time.sleep(0.0005)
    return flood


def connect_earlier_callers():
    earlier = [Peer() for _ in range(20)]
    for caller in earlier:
        caller.expect_nothing_unread()
    return earlier


def expect_kept(earlier, workers):
    for caller in earlier:
        caller.send("ask 1 o 100 new\n")
        time.sleep(0.005)
    for caller in earlier:
        assert (reply := caller.lines.readline()) in NOT_ANSWERED, reply
        caller.expect_nothing_unread()
    assert all(worker.is_connected() for worker in workers)


def expect_earlier_callers_kept(arrive, size, text):
    with untroubled_relay("64M") as server:
        earlier = connect_earlier_callers()
        job, workers = in_stages(64)
        flood = arrive(server, size, text)
        expect_kept(earlier, workers)

        for peer in job + flood:
            peer.close()
        time.sleep(2)
        start_worker("o", 1)
        for caller in [earlier[0], Peer()]:
            assert caller.reply_to("ask 2 o 1000 new") == b"ok 2 %s\n" % LARGE_ANSWER


FLOODS = [
    (all_together, 3000, ""),
    (quickly, 1500, ""),
    (quickly, 3000, ""),
    (in_turn, 1500, "stats o\n"),
    (quickly, 1500, "stats o\n"),
    (quickly, 1500, "stats"),
]
