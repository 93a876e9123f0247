"""A caller of another kind, whose answers are timed while a crowd does its worst."""
import collections
import concurrent.futures
import contextlib
import threading
import time

from .harness import Peer, ask_in_bulk, join, relay


@contextlib.contextmanager
def relay_and_pool(*options, processes=1):
    """Gives a pool for the bystander. It has its own process, so it only waits for the relay."""
    with relay(*options), concurrent.futures.ProcessPoolExecutor(processes) as pool:
        pool.submit(int).result()  # Start it before there are any connections to inherit.
        yield pool


def gather_crowd(connections, requests, pattern="{number}-{tag}"):
    """Returns callers of the kind `bulk`, once the relay has taken all of their requests."""
    callers = []
    for caller in ask_in_bulk("bulk", connections, requests, pattern):
        caller.expect_nothing_unread()
        callers.append(caller)
    return callers


def leave(peers):
    for peer in peers:
        peer.shut_down()


def stand_by(seconds, rate=50, deadline=0.2, limit=1, batch_seconds=0, first_line=""):
    """Returns how many got each reply, counting a late `ok` apart, and the longest wait."""
    join("mine", limit).echo(batch_seconds)
    caller = Peer()
    caller.send(first_line)
    count, asked_at, replies, longest = seconds * rate, {}, collections.Counter(), 0

    def ask():
        start = time.monotonic()
        for tag in range(count):
            time.sleep(max(start + tag / rate - time.monotonic(), 0))
            asked_at[tag] = time.monotonic()
            caller.send(f"ask {tag} mine {int(deadline * 1000)} {tag}\n")

    threading.Thread(target=ask, daemon=True).start()
    for _ in range(count):
        reply = caller.lines.readline().decode()
        outcome, tag, *_ = reply.split()
        assert outcome != "ok" or reply == f"ok {tag} {tag}\n", reply
        wait = time.monotonic() - asked_at.pop(int(tag))
        replies["late" if outcome == "ok" and wait > deadline else outcome] += 1
        longest = max(longest, wait)
    return replies, longest


def expect_served(bystander):
    """Expects `ok` for everything, by its deadline."""
    replies, longest = bystander.result()
    print(f"{dict(replies)}, and the longest wait was {longest:.3f} s", flush=True)
    assert set(replies) == {"ok"}
