"""Jobs that leave more large answers unread than fit in memory, and what must hold beside them."""
import contextlib
import tempfile
import time

from .harness import LARGE_ANSWER, Caller, Peer, ask_in_bulk, join, payloads_for, relay

HOUR = 3600


@contextlib.contextmanager
def untroubled_relay(memory, *options):
    """Gives the relay's process. None of its tasks may be stopped meanwhile."""
    log = tempfile.TemporaryFile()
    with relay(*options, memory=memory, log=log) as server:
        yield server
        server.kill()  # A shutdown would wait for those that aren't reading.
    log.seek(0)
    troubles = [line for line in log if b"stopped" in line or b"memory is low" in line]
    assert not troubles, troubles[0]


@contextlib.contextmanager
def relay_with(memory):
    """Gives a caller that has connected to an untroubled relay before anyone else."""
    with untroubled_relay(memory):
        early = Peer()
        early.expect_nothing_unread()
        yield early


def start_job(connections, requests, first_line="", kind="a"):
    job = list(ask_in_bulk(kind, connections, requests, seconds=HOUR, first_line=first_line))
    time.sleep(1)
    return job


def start_worker(kind, limit):
    return join(kind, limit).answer_at_length()


def expect_connected(callers, workers):
    assert all(worker.comes_free() for worker in workers), "a worker was dropped, or is stuck"
    for caller in callers:
        assert caller.reply_to("ask 1 o 100 new") in (b"busy 1\n", b"timeout 1\n")
        caller.expect_nothing_unread()


def expect_new_request_served():
    start_worker("o", 1)
    assert Peer().reply_to("ask 1 o 1000 new") == b"ok 1 %s\n" % LARGE_ANSWER


def expect_room_again(megabytes):
    time.sleep(2)
    expect_new_request_served()
    caller = Caller("c", range(min(megabytes * 70, 10_000)), HOUR)
    assert caller.reply_to("stats c") == b"stats 0\n", "the memory wasn't given back"


# Each of these jobs asks for more than fits. It returns its connections, and any workers.
def plain(megabytes):
    return start_job(megabytes // 40 + 1, 10_000), [start_worker("a", 50)]


def hurried_later(megabytes):
    job = start_job(megabytes // 40 + 1, 10_000)
    for caller in job:
        caller.send("".join(f"hurry {tag}\n" for tag in range(10_000)))
    time.sleep(1)
    return job, [start_worker("a", 50)]


def in_stages(megabytes, count=3):
    """Each stage asks once the one before it has been answered."""
    job, workers = [], []
    for stage in range(count):
        job += start_job(megabytes // 80 + 1, 10_000, "hold 0\n", f"a{stage}")
        workers.append(start_worker(f"a{stage}", 50))
        time.sleep(megabytes / 100)
    return job, workers


def sharing_answers(megabytes):
    worker, job = start_worker("a", 1), []
    for _ in range(megabytes * 4):
        job.append(Caller("a", ["same"] * 200, HOUR))
        time.sleep(0.01)
    return job, [worker]


def still_asking(megabytes):
    """These are behind with their reading, and send more while others' answers have yet to come."""
    workers = [start_worker("b", 1)]
    senders = start_job(3, 200, kind="b")
    job = start_job(megabytes // 40 + 1, 10_000)
    for caller in senders:
        caller.socket.settimeout(0.5)
        with contextlib.suppress(TimeoutError):
            for _ in range(10):
                caller.send(f"cancel {'x' * 64}\n" * 50_000)
    return senders + job, workers + [start_worker("a", 50)]


def beside_largest_batches(megabytes):
    job, workers = in_stages(megabytes, 1)
    caller = Caller("b", payloads_for(0, 4000, "{tag:04000}"), HOUR)
    time.sleep(1)
    return job + [caller], workers + [start_worker("b", 1000) for _ in range(4)]


def before_many_newcomers(megabytes):
    """Some of so many may be told that the relay is full. The others stay for a while."""
    job, workers = in_stages(megabytes)
    staying = []
    for _ in range(min(megabytes * 20, 5000)):
        caller = Peer()
        if (reply := caller.reply_to("stats o")) == b"error the relay is full\n":
            caller.close()
        else:
            assert reply == b"stats 0\n", reply
            staying.append(caller)
    assert len(staying) >= megabytes * 4, len(staying)
    expect_connected(staying[::100], workers)
    for caller in staying:
        caller.close()
    return job, workers


def before_a_flood(megabytes):
    """These newcomers don't close when they're refused."""
    job, workers = in_stages(megabytes)
    staying = Peer()
    assert staying.reply_to("stats o") == b"stats 0\n"
    flood = []
    for _ in range(min(megabytes * 24, 5000)):
        with contextlib.suppress(ConnectionError):
            flood.append(Peer())
            flood[-1].reply_to("stats o")
    expect_connected([staying], workers)
    for caller in flood:
        caller.close()
    return job, workers


JOBS = [
    plain,
    hurried_later,
    in_stages,
    sharing_answers,
    still_asking,
    beside_largest_batches,
    before_many_newcomers,
    before_a_flood,
]


def check(job, megabytes):
    with relay_with(f"{megabytes}M") as early:
        callers, workers = job(megabytes)
        time.sleep(1 + megabytes / 100)
        expect_connected([early, Peer()], workers)
        for caller in callers:
            caller.close()
        expect_room_again(megabytes)
