#!/usr/bin/env python3
"""Runs README.md's example, with one more number, whose square is too long for a line."""
import pathlib
import subprocess
import sys

from support.harness import PORT, TOKEN, Peer, relay

WORKER = pathlib.Path(__file__).resolve().parent.parent / "examples" / "worker.py"
PAYLOADS = {"a": "7", "b": "12", "c": "pear", "d": "12", "e": "9" * 2100}

with relay():
    caller = Peer()
    for tag, payload in PAYLOADS.items():
        caller.send(f"ask {tag} square 20000 {payload}\n")

    # The worker joins once all are queued, so none is held. It ends when its connection does.
    caller.expect_nothing_unread()
    subprocess.Popen([sys.executable, WORKER, str(PORT), TOKEN], stdout=subprocess.DEVNULL)
    replies = sorted(caller.lines.readline().decode() for _ in PAYLOADS)
    assert replies == [
        "invalid c not a number\n",
        "invalid e too large\n",
        "ok a 49\n",
        "ok b 144\n",
        "ok d 144\n",
    ], replies
