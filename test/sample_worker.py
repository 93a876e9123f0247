#!/usr/bin/env python3
"""Runs README.md's example, with one more number, whose square is too long for a line."""
import os
import pathlib
import socket
import subprocess
import sys

PORT, TOKEN = os.environ["PORT"], "0123456789abcdef"
WORKER = pathlib.Path(__file__).resolve().parent.parent / "examples" / "worker.py"
PAYLOADS = {"a": "7", "b": "12", "c": "pear", "d": "12", "e": "9" * 2100}

relay = subprocess.Popen(
    [os.environ["PROGRAM"], "--listen", f"127.0.0.1:{PORT}"],
    env={**os.environ, "WORKER_TOKENS": f"demo:{TOKEN}"},
    stdout=subprocess.PIPE,
)
try:
    assert relay.stdout.readline().startswith(b"listening")
    caller = socket.create_connection(("127.0.0.1", int(PORT)), timeout=60)
    lines = caller.makefile("r")
    for tag, payload in PAYLOADS.items():
        caller.sendall(f"ask {tag} square 20000 {payload}\n".encode())

    # The worker joins once all are queued, so none is held.
    caller.sendall(b"stats square\n")
    assert lines.readline() == "stats 0\n"
    subprocess.Popen([sys.executable, WORKER, PORT, TOKEN], stdout=subprocess.DEVNULL)
    replies = sorted(lines.readline() for _ in PAYLOADS)
    assert replies == [
        "invalid c not a number\n",
        "invalid e too large\n",
        "ok a 49\n",
        "ok b 144\n",
        "ok d 144\n",
    ], replies
finally:
    relay.terminate()  # The worker ends when its connection does.
    relay.wait()
