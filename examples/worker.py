"""A sample worker for the kind `square`: python3 worker.py PORT TOKEN"""
import socket
import sys
import time

port, token = sys.argv[1:]
relay = socket.create_connection(("127.0.0.1", int(port)))
lines = relay.makefile("rb")
relay.sendall(f"worker square 50 {token}\n".encode())

for line in lines:
    print(line.decode(), end="", flush=True)
    if not line.startswith(b"batch "):
        continue

    _, number, size = line.split()
    items = [next(lines).rstrip(b"\n").split(b" ", 2)[1:] for _ in range(int(size))]
    time.sleep(0.010 + 0.0001 * len(items))  # as if it were one trip to a database
    try:
        if any(len(payload) > 2000 for _, payload in items):  # Its square might not fit on a line.
            raise OverflowError
        reply = b"".join(b"answer %s %d\n" % (item, int(payload) ** 2) for item, payload in items)
    except ValueError:
        reply = b"reject %s not a number\n" % number
    except OverflowError:
        reply = b"reject %s too large\n" % number
    relay.sendall(reply)
