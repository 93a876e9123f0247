#!/usr/bin/env python3
"""However a job leaves its replies unread, nobody else loses their connection.

slow/any_reader.py tries each of these with other amounts of memory.
"""
from support.unread import JOBS, check, plain

for job in JOBS:
    if job is not plain:  # memory_returns_after_slow_reader.py has that one.
        check(job, 64)
