#!/usr/bin/env python3
"""A flood of newcomers to a full relay costs no earlier caller its connection.

slow/any_flood.py tries each of these ten times.
"""
from support.floods import FLOODS, expect_earlier_callers_kept

for flood in FLOODS:
    expect_earlier_callers_kept(*flood)
