#!/usr/bin/env python3
"""Whoever has been accepted keeps their connection, whatever they and any flood are doing.

slow/any_flood.py tries every combination, and other amounts of memory.
"""
from support.accepted import Case, check, check_pool_starting_work
from support.floods import all_together, quickly

check(Case("nothing", all_together, 3000, "after_the_job"))
check(Case("many_lines", all_together, 3000, "after_the_job"))
check(Case("nothing", quickly, 1500, "before_the_job"))
check(Case("half_a_line", quickly, 1500, "before_the_job"))
check(Case("most_of_a_long_line", quickly, 3000, "with_no_job"))
check_pool_starting_work(400)
