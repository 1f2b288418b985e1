#!/usr/bin/env python3
"""Runs full-size lists of names through bench/, which checks every answer, and checks the sizes."""

import re
import subprocess

import lists

BENCH = "tmp/bench"
NAMES = "tmp/names.txt"


def run_bench(symbols):
    lists.write(symbols, NAMES)
    return subprocess.check_output([BENCH, NAMES], text=True)


def check(label, symbols, largest_share):
    report = run_bench(symbols)
    print(f"{label}\n{report}")
    names_size, table_size = map(int, re.findall(r"(\d+) bytes of", report))
    assert table_size < largest_share * names_size, "the table is too large"


subprocess.run(["stet", "build", "bench/main.stet", "-o", BENCH], check=True)
check("Unicode's names", lists.unicode_names(), 0.146)
check("Unicode's listed names", lists.listed_unicode_names(), 0.405)
check("made-up functions", lists.debugger_names(), 0.497)
check("registers", lists.register_names(), 0.097)
check("extreme series", lists.extreme_series(), 0.027)
check("handlers", lists.uneven_series(), 0.25)
check("kernel functions", lists.kernel_names(), 0.436)

# With a 0 added, the first of these names rightly finds the second.
for first, second in ("gpio_1", "GPIO10"), ("log_", "log0"):
    assert "loose_number_of" in run_bench([(1, first), (2, second)]), "there are no timings"
