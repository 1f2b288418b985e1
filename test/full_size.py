#!/usr/bin/env python3
"""Runs full-size lists of names through bench/, which checks every answer, and checks the sizes."""

import re
import subprocess
from pathlib import Path

import lists

BENCH = "tmp/bench"


def check(symbols, largest_share):
    path = lists.write(symbols, "tmp")
    report = subprocess.run([BENCH, path], check=True, stdout=subprocess.PIPE, text=True).stdout
    print(f"{symbols.__name__}\n{report}")
    names_size, table_size = map(int, re.findall(r"(\d+) bytes of", report))
    assert table_size < largest_share * names_size, "the table is too large"


subprocess.run(["stet", "build", "bench/main.stet", "-o", BENCH], check=True)
check(lists.unicode_names, 0.146)
check(lists.listed_unicode_names, 0.405)
check(lists.debugger_names, 0.497)
check(lists.register_names, 0.097)
check(lists.extreme_series, 0.027)
check(lists.uneven_series, 0.25)
check(lists.kernel_names, 0.436)

# With a 0 added, the first of these names rightly finds the second.
for lines in "1;gpio_1\n2;GPIO10\n", "1;log_\n2;log0\n":
    Path("tmp/pair.txt").write_text(lines)
    report = subprocess.run([BENCH, "tmp/pair.txt"], check=True, stdout=subprocess.PIPE, text=True).stdout
    assert "loose_number_of" in report, "there are no timings"
