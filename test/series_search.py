#!/usr/bin/env python3
"""Checks that a series is searched at least as fast as its names in reverse, which are no series."""

import os
import subprocess

import lists

FOLDER = "tmp/series"
SEARCH = f"{FOLDER}/search"


def counts_and_times(symbols, queries):
    command = [SEARCH, lists.write(symbols, FOLDER), *queries]
    lines = subprocess.run(command, check=True, stdout=subprocess.PIPE, text=True).stdout.splitlines()

    # The best time is the one that says least about what else the machine is doing.
    return [(int(count), float(best)) for count, _, _, best in (line.split(";") for line in lines[1:])]


def check(symbols, queries):
    def reverse():
        return [(number, name) for (number, _), (_, name) in zip(symbols(), reversed(symbols()))]

    print(f"searching up to {symbols()[-1][1]!r}")
    results = zip(queries, counts_and_times(symbols, queries), counts_and_times(reverse, queries), strict=True)
    for query, (count, time), (reverse_count, reverse_time) in results:
        print(f"{time:7.2f} ms, in reverse {reverse_time:6.2f} {count:>7} for {query!r}")
        assert count == reverse_count, "a series has other matches than its reverse"
        assert time <= reverse_time, "a series is slower than its reverse"


os.makedirs(FOLDER, exist_ok=True)
subprocess.run(["stet", "build", "bench/search.stet", "-o", SEARCH], check=True)
check(lists.signatures, ["zzz", "const", "string handler123"])
check(lists.russian_handlers, ["zzz", "обработчик 123", "123зарег"])
