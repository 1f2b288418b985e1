#!/usr/bin/env python3
"""Checks that a series is searched at least as fast as its names in reverse, which are no series."""

import os
import random
import subprocess

import lists

FOLDER = "tmp/series"
SEARCH = f"{FOLDER}/search"


def counts_and_times(symbols, queries):
    command = [SEARCH, lists.write(symbols, FOLDER), *queries]
    lines = subprocess.run(command, check=True, stdout=subprocess.PIPE, text=True).stdout.splitlines()

    # The best time is the one that says least about what else the machine is doing.
    return [(int(count), float(best)) for count, _, _, best in (line.split(";") for line in lines[1:])]


def check(symbols, queries):
    def reverse():
        return lists.reverse(symbols())

    print(f"searching up to {symbols()[-1][1]!r}")
    results = zip(queries, counts_and_times(symbols, queries), counts_and_times(reverse, queries), strict=True)
    for query, (count, time), (reverse_count, reverse_time) in results:
        print(f"{time:7.2f} ms, in reverse {reverse_time:6.2f} {count:>7} for {query!r}")
        assert count == reverse_count, "a series has other matches than its reverse"
        assert time <= reverse_time, "a series is slower than its reverse"


WORDS = "irq Handler ADC2 std::vector<int> 64 прерываний Карты ラテン・ σήμα".split()


def check_drawn(digits, rng):
    """Checks a series that has any words around its counter, at even or uneven numbers."""

    def text(words):
        return "".join(rng.choice(WORDS) + rng.choice(["", " ", "_"]) for _ in range(words))

    prefix, suffix = text(rng.randrange(6)), rng.choice(["", " ", "("]) + text(rng.randrange(1, 12))
    first, is_even = rng.randrange(100_000), rng.randrange(2)

    def drawn():
        return [(i if is_even else lists.address(0, i), f"{prefix}{first + i:{digits}}{suffix}") for i in range(20_000)]

    # These match every member, run on from one counter, and tell many counters apart.
    counters = [f"{first + rng.randrange(20_000):{digits}}" for _ in range(12)]
    starts = " ".join(counter[: rng.randrange(2, 5)] for counter in counters)
    check(drawn, ["", (counters[0] + suffix)[:40], starts[:40]])


os.makedirs(FOLDER, exist_ok=True)
subprocess.run(["stet", "build", "bench/search.stet", "-o", SEARCH], check=True)
check(lists.signatures, ["zzz", "const", "string handler123"])
check(lists.russian_handlers, ["zzz", "обработчик 123", "123зарег"])
for seed, digits in enumerate("dxX" * 3):
    check_drawn(digits, random.Random(seed))
