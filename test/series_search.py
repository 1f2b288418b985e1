#!/usr/bin/env python3
"""Checks that a series is searched at least as fast as its names in reverse, which are no series."""

import random

import lists
from search_bench import SearchBench


def check(symbols, queries):
    print(f"searching up to {symbols[-1][1]!r}")
    for series, reverse in zip(bench.run(symbols, queries), bench.run(lists.reverse(symbols), queries)):
        print(f"{series.best:7.2f} ms, in reverse {reverse.best:6.2f} {series.count:>7} for {series.query!r}")
        assert series.count == reverse.count, "a series has other matches than its reverse"
        assert series.best <= reverse.best, "a series is slower than its reverse"


WORDS = "irq Handler ADC2 std::vector<int> 64 прерываний Карты ラテン・ σήμα".split()


def check_drawn(digits, rng):
    """Checks a series that has any words around its counter, at even or uneven numbers."""

    def text(words):
        return "".join(rng.choice(WORDS) + rng.choice(["", " ", "_"]) for _ in range(words))

    prefix, suffix = text(rng.randrange(6)), rng.choice(["", " ", "("]) + text(rng.randrange(1, 12))
    first, is_even = rng.randrange(100_000), rng.randrange(2)
    symbols = [(i if is_even else lists.address(0, i), f"{prefix}{first + i:{digits}}{suffix}") for i in range(20_000)]

    # These match every member, run on from one counter, and tell many counters apart.
    counters = [f"{first + rng.randrange(20_000):{digits}}" for _ in range(12)]
    starts = " ".join(counter[: rng.randrange(2, 5)] for counter in counters)
    check(symbols, ["", (counters[0] + suffix)[:40], starts[:40]])


bench = SearchBench("tmp/series")
check(lists.signatures(), ["zzz", "const", "string handler123"])
check(lists.russian_handlers(), ["zzz", "обработчик 123", "123зарег"])
for seed, digits in enumerate("dxX" * 3):
    check_drawn(digits, random.Random(seed))
