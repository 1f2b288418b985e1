#!/usr/bin/env python3
"""Runs full-size lists of names through bench/, and checks the answers, sizes and search times."""

import json
import random
import re
import subprocess
import unicodedata

BENCH = "tmp/bench"
SEARCH = "tmp/search"


def unicode_names():
    """Every name in Python's copy of Unicode, without the second of any two that clash."""
    by_key = {}
    for code in range(0x110000):
        if name := unicodedata.name(chr(code), ""):
            by_key.setdefault(re.sub("[ -]", "", name), (code, name))
    return list(by_key.values())


def listed_unicode_names():
    """The names that Unicode lists one by one, which leaves out the longest series."""
    derived = ("CJK UNIFIED IDEOGRAPH-", "HANGUL SYLLABLE ")
    return [symbol for symbol in unicode_names() if not symbol[1].startswith(derived)]


def debugger_names():
    """Functions at scattered high addresses, with more words than two-byte codes can cover."""
    rng = random.Random(1)
    words = ["".join(rng.choices("abcdefghijklmnopqrstuvwxyz", k=8)) for _ in range(150_000)]
    address, names = 0xFFFF_FFFF_8000_0000, {}
    while len(names) < 300_000:
        address += rng.randrange(1, 600)
        module, verb = rng.choice(words[:50]), rng.choice(words[50:150])
        names[f"kernel::{module}::{verb}_{rng.choice(words)}"] = address
    return [(address, name) for name, address in names.items()]


def register_names():
    """Very many short series that have the same words."""
    return [(bank * 64 + i * 4, f"BANK {bank} REGISTER {i}") for bank in range(20_000) for i in range(9)]


def extreme_series():
    """One series of 90,000 with a counter past 32 bits, and then short ones of 300 shapes."""
    long = [(i, f"PAGE {10**14 + i}") for i in range(90_000)]
    return long + [(10**6 + 10 * size + i, f"pin {i}{'z' * size}") for size in range(300) for i in range(8)]


def address(first, function):
    return first + 256 * function + 16 * (function * function % 13)


def uneven_series():
    """Numbered functions that differ in length."""
    return [(address(0x401000, i), f"handler{i}") for i in range(50_000)]


def kernel_names():
    """Functions at high addresses, and one symbol at 0."""
    words = "read write open close file page lock node queue timer".split()
    names = ("_".join(words[int(digit)] for digit in f"{i:05}") for i in range(100_000))
    return [(0, "start")] + [(address(0xFFFF_FFFF_8100_0000, i), name) for i, name in enumerate(names)]


def check(symbols, largest_share):
    path = f"tmp/{symbols.__name__}.txt"
    with open(path, "w") as file:
        file.writelines(f"{number:X};{name}\n" for number, name in symbols())
    report = subprocess.run([BENCH, path], check=True, stdout=subprocess.PIPE, text=True).stdout
    print(f"{symbols.__name__}\n{report}")
    names_size, table_size = map(int, re.findall(r"(\d+) bytes of", report))
    assert table_size < largest_share * names_size, "the table is too large"


def key(text):
    return re.sub("[ -]", "", text).lower()


def group(name, terms, whole_query):
    """Which group of a search takes a name, or 0. The name has to be ASCII, and of one case."""
    name = name.lower()
    if whole_query and key(name) == whole_query:
        return 1
    if terms and all(term.search(name) for term, _ in terms):
        return 2 if all(whole.search(name) for _, whole in terms) else 3
    return 3 if key(name).startswith(whole_query) else 0


def matches(symbols, query):
    patterns = [r"(?<![a-z0-9])" + "[ -]*".join(term) for term in re.findall(r"[^\W_]+", query.lower())]
    terms = [(re.compile(pattern), re.compile(pattern + "(?![a-z0-9])")) for pattern in patterns]
    whole_query = key(query)
    groups = sorted((group(name, terms, whole_query), number) for number, name in symbols)
    return [number for found, number in groups if found]


def check_search(symbols, queries):
    """Checks each query's count and its first and last pages, and returns the slowest one's time."""
    command = [SEARCH, f"tmp/{symbols.__name__}.txt", *queries]
    lines = subprocess.run(command, check=True, stdout=subprocess.PIPE, text=True).stdout.splitlines()
    listed, slowest = symbols(), 0
    print(f"searching {symbols.__name__}")
    for query, line in zip(queries, lines[1:], strict=True):
        count, pages, median, best = line.split(";")
        expected = matches(listed, query)
        assert (int(count), json.loads(pages)) == (len(expected), [expected[:50], expected[-50:]]), query
        print(f"{median:>7} ms, at best {best:>6} {count:>7} for {query!r}")

        # The best time is the one that says least about what else the machine is doing.
        slowest = max(slowest, float(best))
    return slowest


# Ordinary queries, and then ones with the most matches, the most terms and the longest terms.
UNICODE_QUERIES = [
    "a ring",
    "snowman",
    "cjk 6c3",
    "",
    "c",
    "s",
    "a b c d e f g h i j k l m n o p q r s t",
    "c cj cjk u un uni i id ide ideo ideogr 2",
    "h ha han hang hangu s sy syl syll sylla",
    "hangulsyllableg hanguls syllableg hangul",
    "cjkunifiedideograph2 unifiedideograph2a",
    "水" * 40,
]
LONG_QUERY = "arabic ligature uighur kirghiz yeh with hamza above with alef maksura isolated form"

subprocess.run(["stet", "build", "bench/main.stet", "-o", BENCH], check=True)
subprocess.run(["stet", "build", "bench/search.stet", "-o", SEARCH], check=True)
check(unicode_names, 0.146)
check(listed_unicode_names, 0.405)
check(debugger_names, 0.497)
check(register_names, 0.097)
check(extreme_series, 0.027)
check(uneven_series, 0.25)
check(kernel_names, 0.436)
assert check_search(unicode_names, UNICODE_QUERIES) < 15, "a search is too slow"
check_search(unicode_names, [LONG_QUERY])
check_search(debugger_names, ["kernel a"])
check_search(register_names, ["bank 12 reg"])
check_search(extreme_series, ["pin 3z"])
check_search(uneven_series, ["handler123"])
check_search(kernel_names, ["read lock"])
