#!/usr/bin/env python3
"""Searches full-size lists of names through bench/, and checks the answers and the times."""

import json
import os
import re
import subprocess

import lists

# full_size.py may be writing the same lists in tmp/.
FOLDER = "tmp/searched"
SEARCH = f"{FOLDER}/search"


def key(text):
    return re.sub("[ -]", "", text).lower()


def looked_up_key(symbols, query):
    """The key of the name that a loose lookup finds, if it finds one."""
    if "_" not in query or any(key(name) == key(query) for _, name in symbols):
        return key(query)
    return key(re.sub("[^_ -].*[^_ -]", lambda inner: inner[0].replace("_", " "), query))


def group(name, terms, whole_query, first):
    """Which group of a search takes a name, or 0. The name has to be ASCII, and of one case."""
    name = name.lower()
    if whole_query and key(name) == first:
        return 1
    if terms and all(term.search(name) for term, _ in terms):
        return 2 if all(whole.search(name) for _, whole in terms) else 3
    return 3 if key(name).startswith(whole_query) else 0


def matches(symbols, query):
    patterns = [r"(?<![a-z0-9])" + "[ -]*".join(term) for term in re.findall(r"[^\W_]+", query.lower())]
    terms = [(re.compile(pattern), re.compile(pattern + "(?![a-z0-9])")) for pattern in patterns]
    whole_query, first = key(query), looked_up_key(symbols, query)
    groups = sorted((group(name, terms, whole_query, first), number) for number, name in symbols)
    return [number for found, number in groups if found]


def check_search(symbols, queries):
    """Checks each query's count and its first and last pages, and returns the slowest one's time."""
    command = [SEARCH, lists.write(symbols, FOLDER), *queries]
    lines = subprocess.run(command, check=True, stdout=subprocess.PIPE, text=True).stdout.splitlines()
    listed, slowest = symbols(), 0
    print(f"searching {symbols.__name__}")
    for query, line in zip(queries, lines[1:], strict=True):
        count, pages, median, best = line.split(";")
        expected = matches(listed, query)
        assert (int(count), json.loads(pages)) == (len(expected), [expected[:50], expected[-50:]]), query
        print(f"{median:>7} ms, at best {best:>6} {count:>7} for {query!r}")

        # The best time is the one that says least about what else the machine is doing.
        slowest = max(slowest, float(best))
    return slowest


# Ordinary queries, and then ones with the most matches, the most terms and the longest terms.
UNICODE_QUERIES = [
    "a ring",
    "snowman",
    "ring_above",
    "cjk 6c3",
    "",
    "c",
    "s",
    "a b c d e f g h i j k l m n o p q r s t",
    "c cj cjk u un uni i id ide ideo ideogr 2",
    "h ha han hang hangu s sy syl syll sylla",
    "hangulsyllableg hanguls syllableg hangul",
    "cjkunifiedideograph2 unifiedideograph2a",
    "水" * 40,
]
LONG_QUERY = "arabic ligature uighur kirghiz yeh with hamza above with alef maksura isolated form"

os.makedirs(FOLDER, exist_ok=True)
subprocess.run(["stet", "build", "bench/search.stet", "-o", SEARCH], check=True)
assert check_search(lists.unicode_names, UNICODE_QUERIES) < 15, "a search is too slow"
check_search(lists.unicode_names, [LONG_QUERY])
check_search(lists.debugger_names, ["kernel a"])
check_search(lists.register_names, ["bank 12 reg"])
check_search(lists.extreme_series, ["pin 3z"])
check_search(lists.uneven_series, ["handler123", "handler_123"])
check_search(lists.kernel_names, ["read lock"])
