#!/usr/bin/env python3
"""Searches full-size lists of names through bench/, and checks the answers and the times."""

import re

import lists
from search_bench import SearchBench


def key(text):
    return re.sub("[ -]", "", text).lower()


def looked_up_key(symbols, query):
    """The key of the name that a loose lookup finds, if it finds one."""
    if "_" not in query or any(key(name) == key(query) for _, name in symbols):
        return key(query)
    return key(re.sub("[^_ -].*[^_ -]", lambda inner: inner[0].replace("_", " "), query))


def group(name, terms, whole_query, first):
    """Which group of a search takes a name, or 0. The name has to be ASCII, and of one case."""
    name = name.lower()
    if whole_query and key(name) == first:
        return 1
    if terms and all(term.search(name) for term, _ in terms):
        return 2 if all(whole.search(name) for _, whole in terms) else 3
    return 3 if key(name).startswith(whole_query) else 0


def matches(symbols, query):
    patterns = [r"(?<![a-z0-9])" + "[ -]*".join(term) for term in re.findall(r"[^\W_]+", query.lower())]
    terms = [(re.compile(pattern), re.compile(pattern + "(?![a-z0-9])")) for pattern in patterns]
    whole_query, first = key(query), looked_up_key(symbols, query)
    groups = sorted((group(name, terms, whole_query, first), number) for number, name in symbols)
    return [number for found, number in groups if found]


def check(label, symbols, queries):
    """Checks each query's count and its first and last pages, and returns the slowest one's time."""
    print(f"searching {label}")
    results = bench.run(symbols, queries)
    for query, count, first_page, last_page, median, best in results:
        expected = matches(symbols, query)
        assert (count, first_page, last_page) == (len(expected), expected[:50], expected[-50:]), query
        print(f"{median:7.2f} ms, at best {best:6.2f} {count:>7} for {query!r}")
    return max(result.best for result in results)


# Ordinary queries, and then ones with the most matches, the most terms and the longest terms.
UNICODE_QUERIES = [
    "a ring",
    "snowman",
    "ring_above",
    "cjk 6c3",
    "",
    "c",
    "s",
    "a b c d e f g h i j k l m n o p q r s t",
    "c cj cjk u un uni i id ide ideo ideogr 2",
    "h ha han hang hangu s sy syl syll sylla",
    "hangulsyllableg hanguls syllableg hangul",
    "cjkunifiedideograph2 unifiedideograph2a",
    "水" * 40,
]
LONG_QUERY = "arabic ligature uighur kirghiz yeh with hamza above with alef maksura isolated form"

bench = SearchBench("tmp/searched")
assert check("Unicode's names", lists.unicode_names(), UNICODE_QUERIES) < 15, "a search is too slow"
check("Unicode's names for over 64 letters", lists.unicode_names(), [LONG_QUERY])
check("made-up functions", lists.debugger_names(), ["kernel a"])
check("registers", lists.register_names(), ["bank 12 reg"])
check("extreme series", lists.extreme_series(), ["pin 3z"])
check("handlers", lists.uneven_series(), ["handler123", "handler_123"])
check("kernel functions", lists.kernel_names(), ["read lock"])
