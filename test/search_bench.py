"""Builds bench/search.stet, runs it and reads what it prints."""

import json
import subprocess
from collections import namedtuple
from pathlib import Path

import lists

# The times are in milliseconds. The best one says least about what else the machine is doing.
Result = namedtuple("Result", "query count first_page last_page median best")


class SearchBench:
    def __init__(self, folder):
        """Scripts run side by side, so each needs a folder of its own."""
        self.folder = Path(folder)
        self.folder.mkdir(parents=True, exist_ok=True)
        subprocess.run(["stet", "build", "bench/search.stet", "-o", self.folder / "search"], check=True)

    def run(self, symbols, queries):
        """Returns a Result for each query."""
        lists.write(symbols, self.folder / "names.txt")
        command = [self.folder / "search", self.folder / "names.txt", *queries]
        _heading, *lines = subprocess.check_output(command, text=True).splitlines()
        return [parse(query, line) for query, line in zip(queries, lines, strict=True)]


def parse(query, line):
    count, pages, median, best = line.split(";")
    return Result(query, int(count), *json.loads(pages), float(median), float(best))
