#!/usr/bin/env python3
"""Builds README.md's lists in a constant, on either side of the limit that it gives for them."""

import re
import subprocess
from pathlib import Path

import lists

FOLDER = Path("tmp/constants")
README = Path("README.md").read_text(encoding="utf-8")

# README.md's own example is what's built.
EXAMPLE = re.search(r"```stet\n([^`]*embed[^`]*)```", README)
assert EXAMPLE, "README.md doesn't show how to build a list in a constant"
PROGRAM = EXAMPLE[1].replace("local/symbolnames", "symbolnames")

LISTS = {
    "Made-up functions": lists.debugger_names,
    "Russian names": lambda: lists.reverse(lists.russian_handlers()),
    "Handlers": lambda: lists.uneven_series(500_000),
}


def build(symbols, count):
    assert len(symbols) >= count, "the list is too short"
    lists.write(symbols[:count], FOLDER / "names.txt")
    (FOLDER / "main.stet").write_text(PROGRAM)
    command = ["stet", "build", FOLDER / "main.stet", "-o", FOLDER / "main"]
    return subprocess.run(command, stdout=subprocess.PIPE, stderr=subprocess.STDOUT, text=True)


def check_fits(symbols, count, snowman=""):
    built = build(symbols, count)
    assert built.returncode == 0, built.stdout
    assert subprocess.check_output([FOLDER / "main"], text=True) == f"{count} names\n{snowman}"


def check_too_large(symbols, count):
    built = build(symbols, count)
    error = re.search(r"error: const-not-computable: .*", built.stdout)
    assert built.returncode != 0 and error, built.stdout
    assert error[0] in README, f"README.md doesn't warn of this {error[0]}"


FOLDER.mkdir(parents=True, exist_ok=True)
check_fits(lists.unicode_names(), 138_546, snowman="2603\n")

# Each row of README.md's table has a list, a count that fits and a count that doesn't.
rows = re.findall(r"^\| ([^|,]+),[^|]*\| ([\d,]+) \| ([\d,]+) \|$", README, re.MULTILINE)
assert [row[0] for row in rows] == list(LISTS), "README.md doesn't give the limit for each list"
for label, fitting, too_many in rows:
    symbols = LISTS[label]()
    check_fits(symbols, int(fitting.replace(",", "")))
    check_too_large(symbols, int(too_many.replace(",", "")))
