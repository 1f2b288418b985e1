#!/usr/bin/env python3
"""Builds README.md's lists in a constant, on either side of the limit that it gives for them."""

import re
import subprocess
from pathlib import Path

import lists

FOLDER = Path("tmp/constants")
README = Path("README.md").read_text(encoding="utf-8")

PROGRAM = """import symbolnames { Symbol }

const list: Str = embed "names.txt"

fn parse(line: Str) -> Symbol? {
  (number, name) = line.cut(';')
  Symbol { number: try number.bytes.parse_digits_u64(16), name: try name }
}

fn symbols() -> List<Symbol> { list.lines().map(line => parse(line) else panic("a bad line")) }

const names = symbolnames.build(symbols()) catch e { panic("{e}") }

fn main() { Console.print("{names.size} {names.loose_number_of("snowman") else 0}") }
"""


def build(symbols, count):
    def names():
        return symbols[:count]

    assert len(symbols) >= count, "the list is too short"
    lists.write(names, FOLDER)
    (FOLDER / "main.stet").write_text(PROGRAM)
    command = ["stet", "build", FOLDER / "main.stet", "-o", FOLDER / "main"]
    return subprocess.run(command, stdout=subprocess.PIPE, stderr=subprocess.STDOUT, text=True)


def check_fits(symbols, count, snowman=0):
    built = build(symbols, count)
    assert built.returncode == 0, built.stdout
    assert subprocess.check_output([FOLDER / "main"], text=True) == f"{count} {snowman}\n"


def check_too_large(symbols, count):
    built = build(symbols, count)
    error = re.search(r"error: const-not-computable: .*", built.stdout)
    assert built.returncode != 0 and error, built.stdout
    assert error[0] in README, f"README.md doesn't warn of this {error[0]}"


FOLDER.mkdir(parents=True, exist_ok=True)
check_fits(lists.unicode_names(), 138_546, snowman=0x2603)
check_fits(lists.debugger_names(), 100_000)
check_too_large(lists.debugger_names(), 120_000)
