#!/usr/bin/env python3
"""Runs README.md's examples, and checks that each prints what README.md says."""

import re
import subprocess
from pathlib import Path

FOLDER = Path("tmp/readme")
README = Path("README.md").read_text(encoding="utf-8")

examples = re.findall(r"```stet\n([^`]*)```\n\nIt prints:\n\n```\n([^`]*)```", README)
assert len(examples) == README.count("```stet") > 0, "an example doesn't show what it prints"
names = re.search(r"names\.txt[^`]*```\n([^`]*)```", README)
assert names, "README.md doesn't show a names.txt"

FOLDER.mkdir(parents=True, exist_ok=True)
(FOLDER / "names.txt").write_text(names[1])
for program, output in examples:
    # Inside the package, it's imported by its own name.
    (FOLDER / "main.stet").write_text(program.replace("local/symbolnames", "symbolnames"))
    assert subprocess.check_output(["stet", "run", FOLDER / "main.stet"], text=True) == output, program
