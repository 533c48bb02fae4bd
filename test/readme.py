#!/usr/bin/env python3
"""Checks that README.md's examples print what it shows, and leave a family's own files alone."""
import os
import pathlib
import re
import shutil
import subprocess

project = pathlib.Path(__file__).resolve().parent.parent
shutil.copy(project / "family.example.txt", ".")
os.mkdir("tmp")
os.symlink(os.environ["PROGRAM"], "tmp/turns")
files = sorted(os.listdir())

# An example is an indented line that begins with $, and the indented lines after it are its output.
readme = (project / "README.md").read_text(encoding="utf-8")
examples = re.findall(r"^    \$ (.*)\n((?:    (?!\$).*\n|\n)*)", readme, re.MULTILINE)
assert any(command.startswith("tmp/turns plan") for command, _ in examples)

# A reader may try them more than once.
for command, shown in examples * 2:
    if command == "stet build -o tmp/turns":
        continue
    result = subprocess.run(command, shell=True, capture_output=True, encoding="utf-8")
    expected = re.sub("(?m)^    ", "", shown).strip()
    assert (result.returncode, result.stderr) == (0, ""), (command, result.stderr)
    assert result.stdout.strip() == expected, (command, result.stdout)

assert sorted(os.listdir()) == files
