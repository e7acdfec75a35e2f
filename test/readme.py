#!/usr/bin/env python3
"""README.md shows each example whole, with its command and just what that prints."""
import os
import subprocess
import textwrap
from pathlib import Path

PROJECT = Path(__file__).resolve().parent.parent
README = (PROJECT / "README.md").read_text(encoding="utf-8")


def expect_shown(text):
    assert f"\n\n{textwrap.indent(text, '    ')}\n" in README, text


def check_example(path, shown_as, command):
    expect_shown((PROJECT / path).read_text(encoding="utf-8"))
    assert f"{shown_as} {path}" in README, path
    expect_shown(subprocess.check_output([*command, path], cwd=PROJECT, text=True))


check_example("examples/fog.json", "tmp/main", [os.environ["PROGRAM"]])
check_example("examples/revised.json", "tmp/main", [os.environ["PROGRAM"]])
check_example("examples/demo.stet", "stet run", ["stet", "run"])
