#!/usr/bin/env python3
"""Runs each example in README.md on the built program, $PROGRAM, and expects the output that's shown."""
import os
import re
import shlex
import shutil
import textwrap
from pathlib import Path

from helpers import run, run_checks

PROJECT = Path(__file__).resolve().parent.parent


def examples():
    """Yields the words of each command, and what it's shown to print."""
    readme = (PROJECT / "README.md").read_text().replace("\\\n", "")
    for command, output in re.findall(r"^    \$ (.*)\n((?:    .*\n)*)", readme, re.MULTILINE):
        yield shlex.split(command), textwrap.dedent(output)


def check_examples():
    shutil.copytree(PROJECT / "example", "example")
    os.mkdir("tmp")
    assert list(examples())
    for (program, *arguments), output in examples():
        assert program == "tmp/prefcopy"
        done = run(*arguments)
        assert done.stderr + done.stdout == output, (arguments, done)


run_checks(check_examples)
