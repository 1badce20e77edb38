#!/usr/bin/env python3
"""Gives the built program, $PROGRAM, small files that stand for very large or very deep values."""
import os
import plistlib
import subprocess
import sys
from pathlib import Path

TOO_LARGE = "its shared references expand to too many values"
TOO_DEEP = "it's nested too deeply"

sys.setrecursionlimit(5000)


def binary(root):
    """plistlib stores equal strings and data once, and so too an array that it's given twice."""
    return plistlib.dumps(root, fmt=plistlib.FMT_BINARY)


def run(*arguments):
    done = subprocess.run([os.environ["PROGRAM"], *arguments], capture_output=True, text=True)
    return done.returncode, done.stderr


def expect_refusal(contents, reason):
    Path("file").write_bytes(contents)
    outcome = run("extract", "file", "file")
    assert outcome == (1, f"prefcopy: file can't be read as a property list: {reason}\n"), outcome


def nested(lists, levels_each):
    """Returns that many lists, each of which is embedded in the next."""
    value = True
    for _ in range(lists):
        for _ in range(levels_each):
            value = [value]
        value = binary(value)
    return value


def check_known_cases():
    expect_refusal(binary([b"x" * 100_000] * 2000), TOO_LARGE)
    expect_refusal(binary([binary([True] * 1000)] * 2000), TOO_LARGE)
    expect_refusal(nested(1200, 250), TOO_DEEP)


check_known_cases()
