#!/usr/bin/env python3
"""Times the built program, $PROGRAM, on large files, each against a plainer one of the same size."""
import os
import plistlib
import subprocess
import time
from pathlib import Path


def save(**roots):
    for name, root in roots.items():
        Path(name).write_bytes(plistlib.dumps(root, fmt=plistlib.FMT_BINARY, sort_keys=False))


def run(*arguments):
    done = subprocess.run([os.environ["PROGRAM"], *arguments], capture_output=True, text=True, timeout=120)
    assert done.returncode == 0, done.stderr
    return done.stdout


def seconds(action):
    start = time.monotonic()
    action()
    return time.monotonic() - start


def expect_as_fast(name, action, plainer):
    """A busy machine can slow either of them, so a miss is timed again."""
    for _ in range(3):
        taken, usual = seconds(action), seconds(plainer)
        if taken < 3 * usual + 0.5:
            return
    raise AssertionError(f"{name} took {taken:.1f} s, against {usual:.1f} s")


def copy_beside(logo):
    """Copies one edit between files that each have this data too."""
    save(before={"autohide": False, "logo": logo}, after={"autohide": True, "logo": logo})
    listed = run("extract", "before", "after", "--idle", "before", "--idle", "before", "--out", "recipe")
    assert listed == "set autohide to true\n"
    run("apply", "recipe", "before", "--out", "copy")
    assert plistlib.loads(Path("copy").read_bytes()) == {"autohide": True, "logo": logo}
    os.remove("recipe")
    os.remove("copy")


def check_picture():
    svg = b'<svg><image href="data:image/png;base64,' + b"A" * 8_000_000 + b'"/></svg>'
    expect_as_fast("an SVG", lambda: copy_beside(b'<?xml version="1.0"?>' + svg), lambda: copy_beside(svg))


check_picture()
