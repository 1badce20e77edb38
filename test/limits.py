#!/usr/bin/env python3
"""Gives the built program, $PROGRAM, small files that stand for very large or very deep values."""
import os
import plistlib
import struct
import sys

from helpers import binary, load, run, run_checks, save

TOO_LARGE = "its shared references expand to too many values"
TOO_DEEP = "it's nested too deeply"

sys.setrecursionlimit(5000)


def expect_refusal(contents, reason):
    save("file", contents)
    done = run("extract", "file", "file", exit_code=1)
    assert done.stderr == f"prefcopy: file can't be read as a property list: {reason}\n", done.stderr


def nested(lists, levels_each):
    """Returns that many lists, each of which is embedded in the next."""
    value = True
    for _ in range(lists):
        for _ in range(levels_each):
            value = [value]
        value = binary(value)
    return value


def check_known_cases():
    expect_refusal(binary([b"x" * 100_000] * 2000), TOO_LARGE)
    expect_refusal(binary([binary([True] * 1000)] * 2000), TOO_LARGE)
    expect_refusal(nested(1200, 250), TOO_DEEP)


# Each of these counts as about a thousand values.
PAYLOADS = dict(values=[True] * 1000, string=["x" * 100_000], data=[b"x" * 100_000], key={"x" * 100_000: True})

# Each of these repeats a payload 50 times `count` times.
WAYS_TO_REPEAT = dict(
    arrays=lambda payload, count: [[payload] * 50] * count,
    embedded=lambda payload, count: [binary([payload] * 50)] * count,
    archives=lambda payload, count: [binary({"$archiver": "a", "$objects": [payload] * 50})] * count,
)


def expect_copied(value):
    """The value has to survive as a target's own, and as an edit that goes through a recipe."""
    for name, root in dict(before={}, after={"edit": value}, target={"own": value}).items():
        save(name, binary(root))
    run("extract", "before", "after", "--out", "recipe")
    assert run("apply", "recipe", "target", "--out", "copy").stderr == ""
    copy = load("copy")
    assert list(copy) == ["own", "edit"] and copy["own"] == value

    # An edit's embedded lists are written afresh, and their arrays are then no longer shared.
    assert copy["edit"] == value or list(map(plistlib.loads, copy["edit"])) == list(map(plistlib.loads, value))
    os.remove("recipe")
    os.remove("copy")


def check_every_repeat():
    """The limit is on the whole file, whatever is repeated and however it's done."""
    for repeat in WAYS_TO_REPEAT.values():
        for payload in PAYLOADS.values():
            expect_refusal(binary(repeat(payload, 23)), TOO_LARGE)
            expect_copied(repeat(payload, 1))


def check_every_depth():
    for lists, levels_each in [(1100, 0), (100, 10), (5, 250)]:
        expect_refusal(nested(lists, levels_each), TOO_DEEP)
    for lists, levels_each in [(1000, 0), (90, 10), (4, 250)]:
        expect_copied(nested(lists, levels_each))


def aliased(stored, count):
    """Returns an array of that many objects, whose offsets all lead to the same bytes."""
    array = b"\xaf\x11" + struct.pack(f">{count + 1}H", count, *range(1, count + 1))
    body = b"bplist00" + array + stored
    offsets = struct.pack(f">{count + 1}L", 8, *[8 + len(array)] * count)
    return body + offsets + struct.pack(">6xBBQQQ", 4, 2, count + 1, 0, len(body))


def check_wasted_work():
    """Finding that a list is damaged mustn't cost more than its own bytes do."""
    for stored in (b"\x4f\x11\x80\x00" + bytes(1 << 15), b"\x1f" + bytes(1 << 15)):
        expect_refusal(aliased(stored, 100), "Invalid file")
    expect_copied([binary([[[True] * 100] * 100] * 90 + [{"a": 1}]).replace(b"\x51a", b"\x10a")] * 1000)


def check_recipe_that_adds_up():
    """Each file is within the limit, but a recipe that had both couldn't be read."""
    os.mkdir("none")
    for name in ("a", "b"):
        save(f"both/{name}.plist", binary({"k": binary(["x" * 10_000] * 6000)}))
    done = run("extract", "none", "both", "--out", "recipe", exit_code=1)
    assert done.stderr == f"prefcopy: the recipe can't be written: {TOO_LARGE}\n", done.stderr


run_checks(check_known_cases, check_every_repeat, check_every_depth, check_wasted_work, check_recipe_that_adds_up)
