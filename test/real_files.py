#!/usr/bin/env python3
"""Runs the built program, $PROGRAM, on real files, and judges its copies with a stock plistlib."""
import os
import plistlib
import random
import struct
from datetime import datetime
from pathlib import Path

from helpers import binary, in_either_format, in_layers, load, run, run_checks, save, typed, without_layers, xml

LEAVES = [True, False, 0, 1, 1.0, 2**64 - 1, "1", "é😀", b"\x01", datetime(2027, 1, 6), [], [1, True]]


def nest(settings, encode):
    """Turns {(group, key): value} into a property list whose group "blob" is stored as bytes."""
    root = {"plain": {}, "blob": {}}
    for (group, key), value in settings.items():
        root[group][key] = value
    return {**root, "blob": encode(root["blob"])}


def load_settings(path):
    root = load(path)
    root["blob"] = plistlib.loads(root["blob"])
    return {(group, key): value for group in root for key, value in root[group].items()}


def check_against_model():
    """Each file in the folders is a random case, whose answer is worked out from the spec."""
    rng = random.Random(1)
    places = [(group, key) for group in ("plain", "blob") for key in "abcd"]

    def vary(settings, chance):
        varied = dict(settings)
        for place in places:
            if rng.random() < chance:
                varied[place] = rng.choice(LEAVES)
                if rng.random() < 0.25:
                    del varied[place]
        return varied

    expected, requests = {}, []
    for number in range(500):
        name = f"{number}.plist"
        idle1, target = vary({}, 1), vary({}, 1)
        idle2 = vary(idle1, 0.2)
        before = vary(idle2, 0.2)
        after = vary(before, 0.5)
        for folder, settings in dict(idle1=idle1, idle2=idle2, before=before, after=after, target=target).items():
            inner, outer = rng.choices([xml, binary], k=2)
            save(f"{folder}/{name}", outer(nest(settings, inner)))

        expected[name] = target
        for place in places:
            if typed(before).get(place) == typed(after).get(place):
                continue
            if rng.random() < 0.2:
                requests += ["--include", ":".join([name, *place])]
            elif typed(idle1).get(place) != typed(idle2).get(place):
                continue
            target.pop(place, None)
            if place in after:
                target[place] = after[place]

    idle = ["--idle", "idle1", "--idle", "idle2"]
    run("extract", "before", "after", *idle, *requests, "--out", "recipe")
    run("apply", "recipe", "target", "--out", "once")
    run("apply", "recipe", "once", "--out", "twice")
    for name, settings in expected.items():
        once = Path("once", name)
        assert typed(load_settings(once if once.exists() else Path("target", name))) == typed(settings), name
        if once.exists():
            assert once.read_bytes() == Path("twice", name).read_bytes(), name


def with_drawn_storage(value, rng):
    """Draws the order of each dictionary's keys, and the layers that it's in."""
    if isinstance(value, list):
        return [with_drawn_storage(item, rng) for item in value]
    if not isinstance(value, dict):
        return value
    shuffled = {key: with_drawn_storage(value[key], rng) for key in rng.sample(list(value), len(value))}
    return in_layers(shuffled, rng, 0.6)


def all_inline(stored):
    """Takes every value out of its layers, at any depth."""
    value = without_layers(stored)
    if isinstance(value, dict):
        return {key: all_inline(child) for key, child in value.items()}
    return [all_inline(item) for item in value] if isinstance(value, list) else value


def check_nested_storage():
    """Every snapshot stores the same nested values its own way, around one edit and some churn."""
    rng = random.Random(2)

    def nested(depth):
        if depth == 0:
            return rng.choice(LEAVES)
        children = [nested(rng.randrange(depth)) for _ in range(3)]
        return children if rng.random() < 0.4 else dict(zip("abc", children))

    expected, lines = {}, []
    for number in range(100):
        name = f"{number}.plist"
        shared, gone, own, edit = [nested(3)], {"k": nested(3)}, nested(3), rng.choice([True, plistlib.UID(7)])
        roots = dict(
            idle1={"list": shared, "gone": gone, "drift": 1},
            idle2={"list": shared, "gone": gone, "drift": 2},
            before={"list": shared, "gone": gone, "in": {"in": {}}},
            after={"list": shared, "in": {"in": {"edit": edit}}, "drift": {"k": 1}},
            target={"list": [own], "gone": gone, "in": {"own": own, "in": {"own": own}}},
        )
        for folder, root in roots.items():
            save(f"{folder}/{name}", in_either_format(with_drawn_storage(root, rng), rng))

        expected[name] = {"list": [own], "in": {"own": own, "in": {"own": own, "edit": edit}}}
        lines += [
            f"remove {name}:gone",
            f"set {name}:in:in:edit to {'true' if edit is True else 'UID 7'}",
            f"left out: set {name}:drift:k to integer 1",
        ]

    idle = ["--idle", "idle1", "--idle", "idle2"]
    done = run("extract", "before", "after", *idle, "--out", "recipe")
    assert sorted(done.stdout.splitlines()) == sorted(lines)
    run("apply", "recipe", "target", "--out", "once")
    run("apply", "recipe", "once", "--out", "twice")
    for name, root in expected.items():
        once = Path("once", name).read_bytes()
        assert typed(all_inline(once)) == typed(root), name
        assert once == Path("twice", name).read_bytes(), name


def save_flag_snapshots():
    """The folders before and after each have a.plist, whose one flag is turned on between them."""
    save("before/a.plist", xml({"flag": False}))
    save("after/a.plist", xml({"flag": True}))


def check_exact_dates():
    """plistlib can't write a date that's finer than a microsecond, so one is patched in."""
    save_flag_snapshots()
    run("extract", "before/a.plist", "after/a.plist", "--out", "recipe")
    exact = b"\x33" + struct.pack(">d", 820_000_000.1234567)
    contents = binary({"flag": False, "at": datetime(2001, 1, 1)})
    save("dated", contents.replace(b"\x33" + bytes(8), exact))
    run("apply", "recipe", "dated", "--out", "dated-copy")
    assert exact in Path("dated-copy").read_bytes()
    assert os.stat("dated-copy").st_mode & 0o077 == 0


def check_links():
    """A link mustn't be mistaken for a missing file, which would be created without its contents."""
    save_flag_snapshots()
    os.symlink("a.plist", "after/b.plist")
    done = run("extract", "before", "after", "--out", "recipe")
    assert done.stdout == "set a.plist:flag to true\n" and "b.plist is skipped" in done.stderr

    os.mkdir("target")
    os.symlink("../before/a.plist", "target/a.plist")
    run("apply", "recipe", "target", "--out", "copy", exit_code=1)
    assert not os.path.exists("copy")


def check_taken_names():
    """A plain rename would replace an empty folder, and a plain write would follow a broken link."""
    save_flag_snapshots()
    run("extract", "before/a.plist", "after/a.plist", "--out", "file-recipe")
    run("extract", "before", "after", "--out", "folder-recipe")
    os.mkdir("empty")
    os.symlink("nowhere", "broken")
    for out in ("empty", "broken"):
        run("extract", "before/a.plist", "after/a.plist", "--out", out, exit_code=1)
        run("apply", "file-recipe", "before/a.plist", "--out", out, exit_code=1)
        run("apply", "folder-recipe", "before", "--out", out, exit_code=1)
    assert os.listdir("empty") == [] and os.readlink("broken") == "nowhere" and not os.path.exists("nowhere")


def check_large_file():
    """200,000 values, of which 20,000 drift and 2,000 are edited."""
    idle = {f"group{g}": {f"key{k}": k for k in range(100)} for g in range(2000)}
    before = {group: {**keys, **{f"key{k}": -1 for k in range(10)}} for group, keys in idle.items()}
    after = {group: {**keys, "key0": -2, "key99": True} for group, keys in before.items()}
    for name, root in dict(idle=idle, before=before, after=after).items():
        save(name, binary(root))

    run("extract", "before", "after", "--idle", "idle", "--idle", "before", "--out", "recipe")
    run("apply", "recipe", "idle", "--out", "copy")
    expected = {group: {**keys, "key99": True} for group, keys in idle.items()}
    assert typed(load("copy")) == typed(expected)


run_checks(
    check_against_model,
    check_nested_storage,
    check_exact_dates,
    check_links,
    check_taken_names,
    check_large_file,
)
