#!/usr/bin/env python3
"""Compares the built program's --items and --exclude, in $PROGRAM, with a slow model of NOTES.md."""
import contextlib
import os
import random
import re
import tempfile
from pathlib import Path

from helpers import binary, in_either_format, in_layers, layers_of, load, run, save, typed, without_layers

NAMES, KEYS, LEAVES = "abcdef", ["id", "x", "y"], [True, 1, 1.0, "1", [1], [True]]
UNNAMED = [True, {"id": 1}, {"x": "a"}, ["a"]]


def stored(items, rng):
    """Returns a file with the array, or with none. The array and each dictionary may be in bytes."""
    if items is None:
        return in_either_format({}, rng)
    array = [in_layers(item, rng, 0.4) if isinstance(item, dict) else item for item in items]
    return in_either_format({"list": in_layers(array, rng, 0.4)}, rng)


def covers(pattern, path):
    """Neither has an escape."""
    return re.fullmatch("[^:]*".join(map(re.escape, pattern.split("*"))) + "(:.*)?", path) is not None


class Case:
    """One file's snapshots. An array is a list, or None if it's missing."""

    def __init__(self, file, rng):
        self.file, self.rng, self.has_key = file, rng, rng.random() < 0.7
        self.idle1 = self.varied([self.new_item(name) for name in NAMES[:4]], 0.2)
        self.idle2 = self.varied(self.idle1, 0.2)
        self.before = self.varied(self.idle2, 0.2)
        self.after = self.varied(self.before, 0.4) or []
        self.target = self.varied(self.idle1, 0.4)
        if self.target:
            self.target = [self.new_item("twin"), *self.target, self.new_item("twin")]

    def new_item(self, name):
        return {"id": name, "x": self.rng.choice(LEAVES)} if self.has_key else name

    def name_of(self, item):
        name = item if not self.has_key else item.get("id") if isinstance(item, dict) else None
        return name if isinstance(name, str) else None

    def by_name(self, items):
        return {self.name_of(item): item for item in items or [] if self.name_of(item)}

    def varied(self, items, chance):
        rng = self.rng
        if rng.random() < 0.05:
            return None
        result = [dict(item) if isinstance(item, dict) else item for item in items or [] if rng.random() > chance / 2]
        for item in self.by_name(result).values() if self.has_key else []:
            for key in KEYS[1:]:
                if rng.random() < chance:
                    item[key] = rng.choice(LEAVES)
                    if rng.random() < 0.3:
                        del item[key]
        for item in [self.new_item(name) for name in NAMES if name not in self.by_name(result)] + UNNAMED:
            if rng.random() < chance / (3 if item in UNNAMED else 1):
                result.insert(rng.randint(0, len(result)), item)
        if rng.random() < chance / 2:
            rng.shuffle(result)
        return result

    def edits(self):
        """Yields (verb, name, detail). The detail is an item's place, one of its keys or None."""
        had, has = self.by_name(self.before), self.by_name(self.after)
        for name in [*had, *(name for name in has if name not in had)]:
            if name not in has:
                yield "remove", name, None
                continue
            if name not in had:
                shared = [list(has).index(other) for other in had if other in has]
                yield "add", name, "front" if shared and list(has).index(name) < min(shared) else "end"
            if self.has_key:
                old, new = had.get(name, {}), has[name]
                for key in {**old, **new}:
                    if repr(old.get(key)) != repr(new.get(key)):
                        yield "set" if key in new else "remove", name, key

    def is_churn(self, verb, name, detail):
        first, second = self.by_name(self.idle1).get(name), self.by_name(self.idle2).get(name)
        if (self.idle1 is None) != (self.idle2 is None) or (first is None) != (second is None):
            return True
        if first is None or verb == "add":
            return False
        return repr(first.get(detail)) != repr(second.get(detail)) if detail else typed(first) != typed(second)

    def path(self, verb, name, detail):
        return f"{self.file}:list:{name}" + (f":{detail}" if detail and verb != "add" else "")

    def new_pattern(self):
        """Returns a pattern that matches no other file. It may end at the array, an item or a key."""
        choices = [[self.file, f"{self.file[:3]}*"], ["list", "*", "l*t"], [*NAMES, *"***"], [*KEYS, "*", "i*"]]
        return ":".join(self.rng.choice(keys) for keys in choices[:self.rng.choice([2, 3, 3, 4, 4, 4, 4])])

    def is_excluded(self, patterns, verb, name, detail):
        return any(covers(pattern, self.path(verb, name, detail)) for pattern in patterns)

    def loses_name(self, patterns, verb, name, detail):
        return verb == "add" and self.has_key and self.is_excluded(patterns, "set", name, "id")

    def line(self, verb, name, detail):
        """Leaves out the value that's set, which is checked in the copy."""
        return f"{verb} {self.path(verb, name, detail)}" + (f" at the {detail}" if verb == "add" else "")

    def applied(self, steps):
        """Returns the copy's array, and the names that are skipped."""
        front, end, skipped = [], [], []
        middle = [dict(item) if isinstance(item, dict) else item for item in self.target or []]
        for verb, name, detail in steps:
            item = self.by_name(front + middle + end).get(name)
            if verb == "add":
                if item is None:
                    (front if detail == "front" else end).append({"id": name} if self.has_key else name)
            elif detail is None:
                middle = [other for other in middle if self.name_of(other) != name]
            elif item is None:
                skipped.append(name)
            elif verb == "set":
                item[detail] = self.by_name(self.after)[name][detail]
            else:
                item.pop(detail, None)
        items = front + middle + end
        return items if items or self.target is not None else None, list(dict.fromkeys(skipped))

    def warnings(self):
        had, has = self.by_name(self.before), self.by_name(self.after)
        if [name for name in had if name in has] != [name for name in has if name in had]:
            yield f"the items of {self.file}:list are in a new order, which isn't copied"
        old, new = ([typed(item) for item in items or [] if not self.name_of(item)] for items in (self.before, self.after))
        if old != new:
            yield f"the unnamed items of {self.file}:list have changed, but are never copied"


def check_against_model(patterns_per_file):
    rng = random.Random(1)
    unmatched, nameless = [], []
    options, kept_lines, left_out_lines, warnings, skipped_lines, expected = [], [], [], [], [], {}
    for number in range(600):
        case = Case(f"{number:03}.plist", rng)
        for folder in ("idle1", "idle2", "before", "after", "target"):
            save(f"{folder}/{case.file}", stored(getattr(case, folder), rng))

        requests = [case.path(*edit) for edit in case.edits() if rng.random() < 0.1]
        options += ["--items", f"{case.file}:list" + ("=id" if case.has_key else "")]
        options += [word for request in requests for word in ("--include", request)]
        kept = [edit for edit in case.edits() if not case.is_churn(*edit) or case.path(*edit).startswith(tuple(requests))]

        patterns = [case.new_pattern() for _ in range(patterns_per_file)]
        options += [word for pattern in patterns for word in ("--exclude", pattern)]
        unmatched += [pattern for pattern in patterns if not any(case.is_excluded([pattern], *edit) for edit in case.edits())]
        not_excluded = [edit for edit in case.edits() if not case.is_excluded(patterns, *edit)]
        nameless += [case.path(*edit) for edit in not_excluded if case.loses_name(patterns, *edit)]
        kept = [edit for edit in kept if edit in not_excluded and not case.loses_name(patterns, *edit)]

        kept_lines += [case.line(*edit) for edit in kept]
        left_out_lines += [f"left out: {case.line(*edit)}" for edit in case.edits() if edit not in kept]
        warnings += [f"prefcopy: warning: {warning}" for warning in case.warnings()]
        items, skipped = case.applied(kept)
        skipped_lines += [f"skipped: {case.file}:list:{name}" for name in skipped]
        if kept:
            expected[case.file] = items

    warnings += [f"prefcopy: warning: --exclude {pattern} matches no change" for pattern in unmatched]
    warnings += [f"prefcopy: warning: {item} isn't added, since its name is excluded" for item in nameless]
    done = run("extract", "before", "after", "--idle", "idle1", "--idle", "idle2", *options, "--out", "recipe")
    assert [line.split(" to ")[0] for line in done.stdout.splitlines()] == kept_lines + left_out_lines
    assert done.stderr.splitlines() == warnings

    for target, copy in [("target", "once"), ("once", "twice")]:
        assert run("apply", "recipe", target, "--out", copy).stdout.splitlines()[len(expected):] == skipped_lines
    assert sorted(os.listdir("once")) == list(expected)
    for file, items in expected.items():
        once = Path("once", file).read_bytes()
        assert once == Path("twice", file).read_bytes(), file
        had, has = without_layers(Path("target", file).read_bytes()).get("list"), without_layers(once).get("list")
        assert (has is None) == (items is None), file
        assert [typed(without_layers(item)) for item in without_layers(has) or []] == [typed(item) for item in items or []], file
        assert had is None or layers_of(had) == layers_of(has), file


def check_large_array():
    """Nothing may take time for each pair of items. All 40,000 drift, and each is edited or replaced."""
    count = 40_000

    def tiles(numbers, date, flag):
        return [{"id": str(number), "date": date, "flag": flag} for number in numbers]

    arrays = dict(
        idle=tiles(range(count), 1, False),
        before=tiles(range(count), 2, False),
        after=tiles(range(-count // 2, count // 2), 3, True),
        target=tiles(reversed(range(count)), 4, False),
    )
    for name, items in arrays.items():
        save(f"large/{name}", binary(items))

    idle = ["--idle", "large/idle", "--idle", "large/before"]
    run("extract", "large/before", "large/after", *idle, "--items", ":=id", "--out", "large/recipe")
    run("apply", "large/recipe", "large/target", "--out", "large/copy")
    assert load("large/copy") == (
        tiles(range(-count // 2, 0), 3, True)
        + tiles(reversed(range(count // 2, count)), 4, False)
        + tiles(reversed(range(count // 2)), 4, True)
    )

    patterns = ["--exclude", "*:fl*g", "--exclude=-*:id", "--exclude", "*:unused"]
    done = run("extract", "large/before", "large/after", *idle, "--items", ":=id", *patterns)
    assert [line for line in done.stdout.splitlines() if not line.startswith("left out: ")] == [
        f"set {number}:date to integer 3" for number in range(-count // 2, 0)
    ]
    assert len(done.stderr.splitlines()) == 1 + count // 2


for patterns_per_file in (0, 2):
    with tempfile.TemporaryDirectory(dir=".") as folder, contextlib.chdir(folder):
        check_against_model(patterns_per_file)
check_large_array()
