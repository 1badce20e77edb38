"""A slow model of the rules for --items and --exclude, and the cases that it draws. It runs nothing."""
import random
import re
from dataclasses import dataclass

from helpers import in_either_format, in_layers, typed

NAMES, KEYS, LEAVES = "abcdef", ["id", "x", "y"], [True, 1, 1.0, "1", [1], [True]]
UNNAMED = [True, {"id": 1}, {"x": "a"}, ["a"]]
SNAPSHOTS = ["idle1", "idle2", "before", "after", "target"]


def stored(items, rng):
    """Returns a file with the array, or with none. The array and each dictionary may be in bytes."""
    if items is None:
        return in_either_format({}, rng)
    array = [in_layers(item, rng, 0.4) if isinstance(item, dict) else item for item in items]
    return in_either_format({"list": in_layers(array, rng, 0.4)}, rng)


def covers(pattern, path):
    """Neither has an escape."""
    return re.fullmatch("[^:]*".join(map(re.escape, pattern.split("*"))) + "(:.*)?", path) is not None


class Case:
    """One file's snapshots and options. An array is a list, or None if it's missing."""

    def __init__(self, file, rng, pattern_count):
        self.file, self.rng, self.has_key = file, rng, rng.random() < 0.7
        self.idle1 = self.varied([self.new_item(name) for name in NAMES[:4]], 0.2)
        self.idle2 = self.varied(self.idle1, 0.2)
        self.before = self.varied(self.idle2, 0.2)
        self.after = self.varied(self.before, 0.4) or []
        self.target = self.varied(self.idle1, 0.4)
        if self.target:
            self.target = [self.new_item("twin"), *self.target, self.new_item("twin")]
        self.contents = {snapshot: stored(getattr(self, snapshot), rng) for snapshot in SNAPSHOTS}
        self.requests = [self.path(*edit) for edit in self.edits() if rng.random() < 0.1]
        self.patterns = [self.new_pattern() for _ in range(pattern_count)]

    def new_item(self, name):
        return {"id": name, "x": self.rng.choice(LEAVES)} if self.has_key else name

    def varied(self, items, chance):
        rng = self.rng
        if rng.random() < 0.05:
            return None
        result = [dict(item) if isinstance(item, dict) else item for item in items or [] if rng.random() > chance / 2]
        for item in self.by_name(result).values() if self.has_key else []:
            for key in KEYS[1:]:
                if rng.random() < chance:
                    item[key] = rng.choice(LEAVES)
                    if rng.random() < 0.3:
                        del item[key]
        for item in [self.new_item(name) for name in NAMES if name not in self.by_name(result)] + UNNAMED:
            if rng.random() < chance / (3 if item in UNNAMED else 1):
                result.insert(rng.randint(0, len(result)), item)
        if rng.random() < chance / 2:
            rng.shuffle(result)
        return result

    def new_pattern(self):
        """Returns a pattern that matches no other file. It may end at the array, an item or a key."""
        choices = [[self.file, f"{self.file[:3]}*"], ["list", "*", "l*t"], [*NAMES, *"***"], [*KEYS, "*", "i*"]]
        return ":".join(self.rng.choice(keys) for keys in choices[:self.rng.choice([2, 3, 3, 4, 4, 4, 4])])

    def options(self):
        return [
            *["--items", f"{self.file}:list" + ("=id" if self.has_key else "")],
            *(word for request in self.requests for word in ("--include", request)),
            *(word for pattern in self.patterns for word in ("--exclude", pattern)),
        ]

    # The rest is the model, which draws nothing.

    def name_of(self, item):
        name = item if not self.has_key else item.get("id") if isinstance(item, dict) else None
        return name if isinstance(name, str) else None

    def by_name(self, items):
        return {self.name_of(item): item for item in items or [] if self.name_of(item)}

    def edits(self):
        """Yields (verb, name, detail). The detail is an item's place, one of its keys or None."""
        had, has = self.by_name(self.before), self.by_name(self.after)
        for name in [*had, *(name for name in has if name not in had)]:
            if name not in has:
                yield "remove", name, None
                continue
            if name not in had:
                shared = [list(has).index(other) for other in had if other in has]
                yield "add", name, "front" if shared and list(has).index(name) < min(shared) else "end"
            if self.has_key:
                old, new = had.get(name, {}), has[name]
                for key in {**old, **new}:
                    if repr(old.get(key)) != repr(new.get(key)):
                        yield "set" if key in new else "remove", name, key

    def is_churn(self, verb, name, detail):
        first, second = self.by_name(self.idle1).get(name), self.by_name(self.idle2).get(name)
        if (self.idle1 is None) != (self.idle2 is None) or (first is None) != (second is None):
            return True
        if first is None or verb == "add":
            return False
        return repr(first.get(detail)) != repr(second.get(detail)) if detail else typed(first) != typed(second)

    def path(self, verb, name, detail):
        return f"{self.file}:list:{name}" + (f":{detail}" if detail and verb != "add" else "")

    def is_excluded(self, verb, name, detail):
        return any(covers(pattern, self.path(verb, name, detail)) for pattern in self.patterns)

    def loses_name(self, verb, name, detail):
        return verb == "add" and self.has_key and self.is_excluded("set", name, "id")

    def is_kept(self, *edit):
        if self.is_excluded(*edit) or self.loses_name(*edit):
            return False
        return not self.is_churn(*edit) or self.path(*edit).startswith(tuple(self.requests))

    def line(self, verb, name, detail):
        """Leaves out the value that's set, which is checked in the copy."""
        return f"{verb} {self.path(verb, name, detail)}" + (f" at the {detail}" if verb == "add" else "")

    def applied(self, steps):
        """Returns the copy's array, and the names that are skipped."""
        front, end, skipped = [], [], []
        middle = [dict(item) if isinstance(item, dict) else item for item in self.target or []]
        for verb, name, detail in steps:
            item = self.by_name(front + middle + end).get(name)
            if verb == "add":
                if item is None:
                    (front if detail == "front" else end).append({"id": name} if self.has_key else name)
            elif detail is None:
                middle = [other for other in middle if self.name_of(other) != name]
            elif item is None:
                skipped.append(name)
            elif verb == "set":
                item[detail] = self.by_name(self.after)[name][detail]
            else:
                item.pop(detail, None)
        items = front + middle + end
        return items if items or self.target is not None else None, list(dict.fromkeys(skipped))

    def array_warnings(self):
        had, has = self.by_name(self.before), self.by_name(self.after)
        if [name for name in had if name in has] != [name for name in has if name in had]:
            yield f"the items of {self.file}:list are in a new order, which isn't copied"
        old, new = ([typed(item) for item in items or [] if not self.name_of(item)] for items in (self.before, self.after))
        if old != new:
            yield f"the unnamed items of {self.file}:list have changed, but are never copied"

    def pattern_warnings(self):
        for pattern in self.patterns:
            if not any(covers(pattern, self.path(*edit)) for edit in self.edits()):
                yield f"--exclude {pattern} matches no change"

    def name_warnings(self):
        for edit in self.edits():
            if self.loses_name(*edit) and not self.is_excluded(*edit):
                yield f"{self.path(*edit)} isn't added, since its name is excluded"


def draw_cases(patterns_per_file):
    rng = random.Random(1)
    return [Case(f"{number:03}.plist", rng, patterns_per_file) for number in range(600)]


@dataclass
class Answers:
    """What the program should print and write, for a folder that has a file for each case."""

    listed: list  # The lines of `extract`, without the values that are set.
    warnings: list
    skipped: list  # The lines of `apply` that follow those for its files.
    arrays: dict  # The array in each file of the copy, or None if that file has none.


def answers_for(cases):
    kept, left_out, skipped, arrays = [], [], [], {}
    for case in cases:
        steps = [edit for edit in case.edits() if case.is_kept(*edit)]
        kept += [case.line(*edit) for edit in steps]
        left_out += [f"left out: {case.line(*edit)}" for edit in case.edits() if edit not in steps]
        items, skipped_names = case.applied(steps)
        skipped += [f"skipped: {case.file}:list:{name}" for name in skipped_names]
        if steps:
            arrays[case.file] = items

    warnings = [
        *(warning for case in cases for warning in case.array_warnings()),
        *(warning for case in cases for warning in case.pattern_warnings()),
        *(warning for case in cases for warning in case.name_warnings()),
    ]
    return Answers(kept + left_out, [f"prefcopy: warning: {warning}" for warning in warnings], skipped, arrays)
