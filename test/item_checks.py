"""What items.py and exclude.py share: running the program on the model's cases, and on a large array."""
import os
from pathlib import Path

from helpers import binary, layers_of, run, save, typed, without_layers

LARGE_COUNT = 40_000


def expect_answers(cases, answers):
    for case in cases:
        for snapshot, contents in case.contents.items():
            save(f"{snapshot}/{case.file}", contents)

    options = [word for case in cases for word in case.options()]
    done = run("extract", "before", "after", "--idle", "idle1", "--idle", "idle2", *options, "--out", "recipe")
    assert [line.split(" to ")[0] for line in done.stdout.splitlines()] == answers.listed
    assert done.stderr.splitlines() == answers.warnings

    for target, copy in [("target", "once"), ("once", "twice")]:
        done = run("apply", "recipe", target, "--out", copy)
        assert done.stdout.splitlines()[len(answers.arrays):] == answers.skipped
    assert sorted(os.listdir("once")) == list(answers.arrays)
    for file, items in answers.arrays.items():
        expect_copy(file, items)


def expect_copy(file, items):
    """The copy has these items, in an array that's stored as the target's is, and twice equals once."""
    target, once, twice = (Path(folder, file).read_bytes() for folder in ("target", "once", "twice"))
    assert once == twice, file
    had, has = without_layers(target).get("list"), without_layers(once).get("list")
    assert (has is None) == (items is None), file
    assert [typed(without_layers(item)) for item in without_layers(has) or []] == typed(items or []), file
    assert had is None or layers_of(had) == layers_of(has), file


def tiles(numbers, date, flag):
    return [{"id": str(number), "date": date, "flag": flag} for number in numbers]


def extract_large_array(*options):
    """Every item drifts, and each is edited or replaced. The new ones have the negative numbers."""
    save("idle", binary(tiles(range(LARGE_COUNT), 1, False)))
    save("before", binary(tiles(range(LARGE_COUNT), 2, False)))
    save("after", binary(tiles(range(-LARGE_COUNT // 2, LARGE_COUNT // 2), 3, True)))
    return run("extract", "before", "after", "--idle", "idle", "--idle", "before", "--items", ":=id", *options)
