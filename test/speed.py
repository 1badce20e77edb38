#!/usr/bin/env python3
"""Times the built program, $PROGRAM, on large files, each against a plainer one of the same size."""
import itertools
import os
import time

from helpers import binary, load, run, run_checks, save

TIMEOUT = 60


def seconds(action):
    start = time.monotonic()
    action()
    return time.monotonic() - start


def expect_as_fast(name, action, plainer):
    """A busy machine can slow either of them, so a miss is timed again."""
    for _ in range(3):
        taken, usual = seconds(action), seconds(plainer)
        if taken < 3 * usual + 0.5:
            return
    raise AssertionError(f"{name} took {taken:.1f} s, against {usual:.1f} s")


def copy_beside(logo):
    """Copies one edit between files that each have this data too."""
    save("before", binary({"autohide": False, "logo": logo}))
    save("after", binary({"autohide": True, "logo": logo}))
    done = run("extract", "before", "after", "--idle", "before", "--idle", "before", "--out", "recipe", timeout=TIMEOUT)
    assert done.stdout == "set autohide to true\n"
    run("apply", "recipe", "before", "--out", "copy", timeout=TIMEOUT)
    assert load("copy") == {"autohide": True, "logo": logo}
    os.remove("recipe")
    os.remove("copy")


def expect_as_fast_as_other_data(template, size, encoding="utf-8"):
    xml = ('<?xml version="1.0"?>' + template.format("A" * size)).encode(encoding)
    expect_as_fast(template, lambda: copy_beside(xml), lambda: copy_beside(bytes(len(xml))))


def check_pictures():
    """At the larger size, time that grows faster than the size would show, however slowly it began."""
    for size in (8_000_000, 64_000_000):
        expect_as_fast_as_other_data('<svg><image href="data:image/png;base64,{}"/></svg>', size)


# Each kind of place where XML can have a long run of text. ROOT is the outermost element.
LONG_PLACES = [
    "<!--{}--><ROOT><true/></ROOT>",
    "<?note {}?><ROOT><true/></ROOT>",
    '<!DOCTYPE ROOT SYSTEM "{}"><ROOT><true/></ROOT>',
    '<!DOCTYPE ROOT [<!ENTITY photo "{}">]><ROOT><true/></ROOT>',
    '<ROOT style="{}"><true/></ROOT>',
    '<ROOT><string href="{}"/></ROOT>',
    "<ROOT><{}/></ROOT>",
    "<ROOT><string>{}</string></ROOT>",
    "<ROOT><string><![CDATA[{}]]></string></ROOT>",
    "<ROOT><data>{}</data></ROOT>",
    "<ROOT><true/></ROOT><!--{}",
]


def check_long_xml():
    """Whether or not it's a property list, XML takes no longer for having one long part."""
    for place in LONG_PLACES:
        expect_as_fast_as_other_data(place.replace("ROOT", "plist"), 2_000_000)
        expect_as_fast_as_other_data(place.replace("ROOT", "svg"), 1_000_000, "utf-16")


COUNT = 40_000


# Each kind of large value, with `last` at its very end, where a comparison comes to it last.
LARGE_VALUES = {
    "array": lambda last: [*range(COUNT), last],
    "dictionary": lambda last: {**{f"own{k}": k for k in range(COUNT)}, "last": last},
    "string": lambda last: "x" * 100 * COUNT + str(last),
    "data": lambda last: bytes(100 * COUNT) + bytes([last]),
    "embedded array": lambda last: binary([*range(COUNT), last]),
}

# Each way to have many changes inside x: AFTER's value, the options, and the lines that are listed.
MANY_CHANGES = {
    "keys": ({f"k{k}": k for k in range(COUNT)}, [], [f"set x:k{k} to integer {k}" for k in range(COUNT)]),
    "items": ([f"k{k}" for k in range(COUNT)], ["--items", "x"], [f"add x:k{k} at the end" for k in range(COUNT)]),
}


def check_idle_value(kind, changes, has_drifted):
    """A large idle value costs no more for being where the changes are."""
    after, options, lines = MANY_CHANGES[changes]
    first, second = LARGE_VALUES[kind](0), LARGE_VALUES[kind](int(has_drifted))
    roots = dict(before={}, after={"x": after}, here1={"x": first}, here2={"x": second}, apart1={"y": first}, apart2={"y": second})
    for name, root in roots.items():
        save(name, binary(root))

    def extract(place, expected):
        done = run("extract", "before", "after", "--idle", f"{place}1", "--idle", f"{place}2", *options, timeout=TIMEOUT)
        assert done.stdout.splitlines() == expected, (kind, changes, has_drifted)

    # A value that's compared part by part churns only in its last part. Any other takes all of x along.
    is_by_parts = kind == "dictionary" if changes == "keys" else kind.endswith("array")
    left_out = [*(f"left out: {line}" for line in lines), "no changes to copy"]
    expect_as_fast(
        f"new {changes} in place of an idle {kind}",
        lambda: extract("here", left_out if has_drifted and not is_by_parts else lines),
        lambda: extract("apart", lines),
    )


def check_idle_values():
    for kind, changes, has_drifted in itertools.product(LARGE_VALUES, MANY_CHANGES, (False, True)):
        check_idle_value(kind, changes, has_drifted)


run_checks(check_idle_values, check_long_xml, check_pictures)
