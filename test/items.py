#!/usr/bin/env python3
"""Tests --items in the built program, $PROGRAM."""
from helpers import binary, load, run, run_checks, save
from item_checks import LARGE_COUNT, expect_answers, extract_large_array, tiles
from item_model import answers_for, draw_cases


def check_against_model():
    cases = draw_cases(patterns_per_file=0)
    expect_answers(cases, answers_for(cases))


def check_large_array():
    """Nothing may take time for each pair of items."""
    half = LARGE_COUNT // 2
    extract_large_array("--out", "recipe")
    save("target", binary(tiles(reversed(range(LARGE_COUNT)), 4, False)))
    run("apply", "recipe", "target", "--out", "copy")
    assert load("copy") == (
        tiles(range(-half, 0), 3, True)
        + tiles(reversed(range(half, LARGE_COUNT)), 4, False)
        + tiles(reversed(range(half)), 4, True)
    )


run_checks(check_against_model, check_large_array)
