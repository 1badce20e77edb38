#!/usr/bin/env python3
"""Tests --exclude in the built program, $PROGRAM, on arrays that --items names."""
from helpers import run_checks
from item_checks import LARGE_COUNT, expect_answers, extract_large_array
from item_model import answers_for, draw_cases


def check_against_model():
    cases = draw_cases(patterns_per_file=2)
    expect_answers(cases, answers_for(cases))


def check_large_array():
    """Each new item gets a warning, since its name is excluded, and so does the unused pattern."""
    half = LARGE_COUNT // 2
    done = extract_large_array("--exclude", "*:fl*g", "--exclude=-*:id", "--exclude", "*:unused")
    assert [line for line in done.stdout.splitlines() if not line.startswith("left out: ")] == [
        f"set {number}:date to integer 3" for number in range(-half, 0)
    ]
    assert len(done.stderr.splitlines()) == 1 + half


run_checks(check_against_model, check_large_array)
