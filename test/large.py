#!/usr/bin/env python3
"""Runs the built program on 60,000 wages, worked out in exact fractions as a spreadsheet might."""
import math
import os
import pathlib
import random
import subprocess
import sys
import time
from fractions import Fraction

OLD_TOOL = pathlib.Path(__file__).resolve().parent.parent / "legacy" / "wage_scale.py"
GRADES, STEPS = 200, 30
RAISES = ["2.5%", "3.17%", "0.85", "0%", "1.75%", "4%", "1.20", "2.125%", "2%"]
TWO_PART_RAISES = ["0.50 then 2%", "3% min 0.90", "2.17% then 0.33", "2.5% max 1.50", *RAISES[4:]]
YEARS = range(2027, 2028 + len(RAISES))


def increased(cents, increase):
    match increase.split():
        case [first, "then", second]:
            return increased(increased(cents, first), second)
        case [percent, limit, flat]:
            return (max if limit == "min" else min)(increased(cents, percent), increased(cents, flat))
    if increase.endswith("%"):
        return cents * (1 + Fraction(increase[:-1]) / 100)
    return cents + Fraction(increase) * 100


def dollars(cents):
    return f"{cents // 100}.{cents % 100:02}"


def run(*command):
    return subprocess.run(command, check=True, stdout=subprocess.PIPE, text=True).stdout


def check(grade_gap, errors, is_drifted=False, agreed=RAISES, options=(), is_typed_in=False):
    """Plants mistakes in a table, checks that all are found, and returns any other exceptions."""
    wages, drift = {}, random.Random(2)
    for grade in range(GRADES):
        first_year = 1500 + Fraction(grade_gap) * grade
        for step in range(STEPS):
            exact = round(first_year) + drift.randint(-1, 1) if is_drifted else first_year
            if is_typed_in:
                exact = first_year = math.floor(first_year + Fraction(1, 2))
            for year, increase in zip(YEARS, ["0", *agreed]):
                exact = increased(exact, increase)
                wages[grade, step, year] = math.floor(exact + Fraction(1, 2))
                if is_drifted:
                    exact = wages[grade, step, year]
            first_year = increased(first_year, "1.8%")

    rng = random.Random(1)
    mistakes = sorted({(0, 0, 2027), *rng.sample(sorted(wages), 100)})
    is_given = is_drifted or is_typed_in
    if is_given:
        mistakes = [cell for cell in mistakes if cell[2] > 2027]
    for cell in mistakes:
        wages[cell] += rng.choice(errors)

    table = "grade,step," + ",".join(map(str, YEARS)) + "\n"
    for grade in range(GRADES):
        for step in range(STEPS):
            table += f"G{grade},{step}," + ",".join(dollars(wages[grade, step, year]) for year in YEARS) + "\n"
    pathlib.Path("wages.csv").write_text(table)

    started = time.monotonic()
    report = run(os.environ["PROGRAM"], *options, "--exceptions", "list.csv", "wages.csv", "wages.scale")
    assert time.monotonic() - started < 30
    assert run(sys.executable, "-B", OLD_TOOL, "expand", "wages.scale") == table

    lines = pathlib.Path("wages.scale").read_text().splitlines()
    rules = [line for line in lines if line.startswith(("step ", "raise "))]
    raises = [f"raise {by} at {year}" for by, year in zip(agreed, YEARS[1:])]
    assert rules == (raises if is_given else ["step 1.8%", *raises]), rules

    exceptions = [line for line in lines if line.startswith("except ")]
    highlighted = [row.split()[:4] for row in report.split("EXCEPTION")[1].splitlines()[1:]]
    assert highlighted == [line.split()[1:] for line in exceptions]
    assert highlighted == [row.split(",")[:4] for row in pathlib.Path("list.csv").read_text().splitlines()[1:]]

    planted = {f"except G{g} {s} {y} {dollars(wages[g, s, y])}" for g, s, y in mistakes}
    assert planted <= set(exceptions), planted - set(exceptions)
    return [line for line in exceptions if line not in planted]


assert check("13", [-1, 1, 27, -100]) == []

# Here the base rates hide fractions of a cent. A wage that's one cent off may then be just what
# another fraction gives, so the smallest mistakes are two. G154's fraction shows in only one cell,
# which isn't enough to believe in it.
assert check("13.37", [-2, 2, 27, -100]) == ["except G154 3 2032 41.26"]

# Here the raises have three decimal places.
assert check("13", [-1, 1, 27, -100], agreed=["2.826%", "3.174%", *RAISES[2:7], "1.903%", "2%"]) == []

# Here first-year wages are up to a cent off their pattern, and raises build on rounded wages.
assert check("13", [-1, 1, 27, -100], is_drifted=True) == []

# Here the first year is typed in as printed, and the later ones are carried unrounded.
assert check("13", [-1, 1, 27, -100], is_typed_in=True) == []

# The option invents no second part, and finds each kind that there is.
assert check("13", [-1, 1, 27, -100], options=["--two-part"]) == []
for is_drifted in [False, True]:
    assert check("13", [-1, 1, 27, -100], is_drifted, TWO_PART_RAISES, ["--two-part"]) == []
