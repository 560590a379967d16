#!/usr/bin/env python3
"""Runs the built program on random contracts, and checks what it prints by editing what it saves.

The claims stop at the report's rows. This reads the printed text, and lets only the old reader say
what a rule gives.
"""
import bisect
import collections
import contextlib
import functools
import multiprocessing
import os
import pathlib
import random
import re
import subprocess
import sys
import tempfile
from unittest import mock

sys.dont_write_bytecode = True
sys.path.insert(0, str(pathlib.Path(__file__).resolve().parent.parent / "legacy"))
from wage_scale import MILLION, Scale, dollars, expand, increased

FLAT_AMOUNTS = [dollars(cents) for cents in range(150)]
PERCENTAGES = [f"{dollars(hundredths)}%" for hundredths in range(0, 700, 5)]
seen = collections.Counter()


def random_table(rng):
    years, steps, grades = ["2027", "2028", "2029"], "1234"[: rng.randint(1, 4)], "ABC"[: rng.randint(1, 3)]

    def increase():
        return rng.choice(rng.choice([FLAT_AMOUNTS[:80], ["0.25", "0.50"], PERCENTAGES[:80]]))

    lines = [
        "wage-scale 1",
        f"years {' '.join(years)}",
        f"round {rng.choice(['nearest', 'down', 'up'])} 0.01",
        f"apply raises to {rng.choice(['every-step', 'base-rates'])}",
        *(f"build {kind} on {rng.choice(['rounded', 'unrounded'])}" for kind in ["steps", "raises"]),
        f"steps {' '.join(steps)}",
    ]

    # Both forms only fit wages that are close together.
    spread = rng.choice([10, 40, 1000])
    lines += [f"grade {grade} base 2027 {dollars(1800 + rng.randrange(spread))}" for grade in grades]
    lines += [f"step {increase()}", *(f"raise {increase()} at {year}" for year in years[1:])]
    if rng.random() < 0.3:
        lines.append(f"raise {increase()} at 2029 for {grades[-1]}")
    for _ in range(rng.randint(0, 2)):
        wage = dollars(rng.randrange(1800, 2200))
        cell = " ".join(map(rng.choice, [grades, steps, years]))
        lines.append(f"except {cell} {rng.choice([wage, f'{wage} onward', 'none'])}")
    return expand("\n".join(lines))


def two_part_table(rng):
    """A second part shows in anything from none of these wages to all of them."""
    years, steps, grades = ["2027", "2028", "2029"], "1234"[: rng.randint(1, 4)], "ABCDEF"[: rng.randint(3, 6)]

    def two_parts():
        percent, flat = rng.choice(PERCENTAGES[40:70]), rng.choice(FLAT_AMOUNTS[50:120])
        return rng.choice([f"{flat} then {percent}", *(f"{percent} {word} {flat}" for word in ["then", "min", "max"])])

    lines = [
        "wage-scale 2",
        f"years {' '.join(years)}",
        f"round {rng.choice(['nearest', 'down', 'up'])} 0.01",
        f"apply raises to {rng.choice(['every-step', 'base-rates'])}",
        *(f"build {kind} on {rng.choice(['rounded', 'unrounded'])}" for kind in ["steps", "raises"]),
        f"steps {' '.join(steps)}",
        *(f"grade {grade} base 2027 {dollars(rng.randrange(1500, 5000))}" for grade in grades),
        "step 4%",
        f"raise {two_parts()} at 2028",
        f"raise {rng.choice([two_parts(), '3%'])} at 2029",
    ]

    if rng.random() < 0.3:
        lines.append(f"raise 1.50 at 2028 for {rng.choice(grades)}")
    for _ in range(rng.randint(0, 2)):
        cell = " ".join(map(rng.choice, [grades, steps, years]))
        lines.append(f"except {cell} {dollars(rng.randrange(1800, 5000))}")
    return expand("\n".join(lines))


def untidy_csv(table, rng):
    """Interleaves the grades, and writes the wages in every way that's allowed."""

    def cell(wage):
        if wage is None:
            return rng.choice(["", " "])
        plain = dollars(wage)
        return rng.choice([plain, f'"${plain}"', f" {plain} ", plain.rstrip("0").rstrip(".")])

    rows = sorted((step, grade, wages) for grade, steps in table.grades.items() for step, wages in steps.items())
    lines = [["Grade", "Step", *table.years], *([grade, step, *map(cell, wages)] for step, grade, wages in rows)]
    return "".join(",".join(line) + rng.choice(["\n", "\r\n", "\n\n", "\n,,\n"]) for line in lines)


def section(report, heading):
    parts = [part for part in report.split("\n\n") if part.startswith(heading)]
    return [re.split("  +", row) for part in parts for row in part.splitlines()[1:]]


def check_exceptions(table, text, report):
    expected = []
    for line in re.findall("^except .*\n", text, re.MULTILINE):
        _, grade, step, year, _, *onward = line.split()
        without = expand(text.replace(line, ""))
        proposed, ruled = (each.grades[grade][step][table.years.index(year)] for each in [table, without])
        assert proposed != ruled, f"the rules make this needless: {line}"

        row = [grade, step, year, *("none" if wage is None else dollars(wage) for wage in [proposed, ruled])]
        if "none" not in row:
            row.append(("+" if proposed > ruled else "-") + dollars(abs(proposed - ruled)))
        expected.append(row + ["later wages build on this"] * len(onward))
    assert section(report, "EXCEPTION") == expected, expected
    seen["exceptions"] += len(expected)


def covered_wages(table, text, year):
    """Returns the reader's rounding, and the (earlier, proposed) wages under a year's raise for all grades."""
    with mock.patch.object(Scale, "increase", autospec=True, side_effect=Scale.increase) as spy:
        expand(text)
    scale, pairs = spy.call_args.args[0], []
    for grade, (steps, _, bases) in scale.grades.items():
        if ("raise", year, grade) in scale.rules:
            continue
        earlier_wages = [call.args[4] for call in spy.call_args_list if call.args[1:4] == ("raise", year, grade)]
        for step, earlier in zip([step for step in steps if scale.raises_every_step or step in bases], earlier_wages):
            if earlier is not None:
                start = scale.round(earlier) * MILLION if scale.builds_on_rounded["raise"] else earlier
                pairs.append((start, table.grades[grade][step][table.years.index(year)]))
    return scale, pairs


def check_two_parts(table, text, year, shown):
    """Checks a two-part raise's lead, and its alternative."""
    scale, pairs = covered_wages(table, text, year)

    def given_by(increase):
        return {at for at, (start, wage) in enumerate(pairs) if scale.round(increased(start, increase)) == wage}

    _, saved = scale.rules["raise", year, None]
    followed = given_by(saved)

    # If any amount is best, so is the least that gives one of the wages.
    for is_percent in [False, True]:
        for start, wage in pairs:
            amounts = range(-(10**7), 10**7)
            least = bisect.bisect_left(
                amounts, wage, key=lambda amount: scale.round(increased(start, (is_percent, amount)))
            )
            assert len(given_by((is_percent, amounts[least]))) <= len(followed) - 3, f"weak raise at {year}"

    first, joint, second = saved
    fitting = []
    for cents in range(1, 300) if joint == "then" else []:
        percent = first if first[0] else second
        words = [f"{percent[1] / 10_000:g}%", "then", dollars(cents)]
        other = (percent, "then", (False, cents))
        if followed <= given_by(other[::-1] if first[0] else other):
            fitting.append(" ".join(words[::-1] if first[0] else words))
    assert len(shown) == bool(fitting) and set(shown) <= set(fitting), f"{fitting} fit at {year}"
    seen[joint, first[0], bool(shown)] += 1


def label(amount):
    return amount if "%" in amount else f"{amount} flat"


def check_rules(table, text, report):
    expected = []
    for line in re.finditer(r"^(step|raise) (\S+(?: (?:then|min|max) \S+)?)(?: at (\S+))?(?: for (.*))?$", text, re.MULTILINE):
        kind, amount, at, grades = line.groups()
        rule = [f"{kind} {at}" if at else f"each {kind}", label(amount), ", ".join((grades or "all").split())]
        expected.append(rule)
        rows = [row for row in section(report, "BOTH FIT") if [*row[:2], row[3]] == rule]
        shown = [row[2] for row in rows]

        def gives_table(other):
            return expand(text[: line.start(2)] + other + text[line.end(2) :]) == table

        assert not gives_table("1000%"), f"{line[0]} sets no wage"

        if " " in amount:
            assert kind == "raise" and at and not grades
            check_two_parts(table, text, at, shown)
        elif any(re.search(" (then|min|max) ", also) for also in shown):
            raise AssertionError(f"{line[0]} has a two-part alternative")
        elif any(map(gives_table, FLAT_AMOUNTS if amount.endswith("%") else PERCENTAGES)):
            assert len(shown) == 1 and "," not in shown[0], f"both forms fit {line[0]}"
            assert shown[0].endswith("%") != amount.endswith("%")
            seen[kind, amount.endswith("%")] += 1

            # An unrounded wage, or the one behind an exception, may tell the forms apart later on.
            if "unrounded" not in text and "except" not in text:
                assert gives_table(shown[0].removesuffix(" flat")), f"{shown[0]} doesn't fit"
                seen["swapped"] += 1

        # A row has the note just if it has no condition, and can't take the rule's place.
        for _, _, also, _, *note in rows:
            changes_wage = "," not in also and not gives_table(also.removesuffix(" flat"))
            assert note == ["would change a later wage"] * changes_wage, f"wrong note for {also}"
            seen["condition" if "," in also else "note" if note else "no note"] += 1
    assert [[name, saved, scope] for name, saved, _, scope in section(report, "RULE")] == expected


def run(*options):
    report = subprocess.check_output([os.environ["PROGRAM"], *options, "wages.csv", "wages.scale"], text=True)
    return report, pathlib.Path("wages.scale").read_text()


def check_list(report, text, *options):
    """Runs again with --exceptions, which only adds a file with the report's exceptions."""
    assert run(*options, "--exceptions", "list.csv") == (report, text)
    expected = "grade,step,year,proposed,by rule,difference,note\n"
    for row in section(report, "EXCEPTION"):
        if "none" in row:
            row.insert(5, "")
        fields = ["" if field == "none" else field.removeprefix("+") for field in row]
        expected += ",".join([*fields, ""][:7]) + "\n"
    assert pathlib.Path("list.csv").read_bytes() == expected.encode(), expected


def check(seed):
    rng = random.Random(seed)
    table = random_table(rng)
    pathlib.Path("wages.csv").write_text(untidy_csv(table, rng))
    check_saved(seed, table, *run())


def check_option(seed):
    rng = random.Random(seed)
    table = two_part_table(rng)
    pathlib.Path("wages.csv").write_text(untidy_csv(table, rng))
    report, text = run("--two-part")
    if re.search(" (then|min|max) ", text):
        assert text.startswith("wage-scale 2\n"), f"seed {seed}"
        check_saved(seed, table, report, text, "--two-part")
    else:
        assert text.startswith("wage-scale 1\n") and (report, text) == run(), f"seed {seed}"
        seen["as without the option"] += 1


def check_saved(seed, table, report, text, *options):
    try:
        assert expand(text) == table
        check_exceptions(table, text, report)
        check_rules(table, text, report)
        if seed % 8 == 0:  # Running them all again would take this script over a minute.
            check_list(report, text, *options)
    except AssertionError as error:
        error.add_note(f"seed {seed}: {table}\n\n{text}\n{report}")
        raise


def in_own_folder(checker, seed):
    seen.clear()
    with tempfile.TemporaryDirectory(dir=".") as folder, contextlib.chdir(folder):
        checker(seed)
    return seen.copy()


def check_all(checker, count):
    with multiprocessing.get_context("fork").Pool(4) as pool:
        for found in pool.map(functools.partial(in_own_folder, checker), range(count)):
            seen.update(found)


check_all(check, 250)

# Steps and raises were each saved in both forms, and no check passed for want of cases.
assert len(seen) == 9 and min(seen.values()) >= 5, seen

check_all(check_option, 160)

# Each form was saved, and each order of `then` was saved both with and without an alternative.
assert len(seen) == 16 and min(seen.values()) >= 5, seen
