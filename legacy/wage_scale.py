"""The comparison tool's reader and writer of wage scale files.

    python3 wage_scale.py write TABLE.csv    prints a scale file for the table
    python3 wage_scale.py expand FILE        prints the table for a scale file

`expand` understands base rates, increases and exceptions. `write` looks for no patterns, and saves
every wage as an exception. FORMAT.md describes the file.
"""
import csv
import json
import re
import sys
from dataclasses import dataclass, field

MILLION = 1_000_000  # Unrounded wages are kept in millionths of a cent.
MAX_CENTS = 999_999_999_999
WORD = re.compile(r'"(?:[^"\\]|\\.)*"|\S+')
VERSIONS = {"wage-scale 1": 1, "wage-scale 2": 2}


class ScaleError(ValueError):
    pass


@dataclass
class Table:
    years: list
    grades: dict  # grade -> step -> each year's wage in cents, or None


@dataclass
class Scale:
    version: int
    years: list = field(default_factory=list)
    direction: str = "nearest"
    unit: int = 1
    raises_every_step: bool = True
    builds_on_rounded: dict = field(default_factory=lambda: {"step": True, "raise": True})
    steps: list = field(default_factory=list)  # those of the grades that come next
    grades: dict = field(default_factory=dict)  # grade -> (steps, base year, step -> base rate)
    rules: dict = field(default_factory=dict)  # (kind, step or year, grade) -> (line, increase)
    exceptions: dict = field(default_factory=dict)  # (grade, step, year) -> (wage, is onward)

    def round(self, exact):
        """Returns the wage in cents, or None if there is none or it's out of range."""
        if exact is None:
            return None
        unit = self.unit * MILLION
        offset = {"nearest": unit // 2, "down": 0, "up": unit - 1}[self.direction]
        cents = (exact + offset) // unit * self.unit
        return cents if cents <= MAX_CENTS else None

    def increase(self, kind, at, grade, earlier):
        """Applies the last line that covers a cell to the unrounded wage that the cell builds on."""
        keys = [(kind, place, name) for place in (at, None) for name in (grade, None)]
        lines = [self.rules[key] for key in keys if key in self.rules]
        if self.builds_on_rounded[kind]:
            earlier = unrounded(self.round(earlier))
        if earlier is None or not lines:
            return None
        _, increase = max(lines)
        exact = increased(earlier, increase)
        return exact if 0 <= exact <= MAX_CENTS * MILLION else None

    def expand_grade(self, grade):
        steps, base_year, bases = self.grades[grade]
        start = self.years.index(base_year) if bases else len(self.years)
        rows, below = {}, [None] * len(self.years)
        for step in steps:
            wages, carried = [], []
            for index, year in enumerate(self.years):
                if index < start:
                    exact = None
                elif index == start and step in bases:
                    exact = bases[step]
                elif index > start and (self.raises_every_step or step in bases):
                    exact = self.increase("raise", year, grade, carried[-1])
                else:
                    exact = self.increase("step", step, grade, below[index])
                wage, is_onward = self.exceptions.get((grade, step, year), (self.round(exact), False))
                wages.append(wage)
                carried.append(unrounded(wage) if is_onward else exact)
            rows[step], below = wages, carried
        return rows


def unrounded(cents):
    return None if cents is None else cents * MILLION


def increased(exact, increase):
    match increase:
        case (first, "then", second):
            return increased(increased(exact, first), second)
        case (percent, "min", least):
            return max(increased(exact, percent), increased(exact, least))
        case (percent, "max", most):
            return min(increased(exact, percent), increased(exact, most))
        case (is_percent, amount):
            return exact * (MILLION + amount) // MILLION if is_percent else exact + amount * MILLION


def parse_number(word, places):
    match = re.fullmatch(rf"(-?[0-9]+)(?:\.([0-9]{{1,{places}}}))?", word)
    if not match:
        raise ScaleError(f"{word!r} isn't a number with at most {places} decimal places")
    return int(match[1] + (match[2] or "").ljust(places, "0"))


def parse_wage(word):
    cents = parse_number(word, 2)
    if not 0 <= cents <= MAX_CENTS:
        raise ScaleError(f"the wage {word} is out of range")
    return cents


def parse_base_rate(word):
    exact = parse_number(word, 8)
    if not 0 <= exact <= MAX_CENTS * MILLION:
        raise ScaleError(f"the base rate {word} is out of range")
    return exact


def parse_single(word):
    is_percent = word.endswith("%")
    return (is_percent, parse_number(word[:-1], 4) if is_percent else parse_number(word, 2))


def parse_two_parts(first_word, joint, second_word):
    first, second = parse_single(first_word), parse_single(second_word)
    if first[0] == second[0]:
        raise ScaleError("a two-part raise needs a percentage and a flat amount")
    if joint != "then" and not first[0]:
        raise ScaleError(f"the percentage comes before `{joint}`")
    if first[1] <= 0 or second[1] <= 0:
        raise ScaleError("both parts of a raise have to be above zero")
    return (first, joint, second)


def add_rule(scale, line_number, kind, amount, scope):
    if len(scope) >= 2 and scope[0] in ("then", "min", "max"):
        if kind != "raise" or scale.version < 2:
            raise ScaleError("only a raise in a version 2 file can have two parts")
        increase, scope = parse_two_parts(amount, *scope[:2]), scope[2:]
    else:
        increase = parse_single(amount)
    at, grades = None, [None]
    if len(scope) >= 2 and scope[0] == "at":
        at, scope = scope[1], scope[2:]
    if len(scope) >= 2 and scope[0] == "for":
        grades, scope = scope[1:], []
    if scope or any(grade is not None and grade not in scale.grades for grade in grades):
        raise ScaleError("expected `at` a step or year, or `for` known grades")
    for grade in grades:
        scale.rules[kind, at, grade] = (line_number, increase)


def add_line(scale, line_number, words):
    match words:
        case ["years", *years] if not scale.years and len(set(years)) == len(years):
            scale.years = years
        case ["round", "nearest" | "down" | "up" as direction, unit] if parse_wage(unit) > 0:
            scale.direction, scale.unit = direction, parse_wage(unit)
        case ["apply", "raises", "to", "every-step" | "base-rates" as target]:
            scale.raises_every_step = target == "every-step"
        case ["build", "steps" | "raises" as kind, "on", "rounded" | "unrounded" as wages]:
            scale.builds_on_rounded[kind[:-1]] = wages == "rounded"
        case ["steps", *steps] if len(set(steps)) == len(steps):
            scale.steps = steps
        case ["grade", grade] if grade not in scale.grades:
            scale.grades[grade] = (scale.steps, None, {})
        case ["grade", grade, "base", year, *rates] if (
            grade not in scale.grades and year in scale.years and len(rates) <= len(scale.steps)
        ):
            bases = {step: parse_base_rate(rate) for step, rate in zip(scale.steps, rates) if rate != "-"}
            scale.grades[grade] = (scale.steps, year, bases)
        case ["step" | "raise" as kind, amount, *scope]:
            add_rule(scale, line_number, kind, amount, scope)
        case ["except", grade, step, year, wage, *rest] if rest in ([], ["onward"]):
            if grade not in scale.grades or step not in scale.grades[grade][0] or year not in scale.years:
                raise ScaleError("there is no such cell")
            scale.exceptions[grade, step, year] = (None if wage == "none" else parse_wage(wage), bool(rest))
        case _:
            raise ScaleError("this line isn't understood")


def expand(text):
    """Returns the Table that a scale file stands for."""
    first, *lines = text.split("\n")
    if first.strip() not in VERSIONS:
        raise ScaleError("line 1: this isn't a wage scale file")
    scale = Scale(VERSIONS[first.strip()])
    for line_number, line in enumerate(lines, 2):
        try:
            words = [json.loads(word) if word[0] == '"' else word for word in WORD.findall(line)]
            if words:
                add_line(scale, line_number, words)
        except ValueError as error:
            raise ScaleError(f"line {line_number}: {error}") from None
    return Table(scale.years, {grade: scale.expand_grade(grade) for grade in scale.grades})


def dollars(cents):
    return f"{cents // 100}.{cents % 100:02}"


def write(table):
    """Returns a scale file in which every wage is an exception."""
    lines = ["wage-scale 1", " ".join(["years", *map(json.dumps, table.years)])]
    for grade, rows in table.grades.items():
        lines += [" ".join(["steps", *map(json.dumps, rows)]), f"grade {json.dumps(grade)}"]
        for step, wages in rows.items():
            for year, wage in zip(table.years, wages):
                if wage is not None:
                    lines.append(" ".join(["except", *map(json.dumps, [grade, step, year]), dollars(wage)]))
    return "\n".join(lines) + "\n"


def read_csv(file):
    header, *rows = csv.reader(file)
    table = Table(header[2:], {})
    for grade, step, *wages in rows:
        table.grades.setdefault(grade, {})[step] = [parse_wage(wage) if wage else None for wage in wages]
    return table


def write_csv(table, file):
    writer = csv.writer(file, lineterminator="\n")
    writer.writerow(["grade", "step", *table.years])
    for grade, rows in table.grades.items():
        for step, wages in rows.items():
            writer.writerow([grade, step, *("" if wage is None else dollars(wage) for wage in wages)])


def main(arguments):
    if len(arguments) != 2 or arguments[0] not in ("write", "expand"):
        sys.exit(__doc__)
    command, path = arguments
    try:
        with open(path, encoding="utf-8-sig", newline="") as file:
            if command == "write":
                sys.stdout.write(write(read_csv(file)))
            else:
                write_csv(expand(file.read()), sys.stdout)
    except (OSError, ValueError) as error:
        sys.exit(f"{path}: {error}")


if __name__ == "__main__":
    main(sys.argv[1:])
