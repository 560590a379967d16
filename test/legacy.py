#!/usr/bin/env python3
"""Tests the old reader and writer by themselves, against wages that were worked out by hand."""
import pathlib
import sys
import unittest

sys.dont_write_bytecode = True
sys.path.insert(0, str(pathlib.Path(__file__).resolve().parent.parent / "legacy"))
from wage_scale import ScaleError, Table, expand, write


def rows(*lines, base="10.10"):
    head = ["wage-scale 1", "years 1 2 3", "steps a b", f"grade G base 1 {base}"]
    return list(expand("\n".join([*head, *lines])).grades["G"].values())


class Reader(unittest.TestCase):
    def test_each_wage_is_rounded_before_the_next(self):
        self.assertEqual(rows("step 1.00", "raise 5%"), [[1010, 1061, 1114], [1110, 1166, 1224]])

    def test_unrounded_wages_can_be_carried(self):
        self.assertEqual(rows("raise 4.5%")[0], [1010, 1055, 1102])
        self.assertEqual(rows("raise 4.5%", "build raises on unrounded")[0], [1010, 1055, 1103])

    def test_a_base_rate_can_have_a_fraction_of_a_cent(self):
        self.assertEqual(rows("raise 100%", "build raises on unrounded", base="10.104")[0], [1010, 2021, 4042])

    def test_directions_and_units(self):
        self.assertEqual(rows("raise 5%", "round down 0.01")[0], [1010, 1060, 1113])
        self.assertEqual(rows("raise 1%", "round up 1.00", base="150")[0], [15000, 15200, 15400])

    def test_steps_can_be_built_again_each_year(self):
        self.assertEqual(rows("step 1.00", "raise 5%", "apply raises to base-rates")[1], [1110, 1161, 1214])

    def test_the_last_line_counts(self):
        self.assertEqual(rows("raise 9 at 2 for G", "raise 1", "raise -0.05 at 3")[0], [1010, 1110, 1105])

    def test_a_cell_without_a_rule_has_no_wage(self):
        self.assertEqual(rows("raise 1 at 3", base="- 5"), [[None] * 3, [500, None, None]])

    def test_only_an_onward_exception_is_built_on(self):
        self.assertEqual(rows("raise 1", "except G a 2 20")[0], [1010, 2000, 1210])
        self.assertEqual(rows("raise 1", "except G a 2 20 onward")[0], [1010, 2000, 2100])
        self.assertEqual(rows("raise 1", "except G a 2 none")[0], [1010, None, 1210])

    def test_a_bad_line_is_refused(self):
        for line in ["raise 1.005", "raise 1 for H", "except G c 1 5", "grade G", "bonus 5", 'steps "a']:
            with self.assertRaisesRegex(ScaleError, "line 5"):
                rows(line)


class Writer(unittest.TestCase):
    def test_every_wage_is_an_exception(self):
        table = Table(["2027", "2028"], {'Clerk "II"': {"1": [2000, 2060], "2": [None, 2163]}})
        self.assertEqual(write(table).count("\nexcept "), 3)
        self.assertEqual(expand(write(table)), table)


unittest.main()
