#!/usr/bin/env python3
"""Tests the old reader and writer by themselves, against wages that were worked out by hand."""
import pathlib
import sys
import unittest

sys.dont_write_bytecode = True
sys.path.insert(0, str(pathlib.Path(__file__).resolve().parent.parent / "legacy"))
from wage_scale import ScaleError, Table, expand, write


def rows(*lines, base="10.10", version=1):
    head = [f"wage-scale {version}", "years 1 2 3", "steps a b", f"grade G base 1 {base}"]
    return list(expand("\n".join([*head, *lines])).grades["G"].values())


class Reader(unittest.TestCase):
    def test_each_wage_is_rounded_before_the_next(self):
        self.assertEqual(rows("step 1.00", "raise 5%"), [[1010, 1061, 1114], [1110, 1166, 1224]])

    def test_unrounded_wages_can_be_carried(self):
        self.assertEqual(rows("raise 4.5%")[0], [1010, 1055, 1102])
        self.assertEqual(rows("raise 4.5%", "build raises on unrounded")[0], [1010, 1055, 1103])

    def test_a_base_rate_can_have_a_fraction_of_a_cent(self):
        self.assertEqual(rows("raise 100%", "build raises on unrounded", base="10.104")[0], [1010, 2021, 4042])

    def test_directions_and_units(self):
        self.assertEqual(rows("raise 5%", "round down 0.01")[0], [1010, 1060, 1113])
        self.assertEqual(rows("raise 1%", "round up 1.00", base="150")[0], [15000, 15200, 15400])

    def test_steps_can_be_built_again_each_year(self):
        self.assertEqual(rows("step 1.00", "raise 5%", "apply raises to base-rates")[1], [1110, 1161, 1214])

    def test_the_last_line_counts(self):
        self.assertEqual(rows("raise 9 at 2 for G", "raise 1", "raise -0.05 at 3")[0], [1010, 1110, 1105])

    def test_a_cell_without_a_rule_has_no_wage(self):
        self.assertEqual(rows("raise 1 at 3", base="- 5"), [[None] * 3, [500, None, None]])

    def test_only_an_onward_exception_is_built_on(self):
        self.assertEqual(rows("raise 1", "except G a 2 20")[0], [1010, 2000, 1210])
        self.assertEqual(rows("raise 1", "except G a 2 20 onward")[0], [1010, 2000, 2100])
        self.assertEqual(rows("raise 1", "except G a 2 none")[0], [1010, None, 1210])

    def test_a_bad_line_is_refused(self):
        for line in ["raise 1.005", "raise 1 for H", "except G c 1 5", "grade G", "bonus 5", 'steps "a']:
            with self.assertRaisesRegex(ScaleError, "line 5"):
                rows(line)


class Version2(unittest.TestCase):
    def raised(self, increase, *lines, base="20.00 40.00"):
        return [wages[1] for wages in rows(f"raise {increase}", *lines, base=base, version=2)]

    def test_each_form(self):
        self.assertEqual(self.raised("0.50 then 2%"), [2091, 4131])
        self.assertEqual(self.raised("2% then 0.50"), [2090, 4130])
        self.assertEqual(self.raised("3% min 0.90"), [2090, 4120])
        self.assertEqual(self.raised("3% max 1.00"), [2060, 4100])
        self.assertEqual(self.raised("2.0001% then 1", base="10000 20000"), [1020101, 2040102])

    def test_the_wage_is_rounded_once(self):
        self.assertEqual(self.raised("2% then 0.30", "round nearest 1.00"), [2100, 4100])
        self.assertEqual(self.raised("0.30 then 2%", "round nearest 1.00"), [2100, 4100])

    def test_only_the_wage_has_to_be_in_range(self):
        self.assertEqual(self.raised("50% max 1", base="1 9000000000"), [150, 900000000100])
        self.assertEqual(self.raised("50% min 1", base="1 9000000000"), [200, None])

    def test_any_raise_line_can_have_two_parts(self):
        lines = ["raise 1", "raise 10% max 0.50 at 3 for G"]
        self.assertEqual(rows(*lines, version=2)[0], [1010, 1110, 1160])
        self.assertEqual(rows("raise 1% min 2 for G", "raise 1 at 3", version=2)[0], [1010, 1210, 1310])

    def test_the_new_words_can_still_be_names(self):
        for version in [1, 2]:
            text = f"wage-scale {version}\nyears min then\nsteps a\ngrade max base min 1\nraise 1 at then for max"
            self.assertEqual(expand(text).grades, {"max": {"a": [100, 200]}})

    def test_two_parts_are_refused_on_a_step_and_in_version_1(self):
        for increase in ["0.50 then 2%", "2% then 0.50", "3% min 0.90", "3% max 1.00"]:
            for kind, version in [("step", 2), ("step", 1), ("raise", 1)]:
                with self.assertRaisesRegex(ScaleError, "line 5"):
                    rows(f"{kind} {increase}", version=version)

    def test_a_bad_part_is_refused(self):
        not_above_zero = ["0 then 2%", "0.50 then 0%", "-2% then 1", "3% min 0.00", "3% max -0.50", "-0.5% min 1"]
        misshapen = ["1 then 2", "1% then 2%", "0.90 min 3%", "1 max 3%", "3% min", "3% min 1 max 2", "3% min at 2"]
        for increase in [*not_above_zero, *misshapen, "2.00001% then 1", "2% then 0.505"]:
            with self.assertRaisesRegex(ScaleError, "line 5"):
                self.raised(increase)

    def test_a_later_version_is_refused(self):
        with self.assertRaisesRegex(ScaleError, "line 1"):
            rows(version=3)


class Writer(unittest.TestCase):
    def test_every_wage_is_an_exception(self):
        table = Table(["2027", "2028"], {'Clerk "II"': {"1": [2000, 2060], "2": [None, 2163]}})
        self.assertEqual(write(table).count("\nexcept "), 3)
        self.assertEqual(expand(write(table)), table)


unittest.main()
