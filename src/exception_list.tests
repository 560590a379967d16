import csv
import ./money { Wage }
import ./scale { Place, Slot }

// Returns the list's row for an exception in a table of one cell, whose three names are all `name`.
fn listed(name: Str, proposed: Wage?, ruled: Wage?, exception: cells.Exception = :once) -> Text {
  grade = proposal.Grade { name, steps: [proposal.Step { name, wages: [proposed] }] }
  slot = Slot { place: Place { grade: 0, step: 0, year: 0 }, proposed, source: :nothing }
  cell = Cell { slot, exact: none, ruled, exception }
  text(Proposal { years: [name], grades: [grade] }, [cell]).trim_prefix(header)
}

expect text(Proposal { years: [], grades: [] }, [])
  == "grade,step,year,proposed,by rule,difference,note\n"

test "amounts have two decimal places, and no plus sign or commas" {
  expect listed("A", 2851, 2878) == "A,A,A,28.51,28.78,-0.27,\n"
  expect listed("A", 3857, 3757, :onward) == "A,A,A,38.57,37.57,1.00,later wages build on this\n"
  expect listed("A", 0, money.max_wage) == "A,A,A,0.00,9999999999.99,-9999999999.99,\n"
}

test "a missing wage is an empty field, and so is its difference" {
  expect listed("A", none, 4302) == "A,A,A,,43.02,,\n"
  expect listed("A", 4302, none, :onward) == "A,A,A,43.02,,,later wages build on this\n"
}

test "a field with a comma, a quote or a line break is quoted" {
  (name, field) =
    each(("a,b", `"a,b"`), (`6"`, `"6"""`), ("a\nb", "\"a\nb\""), ("a\rb", "\"a\rb\""))
  expect listed(name, 2, 1) == "{field},{field},{field},0.02,0.01,0.01,\n"
}

test "any other name is written as it is" {
  name = each("none", "+1", "=A1", "007", "Clerk II", "Café's; nights", "a\tb", "\u{feff}A")
  expect listed(name, 2, 1) == "{name},{name},{name},0.02,0.01,0.01,\n"
}

test "a CSV reader gets any name back" (name: Text) {
  rows = csv.rows(header + listed(name, 2, 1), ',')
  expect rows.size == 2 and rows[1] == [name, name, name, "0.02", "0.01", "0.01", ""]
}
