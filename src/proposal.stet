// The proposed wages, and how they're read from CSV.
part proposal_spec

import csv
import json
import unicode
import ./money { Wage }

pub data Proposal { years: List<Text>, grades: List<Grade> }
  where grades.all(grade => grade.steps.all(step => step.wages.size == years.size))

pub data Grade { name: Text, steps: List<Step> }

// Returns the first year in which the grade has any wage.
pub fn Grade.first_year(self) -> Size {
  claim @has_no_wage_before(result) and not @has_no_wage_before(result + 1)

  years = @steps.filter_map(step => step.wages.find_where(wage => wage is not none))
  years.min() else panic("a grade has a wage")
}

// A wage is none if its cell is blank.
pub data Step { name: Text, wages: List<Wage?> }

pub data BadTable { line: Size, problem: Text }

// `at` is a position among the rows, which may span several lines or have blank ones between them.
data BadRow { at: Size, problem: Text }

// Reads a table that has the columns grade and step, and then one for each year.
pub fn parse(text: Str) -> Proposal {
  claim succeeds == (trimmed_rows(text) returns found and is_valid(found))
  claim if succeeds { result.is_read_from(trimmed_rows(text)) }

  rows = trimmed_rows(text) catch e {
    fail BadTable { line: e.line, problem: "{e.kind.message()}" }
  }

  from_rows(rows) catch e {
    fail BadTable { line: line_of(text, e.at), problem: e.problem }
  }
}

// A spreadsheet begins each file with this, so it's left at the start of a row if two are joined.
const byte_order_mark = "\u{feff}"

pub fn trimmed_rows(text: Str) -> List<List<Text>> {
  claim succeeds == (csv.rows(text, ',') succeeds)
  claim if succeeds {
    spec rows = csv.rows(text, ',')
    result.size == rows.size and every at, row in rows {
      result[at].size == row.size and every column, cell in row {
        result[at][column] == unicode.trim(cell.trim_prefix(byte_order_mark))
      }
    }
  }

  csv.rows(text, ',')
    .map(row => row.map(cell => Text(unicode.trim(cell.trim_prefix(byte_order_mark)))))
}

fn line_of(text: Str, row: Size) -> Size {
  var reader = csv.reader(text, ',')
  for _ in 0..=row {
    _ = reader.next() catch _ { panic("the text has been read before") }
  }

  reader.line
}

fn from_rows(rows: [List<Text>]) -> Proposal {
  claim succeeds == is_valid(rows)
  claim if succeeds { result.is_read_from(rows) }

  top = rows.find_where(row => not is_spacer(row))
    else fail BadRow { at: 0, problem: "the table is empty" }

  years = parse_years(rows[top], top)
  var grades = Map<Text, List<Step>>(), seen = Set<(Text, Text)>()
  for at in top + 1..rows.size {
    invariant every earlier in top + 1..at { is_valid_at(rows, top, earlier) }
    invariant grades.is_empty() == every earlier in top + 1..at { not has_text(rows[earlier], 2) }
    invariant every names: (Text, Text) {
      seen.has(names)
        == (names.0 != ""
          and any earlier in top + 1..at { is_named(rows[earlier], names.0, names.1) })
    }

    invariant every row in rows[top + 1..at] {
      if has_text(row, 2) { grades.has(row[0]) }
    }

    invariant every name, steps in grades { are_read_from(steps, rows_of(name, rows[top + 1..at])) }

    if is_spacer(rows[at]) { continue }
    (grade, step) = parse_row(rows[at], years, at)
    if seen.has((grade, step.name)) {
      problem = "step {json.quote(step.name)} of {json.quote(grade)} is listed twice"
      fail BadRow { at, problem }
    }

    seen.add((grade, step.name))
    if step.wages.any(wage => wage is not none) { grades.get_or_insert(grade, []).push(step) }
  }

  if grades.is_empty() {
    fail BadRow { at: rows.size - 1, problem: "the table has no wages" }
  }

  Proposal { years, grades: grade_list(grades) }
}

fn grade_list(grades: Map<Text, List<Step>>) -> List<Grade> {
  claim result.all_distinct(grade => grade.name)
  claim every name, _ in grades {
    any grade in result { grade.name == name }
  }

  claim every grade in result { grades.get(grade.name) == grade.steps }

  grades.map((name, steps) => Grade { name, steps })
}

// Spreadsheets use empty rows to set grades apart.
fn is_spacer(row: [Text]) -> Bool { row.all(cell => cell.is_empty()) }

fn is_header(row: [Text]) -> Bool {
  row.size >= 3 and row[0].equals_no_case_ascii("grade") and row[1].equals_no_case_ascii("step")
}

// One wage may be the same as its year by chance, so that alone doesn't make a header.
fn repeats_years(row: [Text], years: [Text]) -> Bool {
  require row.size >= 2

  row[2..] == years and (years.size > 1 or row[1].equals_no_case_ascii("step"))
}

fn parse_years(header: [Text], at: Size) -> List<Text> {
  claim succeeds == is_valid_header(header)
  claim if succeeds { result == header[2..] }

  if not is_header(header) {
    fail BadRow { at, problem: "expected the columns grade and step, and then one per year" }
  }

  years = copy header[2..]
  if years.has("") or Set.of(years).size != years.size {
    fail BadRow { at, problem: "each year needs a name of its own" }
  }

  years
}

fn parse_row(row: [Text], years: [Text], at: Size) -> (Text, Step) {
  claim succeeds == is_valid_row(row, years)
  claim if succeeds {
    result.1.is_read_from(row)
      and result.0 == row[0]
      and result.1.wages.size == years.size
      and result.1.wages.any(wage => wage is not none) == has_text(row, 2)
  }

  if row.size != years.size + 2 {
    fail BadRow { at, problem: "expected {years.size + 2} cells, but found {row.size}" }
  }

  if row[0].is_empty() or row[1].is_empty() {
    fail BadRow { at, problem: "each row needs a grade and a step" }
  }

  // Its years would pass for wages.
  if is_header(row) or repeats_years(row, years) {
    fail BadRow { at, problem: "the header is repeated" }
  }

  (row[0], Step { name: row[1], wages: row[2..].map(cell => parse_cell(cell, at)) })
}

fn parse_cell(cell: Str, at: Size) -> Wage? {
  claim succeeds == is_valid_cell(cell)
  claim if succeeds {
    is_written_as(result, cell) and (result is none) == cell.is_empty()
  }

  if cell.is_empty() { return none }
  wage = money.parse_wage(cell) else {
    most = money.dollars(money.max_wage)
    fail BadRow { at, problem: "{json.quote(cell)} isn't a wage to the cent, from 0 to {most}" }
  }

  wage
}
