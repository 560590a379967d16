// The proposed wages, and how they're read from CSV.
import csv
import json
import unicode
import ./money { Wage }

pub data Proposal { years: List<Text>, grades: List<Grade> }
pub data Grade { name: Text, steps: List<Step> }

// `wages` has an entry for each of the proposal's years, which is none if the cell is blank.
pub data Step { name: Text, wages: List<Wage?> }

pub data BadTable { line: Size, problem: Text }

// Reads a table that has the columns grade and step, and then one for each year.
pub fn parse(text: Str) -> Proposal {
  var reader = csv.reader(text, ',')
  header = next_row(edit reader) else fail BadTable { line: 1, problem: "the table is empty" }
  years = parse_years(header, reader.line)

  var grades = Map<Text, List<Step>>(), seen = Set<(Text, Text)>()
  while next_row(edit reader) is some(row) {
    (grade, step) = parse_row(row, years, reader.line)
    if seen.has((grade, step.name)) {
      problem = "step {json.quote(step.name)} of {json.quote(grade)} is listed twice"
      fail BadTable { line: reader.line, problem }
    }

    seen.add((grade, step.name))
    if step.wages.any(wage => wage is not none) { grades.get_or_insert(grade, []).push(step) }
  }

  if grades.is_empty() {
    fail BadTable { line: reader.line, problem: "the table has no wages" }
  }

  Proposal { years, grades: grades.map((name, steps) => Grade { name, steps }) }
}

// Returns the next row's trimmed cells, skipping the empty rows that spreadsheets use as spacers.
fn next_row(edit reader: csv.Reader) -> List<Text>? {
  loop {
    has_row = reader.next() catch e {
      fail BadTable { line: e.line, problem: "{e.kind.message()}" }
    }

    if not has_row { return none }

    cells: List<Text> = reader.row.map(cell => Text(unicode.trim(cell)))
    if cells.any(cell => not cell.is_empty()) { return cells }
  }
}

fn is_header(row: [Text]) -> Bool {
  row.size >= 3 and row[0].equals_no_case_ascii("grade") and row[1].equals_no_case_ascii("step")
}

fn parse_years(header: [Text], line: Size) -> List<Text> {
  if not is_header(header) {
    fail BadTable { line, problem: "expected the columns grade and step, and then one per year" }
  }

  years = copy header[2..]
  if years.has("") or Set.of(years).size != years.size {
    fail BadTable { line, problem: "each year needs a name of its own" }
  }

  years
}

fn parse_row(row: [Text], years: [Text], line: Size) -> (Text, Step) {
  if row.size != years.size + 2 {
    fail BadTable { line, problem: "expected {years.size + 2} cells, but found {row.size}" }
  }

  if row[0].is_empty() or row[1].is_empty() {
    fail BadTable { line, problem: "each row needs a grade and a step" }
  }

  // Its years would pass for wages.
  if is_header(row) { fail BadTable { line, problem: "the header is repeated" } }

  (row[0], Step { name: row[1], wages: row[2..].map(cell => parse_cell(cell, line)) })
}

fn parse_cell(cell: Str, line: Size) -> Wage? {
  if cell.is_empty() { return none }
  wage = money.parse_wage(cell) else {
    most = money.dollars(money.max_wage)
    fail BadTable { line, problem: "{json.quote(cell)} isn't a wage to the cent, from 0 to {most}" }
  }

  wage
}
