// What a table's rows stand for, and which tables are valid. Only claims use this, and it shares no
// code with the reader that it judges.
part of proposal

// Whether the proposal has every row that has a wage, and nothing else. Each row is under its own
// grade, in the table's order.
pub spec fn Proposal.is_read_from(self, rows: [List<Text>]) -> Bool {
  top = rows.find_where(row => has_text(row, 0)) else return false
  paid = rows[top + 1..].filter(row => has_text(row, 2))
  rows[top].size > 2
    and @years == rows[top][2..]
    and @grades.all_distinct(grade => grade.name)
    and (every row in paid {
      any grade in @grades { grade.name == row[0] }
    })
    and every grade in @grades {
      are_read_from(grade.steps, rows_of(grade.name, rows[top + 1..]))
    }
}

spec fn has_text(row: [Text], from: Size) -> Bool {
  any column in from..row.size { not row[column].is_empty() }
}

spec fn rows_of(grade: Str, rows: [List<Text>]) -> [List<Text>] {
  rows.filter(row => has_text(row, 2) and row[0] == grade)
}

spec fn are_read_from(steps: [Step], rows: [List<Text>]) -> Bool {
  steps.size == rows.size
    and steps.size > 0
    and every at, step in steps { step.is_read_from(rows[at]) }
}

spec fn Step.is_read_from(self, row: [Text]) -> Bool {
  row.size == @wages.size + 2
    and @name == row[1]
    and every year, wage in @wages { is_written_as(wage, row[year + 2]) }
}

spec fn is_written_as(wage: Wage?, cell: Str) -> Bool {
  opaque
  if wage is some(cents) { money.spells(cell, cents) } else { cell.is_empty() }
}

// Whether the rows make a table that has to be accepted.
pub spec fn is_valid(rows: [List<Text>]) -> Bool {
  top = rows.find_where(row => has_text(row, 0)) else return false
  is_valid_header(rows[top])
    and (any at in top + 1..rows.size { has_text(rows[at], 2) })
    and every at in top + 1..rows.size { is_valid_at(rows, top, at) }
}

spec fn is_valid_header(row: [Text]) -> Bool {
  has_headings(row) and not row[2..].has("") and row[2..].all_distinct(year => year)
}

spec fn has_headings(row: [Text]) -> Bool {
  row.size > 2 and row[0].equals_no_case_ascii("grade") and row[1].equals_no_case_ascii("step")
}

spec fn is_valid_at(rows: [List<Text>], top: Int, at: Int) -> Bool {
  require 0 <= top < at < rows.size

  row = rows[at]
  if not has_text(row, 0) { return true }
  rows[top].size >= 2
    and is_valid_row(row, rows[top][2..])
    and every earlier in top + 1..at { not is_named(rows[earlier], row[0], row[1]) }
}

spec fn is_named(row: [Text], grade: Str, step: Str) -> Bool {
  row.size >= 2 and row[0] == grade and row[1] == step
}

spec fn is_valid_row(row: [Text], years: [Text]) -> Bool {
  row.size == years.size + 2
    and row[0] != ""
    and row[1] != ""
    and not has_headings(row)
    and (row[2..] != years or (years.size <= 1 and not row[1].equals_no_case_ascii("step")))
    and every cell in row[2..] { is_valid_cell(cell) }
}

spec fn is_valid_cell(cell: Str) -> Bool {
  opaque
  cell.is_empty() or any wage: Wage { money.spells(cell, wage) }
}

pub spec fn Grade.has_no_wage_before(self, end: Int) -> Bool {
  every step in @steps {
    every year, wage in step.wages {
      if year < end { wage is none }
    }
  }
}
