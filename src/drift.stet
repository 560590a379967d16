// A table's first year is usually today's pay, and past rounding may have left its steps a cent or
// two off any pattern. A table can't tell that drift from small mistakes, so this goes by how many
// of those wages miss their rules, and by how much.
import ./cells { Cell }
import ./increases { Unit }
import ./proposal { Grade, Proposal }
import ./scale { Scale }

const min_misses = 5
const wages_per_miss = 20

// Whether many of the first-year wages are exceptions to this scale, and all by very little.
pub fn is_suspected(scale: Scale, proposal: Proposal) -> Bool {
  claim if result {
    has_only_small_misses(cells.trace_all(scale, proposal), proposal, scale.method.rounding.unit)
  }

  wages = first_year_wages(cells.trace_all(scale, proposal), proposal)
  misses = wages.filter(cell => cell.exception is not none)
  misses.size >= min_misses
    and misses.size * wages_per_miss > wages.size
    and not misses.any(cell => cell.is_far_off(scale.method.rounding.unit))
}

fn first_year_wages(grades: [List<Cell>], proposal: Proposal) -> List<Cell> {
  require grades.size == proposal.grades.size
  claim every number, grade in grades {
    every cell in grade {
      if is_first_year_wage(cell, proposal.grades[number]) { result.has(cell) }
    }
  }

  var wages = List<Cell>()
  for number, grade in grades {
    year = proposal.grades[number].first_year()
    wages.append(
      grade.filter(cell => cell.slot.place.year == year and cell.slot.proposed is not none)
    )
  }

  wages
}

spec fn is_first_year_wage(cell: Cell, grade: Grade) -> Bool {
  year = cell.slot.place.year
  cell.slot.proposed is not none
    and grade.has_no_wage_before(year)
    and not grade.has_no_wage_before(year + 1)
}

// Whether each first-year wage has a wage by rule, and is within 0.08 of it, or 8.00 by the dollar.
pub spec fn has_only_small_misses(grades: [List<Cell>], proposal: Proposal, unit: Unit) -> Bool {
  limit = if unit == :dollar { 800 } else { 8 }
  grades.size == proposal.grades.size and every number, grade in grades {
    every cell in grade {
      if is_first_year_wage(cell, proposal.grades[number])
          and cell.slot.proposed is some(proposed) {
        cell.ruled is some(ruled) and -limit <= proposed - ruled <= limit
      }
    }
  }
}
