// Taking the first year as given would hide any mistake in it. So whatever the reason for doing so,
// its wages are first checked against the step rules, and a large miss is listed instead.
import ./attempts
import ./cells { Cell }
import ./increases { Unit }
import ./lending
import ./proposal { Grade, Proposal }
import ./scale { Scale }
import ./shortest { Finding }

// Whether any first-year wage is further from its rule than drift could take it.
pub fn has_large_miss(scale: Scale, proposal: Proposal) -> Bool {
  claim if not result {
    has_only_small_misses(cells.trace_all(scale, proposal), proposal, scale.method.rounding.unit)
  }

  first_year_wages(cells.trace_all(scale, proposal), proposal)
    .any(cell => cell.is_far_off(scale.method.rounding.unit))
}

// Whether no first-year wage is that far from its rule, either before or after rules are lent.
pub spec fn hides_no_mistake(scale: Scale, proposal: Proposal) -> Bool {
  not has_large_miss(scale, proposal)
    and not has_large_miss(lending.with_lent_rules(scale, proposal), proposal)
}

pub fn first_year_wages(grades: [List<Cell>], proposal: Proposal) -> List<Cell> {
  require grades.size == proposal.grades.size
  claim every number, grade in grades {
    every cell in grade {
      if is_first_year_wage(cell, proposal.grades[number]) { result.has(cell) }
    }
  }

  var wages = List<Cell>()
  for number, grade in grades {
    year = proposal.grades[number].first_year()
    wages.append(
      grade.filter(cell => cell.slot.place.year == year and cell.slot.proposed is not none)
    )
  }

  wages
}

spec fn is_first_year_wage(cell: Cell, grade: Grade) -> Bool {
  year = cell.slot.place.year
  cell.slot.proposed is not none
    and grade.has_no_wage_before(year)
    and not grade.has_no_wage_before(year + 1)
}

// Whether each first-year wage has a wage by rule, and is within 0.08 of it, or 8.00 by the dollar.
pub spec fn has_only_small_misses(grades: [List<Cell>], proposal: Proposal, unit: Unit) -> Bool {
  limit = if unit == :dollar { 800 } else { 8 }
  grades.size == proposal.grades.size and every number, grade in grades {
    every cell in grade {
      if is_first_year_wage(cell, proposal.grades[number])
          and cell.slot.proposed is some(proposed) {
        cell.ruled is some(ruled) and -limit <= proposed - ruled <= limit
      }
    }
  }
}

// Returns the finding that lists a large first-year mistake, if this one shows any.
pub fn listing_mistake(stepped: Finding, proposal: Proposal) -> Finding? {
  claim (result is none) == hides_no_mistake(stepped.best, proposal)
  claim if result is some(listing) { listing.best.method == stepped.best.method }

  // A mistake that was already listed never gives way to a scale that lists none.
  claim if has_large_miss(stepped.best, proposal) {
    result is some(listing) and has_large_miss(listing.best, proposal)
  }

  is_listed = has_large_miss(stepped.best, proposal)
  if not is_listed
      and not has_large_miss(lending.with_lent_rules(stepped.best, proposal), proposal) {
    return none
  }

  // Lending can leave the rule that the wage misses with nothing else to set, and then it's
  // dropped.
  lent = with_lent_rules(stepped, proposal)
  if is_listed and not has_large_miss(lent.best, proposal) { stepped } else { lent }
}

// Returns the finding with its rules lent to the grades that have none, to list their mistakes.
fn with_lent_rules(stepped: Finding, proposal: Proposal) -> Finding {
  claim result.best.method == stepped.best.method

  all = ([stepped.best] + stepped.rivals).map(
    scale => attempts.with_mended_bases(lending.with_lent_rules(scale, proposal), proposal)
  )
  rivals = all[1..].filter(tried => tried.length == all[0].length).map(tried => tried.scale)
  Finding { best: all[0].scale, rivals }
}
