// A table's first year is usually today's pay, and past rounding may have left its steps a cent or
// two off any pattern. A table can't tell that drift from small mistakes, so this goes by how many
// of those wages miss their rules, and by how much.
import ./cells { Cell }
import ./increases { Formula, Rounding, Unit, unrounded }
import ./money { Wage }
import ./proposal { Grade, Proposal }
import ./scale { Base, Rule, RuleIndex, Scale }

const min_misses = 5
const wages_per_miss = 20

// Whether many of the first-year wages are exceptions to this scale, and all by very little.
pub fn is_suspected(scale: Scale, proposal: Proposal) -> Bool {
  claim if result {
    has_only_small_misses(cells.trace_all(scale, proposal), proposal, scale.method.rounding.unit)
  }

  wages = first_year_wages(cells.trace_all(scale, proposal), proposal)
  misses = wages.filter(cell => cell.exception is not none)
  misses.size >= min_misses
    and misses.size * wages_per_miss > wages.size
    and not misses.any(cell => cell.is_far_off(scale.method.rounding.unit))
}

// Whether any first-year wage is further from its rule than drift could take it.
pub fn has_large_miss(scale: Scale, proposal: Proposal) -> Bool {
  claim if not result {
    has_only_small_misses(cells.trace_all(scale, proposal), proposal, scale.method.rounding.unit)
  }

  first_year_wages(cells.trace_all(scale, proposal), proposal)
    .any(cell => cell.is_far_off(scale.method.rounding.unit))
}

// Whether no first-year wage is that far from its rule, either before or after rules are lent.
pub spec fn hides_no_mistake(scale: Scale, proposal: Proposal) -> Bool {
  not has_large_miss(scale, proposal)
    and not has_large_miss(with_lent_rules(scale, proposal), proposal)
}

// A step with no rule is its own base rate, and so never misses. This gives such steps another
// grade's rule for each step, if most of their grade's steps are near it.
pub fn with_lent_rules(scale: Scale, proposal: Proposal) -> Scale {
  claim result.method == scale.method

  var judged = copy scale
  index = RuleIndex(scale.rules)
  lenders = lenders_in(scale)
  for number, grade in proposal.grades {
    Base { year, rates } = scale.bases[number]
    if rates.count(rate => rate is not none) < 2 { continue }
    wages = grade.steps.map(step => step.wages[year])
    lender = nearest_rule(scale, lenders, wages) else continue

    lowest = wages.find_where(wage => wage is not none) else panic("it's the grade's first year")
    for at in lowest + 1..rates.size {
      judged.bases[number].rates[at] = none

      // A step's own rule still counts, so it has to come after the lender.
      if index.find(:step, grade.steps[at].name, number) is some(own) and own < lender {
        judged.rules.push(Rule { ..scale.rules[own], grades: [number] })
      }
    }

    judged.rules[lender].grades.push(number)
  }

  for edit rule in judged.rules { rule.grades.sort() }
  judged.rules.sort_by(rule => rule.kind == :raise)
  judged
}

fn lenders_in(scale: Scale) -> List<Size> {
  var found = List<Size>()
  for number, rule in scale.rules {
    if rule.kind == :step and rule.at is none { found.push(number) }
  }

  found
}

// Returns the rule that the most steps are near, if that's over half of them.
fn nearest_rule(scale: Scale, lenders: [Size], wages: [Wage?]) -> Size? {
  rounding = scale.method.rounding
  best = try lenders.max_by(rule => near_count(scale.rules[rule].formula, wages, rounding))
  step_count = wages.count(wage => wage is not none) - 1
  if near_count(scale.rules[best].formula, wages, rounding) * 2 > step_count { best } else { none }
}

// Counts the steps that are near this increase over the step before. After a wage that isn't, the
// next may follow either it or what it should have been, so one mistake doesn't count twice.
fn near_count(formula: Formula, wages: [Wage?], rounding: Rounding) -> Int {
  var count = 0, printed: Wage? = none, mended: Wage? = none
  for wage in wages {
    (ruled, other) = (increased(formula, printed, rounding), increased(formula, mended, rounding))
    is_near = cells.is_near(wage, ruled, rounding.unit) or cells.is_near(wage, other, rounding.unit)
    if is_near { count += 1 }
    mended = if is_near { none } else { ruled else other }
    printed = wage
  }

  count
}

fn increased(formula: Formula, wage: Wage?, rounding: Rounding) -> Wage? {
  rounding.round(try formula.apply(unrounded(try wage)))
}

fn first_year_wages(grades: [List<Cell>], proposal: Proposal) -> List<Cell> {
  require grades.size == proposal.grades.size
  claim every number, grade in grades {
    every cell in grade {
      if is_first_year_wage(cell, proposal.grades[number]) { result.has(cell) }
    }
  }

  var wages = List<Cell>()
  for number, grade in grades {
    year = proposal.grades[number].first_year()
    wages.append(
      grade.filter(cell => cell.slot.place.year == year and cell.slot.proposed is not none)
    )
  }

  wages
}

spec fn is_first_year_wage(cell: Cell, grade: Grade) -> Bool {
  year = cell.slot.place.year
  cell.slot.proposed is not none
    and grade.has_no_wage_before(year)
    and not grade.has_no_wage_before(year + 1)
}

// Whether each first-year wage has a wage by rule, and is within 0.08 of it, or 8.00 by the dollar.
pub spec fn has_only_small_misses(grades: [List<Cell>], proposal: Proposal, unit: Unit) -> Bool {
  limit = if unit == :dollar { 800 } else { 8 }
  grades.size == proposal.grades.size and every number, grade in grades {
    every cell in grade {
      if is_first_year_wage(cell, proposal.grades[number])
          and cell.slot.proposed is some(proposed) {
        cell.ruled is some(ruled) and -limit <= proposed - ruled <= limit
      }
    }
  }
}
