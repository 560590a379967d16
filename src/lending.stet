// A step with no rule is its own base rate, and so never misses. To show up a mistake there, its
// grade is judged by another grade's rule.
import ./cells
import ./increases { Formula, Rounding, unrounded }
import ./money { Wage }
import ./proposal { Proposal }
import ./scale { Base, Rule, RuleIndex, Scale }

// Gives the steps that have no rule another grade's rule for each step, if most of their grade's
// steps are near it.
pub fn with_lent_rules(scale: Scale, proposal: Proposal) -> Scale {
  claim result.method == scale.method

  var judged = copy scale
  index = RuleIndex(scale.rules)
  lenders = lenders_in(scale)
  for number, grade in proposal.grades {
    Base { year, rates } = scale.bases[number]
    if rates.count(rate => rate is not none) < 2 { continue }
    wages = grade.steps.map(step => step.wages[year])
    lender = nearest_rule(scale, lenders, wages) else continue

    lowest = wages.find_where(wage => wage is not none) else panic("it's the grade's first year")
    for at in lowest + 1..rates.size {
      judged.bases[number].rates[at] = none

      // A step's own rule still counts, so it has to come after the lender.
      if index.find(:step, grade.steps[at].name, number) is some(own) and own < lender {
        judged.rules.push(Rule { ..scale.rules[own], grades: [number] })
      }
    }

    judged.rules[lender].grades.push(number)
  }

  for edit rule in judged.rules { rule.grades.sort() }
  judged.rules.sort_by(rule => rule.kind == :raise)
  judged
}

fn lenders_in(scale: Scale) -> List<Size> {
  var found = List<Size>()
  for number, rule in scale.rules {
    if rule.kind == :step and rule.at is none { found.push(number) }
  }

  found
}

// Returns the rule that the most steps are near, if that's over half of them.
fn nearest_rule(scale: Scale, lenders: [Size], wages: [Wage?]) -> Size? {
  rounding = scale.method.rounding
  best = try lenders.max_by(rule => near_count(scale.rules[rule].formula, wages, rounding))
  step_count = wages.count(wage => wage is not none) - 1
  if near_count(scale.rules[best].formula, wages, rounding) * 2 > step_count { best } else { none }
}

// Counts the steps that are near this increase over the step before. After a wage that isn't, the
// next may follow either it or what it should have been, so one mistake doesn't count twice.
fn near_count(formula: Formula, wages: [Wage?], rounding: Rounding) -> Int {
  var count = 0, printed: Wage? = none, mended: Wage? = none
  for wage in wages {
    (ruled, other) = (increased(formula, printed, rounding), increased(formula, mended, rounding))
    is_near = cells.is_near(wage, ruled, rounding.unit) or cells.is_near(wage, other, rounding.unit)
    if is_near { count += 1 }
    mended = if is_near { none } else { ruled else other }
    printed = wage
  }

  count
}

fn increased(formula: Formula, wage: Wage?, rounding: Rounding) -> Wage? {
  rounding.round(try formula.apply(unrounded(try wage)))
}
