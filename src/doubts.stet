// Decides which first-year wages to doubt while the step rules are drafted. A mistyped wage spoils
// the votes on both sides of it, which may be most of its grade's.
import ./fits
import ./increases { Formula }
import ./money { Wage }
import ./patterns { Sample }
import ./proposal { Proposal }
import ./sampling { Corrections }
import ./scale { Method, Place, Rule, RuleIndex }

// Returns the step rules that the wages vote for. A doubted wage votes as the year after would have
// it, so long as the rules then give it that wage.
pub fn step_rules(proposal: Proposal, method: Method, raises: [Rule]) -> List<Rule> {
  printed = sampling.step_samples(proposal, method, Corrections())
  as_printed = patterns.step_rules(printed)
  var corrections = corrections_by_raises(proposal, method, raises)

  // If a wage follows the steps that all grades have, then it's the year after that's wrong, or its
  // raise. But a rule that many steps don't follow may itself rest on a mistake.
  shared = as_printed.filter(rule => rule.grades.is_empty())
  if are_mostly_followed(shared, printed) {
    doubted = Set.of(misfits(corrections.keys(), shared, proposal, method, Corrections()))
    corrections.retain((wage, _) => doubted.has(wage))
  }

  if corrections.is_empty() { return as_printed }
  rules = patterns.step_rules(sampling.step_samples(proposal, method, corrections))
  cleared = misfits(corrections.keys(), rules, proposal, method, corrections)
  if cleared.is_empty() { return rules }
  for wage in cleared { _ = corrections.swap_remove(wage) }
  patterns.step_rules(sampling.step_samples(proposal, method, corrections))
}

// Whether at least three steps in four vote for their rules.
fn are_mostly_followed(rules: [Rule], samples: [Sample]) -> Bool {
  index = RuleIndex(rules)
  followed = samples.count(sample => {
    rule = index.find(:step, sample.at, sample.grade) else return false
    sample.vote.is_for(rules[rule].formula)
  })

  followed * 4 >= samples.size * 3
}

// Returns the first-year wages where the step on either side doesn't vote for its rule.
fn misfits(
  wages: [(Size, Size)],
  rules: [Rule],
  proposal: Proposal,
  method: Method,
  corrections: Corrections,
) -> List<(Size, Size)> {
  index = RuleIndex(rules)
  wages.filter(((number, step)) => {
    grade = proposal.grades[number]
    any later in max(step, 1)..min(step + 2, grade.steps.size) {
      place = Place { grade: number, step: later, year: grade.first_year() }
      rule = index.find(:step, grade.steps[later].name, number)
      sampling.step_vote(proposal, method, corrections, place) is some(cast)
        and not (rule is some(found) and cast.is_for(rules[found].formula))
    }
  })
}

// Returns the first-year wages that the year after disagrees with, and what it would have them be.
fn corrections_by_raises(proposal: Proposal, method: Method, raises: [Rule]) -> Corrections {
  // If the steps are built again each year, then every year votes on them anyway.
  var corrections = Corrections()
  if method.raised == :base_rates { return corrections }

  index = RuleIndex(raises)
  for number, grade in proposal.grades {
    year = grade.first_year()
    raise = index.find(:raise, proposal.years.get(year + 1) else continue, number) else continue
    formula = raises[raise].formula
    for step, row in grade.steps {
      (some(wage), some(next)) = (row.wages[year], row.wages[year + 1]) else continue
      if leads_to(method, formula, wage, next) { continue }
      origins = fits.origins(formula, next, method.rounding)
        .filter(origin => leads_to(method, formula, origin, next))
      if not origins.is_empty() { corrections[(number, step)] = origins }
    }
  }

  // Mistakes are few, so this many mean that the method is wrong.
  if corrections.size > 1 + proposal.grades.sum(grade => grade.steps.size) / 8 {
    corrections.clear()
  }

  corrections
}

fn leads_to(method: Method, raise: Formula, from: Wage, to: Wage) -> Bool {
  sampling.vote(method, :raise, from, to) is some(cast) and cast.is_for(raise)
}
