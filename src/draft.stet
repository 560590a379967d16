// Drafts a scale for a table, supposing that it was worked out by a given method.
import ./cells
import ./fits
import ./increases { Formula, unrounded }
import ./money { Wage }
import ./patterns { Sample }
import ./proposal { Grade, Proposal }
import ./scale { Base, Kind, Method, Place, Rule, RuleIndex, Scale }
import ./votes { Vote }

pub fn scale_for(proposal: Proposal, method: Method) -> Scale {
  var rules = List<Rule>()
  for year in 1..proposal.years.size {
    rules.append(patterns.raise_rules(proposal.years[year], raise_samples(proposal, method, year)))
  }

  if not method.first_year.is_given { rules = step_rules(proposal, method, rules) + rules }
  with_rules(proposal, method, rules)
}

// Gives these rules the base rates that the table prints.
pub fn with_rules(proposal: Proposal, method: Method, take rules: List<Rule>) -> Scale {
  index = RuleIndex(rules)
  bases =
    List.filled_by(proposal.grades.size, grade => base_for(proposal.grades[grade], grade, index))
  Scale { method, bases, rules }
}

// Gives a two-part raise to each year that it would shorten, going by the printed wages.
pub fn with_two_parts(take scale: Scale, proposal: Proposal) -> Scale {
  method = scale.method
  with_raises(scale, proposal, (year, current) => {
    patterns.two_part_rules(proposal.years[year], raise_samples(proposal, method, year), current)
  })
}

// The same, going by the earlier wages that the scale itself gives. Those have the fractions of a
// cent that the table hides, and don't have its typing mistakes.
pub fn with_traced_two_parts(take scale: Scale, proposal: Proposal) -> Scale {
  var samples = List.filled(proposal.years.size, List<Sample>())
  for grade in cells.trace_all(scale, proposal) {
    for cell in grade {
      :built(link) = cell.slot.source else continue
      if scale.rules[link.rule].kind != :raise { continue }
      from = cells.starting_wage(scale, link, grade[link.parent].carried()) else continue
      cast = Vote(from, (from, from), cell.slot.proposed else continue, scale.method.rounding)
      place = cell.slot.place
      samples[place.year].push(Sample {
        grade: place.grade,
        at: proposal.years[place.year],
        vote: cast,
      })
    }
  }

  with_raises(scale, proposal, (year, current) => {
    patterns.two_part_rules(proposal.years[year], samples[year], current)
  })
}

// Replaces each year's raises with what `choose` returns for them, if it returns any.
pub fn with_raises(
  take scale: Scale,
  proposal: Proposal,
  choose: fn(Size, [Rule]) -> List<Rule>?,
) -> Scale {
  raises = scale.rules.filter(rule => rule.kind == :raise).group_by(rule => rule.at)
  var rules = scale.rules.filter(rule => rule.kind == :step)
  for year in 1..proposal.years.size {
    current: List<Rule> = raises.get(proposal.years[year]) else []
    rules.append(choose(year, current) else current)
  }

  Scale { ..scale, rules }
}

// Returns none if either cell is blank.
pub fn vote(method: Method, kind: Kind, from: Wage?, to: Wage?) -> Vote? {
  printed = unrounded(try from)

  // If 0.00 could hide a fraction, then a large enough percentage would take it to any wage.
  may_hide = method.basis(kind) == :unrounded and printed > 0
  hidden = if may_hide { method.rounding.undo(try from) } else { none }
  Vote(printed, hidden else (printed, printed), try to, method.rounding)
}

// By grade and step, the first-year wages that the year after disagrees with, and what it would
// have them be.
type Suspects = Map<(Size, Size), List<Wage>>

// A mistyped wage spoils the votes on both sides of it, which may be most of its grade's. So a
// suspect votes as the year after would have it, so long as the rules then give it that wage.
fn step_rules(proposal: Proposal, method: Method, raises: [Rule]) -> List<Rule> {
  printed = step_samples(proposal, method, Suspects())
  as_printed = patterns.step_rules(printed)
  var suspects = suspects_in(proposal, method, raises)

  // If a wage follows the steps that all grades have, then it's the year after that's wrong, or its
  // raise. But a rule that many steps don't follow may itself rest on a mistake.
  shared = as_printed.filter(rule => rule.grades.is_empty())
  if are_mostly_followed(shared, printed) {
    doubted = Set.of(misfits(suspects.keys(), shared, proposal, method, Suspects()))
    suspects.retain((wage, _) => doubted.has(wage))
  }

  if suspects.is_empty() { return as_printed }
  rules = patterns.step_rules(step_samples(proposal, method, suspects))
  cleared = misfits(suspects.keys(), rules, proposal, method, suspects)
  if cleared.is_empty() { return rules }
  for wage in cleared { _ = suspects.swap_remove(wage) }
  patterns.step_rules(step_samples(proposal, method, suspects))
}

// Whether at least three steps in four vote for their rules.
fn are_mostly_followed(rules: [Rule], samples: [Sample]) -> Bool {
  index = RuleIndex(rules)
  followed = samples.count(sample => {
    rule = index.find(:step, sample.at, sample.grade) else return false
    sample.vote.is_for(rules[rule].formula)
  })

  followed * 4 >= samples.size * 3
}

// Returns the first-year wages where the step on either side doesn't vote for its rule.
fn misfits(
  wages: [(Size, Size)],
  rules: [Rule],
  proposal: Proposal,
  method: Method,
  suspects: Suspects,
) -> List<(Size, Size)> {
  index = RuleIndex(rules)
  wages.filter(((number, step)) => {
    grade = proposal.grades[number]
    any later in max(step, 1)..min(step + 2, grade.steps.size) {
      place = Place { grade: number, step: later, year: grade.first_year() }
      rule = index.find(:step, grade.steps[later].name, number)
      step_vote(proposal, method, suspects, place) is some(cast)
        and not (rule is some(found) and cast.is_for(rules[found].formula))
    }
  })
}

fn suspects_in(proposal: Proposal, method: Method, raises: [Rule]) -> Suspects {
  // If the steps are built again each year, then every year votes on them anyway.
  var suspects = Suspects()
  if method.raised == :base_rates { return suspects }

  index = RuleIndex(raises)
  for number, grade in proposal.grades {
    year = grade.first_year()
    raise = index.find(:raise, proposal.years.get(year + 1) else continue, number) else continue
    formula = raises[raise].formula
    for step, row in grade.steps {
      (some(wage), some(next)) = (row.wages[year], row.wages[year + 1]) else continue
      if leads_to(method, formula, wage, next) { continue }
      origins = fits.origins(formula, next, method.rounding)
        .filter(origin => leads_to(method, formula, origin, next))
      if not origins.is_empty() { suspects[(number, step)] = origins }
    }
  }

  // Mistakes are few, so this many mean that the method is wrong.
  if suspects.size > 1 + proposal.grades.sum(grade => grade.steps.size) / 8 { suspects.clear() }
  suspects
}

fn leads_to(method: Method, raise: Formula, from: Wage, to: Wage) -> Bool {
  vote(method, :raise, from, to) is some(cast) and cast.is_for(raise)
}

// Returns a cell's vote on its increase over the step before.
fn step_vote(proposal: Proposal, method: Method, suspects: Suspects, place: Place) -> Vote? {
  Place { grade, step, year } = place
  steps = proposal.grades[grade].steps
  (from, to) = (try steps[step - 1].wages[year], try steps[step].wages[year])
  if not suspects.has((grade, step - 1)) and not suspects.has((grade, step)) {
    return vote(method, :step, from, to)
  }

  froms: List<Wage> = suspects.get((grade, step - 1)) else [from]
  tos: List<Wage> = suspects.get((grade, step)) else [to]
  votes.either(froms.flat_map(low => tos.filter_map(high => vote(method, :step, low, high))))
}

fn step_samples(proposal: Proposal, method: Method, suspects: Suspects) -> List<Sample> {
  var samples = List<Sample>()
  for number, grade in proposal.grades {
    first = grade.first_year()
    end = if method.raised == :every_step { first + 1 } else { proposal.years.size }
    for step in 1..grade.steps.size {
      for year in first..end {
        cast =
          step_vote(proposal, method, suspects, Place { grade: number, step, year }) else continue
        samples.push(Sample { grade: number, at: grade.steps[step].name, vote: cast })
      }
    }
  }

  samples
}

fn raise_samples(proposal: Proposal, method: Method, year: Size) -> List<Sample> {
  var samples = List<Sample>()
  for number, grade in proposal.grades {
    for step in grade.steps {
      cast = vote(method, :raise, step.wages[year - 1], step.wages[year]) else continue
      samples.push(Sample { grade: number, at: proposal.years[year], vote: cast })
      if method.raised == :base_rates { break }
    }
  }

  samples
}

// The first step that has a wage gets a base rate, and so does each step that no rule covers.
fn base_for(grade: Grade, number: Size, index: RuleIndex) -> Base {
  year = grade.first_year()
  lowest = grade.steps.find_where(step => step.wages[year] is not none)
  rates = List.filled_by(grade.steps.size, at => {
    step = grade.steps[at]
    if at == lowest or index.find(:step, step.name, number) is none {
      step.wages[year].map(wage => unrounded(wage))
    } else {
      none
    }
  })

  Base { year, rates }
}
