// Drafts a scale for a table, supposing that it was worked out by a given method.
import ./cells
import ./doubts
import ./increases { unrounded }
import ./patterns { Sample }
import ./proposal { Grade, Proposal }
import ./sampling
import ./scale { Base, Method, Rule, RuleIndex, Scale }
import ./votes { Vote }

pub fn scale_for(proposal: Proposal, method: Method) -> Scale {
  var rules = List<Rule>()
  for year in 1..proposal.years.size {
    samples = sampling.raise_samples(proposal, method, year)
    rules.append(patterns.raise_rules(proposal.years[year], samples))
  }

  if not method.first_year.is_given { rules = doubts.step_rules(proposal, method, rules) + rules }
  with_rules(proposal, method, rules)
}

// Gives these rules the base rates that the table prints.
pub fn with_rules(proposal: Proposal, method: Method, take rules: List<Rule>) -> Scale {
  index = RuleIndex(rules)
  bases =
    List.filled_by(proposal.grades.size, grade => base_for(proposal.grades[grade], grade, index))
  Scale { method, bases, rules }
}

// Gives a two-part raise to each year that it would shorten, going by the printed wages.
pub fn with_two_parts(take scale: Scale, proposal: Proposal) -> Scale {
  method = scale.method
  with_raises(scale, proposal, (year, current) => {
    samples = sampling.raise_samples(proposal, method, year)
    patterns.two_part_rules(proposal.years[year], samples, current)
  })
}

// The same, going by the earlier wages that the scale itself gives. Those have the fractions of a
// cent that the table hides, and don't have its typing mistakes.
pub fn with_traced_two_parts(take scale: Scale, proposal: Proposal) -> Scale {
  var samples = List.filled(proposal.years.size, List<Sample>())
  for grade in cells.trace_all(scale, proposal) {
    for cell in grade {
      :built(link) = cell.slot.source else continue
      if scale.rules[link.rule].kind != :raise { continue }
      from = cells.starting_wage(scale, link, grade[link.parent].carried()) else continue
      cast = Vote(from, (from, from), cell.slot.proposed else continue, scale.method.rounding)
      place = cell.slot.place
      samples[place.year].push(Sample {
        grade: place.grade,
        at: proposal.years[place.year],
        vote: cast,
      })
    }
  }

  with_raises(scale, proposal, (year, current) => {
    patterns.two_part_rules(proposal.years[year], samples[year], current)
  })
}

// Replaces each year's raises with what `choose` returns for them, if it returns any.
pub fn with_raises(
  take scale: Scale,
  proposal: Proposal,
  choose: fn(Size, [Rule]) -> List<Rule>?,
) -> Scale {
  raises = scale.rules.filter(rule => rule.kind == :raise).group_by(rule => rule.at)
  var rules = scale.rules.filter(rule => rule.kind == :step)
  for year in 1..proposal.years.size {
    current: List<Rule> = raises.get(proposal.years[year]) else []
    rules.append(choose(year, current) else current)
  }

  Scale { ..scale, rules }
}

// The first step that has a wage gets a base rate, and so does each step that no rule covers.
fn base_for(grade: Grade, number: Size, index: RuleIndex) -> Base {
  year = grade.first_year()
  lowest = grade.steps.find_where(step => step.wages[year] is not none)
  rates = List.filled_by(grade.steps.size, at => {
    step = grade.steps[at]
    if at == lowest or index.find(:step, step.name, number) is none {
      step.wages[year].map(wage => unrounded(wage))
    } else {
      none
    }
  })

  Base { year, rates }
}
