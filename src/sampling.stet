// Turns pairs of printed wages into votes on the increase between them.
import ./increases { unrounded }
import ./money { Wage }
import ./patterns { Sample }
import ./proposal { Proposal }
import ./scale { Kind, Method, Place }
import ./votes { Vote }

// Returns none if either cell is blank.
pub fn vote(method: Method, kind: Kind, from: Wage?, to: Wage?) -> Vote? {
  printed = unrounded(try from)

  // If 0.00 could hide a fraction, then a large enough percentage would take it to any wage.
  may_hide = method.basis(kind) == :unrounded and printed > 0
  hidden = if may_hide { method.rounding.undo(try from) } else { none }
  Vote(printed, hidden else (printed, printed), try to, method.rounding)
}

pub fn raise_samples(proposal: Proposal, method: Method, year: Size) -> List<Sample> {
  var samples = List<Sample>()
  for number, grade in proposal.grades {
    for step in grade.steps {
      cast = vote(method, :raise, step.wages[year - 1], step.wages[year]) else continue
      samples.push(Sample { grade: number, at: proposal.years[year], vote: cast })
      if method.raised == :base_rates { break }
    }
  }

  samples
}

// By grade and step, the wages that a first-year cell votes as, in place of its printed one.
pub type Corrections = Map<(Size, Size), List<Wage>>

pub fn step_samples(proposal: Proposal, method: Method, corrections: Corrections) -> List<Sample> {
  var samples = List<Sample>()
  for number, grade in proposal.grades {
    first = grade.first_year()
    end = if method.raised == :every_step { first + 1 } else { proposal.years.size }
    for step in 1..grade.steps.size {
      for year in first..end {
        cast = step_vote(proposal, method, corrections, Place { grade: number, step, year })
          else continue
        samples.push(Sample { grade: number, at: grade.steps[step].name, vote: cast })
      }
    }
  }

  samples
}

// Returns a cell's vote on its increase over the step before.
pub fn step_vote(
  proposal: Proposal,
  method: Method,
  corrections: Corrections,
  place: Place,
) -> Vote? {
  Place { grade, step, year } = place
  steps = proposal.grades[grade].steps
  (from, to) = (try steps[step - 1].wages[year], try steps[step].wages[year])
  if not corrections.has((grade, step - 1)) and not corrections.has((grade, step)) {
    return vote(method, :step, from, to)
  }

  froms: List<Wage> = corrections.get((grade, step - 1)) else [from]
  tos: List<Wage> = corrections.get((grade, step)) else [to]
  votes.either(froms.flat_map(low => tos.filter_map(high => vote(method, :step, low, high))))
}
