// Tries each way that the table may have been worked out, and keeps the one with the shortest file.
import cores
import ./cells
import ./draft
import ./drift
import ./fits
import ./increases { Direction, Rounding, Unit }
import ./polish
import ./proposal { Proposal }
import ./scale { Basis, Method, Raised, Scale }

// `rivals` are the scales by other methods that are just as short.
pub data Finding { best: Scale, rivals: List<Scale> }

data Attempt { scale: Scale, length: Int, roughness: Int }

pub fn infer(proposal: Proposal) -> Finding {
  // The scale with step rules is only given up for one with fewer exceptions, and never if that
  // would hide a first-year wage that's more than a few cents from its rule.
  claim any shortest(_, is_given) returned stepped {
    spec has_fewer =
      exception_count(result.best, proposal) < exception_count(stepped.best, proposal)
    not is_given
      and (result == stepped or (has_fewer and drift.is_suspected(stepped.best, proposal)))
  }

  stepped = shortest(proposal, is_first_year_given: false)
  if not drift.is_suspected(stepped.best, proposal) { return stepped }

  given = shortest(proposal, is_first_year_given: true)
  is_better = exception_count(given.best, proposal) < exception_count(stepped.best, proposal)
  if is_better { given } else { stepped }
}

fn exception_count(scale: Scale, proposal: Proposal) -> Size {
  cells.exceptions(cells.trace_all(scale, proposal)).size
}

fn shortest(proposal: Proposal, is_first_year_given: Bool) -> Finding {
  var attempts =
    cores.map(methods(proposal, is_first_year_given), method => attempt(proposal, method))
  attempts.sort_by(tried => (tried.length, tried.roughness))

  best = attempts[0]
  rivals = attempts[1..].filter(tried => tried.length == best.length).map(tried => tried.scale)
  Finding { best: best.scale, rivals }
}

// The commonest methods come first, so that they win a tie.
fn methods(proposal: Proposal, is_first_year_given: Bool) -> List<Method> {
  var all = List<Method>()
  for unit in units(proposal) {
    for direction in Direction.all {
      for raised in Raised.all {
        for step_basis in Basis.all {
          if is_first_year_given and (raised != :every_step or step_basis != :rounded) { continue }
          for raise_basis in Basis.all {
            all.push(Method {
              is_first_year_given,
              raised,
              step_basis,
              raise_basis,
              rounding: Rounding { direction, unit },
            })
          }
        }
      }
    }
  }

  all
}

// Rounding to the dollar is only worth trying if most wages are whole dollars.
fn units(proposal: Proposal) -> List<Unit> {
  wages = proposal.grades
    .flat_map(grade => grade.steps)
    .flat_map(step => step.wages.filter_map(wage => wage))
  if wages.count(wage => wage % 100 == 0) * 2 > wages.size { [:cent, :dollar] } else { [:cent] }
}

// A scale's length is how many base rates, rules and exceptions it has, with the finer
// numbers counted twice. A rule counts once for each grade that it names, or else any number of
// stray cents could be passed off as one group's raise.
fn attempt(proposal: Proposal, method: Method) -> Attempt {
  found = polish.polished(draft.scale_for(proposal, method), proposal)
  length = found.base_rate_count()
    + found.fraction_count()
    + found.rules.sum(rule => max(rule.grades.size, 1) + fits.penalty(rule.formula))
    + exception_count(found, proposal)

  // Idle rules are counted before they're dropped, or a method could gain by missing a raise.
  Attempt {
    scale: polish.without_idle_rules(found, proposal),
    length,
    roughness: found.rules.sum(rule => fits.roughness(rule.formula)),
  }
}
