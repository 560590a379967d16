// Tries each way that the table may have been worked out, and keeps the one with the shortest file.
import cores
import ./cells
import ./draft
import ./drift
import ./fits
import ./increases { Direction, Rounding, Unit }
import ./leads
import ./polish
import ./proposal { Proposal }
import ./scale { Basis, Method, Raised, Scale }

// `rivals` are the scales by other methods that are just as short.
pub data Finding { best: Scale, rivals: List<Scale> }

data Attempt { scale: Scale, length: Int, roughness: Int }

pub fn infer(proposal: Proposal, allows_two_parts: Bool = false) -> Finding {
  if allows_two_parts {
    found = stepped_or_given(proposal, allows_two_parts: true)
    if found.best.has_two_part_raise() { return found }
  }

  stepped_or_given(proposal, allows_two_parts: false)
}

fn stepped_or_given(proposal: Proposal, allows_two_parts: Bool) -> Finding {
  // The scale with step rules is only given up for one with fewer exceptions, and never if that
  // would hide a first-year wage that's more than a few cents from its rule.
  claim any shortest(_, is_given, _) returned stepped {
    spec has_fewer =
      exception_count(result.best, proposal) < exception_count(stepped.best, proposal)
    not is_given
      and (result == stepped or (has_fewer and drift.is_suspected(stepped.best, proposal)))
  }

  stepped = shortest(proposal, is_first_year_given: false, allows_two_parts)
  if not drift.is_suspected(stepped.best, proposal) { return stepped }

  given = shortest(proposal, is_first_year_given: true, allows_two_parts)
  is_better = exception_count(given.best, proposal) < exception_count(stepped.best, proposal)
  if is_better { given } else { stepped }
}

fn exception_count(scale: Scale, proposal: Proposal) -> Size {
  cells.exceptions(cells.trace_all(scale, proposal)).size
}

fn shortest(proposal: Proposal, is_first_year_given: Bool, allows_two_parts: Bool) -> Finding {
  all = methods(proposal, is_first_year_given)
  var attempts = cores.map(all, method => attempt(proposal, method))
  if allows_two_parts {
    // A scale with no two-part raise wins if it's as short.
    to_beat = attempts.map(tried => tried.length).min() else panic("there's a method")
    shorter = cores
      .map(all, method => two_part_attempt(proposal, method))
      .filter_map(tried => tried)
      .filter(tried => tried.length < to_beat)
    attempts.append(shorter)
  }

  attempts.sort_by(tried => (tried.length, tried.roughness))

  best = attempts[0]
  rivals = attempts[1..].filter(tried => tried.length == best.length).map(tried => tried.scale)
  Finding { best: best.scale, rivals }
}

// The commonest methods come first, so that they win a tie.
fn methods(proposal: Proposal, is_first_year_given: Bool) -> List<Method> {
  var all = List<Method>()
  for unit in units(proposal) {
    for direction in Direction.all {
      for raised in Raised.all {
        for step_basis in Basis.all {
          if is_first_year_given and (raised != :every_step or step_basis != :rounded) { continue }
          for raise_basis in Basis.all {
            all.push(Method {
              is_first_year_given,
              raised,
              step_basis,
              raise_basis,
              rounding: Rounding { direction, unit },
            })
          }
        }
      }
    }
  }

  all
}

// Rounding to the dollar is only worth trying if most wages are whole dollars.
fn units(proposal: Proposal) -> List<Unit> {
  wages = proposal.grades
    .flat_map(grade => grade.steps)
    .flat_map(step => step.wages.filter_map(wage => wage))
  if wages.count(wage => wage % 100 == 0) * 2 > wages.size { [:cent, :dollar] } else { [:cent] }
}

fn attempt(proposal: Proposal, method: Method) -> Attempt {
  measured(polish.polished(draft.scale_for(proposal, method), proposal), proposal)
}

// Returns none unless it has a two-part raise.
fn two_part_attempt(proposal: Proposal, method: Method) -> Attempt? {
  singles = draft.scale_for(proposal, method)
  believed(draft.with_two_parts(singles, proposal), singles, proposal)
}

// Polishes a draft. A year whose two-part raise then turns out too weak gets its raises from
// `singles`. Returns none if no two-part raise is left.
fn believed(take scale: Scale, singles: Scale, proposal: Proposal) -> Attempt? {
  while scale.has_two_part_raise() {
    tried = measured(polish.polished(copy scale, proposal), proposal)
    weak = leads.weak_raises(tried.scale, proposal)
    if weak.is_empty() {
      return if tried.scale.has_two_part_raise() { tried } else { none }
    }

    years = Set.of(weak.map(number => tried.scale.rules[number].at))
    scale = draft.with_raises(scale, proposal, (year, _) => {
      name = proposal.years[year]
      if years.has(name) {
        singles.rules.filter(rule => rule.kind == :raise and rule.at == name)
      } else {
        none
      }
    })
  }

  none
}

// A scale's length is how many base rates, rules and exceptions it has, with the finer
// numbers counted twice.
fn measured(found: Scale, proposal: Proposal) -> Attempt {
  length = found.base_rate_count()
    + found.fraction_count()
    + found.rules.sum(rule => rule.length())
    + exception_count(found, proposal)

  // Idle rules are counted before they're dropped, or a method could gain by missing a raise.
  Attempt {
    scale: polish.without_idle_rules(found, proposal),
    length,
    roughness: found.rules.sum(rule => fits.roughness(rule.formula)),
  }
}
