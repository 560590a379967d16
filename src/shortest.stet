// Tries each way that the table may have been worked out, and keeps the one with the shortest file.
import ./attempts { Attempt }
import ./cells
import ./increases { Direction, Rounding, Unit }
import ./proposal { Proposal }
import ./scale { Basis, FirstYear, Method, Raised, Scale }
import ./two_part_attempts

// `rivals` are the scales by other methods that are just as short.
pub data Finding { best: Scale, rivals: List<Scale> }

// Each method's attempt with single raises. These can take long to make, and the search for
// two-part raises starts from them, so they're kept. `given` is empty until it's needed.
pub type Singles { stepped: List<Attempt>, given: List<Attempt> = [] }

pub fn Singles.new(proposal: Proposal) -> Singles {
  Singles { stepped: attempts.with_single_raises(proposal, methods(proposal, :stepped)) }
}

pub fn with_step_rules(proposal: Proposal, allows_two_parts: Bool, singles: Singles) -> Finding {
  claim result.best.method.first_year == :stepped

  among(singles.stepped, proposal, :stepped, allows_two_parts)
}

// The same, among just the methods whose raises go to every step.
pub fn raised_at_every_step(
  proposal: Proposal,
  allows_two_parts: Bool,
  singles: Singles,
) -> Finding {
  claim result.best.method.first_year == :stepped

  raised = singles.stepped.filter(tried => tried.scale.method.raised == :every_step)
  among(raised, proposal, :stepped, allows_two_parts)
}

pub fn as_given(
  proposal: Proposal,
  reason: FirstYear,
  allows_two_parts: Bool,
  edit singles: Singles,
) -> Finding {
  require reason.is_given
  claim result.best.method.first_year == reason

  if singles.given.is_empty() {
    singles.given = attempts.with_single_raises(proposal, methods(proposal, reason))
  }

  among(singles.given, proposal, reason, allows_two_parts)
}

fn among(
  singles: [Attempt],
  proposal: Proposal,
  first_year: FirstYear,
  allows_two_parts: Bool,
) -> Finding {
  claim result.best.method.first_year == first_year

  shorter = if allows_two_parts { two_part_attempts.shorter_than(singles, proposal) } else { [] }
  ranked = (if shorter.is_empty() { singles } else { shorter }).sorted_by(
    tried => (tried.length, tried.roughness)
  )

  var rivals = ranked
    .filter(tried => tried.length == ranked[0].length)
    .map(tried => labeled(tried.scale, first_year))
  best = rivals.remove(plainest(rivals, proposal))
  Finding { best, rivals }
}

// The reason for a given first year doesn't change what's found, so an attempt that was made for
// one reason also serves the other.
fn labeled(scale: Scale, first_year: FirstYear) -> Scale {
  require scale.method.first_year.is_given == first_year.is_given

  Scale { ..scale, method: Method { ..scale.method, first_year } }
}

// A raise that rests on one cell can take in a mistake there, and then the next step seems to have
// been moved for good. So the first scale gives way to one that has as many large exceptions, but
// fewer that later wages build on.
fn plainest(scales: [Scale], proposal: Proposal) -> Size {
  counts = scales.map(scale => {
    large = cells.exceptions_to(scale, proposal)
      .filter(cell => cell.is_far_off(scale.method.rounding.unit))
    (large.size, large.count(cell => cell.exception == :onward))
  })

  counts.find_min_by(((large, onward)) => (large != counts[0].0, onward))
    else panic("there's a scale")
}

// The commonest methods come first, so that they win a tie.
fn methods(proposal: Proposal, first_year: FirstYear) -> List<Method> {
  var all = List<Method>()
  for unit in units(proposal) {
    for direction in Direction.all {
      for raised in Raised.all {
        for step_basis in Basis.all {
          if first_year.is_given and (raised != :every_step or step_basis != :rounded) { continue }
          for raise_basis in Basis.all {
            all.push(Method {
              first_year,
              raised,
              step_basis,
              raise_basis,
              rounding: Rounding { direction, unit },
            })
          }
        }
      }
    }
  }

  all
}

// Rounding to the dollar is for salaries. In an hourly wage, it could hide a whole raise.
const least_salary = 10_000

fn units(proposal: Proposal) -> List<Unit> {
  wages = proposal.grades
    .flat_map(grade => grade.steps)
    .flat_map(step => step.wages.filter_map(wage => wage))
  salaries = wages.count(wage => wage % 100 == 0 and wage >= least_salary)
  if salaries * 2 > wages.size { [:cent, :dollar] } else { [:cent] }
}
