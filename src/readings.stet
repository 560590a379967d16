// How well each of a scale's rules fits the cells that it covers, and whether an increase of the
// other form would fit them too.
part readings_spec

import ./cells { Cell }
import ./fits { Pair }
import ./increases { Amount, Form, Formula, Increase, Rounding, TwoPart }
import ./money { Wage }
import ./proposal { Proposal }
import ./scale { Link, Method, Rule, Scale }
import ./shortest { Finding }
import ./votes { Vote }

// `covered` counts the rule's cells, and `followed` those that aren't exceptions.
pub data Reading {
  rule: Rule,
  covered: Size,
  followed: Size,
  twin: Twin?,
  twin_changes_wage: Bool = false,  // It fits the same cells, but a later one tells the two apart.
}

// A percentage that fits as well as a flat increase, or the other way round. A `then` raise's twin
// is its other order.
pub type Twin =
  | same_cells(Formula)
  | other_cells(Increase)           // It fits as many cells, but not the same ones.
  | other_method(Increase, Method)  // It's in a rival scale, or fits there.

// A rule's wages, each with the one that it builds on. An exception's proposed wage is in
// `departed`, and the wage that the rule would have given it is in `overridden`.
pub data Evidence {
  followed: List<Pair> = [],
  departed: List<Pair> = [],
  overridden: List<Pair> = [],
}

// A rule whose own cells are all exceptions can still set the wages that are built on them.
fn Evidence.to_fit(self) -> [Pair] {
  if @followed.is_empty() { @overridden } else { @followed }
}

pub fn of(proposal: Proposal, finding: Finding, grades: [List<Cell>]) -> List<Reading> {
  claim result.size == finding.best.rules.size
  claim every rule, reading in result { reading.describes(rule, finding.best, grades) }
  claim every rule, reading in result {
    reading.twin_changes_wage
      == (reading.twin is some(:same_cells(twin))
        and changes_table(finding.best, grades, rule, twin))
  }

  var readings = within_scale(finding.best, grades)
  users = grades_by_rule(finding.best, grades)
  for rule, edit reading in readings {
    some(:same_cells(twin)) = reading.twin else continue
    reading.twin_changes_wage =
      users[rule].any(grade => cells.changes_wage(finding.best, grades[grade], rule, twin))
  }

  for rival in finding.rivals {
    others = Map.of(within_scale(rival, cells.trace_all(rival, proposal)), other => {
      ((other.rule.kind, other.rule.at, other.rule.grades), other)
    })

    for edit reading in readings {
      if reading.twin is not none { continue }
      other = others.get((reading.rule.kind, reading.rule.at, reading.rule.grades)) else continue
      :single(saved) = reading.rule.formula else continue
      increase = other.in_form(saved.form.opposite()) else continue
      reading.twin = :other_method(increase, rival.method)
    }
  }

  readings
}

// A large table can have thousands of rules, so each is only tried on the grades that use it.
fn grades_by_rule(scale: Scale, grades: [List<Cell>]) -> List<Set<Size>> {
  claim result.size == scale.rules.size
  claim every rule, users in result {
    every number: Size {
      users.has(number) == (number < grades.size and cells.has_rule(grades[number], rule))
    }
  }

  var users = List.filled(scale.rules.size, Set<Size>())
  for number, grade in grades {
    invariant every rule, found in users {
      every seen: Size {
        found.has(seen) == (seen < number and cells.has_rule(grades[seen], rule))
      }
    }

    for at, cell in grade {
      invariant every rule, found in users {
        every seen: Size {
          found.has(seen)
            == if seen == number {
              cells.has_rule(grade[..at], rule)
            } else {
              seen < number and cells.has_rule(grades[seen], rule)
            }
        }
      }

      if cell.slot.source is :built(link) { users[link.rule].add(number) }
    }
  }

  users
}

fn Reading.in_form(self, form: Form) -> Increase? {
  if @rule.formula is :single(own) and own.form == form { return own }
  if @twin is some(:same_cells(:single(increase))) { increase } else { none }
}

fn within_scale(scale: Scale, grades: [List<Cell>]) -> List<Reading> {
  claim result.size == scale.rules.size
  claim every rule, reading in result { reading.describes(rule, scale, grades) }

  evidence = evidence_by_rule(scale, grades)
  List.filled_by(scale.rules.size, index => {
    (rule, pairs) = (scale.rules[index], evidence[index])
    Reading {
      rule,
      covered: pairs.followed.size + pairs.departed.size,
      followed: pairs.followed.size,
      twin: match rule.formula {
        :single(increase) => find_twin(increase, pairs, scale.method.rounding)
        :two_part(raise) => find_other_order(raise, pairs, scale.method.rounding)
      },
    }
  })
}

fn find_twin(increase: Increase, evidence: Evidence, rounding: Rounding) -> Twin? {
  // If any increase of the other form gives every wage that the rule does, one is found.
  claim every form: Form {
    every amount: Amount {
      if form != increase.form
          and not evidence.to_fit().is_empty()
          and evidence.to_fit()
            .all(pair => fits.gives(:single(Increase { form, amount }), pair, rounding)) {
        result is some(:same_cells(_))
      }
    }
  }

  // And one that's said to give those wages does.
  claim if result is some(:same_cells(twin)) {
    is_alternative(twin, :single(increase))
      and every pair in evidence.to_fit() { fits.gives(twin, pair, rounding) }
  }

  claim is_twin_for(result, :single(increase), evidence.to_fit(), rounding)

  if evidence.to_fit().is_empty() { return none }
  form = increase.form.opposite()
  if fits.fit_all(form, evidence.to_fit(), rounding) is some(twin) {
    return :same_cells(:single(twin))
  }

  if evidence.followed.is_empty() { return none }

  cast = (evidence.followed + evidence.departed).map(pair => {
    Vote(pair.from, (pair.from, pair.from), pair.to, rounding)
  })

  tally = try votes.winner_of_form(form, cast)
  if tally.support >= evidence.followed.size { :other_cells(tally.increase) } else { none }
}

fn find_other_order(raise: TwoPart, evidence: Evidence, rounding: Rounding) -> Twin? {
  claim is_twin_for(result, :two_part(raise), evidence.to_fit(), rounding)

  if evidence.to_fit().is_empty() { return none }
  joint = try raise.joint.reversed()
  :same_cells(
    :two_part(try fits.fit_flat_part(joint, raise.hundredths, evidence.to_fit(), rounding))
  )
}

pub fn evidence_by_rule(scale: Scale, grades: [List<Cell>]) -> List<Evidence> {
  claim result.size == scale.rules.size
  claim every rule, found in result {
    every side: Side { found.on(side) == pairs_of(rule, scale, grades, side) }
  }

  var evidence = List.filled(scale.rules.size, Evidence {})
  for number, grade in grades {
    invariant evidence.size == scale.rules.size
    invariant every rule, found in evidence {
      every side: Side {
        found.on(side) == pairs_of(rule, scale, grades[..number], side)
      }
    }

    for at, cell in grade {
      invariant evidence.size == scale.rules.size
      invariant every rule, found in evidence {
        every side: Side {
          found.on(side)
            == pairs_of(rule, scale, grades[..number], side)
              + grade[..at].filter_map(seen => pair_of(rule, scale, grade, seen, side))
        }
      }

      :built(link) = cell.slot.source else continue
      from = cells.starting_wage(scale, link, grade[link.parent].carried()) else continue
      edit pairs = evidence[link.rule]
      if cell.exception is not none and cell.ruled is some(ruled) {
        pairs.overridden.push(Pair { from, to: ruled })
      }

      to = cell.slot.proposed else continue
      edit side = if cell.exception is none { pairs.followed } else { pairs.departed }
      side.push(Pair { from, to })
    }
  }

  evidence
}
